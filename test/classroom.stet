// Two hundred students listen at once to different parts of a three-hour book, through the built
// server and real sockets. A tenth of the replies are thrown away.
import exec
import io
import net
import settings
import tasks
import /src/listener { Listener }
import /src/sound { Sample, second }
import /src/wav
import /src/wire { Open }

const student_count = 200
const phrase_count = 3_600
const phrase_size = 2 * second
const phrases_each = 6

// No sample is 0, and no two phrases are alike.
fn speech(phrase: Size) -> List<Sample> {
  List.filled_by(phrase_size, at => i16(1_000 + phrase + at))
}

fn token_of(student: Int) -> Text { "token-of-student-{student}" }

fn write_book() {
  var samples = List<Sample>()
  for phrase in 0..phrase_count {
    samples.append(speech(phrase))
    samples.grow_by(second, 0)
  }

  io.make_folders("books")
  io.save("books/long.wav", wav.encode(samples), durable: false)
}

fn listen(student: Size, port: net.Port) {
  first = student * (phrase_count - phrases_each) / (student_count - 1)
  expected = List.filled_by(phrases_each, at => first + at).flat_map(phrase => speech(phrase))
  :ok(socket) = Udp.connect("127.0.0.1", port) else panic("there's no socket to spare")
  open = Open { nonce: 1, token: token_of(student), book: "long", place: :phrase(first) }

  var listener = Listener.new(open), heard = List<Sample>()
  deadline = Clock.monotonic() + 50s
  while heard.size < expected.size {
    if Clock.monotonic() > deadline { panic("a student was kept waiting") }
    for request in listener.next_requests() { _ = Udp.write(socket, request.encode()) }

    _ = tasks.sleep(50ms)  // This is twice a real listener's pace.
    loop {
      var bytes = List<u8>()
      if Udp.receive_now(socket, edit bytes, wire.max_datagram_size) is not :ok(_, _) { break }
      reply = wire.decode_reply(bytes) else panic("a reply was malformed")
      if Random.below(10) > 0 { listener.receive(reply) }
    }

    heard.append(listener.play_tick().filter(sample => sample != 0))
  }

  if heard[..expected.size] != expected { panic("a student heard the wrong speech") }
}

fn main() {
  program = Env.get("PROGRAM") else panic("PROGRAM isn't set")
  port = settings.port("PORT") else panic("PORT isn't set")
  write_book()

  students = List.filled_by(student_count, student => "s{student}:{token_of(student)}").join(",")
  command = exec.any_program(program, ["serve", "--listen", "127.0.0.1:{port}", "--books", "books"])
  start = exec.Start {
    output: :pipe,
    error: :inherit,
    env: [exec.Variable { name: "STUDENTS", value: students }],
  }

  :started(server) = exec.start(command, start) else panic("the server didn't start")
  if Exec.stream(server, :output)?.next() is none { panic("the server didn't start") }

  tasks.each_index(student_count, student => listen(student, port))
  if exec.stop(server, :term, 10s) is not :exited(0) { panic("the server didn't stop cleanly") }
}
