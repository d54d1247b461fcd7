// What the scenes in this folder share. A scene runs the real main on a simulated network, disk and
// clock.
import server/scenarios {
  HostProcess, checkpoint, host, main_host, start, udp_connect_to, wait, write_bytes, write_file,
}
import ../fixtures { numbers }
import ../main
import ../moves { Position }
import ../sound { Sample }
import ../wav
import ../wire { Open, Opened, Place, Question, Reply, Report, Request }

pub const ann = "token-of-ann-0123456789"
pub const ben = "token-of-ben-0123456789"

// ## The server and its book

// Each scene's shelf has one book, called biology, which starts as one of these two. The leaflet
// has six phrases of two packets each, and its headings are phrases 0 and 2. The textbook has 30
// phrases of 2 s, which is more than a listener buffers.
pub type Book = leaflet | textbook

pub const leaflet: List<Sample> = fixtures.recording([1_000; 6])

pub fn Book.speech(self, phrase: Size) -> List<Sample> {
  match self {
    :leaflet => copy leaflet[5_000 * phrase..][..1_000]
    :textbook => List.filled_by(16_000, at => i16(1_000 + phrase + at))
  }
}

// A recording of these phrases of the textbook, each after half a second of silence.
pub fn edition(phrases: [Size]) -> List<Sample> {
  phrases.flat_map(phrase => List.filled(4_000, i16(0)) + Book.textbook.speech(phrase))
}

// The server isn't running yet, and its shelf is empty.
pub fn without_server(scene: fn()) {
  scenarios.run(
    main.main,
    autostart: false,
    settings: [
      "STUDENTS=ann:{ann},ben:{ben}",
      "serve",
      "--listen",
      "0.0.0.0:8090",
      "--books",
      "books",
    ],
    scene,
  )
}

pub fn with_server(book: Book, scene: fn()) {
  without_server(() => {
    shelve(book)
    start([])
    scene()
  })
}

pub fn shelve(book: Book) {
  match book {
    :leaflet => write_book(leaflet, "0 Cells\n1250 Tissues\n")
    :textbook => write_book(edition(numbers(0, 30)))
  }
}

pub fn write_book(samples: List<Sample>, headings: Str = fixtures.textbook_headings) {
  write_file("books/biology.wav", wav.encode(samples))
  write_file("books/biology.headings", headings)
}

// Starts the server, or restarts it, with this recording.
pub fn serve_book(samples: List<Sample>, headings: Str = fixtures.textbook_headings) {
  write_book(samples, headings)
  start([])
}

// ## Requests made by hand

// Sends a datagram from the named device, and returns all that comes back.
pub fn send_bytes(device: Str, bytes: [u8]) -> List<Reply> {
  udp_connect_to(device, 8090)
  var replies = List<Reply>(), datagram = write_bytes(device, bytes, 100ms).bytes()
  while not datagram.is_empty() {
    replies.push(wire.decode_reply(datagram) else panic("the server sent a malformed reply"))
    datagram = write_bytes(device, [], 100ms).bytes()
  }

  replies
}

pub fn send(device: Str, request: Request) -> List<Reply> { send_bytes(device, request.encode()) }

pub fn open(device: Str, token: Str, place: Place = :bookmark, nonce: u64 = 1) -> Opened {
  [:opened(opened)] = send(device, :open(Open { nonce, token, book: "biology", place }))[..]
    else panic("the book wasn't opened")
  opened
}

// Returns where these moves lead from that phrase, in Ann's stream on her phone.
pub fn route(from: Size, moves: wire.Moves) -> List<wire.Number?> {
  question = Question.route(0, Position { phrase: from }, moves)
  [:finding(_, :route(0, destinations))] = send(
    "phone",
    :question(open("phone", ann).stream, question),
  )[..] else panic("the question wasn't answered")
  destinations
}

// The first report of a stream, which asks for a phrase of the leaflet.
pub fn first_report(opened: Opened) -> Request {
  first = opened.first_packet
  :report(opened.stream, Report {
    serial: 1,
    acknowledged: first,
    wanted: first + 2,
    permitted: opened.first_phrase,
  })
}

// Fetches a phrase of the leaflet, and says that it has begun to play.
pub fn hear(device: Str, token: Str, phrase: Size) {
  opened = open(device, token, :phrase(phrase), nonce: u64(100 + phrase))
  _ = send(device, first_report(opened))
  end = opened.first_packet + 2
  report = Report { serial: 2, acknowledged: end, wanted: end, permitted: phrase }
  _ = send(device, :report(opened.stream, report))
  playing = Report { ..report, serial: 3, permitted: phrase + 1, playing: phrase }
  expect send(device, :report(opened.stream, playing)) is [:status(_, _)]
}

pub fn resumes_at(token: Str) -> Int {
  open("laptop", token, nonce: u64(checkpoint().at)).first_phrase
}

// ## The real listener

// It runs on a machine of its own, called home.
pub fn start_listener(options: Str = "", book: Str = "biology", token: Str = ann) -> HostProcess {
  server = "{main_host().address()}:8090"
  host("home").start_command("TOKEN={token} listen --server {server} {book} {options}")
}

// The stretches of sound between its silences.
pub fn sounds_played(listener: HostProcess) -> List<List<Sample>> {
  written = listener.stdout_bytes()
  if written.is_empty() { return [] }
  samples = sound.from_bytes(written[44..]) else panic("half a sample was written")
  samples
    .split_where(sample => sample == 0)
    .filter(part => not part.is_empty())
    .map(part => copy part)
}

// These are the textbook's, whose first samples give their numbers.
pub fn phrases_begun(listener: HostProcess) -> List<Size> {
  sounds_played(listener).map(samples => Size(samples[0] - 1_000))
}

// Waits until this is the latest phrase to begin.
pub fn wait_for_phrase(listener: HostProcess, phrase: Size) {
  loop {
    expect listener.wait_for_exit(1s) is none
    if phrases_begun(listener).last() == phrase { return }
  }
}

pub fn type_during(listener: HostProcess, phrase: Size, line: Str) {
  wait_for_phrase(listener, phrase)
  listener.type_text("{line}\n")
}

// Expects just these phrases to have been heard so far, each whole and unchanged.
pub fn expect_heard(listener: HostProcess, phrases: [Size], book: Book = :textbook) {
  if book is :textbook { expect phrases_begun(listener) == phrases }
  is_unchanged = sounds_played(listener) == phrases.map(phrase => book.speech(phrase))
  expect is_unchanged
}

// Expects it to end well once the rest of these phrases have had time to play, with just them heard
// and these messages.
pub fn expect_run(
  listener: HostProcess,
  phrases: [Size],
  messages: Str = "",
  book: Book = :textbook,
) {
  unheard = phrases.size - sounds_played(listener).size
  expect listener.wait_for_exit(2_500ms * unheard + 5s) == 0
  expect listener.stderr() == messages
  expect_heard(listener, phrases, book)
}

// Waits this long, and expects silence in real time once the phrase that's playing has finished.
pub fn expect_held(listener: HostProcess, time: Duration, heard: [Size]) {
  written = listener.stdout_bytes().size
  expect listener.wait_for_exit(time) is none
  played = Duration.from_ms((listener.stdout_bytes().size - written) / 2 / sound.millisecond)
  expect time - 100ms <= played <= time + 100ms
  expect_heard(listener, heard)
}

// Expects this phrase to have begun within half a second.
pub fn expect_soon(listener: HostProcess, phrase: Size) {
  wait(500ms)
  expect phrases_begun(listener).last() == phrase
}

pub fn next_run_begins_with() -> Int {
  listener = start_listener()
  wait(2s)
  phrases_begun(listener)[0]
}

// Ctrl-C reaches the player too, and so closes it.
pub table Stop | exit_code: Int | message: Str {
  quit         | 0              | ""
  ctrl_c       | 130            | ""
  sigterm      | 143            | ""
  sighup       | 129            | ""
  close_player | 1              | "error: \"standard output\": it's closed\n"
}

pub fn stop(listener: HostProcess, way: Stop) {
  match way {
    :quit => listener.type_text("q\n")
    :ctrl_c => {
      listener.signal(:int)
      listener.close_output()
    }
    :sigterm => listener.signal(:term)
    :sighup => listener.signal(:hup)
    :close_player => listener.close_output()
  }
}

pub const missed_message = "the server may have missed your last phrase\n"

pub const changed_message = "the recording has changed, so your place may have moved\n"
