// These tests run the real main on a simulated network, disk and clock.
import server/scenarios {
  checkpoint, run_command, write_file, send_sigterm, udp_connect_to, write_bytes,
}
import ./fixtures
import ./sound { Sample }
import ./wav
import ./wire { Open, Reply, Request }

with scenarios

const ann = "token-of-ann-0123456789"
const ben = "token-of-ben-0123456789"

// It has six phrases, of two packets each.
const biology: List<Sample> = fixtures.recording([1_000; 6])

fn with_server(scene: fn()) {
  scenarios.run(
    main,
    settings: [
      "STUDENTS=ann:{ann},ben:{ben}",
      "serve",
      "--listen",
      "127.0.0.1:8090",
      "--books",
      "books",
    ],
    files: [("books/biology.wav", wav.encode(biology))],
    scene,
  )
}

// Sends a datagram from the named device, and returns all that comes back.
fn send_bytes(device: Str, bytes: [u8]) -> List<Reply> {
  udp_connect_to(device, 8090)
  var replies = List<Reply>(), datagram = write_bytes(device, bytes, 100ms).bytes()
  while not datagram.is_empty() {
    replies.push(wire.decode_reply(datagram) else panic("the server sent a malformed reply"))
    datagram = write_bytes(device, [], 100ms).bytes()
  }

  replies
}

fn send(device: Str, request: Request) -> List<Reply> { send_bytes(device, request.encode()) }

test "a student begins a new book at its first phrase" {
  with_server(() => {
    replies = send("phone", :open(Open { nonce: 7, token: ann, book: "biology" }))
    expect replies is [:opened(wire.Opened { nonce: 7, first_phrase: 0, phrase_count: 6, .. })]
  })
}

test "a book that isn't on the shelf is refused" {
  with_server(() => {
    replies =
      send("phone", :open(Open { nonce: 7, token: ann, book: each("", "../books/biology") }))
    expect replies == [:refused(7, :no_such_book)]
  })
}

test "the server won't start with a book that it can't read" {
  scenarios.run(main, autostart: false, () => {
    write_file("books/notes.wav", "not sound")
    result = run_command("STUDENTS=ann:{ann} serve --listen 127.0.0.1:8090 --books books")
    expect result.exit_code == 1
    expect result.stderr.contains("can't use the book notes: it isn't a WAV file")
  })
}

test "a stranger is refused, and can't keep guessing" {
  with_server(() => {
    guess = Request.open(Open { nonce: 7, token: "guess", book: "biology" })
    expect send("phone", guess) == [:refused(7, :bad_token)]
    for _ in 0..32 { _ = send("phone", guess) }

    expect send("phone", guess) == [:refused(7, :try_later)]
  })
}

test "a datagram that isn't a request gets no reply" {
  with_server(() => {
    expect send_bytes("phone", "GET / HTTP/1.1\r\n\r\n").is_empty()
    expect send_bytes("phone", [0]).is_empty()
  })
}

test "the server stops promptly when it's told to" {
  with_server(() => {
    since = checkpoint()
    send_sigterm()
    expect since.exit_codes() == [0] and checkpoint().at - since.at < 1000
  })
}
