// Who may open a book, and whose each stream is.
import tasks
import server/scenarios { start_command }
import ../wire { Open, Opened, Place, Request }
import ./helpers { ann, ben, first_report, open, send, with_server }

with scenarios

// ## Opening a book

test "a student begins a new book at its first phrase" {
  with_server(:leaflet, () => {
    replies = send("phone", :open(Open { nonce: 7, token: ann, book: "biology" }))
    expect replies is [:opened(Opened { nonce: 7, first_phrase: 0, phrase_count: 6, .. })]
  })
}

test "a phrase beyond the book is refused" {
  with_server(:leaflet, () => {
    place = each(Place.phrase(7), Place.phrase(0xffff_ffff))
    request = Open { nonce: 7, token: ann, book: "biology", place }
    expect send("phone", :open(request)) == [:refused(7, :no_such_phrase)]
  })
}

test "a book that isn't on the shelf is refused" {
  with_server(:leaflet, () => {
    replies =
      send("phone", :open(Open { nonce: 7, token: ann, book: each("", "../books/biology") }))
    expect replies == [:refused(7, :no_such_book)]
  })
}

// ## Tokens and quotas

test "a stranger is refused, and can't keep guessing" {
  with_server(:leaflet, () => {
    guess = Request.open(Open { nonce: 7, token: "guess", book: "biology" })
    expect send("phone", guess) == [:refused(7, :bad_token)]
    for _ in 0..32 { _ = send("phone", guess) }

    expect send("phone", guess) == [:refused(7, :try_later)]
  })
}

test "a listener says what's wrong with its token" {
  with_server(:textbook, () => {
    (setting, exit_code, message): (Text, Int, Str) = each(
      ("", 2, "set TOKEN to the student's token\n"),
      ("TOKEN={"a".repeat(256)}", 2, "TOKEN is too long\n"),
      ("TOKEN={"a".repeat(255)}", 1, "the server doesn't know that token\n"),
    )
    listener = start_command("{setting} listen --server 127.0.0.1:8090 biology")
    expect listener.wait_for_exit(1s) == exit_code and listener.stderr() == message
  })
}

test "a student who floods the server is held back, and the others aren't" {
  with_server(:leaflet, () => {
    replies = tasks.map_index(151, number => {
      request = Open { nonce: 7, token: if number < 150 { ben } else { ann }, book: "biology" }
      send("phone-{number}", :open(request))
    })

    expect replies.count(reply => reply == [:refused(7, :try_later)]) == 50
    expect replies[150] is [:opened(_)]
  })
}

// ## Streams

test "a stream works only from the address that opened it" {
  with_server(:leaflet, () => {
    opened = open("phone", ann)
    expect send("stranger", first_report(opened)) == [:unknown_stream(opened.stream)]
    expect send("phone", first_report(opened)).size == 3
  })
}

test "a late copy of an old request doesn't disturb the stream that replaced it" {
  with_server(:leaflet, () => {
    earlier = open("phone", ann)
    expect open("phone", ann) == earlier
    later = open("phone", ann, :phrase(5), nonce: 2)
    expect send("phone", first_report(later)).size == 3
    expect send("phone", first_report(earlier)) == [:unknown_stream(earlier.stream)]
    _ = open("phone", ann)
    expect open("phone", ann, :phrase(5), nonce: 2) == later
  })
}

test "a student can replace their own stream from anywhere, but nobody else's" {
  with_server(:leaflet, () => {
    (token, is_closed) = each((ann, true), (ben, false))
    (left, other) = (open("phone", ann), open("laptop", ann))
    replaces = wire.Replaced { stream: left.stream, recording: left.recording }
    request = Request.open(Open { nonce: 2, token, book: "biology", replaces })
    replies = send("tablet", request)
    expect replies is [:opened(_)] and send("tablet", request) == replies
    expect (send("phone", first_report(left)) == [:unknown_stream(left.stream)]) == is_closed
    expect send("laptop", first_report(other)).size == 3
  })
}

test "a student's ninth stream closes their most idle one, and nobody else's" {
  with_server(:leaflet, () => {
    bens = open("tablet", ben)
    anns = List.filled_by(8, number => open("phone-{number}", ann))
    _ = send("phone-0", first_report(anns[0]))
    _ = open("phone-8", ann)
    expect send("phone-1", first_report(anns[1])) == [:unknown_stream(anns[1].stream)]
    expect send("tablet", first_report(bens)).size == 3
  })
}
