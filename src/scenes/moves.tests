// Finding the way about a book: the moves, `w` and `--page`.
import server/scenarios { HostProcess, heal_network, host, partition, send_sigterm, wait }
import ../commands
import ../fixtures { numbers }
import ../moves { Position }
import ../wire { Finding, Opened, Question, Request }
import ./helpers {
  ann, ben, edition, expect_run, first_report, leaflet, open, phrases_begun, resumes_at, route,
  send, serve_book, sounds_played, start_listener, type_during, wait_for_phrase, with_server,
  without_server,
}

with scenarios

// ## Where moves lead

test "each line lets the phrase finish, and leads where its commands do" {
  set_time_limit(120s)
  with_server(:textbook, () => {
    (line, next) = each(
      ("n", 5),
      ("n1", 20),
      ("n2 n2", 15),
      ("n1n1", 20),
      ("n1 p2", 15),
      ("p1p1", 0),
      ("np", 2),
      ("g12", 8),
      ("g14", 18),
      ("g15", 18),
      ("b", 2),
      ("b9", 0),
      ("g14 r", 3),
    )
    listener = start_listener()
    type_during(listener, 3, line)
    expect_run(listener, numbers(0, 4) + numbers(next, 30))
  })
}

test "r returns to the phrase that the latest g or r left" {
  with_server(:textbook, () => {
    listener = start_listener()
    for (phrase, line) in [(3, "g14"), (18, "n"), (21, "r"), (4, "r")] {
      type_during(listener, phrase, line)
    }

    expect_run(listener, [0, 1, 2, 3, 18, 20, 21, 3, 4] + numbers(21, 30))
  })
}

test "one student moves back and forth while another listens straight through" {
  with_server(:leaflet, () => {
    anns = start_listener()
    bens = start_listener(token: ben)
    bens.close_input()
    wait(400ms)
    anns.type_text("n\n")
    wait(1_300ms)
    anns.type_text("p\n")
    expect_run(anns, [0, 2, 3, 2, 3, 4, 5], book: :leaflet)
    expect_run(bens, [0, 1, 2, 3, 4, 5], book: :leaflet)
  })
}

test "a line may hold more moves than a question does" {
  with_server(:textbook, () => {
    listener = start_listener()
    type_during(listener, 3, "g14 {"r".repeat(1_001)} w {"n1 b ".repeat(500)}")
    expect_run(listener, numbers(0, 4) + numbers(19, 30), "page 11: Cells\n")
  })
}

test "--page starts at that page, and one that's refused leaves the bookmark alone" {
  with_server(:textbook, () => {
    first = start_listener()
    wait_for_phrase(first, 3)
    first.type_text("g14 q\n")
    expect first.wait_for_exit(1s) == 0

    for page in [13, 10, 16, 0, 100_000, (1 << 32) + 12] {
      refused = start_listener("--page {page}")
      expect refused.wait_for_exit(1s) == 1 and refused.stderr() == "no such page\n"
    }

    expect start_listener("--page 12 --from-start").wait_for_exit(1s) == 2
    (options, phrase) = each(("", 3), ("--page 12", 8))
    listener = start_listener(options)
    wait(2s)
    expect phrases_begun(listener) == [phrase]
  })
}

test "after a restart, commands follow the new headings and pages" {
  with_server(:textbook, () => {
    listener = start_listener()
    wait_for_phrase(listener, 2)
    send_sigterm()
    type_during(listener, 3, "w g14 g13 n w")
    wait(5s)
    serve_book(edition(numbers(0, 30)), "0 Life\n50500 @13\n68000 ## Bones\n")
    expect_run(
      listener,
      [0, 1, 2, 3, 27, 28, 29],
      "no page: Life\nno such page\npage 13: Life, Bones\n",
    )
  })
}

test "the book doesn't end while a move is waiting" {
  with_server(:textbook, () => {
    (line, more, messages): (Str, List<Size>, Str) =
      each(("b", [28, 29], ""), ("g13", [], "no such page\n"))
    listener = start_listener("--page 15")
    wait_for_phrase(listener, 28)
    partition([host("home")])
    type_during(listener, 29, line)
    wait(10s)
    heal_network()
    expect_run(listener, numbers(18, 30) + more, messages)
  })
}

// ## Refused moves and mistyped lines

test "a refused move or a mistyped line says so, and every phrase is still heard once" {
  set_time_limit(120s)
  with_server(:textbook, () => {
    help = "{commands.help}\n"
    (line, messages): (Str, Str) = each(
      ("g13", "no such page\n"),
      ("r", "nothing to return to\n"),
      ("g13\nr", "no such page\nnothing to return to\n"),
      ("page 12", help),
      ("n7", help),
      ("b0", help),
      ("g", help),
      ("n x", help),
      ("quit", help),
      ("c", ""),
      ("h1", help),
      ("c2", help),
      ("h x", help),
    )
    listener = start_listener()
    type_during(listener, 3, line)
    expect_run(listener, numbers(0, 30), messages)
  })
}

test "the commands around a refused move still count" {
  with_server(:textbook, () => {
    listener = start_listener()
    type_during(listener, 3, each("g13 n", "n g13"))
    expect_run(listener, numbers(0, 4) + numbers(5, 30), "no such page\n")
  })
}

// ## Where am I?

test "w says where the student is" {
  with_server(:textbook, () => {
    listener = start_listener()
    for phrase in [1, 11, 16, 26] { type_during(listener, phrase, "w") }

    lines = """
      no page: no heading
      page 12: Cells, Membranes, Pores
      page 12: Cells, The nucleus
      page 15: Tissues, Skin
      """
    expect_run(listener, numbers(0, 30), "{lines}\n")
  })
}

test "w takes its turn among the moves" {
  with_server(:textbook, () => {
    listener = start_listener()
    type_during(listener, 3, "w g14 w")
    expect_run(
      listener,
      numbers(0, 4) + numbers(18, 30),
      "page 11: Cells\npage 15: Cells, The nucleus\n",
    )
  })
}

test "w escapes a title's control characters and direction marks, but not its tabs" {
  without_server(() => {
    serve_book(edition(numbers(0, 30)), "500 A\tB\u{1b}[2JC\u{200f}D\n")
    listener = start_listener()
    type_during(listener, 0, "w")
    expect_run(listener, numbers(0, 30), "no page: A\t" + `B\x1b[2JC\xe2\x80\x8fD` + "\n")
  })
}

// ## Which phrase a command counts from

// Returns this long before the first sample of phrase 5 would be written.
fn listen_until_just_before_phrase_5(margin: Duration) -> HostProcess {
  listener = start_listener()
  wait(10s)
  while phrases_begun(listener).last() != 4 { wait(10ms) }

  wait(2_500ms - margin)
  listener
}

test "a command late in a pause counts from the phrase before it" {
  set_time_limit(120s)
  with_server(:textbook, () => {
    listener = listen_until_just_before_phrase_5(each(70ms, 150ms, 30ms))
    (line, next, messages): (Str, Int, Str) =
      each(("n", 5, ""), ("b", 3, ""), ("w", 5, "page 11: Cells\n"))
    listener.type_text("{line}\n")
    expect_run(listener, numbers(0, 5) + numbers(next, 30), messages)
  })
}

// The lines come alone, behind many others, or while the listener is suspended.
type Arrival = alone | pasted | suspended

test "whenever and however commands arrive, they count from the last phrase that was written" {
  set_time_limit(120s)
  without_server(() => {
    serve_book(leaflet, numbers(0, 6).map(phrase => "{625 * phrase} Part {phrase}\n").join(""))
    listener = start_listener()

    // A phrase begins every 625 ms.
    wait(1_010ms + 30ms * each(0..22))
    arrival = each(Arrival.all)
    if arrival is :suspended { listener.signal(:stop) }
    last = sounds_played(listener).size - 1
    listener.type_text("{"c\n".repeat(if arrival is :pasted { 1_000 } else { 0 })}w\nb\n")
    if arrival is :suspended {
      wait(1s)
      listener.signal(:cont)
    }

    phrases = numbers(0, last + 1) + numbers(last - 1, 6)
    expect_run(listener, phrases, "no page: Part {last}\n", :leaflet)
  })
}

// ## The questions that a listener asks the server

test "a student can move by heading, either way" {
  with_server(:leaflet, () => {
    expect route(1, [:next(6)]) == [2] and route(5, [:previous(6), :previous(6)]) == [2, 0]
    expect open("phone", ann, :phrase(2), nonce: 2)
      is Opened { first_phrase: 2, first_packet: 4, .. }
  })
}

test "a question is answered only on the asker's own stream, and changes nothing" {
  with_server(:leaflet, () => {
    opened = open("phone", ann)
    (question, finding) = each(
      (
        Question.route(7, Position { phrase: 1 }, [:next(6), :page(1), :back(1)]),
        Finding.route(7, [2, none, 1]),
      ),
      (Question.whereabouts(5), Finding.whereabouts(5, "no page: Tissues")),
    )
    request = Request.question(opened.stream, question)
    expect send("stranger", request) == [:unknown_stream(opened.stream)]
    for _ in 0..2 {
      expect send("phone", request) == [:finding(opened.stream, finding)]
    }

    expect send("phone", first_report(opened)).size == 3 and resumes_at(ann) == 0
  })
}

test "a question about a phrase beyond the book gets no answer" {
  with_server(:leaflet, () => {
    phrase = each(6, 7, 0xffff_ffff)
    question = each(
      Question.route(0, Position { phrase }, [:previous(6)]),
      Question.route(0, Position { phrase: 0, left: phrase }, [:retrace]),
      Question.whereabouts(phrase),
    )
    expect send("phone", :question(open("phone", ann).stream, question)).is_empty()
  })
}

test "the longest description fits in a reply" {
  without_server(() => {
    lines = List.filled_by(6, at => "{625 * at} {"#".repeat(at + 1)} {"x".repeat(300)}\n")
    serve_book(leaflet, "0 @99999\n{lines.join("")}")
    stream = open("phone", ann).stream
    titles = List.filled(6, "x".repeat(120)).join(", ")
    expect send("phone", :question(stream, :whereabouts(5)))
      == [:finding(stream, :whereabouts(5, "page 99999: {titles}"))]
  })
}
