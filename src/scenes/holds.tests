// Holding the book with `h`, and going on with `c`.
import server/scenarios { heal_network, host, partition, remove_file, send_sigterm, start, wait }
import ../fixtures { numbers }
import ./helpers {
  Stop, changed_message, edition, expect_held, expect_run, expect_soon, missed_message,
  next_run_begins_with, phrases_begun, serve_book, start_listener, stop, type_during,
  wait_for_phrase, with_server,
}

with scenarios

test "h holds the book until a c, or the end of the input" {
  with_server(:textbook, () => {
    listener = start_listener()
    type_during(listener, 3, "h")
    ends_input = each(false, true)
    expect_held(listener, if ends_input { 10s } else { 20s }, numbers(0, 4))
    if ends_input { listener.close_input() } else { listener.type_text("c\n") }
    expect_soon(listener, 4)
    expect_run(listener, numbers(0, 30))
  })
}

test "whenever h is typed, no phrase begins after it" {
  set_time_limit(120s)
  with_server(:textbook, () => {
    // This goes from the end of one phrase, through its pause, to the start of the next.
    listener = start_listener()
    wait(2_200ms + 50ms * each(0..16))
    begun = phrases_begun(listener)
    listener.type_text("h\n")
    expect_held(listener, 5s, begun)
  })
}

test "a book can be held before its first phrase" {
  with_server(:textbook, () => {
    listener = start_listener("--page 15")
    listener.type_text("h w\n")
    wait(1s)  // A listener begins by getting ahead of the clock.
    expect_held(listener, 5s, [])
    listener.type_text("c\n")
    expect_soon(listener, 18)
    expect_run(listener, numbers(18, 30), "page 15: Cells, The nucleus\n")
  })
}

test "the end of the book waits for c" {
  with_server(:textbook, () => {
    (line, more): (Str, List<Size>) = each(("c", []), ("b c", [28, 29]))
    listener = start_listener()
    type_during(listener, 29, "h")
    expect_held(listener, 10s, numbers(0, 30))
    listener.type_text("{line}\n")
    if more.is_empty() { expect listener.wait_for_exit(500ms) == 0 }
    expect_run(listener, numbers(0, 30) + more)
  })
}

test "a c outside a hold, or in the phrase that was held, changes no sample" {
  with_server(:textbook, () => {
    sounds = ["", each("c", "h c", "h\nh\nc")].map(line => {
      listener = start_listener("--page 15")
      type_during(listener, 26, line)
      expect_run(listener, numbers(18, 30))
      listener.stdout_bytes()
    })

    is_unchanged = sounds[0] == sounds[1]
    expect is_unchanged
  })
}

// ## Other commands during a hold

test "w works during a hold, and every way of stopping leaves the bookmark at what was heard" {
  set_time_limit(120s)
  with_server(:textbook, () => {
    listener = start_listener()
    type_during(listener, 3, "h")
    wait(10s)
    listener.type_text(each("h w\n", "w g14\n", "w b2\n"))
    expect_held(listener, 5s, numbers(0, 4))
    expect listener.stderr() == "page 11: Cells\n"
    way = each(Stop.all)
    stop(listener, way)
    expect listener.wait_for_exit(1s) == way.exit_code
    expect listener.stderr() == "page 11: Cells\n{way.message}"
    expect phrases_begun(listener) == numbers(0, 4) and next_run_begins_with() == 3
  })
}

test "moves don't end a hold, and c plays the phrase that they led to" {
  with_server(:textbook, () => {
    listener = start_listener()
    type_during(listener, 3, "h g14")
    wait(10s)
    listener.type_text("w b3 w\n")
    expect_held(listener, 5s, numbers(0, 4))
    lines = "page 15: Cells, The nucleus\npage 12: Cells, The nucleus\n"
    expect listener.stderr() == lines
    listener.type_text("c\n")
    expect_soon(listener, 15)
    expect_run(listener, numbers(0, 4) + numbers(15, 30), lines)
  })
}

// ## Outages

test "h and c work during an outage" {
  with_server(:textbook, () => {
    listener = start_listener()
    wait_for_phrase(listener, 8)
    partition([host("home")])
    listener.type_text("h\n")
    expect_held(listener, 10s, numbers(0, 9))
    listener.type_text("c\n")
    expect_soon(listener, 9)
    wait(5s)
    heal_network()
    expect_run(listener, numbers(0, 30))
  })
}

test "a hold outlasts a long outage and a restart of the server" {
  with_server(:textbook, () => {
    listener = start_listener()
    type_during(listener, 3, "h")
    partition([host("home")])
    wait(1m)
    send_sigterm()
    start([])
    wait(2m)
    heal_network()
    expect_held(listener, 5s, numbers(0, 4))
    listener.type_text("c\n")
    expect_run(listener, numbers(0, 30))
  })
}

test "the wait for a silent server starts afresh at a c that ends a hold, and at no other" {
  set_time_limit(120s)
  with_server(:textbook, () => {
    listener = start_listener()
    wait_for_phrase(listener, 3)
    partition([host("home")])
    (first, gap, second, left) =
      each(("h", 3m, "c", 2m), ("", 100s, "h c", 2m), ("h c", 100s, "c", 20s))
    listener.type_text("{first}\n")
    wait(gap)
    listener.type_text("{second}\n")
    expect listener.wait_for_exit(left - 1s) is none
    expect listener.wait_for_exit(2s) == 1 and listener.stderr() == "the server isn't answering\n"
  })
}

// ## Refusals

// The server restarts with another recording, or with none. Returns what the student is told.
fn refuse_book(is_withdrawn: Bool) -> Str {
  send_sigterm()
  if not is_withdrawn {
    serve_book(edition(numbers(3, 30)))
    return changed_message
  }

  remove_file("books/biology.wav")
  start([])
  "the server has no such book\n"
}

test "a refusal waits for c, and then for the phrases that were cleared" {
  set_time_limit(120s)
  with_server(:textbook, () => {
    listener = start_listener()
    type_during(listener, 4, "h")
    wait(5s)
    message = refuse_book(is_withdrawn: each(false, true))
    (line, count) = each(("", 18), ("n", 5))  // The buffer had filled, with phrases 5 to 17.
    listener.type_text("{line}\n")
    expect_held(listener, 1m, numbers(0, 5))
    expect listener.stderr() == ""
    listener.type_text("c\n")
    expect listener.wait_for_exit(1m) == 1 and listener.stderr() == message
    expect phrases_begun(listener) == numbers(0, count)
  })
}

test "a stop after a refusal is the same with a hold as without" {
  set_time_limit(120s)
  with_server(:textbook, () => {
    listener = start_listener()
    type_during(listener, 4, each("", "h"))
    is_withdrawn = each(false, true)
    message = refuse_book(is_withdrawn)
    wait(5s)
    listener.type_text("q\n")
    expect listener.wait_for_exit(4s) == if is_withdrawn { 0 } else { 1 }
    expect listener.stderr() == missed_message + if is_withdrawn { "" } else { message }
  })
}

test "the book goes on if it's put back during a hold" {
  with_server(:textbook, () => {
    listener = start_listener()
    type_during(listener, 4, "h")
    _ = refuse_book(is_withdrawn: each(false, true))
    wait(1m)
    serve_book(edition(numbers(0, 30)))
    listener.type_text("c\n")
    expect_run(listener, numbers(0, 30))
  })
}
