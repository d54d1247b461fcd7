// A server that restarts with another recording, in the middle of a run.
import server/scenarios { HostProcess, heal_network, host, partition, send_sigterm, wait }
import ../commands
import ../fixtures { numbers }
import ./helpers {
  Stop, changed_message, edition, expect_heard, expect_run, missed_message, next_run_begins_with,
  phrases_begun, serve_book, start_listener, stop, type_during, wait_for_phrase, with_server,
}

with scenarios

// Expects this many phrases of the old recording, and then the message.
fn expect_change_after(listener: HostProcess, count: Size) {
  expect listener.wait_for_exit(1m) == 1 and listener.stderr() == changed_message
  expect_heard(listener, numbers(0, count))
}

// ## What counts as a change

test "a new edition isn't spliced in, and the next run resumes at the same time in it" {
  with_server(:textbook, () => {
    listener = start_listener()
    (phrases, resumed) = each((numbers(3, 30), 7), (numbers(30, 33) + numbers(0, 30), 1))
    wait_for_phrase(listener, 4)
    serve_book(edition(phrases))
    expect_change_after(listener, 17)
    expect next_run_begins_with() == resumed
  })
}

test "one different sample is a change of recording" {
  with_server(:textbook, () => {
    listener = start_listener()
    var samples = edition(numbers(0, 30))
    samples[22 * 20_000 + 9_000] += 1
    wait_for_phrase(listener, 4)
    serve_book(samples)
    expect_change_after(listener, 17)
  })
}

test "a recording that's too short for the listener's place is a change too" {
  with_server(:textbook, () => {
    listener = start_listener()
    wait_for_phrase(listener, 4)
    serve_book(edition(numbers(0, 5)), "0 One\n")
    expect_change_after(listener, 17)
  })
}

test "the same samples in a fresh file, with new headings, aren't a change" {
  with_server(:textbook, () => {
    listener = start_listener()
    wait_for_phrase(listener, 4)
    serve_book(edition(numbers(0, 30)), "0 One\n45000 Two\n")
    expect_run(listener, numbers(0, 30))
  })
}

// ## What the student hears and is told

test "the student is told of a change, even if the server has gone again by then" {
  with_server(:textbook, () => {
    listener = start_listener()
    wait_for_phrase(listener, 4)
    serve_book(edition(numbers(3, 30)))
    wait_for_phrase(listener, 6)
    send_sigterm()
    expect_change_after(listener, 17)
  })
}

test "the book goes on if its recording is put back before the cleared phrases run out" {
  with_server(:textbook, () => {
    listener = start_listener()
    for (phrase, first) in [(4, 3), (6, 0)] {
      wait_for_phrase(listener, phrase)
      serve_book(edition(numbers(first, 30)))
    }

    expect_run(listener, numbers(0, 30))
  })
}

test "a move that meets a new recording finishes its phrase, and plays no other" {
  with_server(:textbook, () => {
    listener = start_listener()
    wait_for_phrase(listener, 4)
    send_sigterm()
    listener.type_text("n\n")
    wait(300ms)
    serve_book(edition(numbers(3, 30)))
    expect_change_after(listener, 5)
  })
}

test "a move drops what's buffered, even once the listener knows of the change" {
  with_server(:textbook, () => {
    listener = start_listener()
    wait_for_phrase(listener, 4)
    serve_book(edition(numbers(3, 30)))
    wait_for_phrase(listener, 6)
    listener.type_text(each("n\n", "p\n", "b\n", "g12\n", "g13\n"))
    expect_change_after(listener, 7)
  })
}

test "w, a mistyped line or a refused r drops nothing after the recording has changed" {
  with_server(:textbook, () => {
    listener = start_listener()
    wait_for_phrase(listener, 4)
    serve_book(edition(numbers(3, 30)))
    type_during(listener, 6, "x\nr\nw")
    expect listener.wait_for_exit(1m) == 1 and phrases_begun(listener) == numbers(0, 17)
    expect listener.stderr() == "{commands.help}\nnothing to return to\n{changed_message}"
  })
}

test "a student who stops after the recording has changed is told, and their bookmark stays" {
  set_time_limit(120s)
  with_server(:textbook, () => {
    listener = start_listener()
    wait_for_phrase(listener, 4)
    partition([host("home")])
    serve_book(edition(numbers(3, 30)))
    wait(each(5s, 40s))  // There's still something to play, or there isn't.
    way = each(Stop.all)
    stop(listener, way)
    wait(1s)
    heal_network()
    expect listener.wait_for_exit(3s) == if way is :quit { 1 } else { way.exit_code }
    expect listener.stderr() == missed_message + changed_message
    expect next_run_begins_with() == 7
  })
}
