// Where a student resumes. stopping.tests has how a listener leaves its last bookmark.
import tasks
import uuid
import server/scenarios {
  DiskFault, HostProcess, host, kill, main_host, power_loss, send_sigterm, set_disk_fault, start,
  wait, write_file,
}
import ../fixtures
import ../sound
import ../wav
import ../wire { Open, Opened, Report, Status }
import ./helpers {
  ann, ben, expect_run, expect_soon, first_report, hear, leaflet, next_run_begins_with, open,
  phrases_begun, resumes_at, send, start_listener, type_during, wait_for_phrase, with_server,
}

with scenarios

// ## Resuming

test "a student quits, resumes at that phrase, and can start again" {
  with_server(:leaflet, () => {
    first = start_listener()
    wait(2_300ms)
    first.type_text("q\n")
    expect_run(first, [0, 1, 2, 3], book: :leaflet)
    expect_run(start_listener(), [3, 4, 5], book: :leaflet)
    expect resumes_at(ann) == 5
    expect_run(start_listener("--from-start"), [0, 1, 2, 3, 4, 5], book: :leaflet)
  })
}

test "a student has a separate place in each book" {
  with_server(:leaflet, () => {
    hear("phone", ann, 4)
    send_sigterm()
    write_file("books/physics.wav", wav.encode(leaflet))
    start([])
    expect_run(start_listener(book: "physics"), [0, 1, 2, 3, 4, 5], book: :leaflet)
    expect resumes_at(ann) == 4
  })
}

test "a phrase that was only fetched doesn't move the bookmark" {
  with_server(:leaflet, () => {
    hear("phone", ann, 1)
    _ = send("phone", first_report(open("phone", ann, :phrase(5))))
    expect resumes_at(ann) == 1
  })
}

test "a stream at the end of the book has nothing to send, but still moves the bookmark" {
  with_server(:leaflet, () => {
    id = open("phone", ann, :phrase(6)).stream
    report = Report { serial: 1, acknowledged: 12, wanted: 20, permitted: 6, playing: 4 }
    expect send("phone", :report(id, report))
      == [:status(id, Status { serial: 1, sent: 12, permits: [] })]
    expect resumes_at(ann) == 4
  })
}

test "a late report from before a move doesn't move the bookmark back" {
  with_server(:leaflet, () => {
    earlier = open("phone", ann, :phrase(2)).stream
    hear("phone", ann, 4)
    late = Report { serial: 1, acknowledged: 4, wanted: 4, permitted: 2, playing: 1 }
    expect send("phone", :report(earlier, late)) == [:unknown_stream(earlier)]
    expect resumes_at(ann) == 4
  })
}

test "a bookmark beyond a shortened recording resumes at its last phrase" {
  with_server(:leaflet, () => {
    hear("phone", ann, 5)
    send_sigterm()
    write_file("books/biology.wav", wav.encode(fixtures.recording([1_000; 3])))
    start([])
    expect resumes_at(ann) == 2
  })
}

// ## Other students

test "each student resumes at their own last phrase, even after a power loss" {
  with_server(:leaflet, () => {
    _ = simulate(
      only: [],
      () => tasks.all(() => hear("phone", ann, 4), () => hear("tablet", ben, 2)),
    )
    expect resumes_at(ann) == 4 and resumes_at(ben) == 2

    wait(2s)
    power_loss()
    start([])
    expect resumes_at(ann) == 4 and resumes_at(ben) == 2
  })
}

test "nothing that another student sends can move Ann's place, or tell them where it is" {
  with_server(:leaflet, () => {
    // Each run has another secret, and has to give exactly the same replies.
    place = each(none, some(1), some(4))
    anns_stream = if place is some(phrase) {
      hear("phone", ann, phrase)
      open("phone", ann, :phrase(phrase), nonce: u64(100 + phrase)).stream
    } else {
      uuid.nil
    }

    wait(each(0s, 2s))  // Her bookmark is unsaved, or saved.
    for playing in 0..6 {
      forged = Report {
        serial: 9,
        acknowledged: 2 * playing + 2,
        wanted: 12,
        permitted: playing + 1,
        playing,
      }

      expect send("tablet", :report(anns_stream, forged)) == [:unknown_stream(anns_stream)]
    }

    expect send("tablet", :open(Open { nonce: 7, token: "ann", book: "biology" }))
      == [:refused(7, :bad_token)]
    expect send("tablet", :open(Open { nonce: 7, token: ben, book: "ann" }))
      == [:refused(7, :no_such_book)]

    // Ben even borrows her device, and repeats her nonce.
    for nonce in [u64(101), 104] {
      bens = open("phone", ben, :bookmark, nonce)
      expect bens == Opened {
        nonce,
        stream: bens.stream,
        first_phrase: 0,
        first_packet: 0,
        phrase_count: 6,
        recording: sound.fingerprint(leaflet),
      }

      expect bens.stream != anns_stream
    }

    hear("phone", ben, 5)
    expect resumes_at(ann) == (place else 0) and resumes_at(ben) == 5
  })
}

// ## Two devices, and dates

test "on two devices, the latest phrase to begin is the bookmark" {
  with_server(:leaflet, () => {
    id = open("phone", ann, :phrase(2)).stream
    report = Report { serial: 1, acknowledged: 4, wanted: 4, permitted: 2, playing: 0 }
    _ = send("phone", :report(id, report))
    hear("tablet", ann, 4)
    expect send("phone", :report(id, Report { ..report, serial: 2 })) is [:status(_, _)]
    expect resumes_at(ann) == 4
    _ = send("phone", :report(id, Report { ..report, serial: 3, playing: 1 }))
    expect resumes_at(ann) == 1
  })
}

fn quit_quietly(listener: HostProcess) {
  listener.type_text("q\n")
  expect listener.wait_for_exit(1s) == 0 and listener.stderr() == ""
}

test "a held listener leaves another device's bookmark alone, until it begins a phrase" {
  set_time_limit(120s)
  with_server(:textbook, () => {
    held = start_listener()
    type_during(held, 3, "h")
    other = start_listener()
    wait_for_phrase(other, 12)
    quit_quietly(other)

    is_moved = each(false, true)
    if is_moved {
      held.type_text("g14\n")
    } else {
      send_sigterm()
      start([])
    }

    wait(3s)
    resumed = each(12, if is_moved { 18 } else { 4 })
    if resumed != 12 {
      held.type_text("c\n")
      expect_soon(held, resumed)
    }

    quit_quietly(held)
    expect next_run_begins_with() == resumed
  })
}

test "the latest phrase is the bookmark, whatever the clocks say and however long a device slept" {
  with_server(:textbook, () => {
    first = start_listener()
    type_during(first, 1, "h")
    wait(3s)
    first.signal(:stop)
    (machine, jump) = (each(main_host(), host("home")), each(-1h, 1h))
    machine.move_clock(jump)
    second = start_listener()
    wait_for_phrase(second, 3)
    quit_quietly(second)
    third = start_listener()
    wait(1s)
    quit_quietly(third)
    expect phrases_begun(third) == [3]

    // Only the server can tell it that the server's clock has been put forward.
    first.signal(:cont)
    if machine == main_host() and jump > 0s { wait(300ms) }
    first.type_text("c\n")
    expect_soon(first, 2)
    quit_quietly(first)
    expect next_run_begins_with() == 2
  })
}

test "only a later date moves the bookmark, and a report with none is dated by the server" {
  with_server(:textbook, () => {
    opened = open("phone", ann, :phrase(30))
    end = opened.first_packet
    steps: List<(wire.Number, wire.Time?, Int)> = [
      (7, 5_000, 7),
      (9, 5_000, 7),
      (9, 4_999, 7),
      (2, 5_001, 2),
      (11, none, 11),
      (4, 5_002, 11),
    ]
    for at, (playing, began, bookmark) in steps {
      report = Report {
        serial: at + 1,
        acknowledged: end,
        wanted: end,
        permitted: 30,
        playing,
        began,
      }

      // A status with a time is a `d`, and one without is an `s`.
      expect send("phone", :report(opened.stream, report)) is [:status(_, status)]
        and (status.time is none) == (began is none)
      expect resumes_at(ann) == bookmark
    }
  })
}

test "no date that a faulty listener gives can freeze the bookmark" {
  with_server(:leaflet, () => {
    began: wire.Time = each(0, 1 << 56, (1 << 56) + 1, 0xffff_ffff_ffff_ffff)
    report = Report { serial: 1, acknowledged: 4, wanted: 4, permitted: 2, playing: 1, began }
    _ = send("phone", :report(open("phone", ann, :phrase(2)).stream, report))
    expect_run(start_listener(), [1, 2, 3, 4, 5], book: :leaflet)
    expect resumes_at(ann) == 5
  })
}

// ## Crashes and bad disks

test "a held listener brings back the place that a crash lost" {
  with_server(:textbook, () => {
    listener = start_listener()
    type_during(listener, 3, "g14")
    wait(1s)
    set_disk_fault(:full)  // so that 18 is heard of, but not saved
    type_during(listener, 18, "h")
    wait(2s)
    kill()
    set_disk_fault(:ok)
    start([])
    wait(5s)
    quit_quietly(listener)
    expect next_run_begins_with() == 18
  })
}

test "a full disk doesn't stop the book, and a shutdown saves what was waiting" {
  with_server(:leaflet, () => {
    set_disk_fault(:full)
    hear("phone", ann, 5)
    wait(3s)
    hear("phone", ann, 3)
    expect resumes_at(ann) == 3

    set_disk_fault(:ok)
    send_sigterm()
    start([])
    expect resumes_at(ann) == 3
  })
}

test "a bookmark that moves during a slow save isn't lost" {
  with_server(:leaflet, () => {
    set_disk_fault(:slow(3s))
    hear("phone", ann, 5)
    wait(1s)
    hear("phone", ann, 3)
    wait(30s)
    set_disk_fault(:ok)
    power_loss()
    start([])
    expect resumes_at(ann) == 3
  })
}

test "whatever fails during a save, the bookmark is the old one or the new" {
  with_server(:leaflet, () => {
    hear("phone", ann, 2)
    wait(2s)
    hear("phone", ann, 3)
    simulate(() => wait(2s))
    expect resumes_at(ann) is 2 | 3
  })
}

test "whatever the disk does, everyone is answered at once, and saved once it recovers" {
  set_time_limit(120s)
  with_server(:leaflet, () => {
    faults: List<DiskFault> = [:full, :error, :slow(30s)]
    var (anns, bens) = (0, 0)
    for fault in [each(faults), each(faults)] {
      set_disk_fault(fault)

      // A request waits only 100 ms for its replies.
      for _ in 0..7 {
        (anns, bens) = ((anns + 1) % 6, (bens + 5) % 6)
        _ = tasks.all(() => hear("phone", ann, anns), () => hear("tablet", ben, bens))
        expect resumes_at(ann) == anns and resumes_at(ben) == bens
        wait(15s)
      }
    }

    set_disk_fault(:ok)
    wait(1m)
    power_loss()
    start([])
    expect resumes_at(ann) == anns and resumes_at(ben) == bens
  })
}
