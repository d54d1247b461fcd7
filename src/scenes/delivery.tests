// Getting a book from the server to a listener, and what happens when that fails.
import tasks
import server/scenarios {
  checkpoint, heal_network, host, partition, remove_file, send_sigterm, start, wait,
}
import ../fixtures { numbers }
import ../wire { Packet, Permit, Reply, Report, Status }
import ./helpers {
  ann, ben, expect_heard, expect_run, first_report, leaflet, open, phrases_begun, send, send_bytes,
  start_listener, type_during, wait_for_phrase, with_server,
}

with scenarios

test "a phrase is sent, repaired on request, and cleared once it's acknowledged" {
  with_server(:leaflet, () => {
    opened = open("phone", ann)
    id = opened.stream
    head = Reply.audio(id, Packet { number: 0, samples: leaflet[..512] })
    tail = Reply.audio(id, Packet { number: 1, samples: leaflet[512..1_000] })
    status = Status { serial: 1, sent: 2, permits: [] }
    expect send("phone", first_report(opened)) == [head, tail, :status(id, status)]
    expect send("phone", first_report(opened)).is_empty()

    report = Report { serial: 2, acknowledged: 1, wanted: 2, permitted: 0, missing: [1] }
    expect send("phone", :report(id, report)) == [tail, :status(id, Status { ..status, serial: 2 })]

    permit = Permit { phrase: 0, pause: 4_000, end_packet: 2 }
    expect send("phone", :report(id, Report { ..report, serial: 3, acknowledged: 2, missing: [] }))
      == [:status(id, Status { serial: 3, sent: 2, permits: [permit] })]
  })
}

test "students who ask at the same time each get their own phrase" {
  with_server(:leaflet, () => {
    simulate(only: [], () => tasks.each_index(4, number => {
      opened = open("phone-{number}", if number < 2 { ann } else { ben }, :phrase(number))
      packet = Packet { number: 2 * number, samples: leaflet[5_000 * number..][..512] }
      expect send("phone-{number}", first_report(opened))[0] == :audio(opened.stream, packet)
    }))
  })
}

test "a datagram that isn't a request gets no reply" {
  with_server(:leaflet, () => {
    expect send_bytes("phone", "GET / HTTP/1.1\r\n\r\n").is_empty()
    expect send_bytes("phone", [0]).is_empty()
  })
}

test "the server stops promptly when it's told to" {
  with_server(:leaflet, () => {
    since = checkpoint()
    send_sigterm()
    expect since.exit_codes() == [0] and checkpoint().at - since.at < 1000
  })
}

// ## When a listener can't go on

test "a listener says why it can't play" {
  with_server(:leaflet, () => {
    lost = start_listener(book: "history")
    expect lost.wait_for_exit(1s) == 1 and lost.stderr() == "the server has no such book\n"

    send_sigterm()
    alone = start_listener()
    expect alone.wait_for_exit(3m) == 1 and alone.stderr() == "the server isn't answering\n"
  })
}

test "a student whose book is withdrawn still hears the phrases that were cleared" {
  with_server(:textbook, () => {
    listener = start_listener()
    wait(12s)
    send_sigterm()
    remove_file("books/biology.wav")
    start([])
    expect listener.wait_for_exit(1m) == 1 and listener.stderr() == "the server has no such book\n"
    expect_heard(listener, numbers(0, 17))
  })
}

test "a listener that was suspended during an outage goes on afterward" {
  with_server(:textbook, () => {
    listener = start_listener()
    wait(12s)
    partition([host("home")])
    wait(50s)
    listener.signal(:stop)
    heal_network()
    wait(2m)
    listener.signal(:cont)
    expect_run(listener, numbers(0, 30))
  })
}

test "a listener gives up after two minutes of asking, and time that it's held up doesn't count" {
  with_server(:textbook, () => {
    listener = start_listener()
    wait(12s)
    partition([host("home")])
    before_hold = each(1s, 50s, 110s)
    wait(before_hold)
    listener.signal(:stop)
    wait(each(0s, 20s, 3m))
    listener.signal(:cont)
    wait(118s - before_hold)
    expect listener.exit_code() is none
    expect listener.wait_for_exit(4s) == 1 and listener.stderr() == "the server isn't answering\n"
  })
}

test "a listener whose move is never answered gives up" {
  with_server(:textbook, () => {
    listener = start_listener()
    wait_for_phrase(listener, 2)
    partition([host("home")])
    type_during(listener, 3, "g14")
    expect listener.wait_for_exit(2m) == 1 and listener.stderr() == "the server isn't answering\n"
    expect phrases_begun(listener) == numbers(0, 4)
  })
}
