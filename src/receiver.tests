import uuid

const permit: wire.Permit = wire.Permit { phrase: 4, pause: 960, end_packet: 13 }

fn packet(number: Size) -> Packet { Packet { number, samples: [i16(number)] } }

// Packets 10 to 12 were sent, and 11 was lost.
fn receiver_with_a_gap() -> Receiver {
  var receiver = Receiver.new(
    Opened {
      nonce: 0,
      stream: uuid.nil,
      first_phrase: 4,
      first_packet: 10,
      phrase_count: 9,
      recording: sound.fingerprint([]),
    },
    Window.new(round_trip: 1, limit: none),
  )

  _ = receiver.next_report(Progress {}, has_room: true)
  for number in [12, 10, 10] { receiver.receive_packet(packet(number)) }

  _ = receiver.receive_status(Status { serial: 1, sent: 13, permits: [] })
  receiver
}

test "a repair is asked for again only once it's known to be lost too" {
  var receiver = receiver_with_a_gap()
  expect receiver.next_report(Progress {}, has_room: true)
    is Report { serial: 2, acknowledged: 11, missing: [11], .. }
  expect receiver.next_report(Progress {}, has_room: true).missing.is_empty()
  _ = receiver.receive_status(Status { serial: each(2, 3), sent: 13, permits: [] })
  expect receiver.next_report(Progress {}, has_room: true).missing == [11]
}

test "a phrase is put in order, and cleared only once" {
  var receiver = receiver_with_a_gap()
  receiver.receive_packet(packet(11))
  expect receiver.next_report(Progress {}, has_room: true).acknowledged == 13
  status = Status { serial: 2, sent: 13, permits: [permit] }
  expect receiver.receive_status(status)
    == [Cleared { phrase: 4, pause: 960, samples: [10, 11, 12] }]
  expect receiver.receive_status(status).is_empty()
}

test "a faulty server can't clear a phrase that has a gap" {
  var receiver = receiver_with_a_gap()
  expect receiver.receive_status(Status { serial: 1, sent: 13, permits: [permit] }).is_empty()
}

test "a full listener asks for repairs, but nothing new" {
  var receiver = receiver_with_a_gap()
  expect receiver.next_report(Progress {}, has_room: false)
    is Report { wanted: 20, missing: [11], .. }
  expect receiver.next_report(Progress {}, has_room: true).wanted == 22
}
