import codec
import sim

test "the bytes are those that Python's struct and zlib make from PROTOCOL.md" {
  request = Request.open(Open { nonce: 7, token: "t", book: "bio", place: :page(212) })
  expect codec.hex(request.encode()) == "574150314f000000000000000701740362696f47000000d451e928a3"
  (stream, recording) = (Uuid { high: 1, low: 2 }, Fingerprint { high: 3, low: 4 })
  again = Open { nonce: 7, token: "t", book: "bio", replaces: Replaced { stream, recording } }
  expect codec.hex(Request.open(again).encode())
    == "574150314f000000000000000701740362696f425300000000000000010000000000000002"
      + "0000000000000003000000000000000409ca89db"
  opened = Opened { nonce: 7, stream, first_phrase: 5, first_packet: 6, phrase_count: 8, recording }
  expect codec.hex(Reply.opened(opened).encode())
    == "574150316f000000000000000100000000000000020000000000000007000000050000000600000008"
      + "000000000000000300000000000000046ef9d4e6"
  expect codec.hex(Reply.refused(7, :recording_changed).encode())
    == "5741503178000000000000000705fc4c3940"
  reply = Reply.audio(stream, Packet { number: 3, samples: [1, -2] })
  expect codec.hex(reply.encode())
    == "574150316100000000000000010000000000000002000000030100feff043510ef"
}

test "so are the bytes of questions and findings" {
  stream = Uuid { high: 1, low: 2 }
  asked: Moves = [:next(1), :previous(6), :page(212), :back(5), :retrace]
  question = Question.route(3, Position { phrase: 4, left: 5 }, asked)
  expect codec.hex(Request.question(stream, question).encode())
    == "5741503151000000000000000100000000000000024d000000030000000401000000056e00000001"
      + "700000000667000000d462000000057200000000a8166409"
  expect codec.hex(Reply.finding(stream, :route(3, [7, none])).encode())
    == "5741503166000000000000000100000000000000024d00000003010000000700ec578427"
  expect codec.hex(Request.question(stream, :whereabouts(3)).encode())
    == "5741503151000000000000000100000000000000025700000003713e186a"
  expect codec.hex(Reply.finding(stream, :whereabouts(3, "page 1: A")).encode())
    == "57415031660000000000000001000000000000000257000000037061676520313a2041b7423477"
}

test "so are the bytes of a dated report and its status" {
  stream = Uuid { high: 1, low: 2 }
  report = Report { serial: 1, acknowledged: 2, wanted: 3, permitted: 4, playing: 3, missing: [2] }
  expect codec.hex(Request.report(stream, Report { ..report, began: 9 }).encode())
    == "57415031440000000000000001000000000000000200000000000000090000000100000002"
      + "00000003000000040000000000000000010000000300000002ae6b1dd7"
  status = Status { serial: 1, sent: 3, permits: [], time: 9 }
  expect codec.hex(Reply.status(stream, status).encode())
    == "574150316400000000000000010000000000000002000000000000000900000001000000037d6cc91a"
}

test "a request reads back as it was written, and fits in a datagram" (request: Request) {
  expect decode_request(request.encode()) == request
  expect request.encode().size <= max_datagram_size
}

test "a reply reads back as it was written, and fits in a datagram" (reply: Reply) {
  expect decode_reply(reply.encode()) == reply
  expect reply.encode().size <= max_datagram_size
}

test "a reply is never taken for a request, so two servers can't talk forever" (reply: Reply) {
  expect decode_request(reply.encode()) is none
}

test "a datagram that's damaged or cut short is dropped" (reply: Reply) {
  var bytes = reply.encode()
  at = Sim.below(bytes.size)
  expect decode_reply(bytes[..at]) is none
  bytes[at] ^= u8(1 + Sim.below(255))
  expect decode_reply(bytes) is none
}

test "a body with a good checksum is read exactly, or dropped" (request: Request, byte: u8) {
  var bytes = request.encode()
  bytes.truncate(bytes.size - checksum_size)
  expect decode_request(with_checksum(bytes + [byte])) is none

  bytes[Sim.below(bytes.size)] = byte
  datagram = with_checksum(bytes)
  if decode_request(datagram) is some(changed) { expect changed.encode() == datagram }
}

test "the fullest messages fit in a datagram, and a fuller one is dropped" {
  permit = Permit { phrase: 1, pause: 2, end_packet: 3 }
  (reply, item_size) = each(
    (Reply.audio(uuid.nil, Packet { number: 1, samples: List.filled(512, i16(-1)) }), 2),
    (Reply.status(uuid.nil, Status { serial: 1, sent: 1, permits: List.filled(32, permit) }), 12),
  )
  expect reply.encode().size <= max_datagram_size and decode_reply(reply.encode()) == reply
  expect decode_reply(padded(reply.encode(), item_size)) is none
}

test "a report can't ask for more than eight repairs" {
  report = Report {
    serial: 1,
    acknowledged: 0,
    wanted: 9,
    permitted: 0,
    missing: [0, 1, 2, 3, 4, 5, 6, 7],
  }

  request = Request.report(uuid.nil, report)
  expect decode_request(request.encode()) == request
  expect decode_request(padded(request.encode(), 4)) is none
}

test "a question can't have more than 200 moves" {
  question = Question.route(0, Position { phrase: 0, left: 0 }, List.filled(200, Move.retrace))
  bytes = Request.question(uuid.nil, question).encode()
  expect bytes.size <= max_datagram_size and decode_request(bytes) == :question(uuid.nil, question)
  longer = concat([bytes[..bytes.size - checksum_size], "r\0\0\0\0"])
  expect decode_request(with_checksum(longer)) is none
}

fn padded(datagram: [u8], extra: Size) -> List<u8> {
  with_checksum(concat([datagram[..datagram.size - checksum_size], List.filled(extra, u8(0))]))
}
