import sim

test "a request reads back as it was written, and fits in a datagram" (request: Request) {
  expect decode_request(request.encode()) == request
  expect request.encode().size <= max_datagram_size
}

test "a reply reads back as it was written, and fits in a datagram" (reply: Reply) {
  expect decode_reply(reply.encode()) == reply
  expect reply.encode().size <= max_datagram_size
}

test "a reply is never taken for a request, so two servers can't talk forever" (reply: Reply) {
  expect decode_request(reply.encode()) is none
}

test "a datagram that's damaged or cut short is dropped" (reply: Reply) {
  var bytes = reply.encode()
  at = Sim.below(bytes.size)
  expect decode_reply(bytes[..at]) is none
  bytes[at] ^= u8(1 + Sim.below(255))
  expect decode_reply(bytes) is none
}

test "a body with a good checksum is read exactly, or dropped" (request: Request, byte: u8) {
  var bytes = request.encode()
  bytes.truncate(bytes.size - checksum_size)
  expect decode_request(with_checksum(bytes + [byte])) is none

  bytes[Sim.below(bytes.size)] = byte
  datagram = with_checksum(bytes)
  if decode_request(datagram) is some(changed) { expect changed.encode() == datagram }
}
