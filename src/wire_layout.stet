// The bytes of each message, as PROTOCOL.md gives them. Each writer in wire.stet claims to write
// these, and each reader claims that if they come next, it returns the same value.
part of wire

// Reading a message undoes writing it.
pub proof fn request_reads_back(request: Request) {
  claim decode_request(request.encode()) == request
}

pub proof fn reply_reads_back(reply: Reply) { claim decode_reply(reply.encode()) == reply }

spec fn framed(body: [u8]) -> List<u8> {
  checked = "WAP1".bytes + body
  checked + big_endian_bytes(Int(crc.crc32_of(0, checked)), 4)
}

spec fn number_bytes(number: Number) -> List<u8> { big_endian_bytes(number, 4) }

spec fn long_bytes(number: u64) -> List<u8> { big_endian_bytes(Int(number), 8) }

spec fn time_bytes(time: Time?) -> List<u8> {
  if time is some(present) { long_bytes(present) } else { [] }
}

spec fn stream_bytes(stream: Uuid) -> List<u8> { long_bytes(stream.high) + long_bytes(stream.low) }

spec fn fingerprint_bytes(recording: Fingerprint) -> List<u8> {
  long_bytes(recording.high) + long_bytes(recording.low)
}

// ## Replies

spec fn reply_bytes(reply: Reply) -> List<u8> {
  match reply {
    :opened(opened) => ['o'] + opened_bytes(opened)
    :refused(nonce, reason) => ['x'] + long_bytes(nonce) + [refusal_byte(reason)]
    :audio(stream, packet) => ['a'] + stream_bytes(stream) + packet_bytes(packet)
    :status(stream, status) => [if status.time is none { 's' } else { 'd' }]
      + stream_bytes(stream)
      + time_bytes(status.time)
      + status_bytes(status)
    :finding(stream, finding) => ['f'] + stream_bytes(stream) + finding_bytes(finding)
    :unknown_stream(stream) => ['u'] + stream_bytes(stream)
  }
}

spec fn opened_bytes(opened: Opened) -> List<u8> {
  stream_bytes(opened.stream)
    + long_bytes(opened.nonce)
    + number_bytes(opened.first_phrase)
    + number_bytes(opened.first_packet)
    + number_bytes(opened.phrase_count)
    + fingerprint_bytes(opened.recording)
}

spec fn refusal_byte(reason: Refusal) -> u8 {
  match reason {
    :bad_token => 1
    :try_later => 2
    :no_such_book => 3
    :no_such_phrase => 4
    :recording_changed => 5
    :no_such_page => 6
  }
}

spec fn packet_bytes(packet: Packet) -> List<u8> {
  number_bytes(packet.number) + sound.bytes_of(packet.samples)
}

spec fn status_bytes(status: Status) -> List<u8> {
  number_bytes(status.serial) + number_bytes(status.sent) + status.permits.flat_map(permit_bytes)
}

spec fn permit_bytes(permit: Permit) -> List<u8> {
  number_bytes(permit.phrase) + number_bytes(permit.pause) + number_bytes(permit.end_packet)
}

spec fn finding_bytes(finding: Finding) -> List<u8> {
  match finding {
    :route(earlier, destinations) =>
      ['M'] + number_bytes(earlier) + destinations.flat_map(optional_bytes)
    :whereabouts(phrase, description) => ['W'] + number_bytes(phrase) + description.bytes
  }
}

// ## Requests

spec fn request_bytes(request: Request) -> List<u8> {
  match request {
    :open(open) => ['O'] + open_bytes(open)
    :report(stream, report) => [if report.began is none { 'R' } else { 'D' }]
      + stream_bytes(stream)
      + time_bytes(report.began)
      + report_bytes(report)
    :question(stream, question) => ['Q'] + stream_bytes(stream) + question_bytes(question)
  }
}

spec fn open_bytes(open: Open) -> List<u8> {
  long_bytes(open.nonce)
    + text_bytes(open.token)
    + text_bytes(open.book)
    + place_bytes(open.place)
    + replaced_bytes(open.replaces)
}

spec fn replaced_bytes(replaced: Replaced?) -> List<u8> {
  present = replaced else return []
  ['S'] + stream_bytes(present.stream) + fingerprint_bytes(present.recording)
}

spec fn text_bytes(text: ShortText) -> List<u8> { [u8(text.size)] + text.bytes }

spec fn place_bytes(place: Place) -> List<u8> {
  match place {
    :bookmark => ['B']
    :phrase(phrase) => ['P'] + number_bytes(phrase)
    :page(number) => ['G'] + number_bytes(number)
  }
}

spec fn report_bytes(report: Report) -> List<u8> {
  number_bytes(report.serial)
    + number_bytes(report.acknowledged)
    + number_bytes(report.wanted)
    + number_bytes(report.permitted)
    + number_bytes(report.buffered)
    + number_bytes(report.overrun)
    + optional_bytes(report.playing)
    + report.missing.flat_map(number_bytes)
}

spec fn question_bytes(question: Question) -> List<u8> {
  match question {
    :route(earlier, from, asked) => ['M']
      + number_bytes(earlier)
      + number_bytes(from.phrase)
      + optional_bytes(from.left)
      + asked.flat_map(move_bytes)
    :whereabouts(phrase) => ['W'] + number_bytes(phrase)
  }
}

spec fn move_bytes(move: Move) -> List<u8> {
  match move {
    :next(deepest) => ['n'] + number_bytes(deepest)
    :previous(deepest) => ['p'] + number_bytes(deepest)
    :page(page) => ['g'] + number_bytes(page)
    :back(count) => ['b'] + number_bytes(count)
    :retrace => ['r'] + number_bytes(0)
  }
}

spec fn optional_bytes(number: Number?) -> List<u8> {
  if number is some(present) { [1] + number_bytes(present) } else { [0] }
}
