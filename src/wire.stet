// The protocol's messages, and their bytes. PROTOCOL.md describes both.
part wire_layout, wire_lists

import crc
import cursor { Cursor }
import type_parts { Optional }
import uuid { Uuid }
import ./book { Level, packet_size }
import ./moves { BackCount, Move, Position }
import ./sound { Fingerprint, Sample }

const magic = "WAP1"
const checksum_size = 4

// This fits in one packet on any IPv6 path.
pub const max_datagram_size = 1_200

// The most packets, and the most permits, that answer one report.
pub const max_burst = 8
pub const max_permits = 32

// The most moves in one question.
pub const max_moves = 200

pub type Number = Int where 0 <= it <= 0xffff_ffff
pub type Time = u64  // in milliseconds, by the server's clock
pub type ShortText = Text where it.size <= 255, "can have at most 255 bytes"

pub type PacketNumbers = List<Number> where it.size <= max_burst
pub type Permits = List<Permit> where it.size <= max_permits
pub type PacketSamples = List<Sample> where 1 <= it.size <= packet_size
pub type Moves = List<Move> where it.size <= max_moves
pub type Destinations = List<Number?> where it.size <= max_moves
pub type Description = Text where it.size <= 1_000

pub type Request =
  | open(Open)
  | report(stream: Uuid, report: Report)
  | question(stream: Uuid, question: Question)

pub data Open {
  nonce: u64,  // The listener's choice, which is the same each time that it repeats the request.
  token: ShortText,
  book: ShortText,
  place: Place = :bookmark,
  replaces: Replaced? = none,
}

// The stream that a listener had last, and the recording that its phrase numbers belong to.
pub data Replaced { stream: Uuid, recording: Fingerprint }

pub type Place = bookmark | phrase(Number) | page(Number)

// All that the server needs to know of a listener, so that a lost report needn't be repeated.
pub data Report {
  serial: Number,               // It rises with each report, from 1.
  acknowledged: Number,         // Every packet below this has arrived.
  wanted: Number,               // There's room for the packets below this.
  permitted: Number,            // The permit for every phrase below this has arrived.
  buffered: Number = 0,         // what's left to play of those phrases and their pauses
  overrun: Number = 0,          // all the silence in this stream beyond what its permits asked for
  playing: Number? = none,      // the phrase that began most recently
  began: Time? = none,          // that phrase's date, unless the listener doesn't give dates
  missing: PacketNumbers = [],  // the packets to send again
}

// Asking one changes nothing, so it can be repeated or overtaken.
pub type Question =
  // `earlier` counts the moves before these.
  | route(earlier: Number, from: Position, moves: Moves)
  | whereabouts(phrase: Number)

pub type Finding =
  | route(earlier: Number, destinations: Destinations)  // A refused move's is none.
  | whereabouts(phrase: Number, description: Description)

pub type Reply =
  | opened(Opened)
  | refused(nonce: u64, reason: Refusal)
  | audio(stream: Uuid, packet: Packet)
  | status(stream: Uuid, status: Status)
  | finding(stream: Uuid, finding: Finding)
  | unknown_stream(Uuid)

pub data Opened {
  nonce: u64,
  stream: Uuid,
  first_phrase: Number,
  first_packet: Number,
  phrase_count: Number,
  recording: Fingerprint,
}

pub data Packet { number: Number, samples: PacketSamples }

// This follows the packets that answer a report.
pub data Status {
  serial: Number,  // the report's
  sent: Number,    // Every packet below this has been sent.
  permits: Permits,
  time: Time? = none,  // the server's clock, which is given just if the report had a date
}

// Clears a phrase to play, once there has been `pause` of silence. Its packets begin where the
// last phrase's ended.
pub data Permit { phrase: Number, pause: Number, end_packet: Number }

pub table Refusal   | code: u8 | message: Literal {
  bad_token         | 1        | "the server doesn't know that token"
  try_later         | 2        | "the server is busy"
  no_such_book      | 3        | "the server has no such book"
  no_such_phrase    | 4        | "the book has no such phrase"
  recording_changed | 5        | "the recording has changed, so your place may have moved"
  no_such_page      | 6        | "no such page"
}

// A datagram that's damaged, or belongs to some other protocol.
type Malformed {}

// ## Writing

pub fn Request.encode(self) -> List<u8> {
  claim result == framed(request_bytes(self))
  claim result.size <= max_datagram_size

  var out = copy magic.bytes
  match self {
    :open(open) => {
      out.push('O')
      out.put_be64(open.nonce)
      put_text(edit out, open.token)
      put_text(edit out, open.book)
      put_place(edit out, open.place)
      if open.replaces is some(replaced) {
        put_stream(edit out, 'S', replaced.stream)
        put_fingerprint(edit out, replaced.recording)
      }
    }
    :report(stream, report) => {
      put_stream(edit out, if report.began is none { 'R' } else { 'D' }, stream)
      put_time(edit out, report.began)
      put_numbers(edit out, [report.serial, report.acknowledged, report.wanted, report.permitted])
      put_numbers(edit out, [report.buffered, report.overrun])
      put_optional(edit out, report.playing)
      put_numbers(edit out, report.missing)
    }
    :question(stream, question) => {
      put_stream(edit out, 'Q', stream)
      put_question(edit out, question)
    }
  }

  with_checksum(out)
}

pub fn Reply.encode(self) -> List<u8> {
  claim result == framed(reply_bytes(self))
  claim result.size <= max_datagram_size

  var out = copy magic.bytes
  match self {
    :opened(opened) => {
      put_stream(edit out, 'o', opened.stream)
      out.put_be64(opened.nonce)
      put_numbers(edit out, [opened.first_phrase, opened.first_packet, opened.phrase_count])
      put_fingerprint(edit out, opened.recording)
    }
    :refused(nonce, reason) => {
      out.push('x')
      out.put_be64(nonce)
      out.push(reason.code)
    }
    :audio(stream, packet) => {
      put_stream(edit out, 'a', stream)
      put_numbers(edit out, [packet.number])
      out.extend(sound.to_bytes(packet.samples))
    }
    :status(stream, status) => {
      put_stream(edit out, if status.time is none { 's' } else { 'd' }, stream)
      put_time(edit out, status.time)
      put_numbers(edit out, [status.serial, status.sent])
      put_permits(edit out, status.permits)
    }
    :finding(stream, finding) => {
      put_stream(edit out, 'f', stream)
      put_finding(edit out, finding)
    }
    :unknown_stream(stream) => put_stream(edit out, 'u', stream)
  }

  with_checksum(out)
}

fn put_question(edit out: List<u8>, question: Question) {
  claim out == old out + question_bytes(question)
  claim out.size <= old out.size + 14 + 5 * max_moves

  match question {
    :route(earlier, from, asked) => {
      out.push('M')
      put_numbers(edit out, [earlier, from.phrase])
      put_optional(edit out, from.left)
      put_moves(edit out, asked)
    }
    :whereabouts(phrase) => {
      out.push('W')
      put_numbers(edit out, [phrase])
    }
  }
}

fn put_moves(edit out: List<u8>, asked: [Move]) {
  claim out == old out + asked.flat_map(move_bytes)
  claim out.size <= old out.size + 5 * asked.size

  for move in asked { put_move(edit out, move) }
}

fn put_move(edit out: List<u8>, move: Move) {
  claim out == old out + move_bytes(move)
  claim out.size == old out.size + 5

  (letter, number): (u8, Number) = match move {
    :next(deepest) => ('n', deepest)
    :previous(deepest) => ('p', deepest)
    :page(page) => ('g', page)
    :back(count) => ('b', count)
    :retrace => ('r', 0)
  }

  out.push(letter)
  put_numbers(edit out, [number])
}

fn put_finding(edit out: List<u8>, finding: Finding) {
  claim out == old out + finding_bytes(finding)
  claim out.size <= old out.size + 1_005

  match finding {
    :route(earlier, destinations) => {
      out.push('M')
      put_numbers(edit out, [earlier])
      put_destinations(edit out, destinations)
    }
    :whereabouts(phrase, description) => {
      out.push('W')
      put_numbers(edit out, [phrase])
      out.extend(description)
    }
  }
}

fn put_destinations(edit out: List<u8>, destinations: [Number?]) {
  claim out == old out + destinations.flat_map(optional_bytes)
  claim out.size <= old out.size + 5 * destinations.size

  for destination in destinations { put_optional(edit out, destination) }
}

fn put_optional(edit out: List<u8>, number: Number?) {
  claim out == old out + optional_bytes(number)

  out.push(if number is none { 0 } else { 1 })
  if number is some(present) { put_numbers(edit out, [present]) }
}

fn put_time(edit out: List<u8>, time: Time?) {
  claim out == old out + time_bytes(time)

  if time is some(present) { out.put_be64(present) }
}

fn put_permits(edit out: List<u8>, permits: [Permit]) {
  claim out == old out + permits.flat_map(permit_bytes)
  claim out.size == old out.size + 12 * permits.size

  for permit in permits {
    put_numbers(edit out, [permit.phrase, permit.pause, permit.end_packet])
  }
}

fn put_place(edit out: List<u8>, place: Place) {
  claim out == old out + place_bytes(place)

  match place {
    :bookmark => out.push('B')
    :phrase(phrase) => {
      out.push('P')
      put_numbers(edit out, [phrase])
    }
    :page(number) => {
      out.push('G')
      put_numbers(edit out, [number])
    }
  }
}

fn put_stream(edit out: List<u8>, kind: u8, stream: Uuid) {
  claim out == old out + [kind] + stream_bytes(stream)

  out.push(kind)
  out.extend(stream.bytes())
}

fn put_fingerprint(edit out: List<u8>, recording: Fingerprint) {
  claim out == old out + fingerprint_bytes(recording)

  out.put_be64(recording.high)
  out.put_be64(recording.low)
}

fn put_numbers(edit out: List<u8>, numbers: [Number]) {
  claim out == old out + numbers.flat_map(number_bytes)
  claim out.size == old out.size + 4 * numbers.size

  for number in numbers { out.put_be32(u32(number)) }
}

fn put_text(edit out: List<u8>, text: ShortText) {
  claim out == old out + text_bytes(text)

  out.push(u8(text.size))
  out.extend(text)
}

fn with_checksum(take bytes: List<u8>) -> List<u8> {
  bytes.put_be32(crc.crc32(0, bytes))
  bytes
}

// ## Reading

pub fn decode_request(datagram: [u8]) -> Request? {
  claim never panics

  claim every request: Request {
    if datagram == framed(request_bytes(request)) { result == request }
  }

  decode(datagram, read_request)
}

pub fn decode_reply(datagram: [u8]) -> Reply? {
  claim never panics

  claim every reply: Reply {
    if datagram == framed(reply_bytes(reply)) { result == reply }
  }

  decode(datagram, read_reply)
}

fn decode<T: Owned>(
  datagram: [u8],
  read_body: fn(edit Cursor) -> T fails cursor.Error | Malformed,
) -> T? {
  checked = try datagram.slice(0, datagram.size - checksum_size)
  if datagram.be32(checked.size) != crc.crc32(0, checked) { return none }
  var body = cursor.new(try checked.strip_prefix(magic))
  message = read_body(edit body) catch _ { return none }
  if body.is_at_end() { message } else { none }
}

fn read_request(edit body: Cursor) -> Request {
  claim every request: Request {
    if old body.rest == request_bytes(request) {
      succeeds and result == request and body.rest.is_empty()
    }
  }

  match body.u8() {
    'O' => :open(Open {
      nonce: body.be64(),
      token: read_text(edit body),
      book: read_text(edit body),
      place: read_place(edit body),
      replaces: read_replaced(edit body),
    })
    'R' => :report(read_stream(edit body), read_report(edit body, began: none))
    'D' => :report(read_stream(edit body), read_dated_report(edit body))
    'Q' => :question(read_stream(edit body), read_question(edit body))
    else => fail Malformed {}
  }
}

fn read_reply(edit body: Cursor) -> Reply {
  claim every reply: Reply {
    if old body.rest == reply_bytes(reply) { succeeds and result == reply and body.rest.is_empty() }
  }

  match body.u8() {
    'o' => :opened(Opened {
      stream: read_stream(edit body),
      nonce: body.be64(),
      first_phrase: body.be32(),
      first_packet: body.be32(),
      phrase_count: body.be32(),
      recording: read_fingerprint(edit body),
    })
    'x' => :refused(body.be64(), read_refusal(edit body))
    'a' => :audio(read_stream(edit body), read_packet(edit body))
    's' => :status(read_stream(edit body), read_status(edit body, time: none))
    'd' => :status(read_stream(edit body), read_dated_status(edit body))
    'f' => :finding(read_stream(edit body), read_finding(edit body))
    'u' => :unknown_stream(read_stream(edit body))
    else => fail Malformed {}
  }
}

fn read_place(edit body: Cursor) -> Place {
  claim every place: Place {
    if (old body.rest).starts_with(place_bytes(place)) {
      succeeds and result == place and old body.rest == place_bytes(place) + body.rest
    }
  }

  match body.u8() {
    'B' => :bookmark
    'P' => :phrase(body.be32())
    'G' => :page(body.be32())
    else => fail Malformed {}
  }
}

fn read_replaced(edit body: Cursor) -> Replaced? {
  claim every replaced: Replaced? {
    if old body.rest == replaced_bytes(replaced) {
      succeeds and result == replaced and body.rest.is_empty()
    }
  }

  if body.is_at_end() { return none }
  if body.u8() != 'S' { fail Malformed {} }
  Replaced { stream: read_stream(edit body), recording: read_fingerprint(edit body) }
}

fn read_fingerprint(edit body: Cursor) -> Fingerprint {
  claim every recording: Fingerprint {
    if (old body.rest).starts_with(fingerprint_bytes(recording)) {
      succeeds and result == recording and old body.rest == fingerprint_bytes(recording) + body.rest
    }
  }

  Fingerprint { high: body.be64(), low: body.be64() }
}

fn read_stream(edit body: Cursor) -> Uuid {
  claim every stream: Uuid {
    if (old body.rest).starts_with(stream_bytes(stream)) {
      succeeds and result == stream and old body.rest == stream_bytes(stream) + body.rest
    }
  }

  Uuid { high: body.be64(), low: body.be64() }
}

fn read_dated_report(edit body: Cursor) -> Report {
  claim every report: Report {
    if report.began is some(began) and old body.rest == long_bytes(began) + report_bytes(report) {
      succeeds and result == report and body.rest.is_empty()
    }
  }

  began = body.be64()
  read_report(edit body, began)
}

fn read_report(edit body: Cursor, began: Time?) -> Report {
  claim every report: Report {
    if report.began == began and old body.rest == report_bytes(report) {
      succeeds and result == report and body.rest.is_empty()
    }
  }

  Report {
    serial: body.be32(),
    acknowledged: body.be32(),
    wanted: body.be32(),
    permitted: body.be32(),
    buffered: body.be32(),
    overrun: body.be32(),
    playing: read_optional(edit body),
    began,
    missing: read_missing(edit body),
  }
}

fn read_optional(edit body: Cursor) -> Number? {
  claim every number: Number? {
    if (old body.rest).starts_with(optional_bytes(number)) {
      succeeds and result == number and old body.rest == optional_bytes(number) + body.rest
    }
  }

  Optional<Number>.read(edit body)
}

fn read_missing(edit body: Cursor) -> PacketNumbers {
  claim every written: PacketNumbers {
    if old body.rest == written.flat_map(number_bytes) {
      succeeds and result == written and body.rest.is_empty()
    }
  }

  PacketNumbers.of(read_to_end<Number>(edit body)) else fail Malformed {}
}

fn read_packet(edit body: Cursor) -> Packet {
  claim every packet: Packet {
    if old body.rest == packet_bytes(packet) {
      succeeds and result == packet and body.rest.is_empty()
    }
  }

  number = body.be32()
  samples = sound.from_bytes(body.bytes(body.remaining())) else fail Malformed {}
  Packet { number, samples: PacketSamples.of(samples) else fail Malformed {} }
}

fn read_dated_status(edit body: Cursor) -> Status {
  claim every status: Status {
    if status.time is some(told) and old body.rest == long_bytes(told) + status_bytes(status) {
      succeeds and result == status and body.rest.is_empty()
    }
  }

  time = body.be64()
  read_status(edit body, time)
}

fn read_status(edit body: Cursor, time: Time?) -> Status {
  claim every status: Status {
    if status.time == time and old body.rest == status_bytes(status) {
      succeeds and result == status and body.rest.is_empty()
    }
  }

  Status { serial: body.be32(), sent: body.be32(), permits: read_permits(edit body), time }
}

fn read_permits(edit body: Cursor) -> Permits {
  claim every written: Permits {
    if old body.rest == written.flat_map(permit_bytes) {
      succeeds and result == written and body.rest.is_empty()
    }
  }

  Permits.of(read_to_end<Permit>(edit body)) else fail Malformed {}
}

fn read_question(edit body: Cursor) -> Question {
  claim every question: Question {
    if old body.rest == question_bytes(question) {
      succeeds and result == question and body.rest.is_empty()
    }
  }

  match body.u8() {
    'M' => {
      earlier = body.be32()
      from = Position { phrase: body.be32(), left: read_optional(edit body) }
      :route(earlier, from, read_moves(edit body))
    }
    'W' => :whereabouts(body.be32())
    else => fail Malformed {}
  }
}

fn read_moves(edit body: Cursor) -> Moves {
  claim every written: Moves {
    if old body.rest == written.flat_map(move_bytes) {
      succeeds and result == written and body.rest.is_empty()
    }
  }

  Moves.of(read_to_end<Move>(edit body)) else fail Malformed {}
}

fn read_finding(edit body: Cursor) -> Finding {
  claim every finding: Finding {
    if old body.rest == finding_bytes(finding) {
      succeeds and result == finding and body.rest.is_empty()
    }
  }

  match body.u8() {
    'M' => :route(body.be32(), read_destinations(edit body))
    'W' => :whereabouts(body.be32(), read_description(edit body))
    else => fail Malformed {}
  }
}

fn read_destinations(edit body: Cursor) -> Destinations {
  claim every written: Destinations {
    if old body.rest == written.flat_map(optional_bytes) {
      succeeds and result == written and body.rest.is_empty()
    }
  }

  Destinations.of(read_to_end<Number?>(edit body)) else fail Malformed {}
}

fn read_description(edit body: Cursor) -> Description {
  claim every text: Description {
    if old body.rest == text.bytes { succeeds and result == text and body.rest.is_empty() }
  }

  text = body.bytes(body.remaining()).utf8() else fail Malformed {}
  Description.of(text) else fail Malformed {}
}

fn read_text(edit body: Cursor) -> ShortText {
  claim every text: ShortText {
    if (old body.rest).starts_with(text_bytes(text)) {
      succeeds and result == text and old body.rest == text_bytes(text) + body.rest
    }
  }

  size = body.u8()
  body.bytes(size).utf8() else fail Malformed {}
}

fn read_refusal(edit body: Cursor) -> Refusal {
  code = body.u8()
  Refusal.all.first_where(reason => reason.code == code) else fail Malformed {}
}
