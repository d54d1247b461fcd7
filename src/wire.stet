// The protocol's messages, and their bytes. PROTOCOL.md describes both.
import crc
import cursor { Cursor }

const magic = "WAP1"
const checksum_size = 4

// This fits in one packet on any IPv6 path.
pub const max_datagram_size = 1_200

pub type Number = Int where 0 <= it <= 0xffff_ffff
pub type ShortText = Text where it.size <= 255, "can have at most 255 bytes"

pub type Request = open(Open)

pub data Open {
  nonce: u64,  // The listener's choice, which is the same each time that it repeats the request.
  token: ShortText,
  book: ShortText,
}

pub type Reply = opened(Opened) | refused(nonce: u64, reason: Refusal)

pub data Opened { nonce: u64, first_phrase: Number, phrase_count: Number }

pub table Refusal | code: u8 | message: Literal {
  bad_token       | 1        | "the server doesn't know that token"
  try_later       | 2        | "the server is busy"
  no_such_book    | 3        | "the server has no such book"
}

// A datagram that's damaged, or belongs to some other protocol.
type Malformed {}

// ## Writing

pub fn Request.encode(self) -> List<u8> {
  var out = copy magic.bytes
  match self {
    :open(open) => {
      out.push('O')
      out.put_be64(open.nonce)
      put_text(edit out, open.token)
      put_text(edit out, open.book)
    }
  }

  with_checksum(out)
}

pub fn Reply.encode(self) -> List<u8> {
  var out = copy magic.bytes
  match self {
    :opened(opened) => {
      out.push('o')
      out.put_be64(opened.nonce)
      put_numbers(edit out, [opened.first_phrase, opened.phrase_count])
    }
    :refused(nonce, reason) => {
      out.push('x')
      out.put_be64(nonce)
      out.push(reason.code)
    }
  }

  with_checksum(out)
}

fn put_numbers(edit out: List<u8>, numbers: [Number]) {
  for number in numbers { out.put_be32(u32(number)) }
}

fn put_text(edit out: List<u8>, text: ShortText) {
  out.push(u8(text.size))
  out.extend(text)
}

fn with_checksum(take bytes: List<u8>) -> List<u8> {
  bytes.put_be32(crc.crc32(0, bytes))
  bytes
}

// ## Reading

pub fn decode_request(datagram: [u8]) -> Request? { decode(datagram, read_request) }

pub fn decode_reply(datagram: [u8]) -> Reply? { decode(datagram, read_reply) }

fn decode<T: Owned>(
  datagram: [u8],
  read_body: fn(edit Cursor) -> T fails cursor.Error | Malformed,
) -> T? {
  checked = try datagram.slice(0, datagram.size - checksum_size)
  if datagram.be32(checked.size) != crc.crc32(0, checked) { return none }
  var body = cursor.new(try checked.strip_prefix(magic))
  message = read_body(edit body) catch _ { return none }
  if body.is_at_end() { message } else { none }
}

fn read_request(edit body: Cursor) -> Request {
  match body.u8() {
    'O' => :open(Open {
      nonce: body.be64(),
      token: read_text(edit body),
      book: read_text(edit body),
    })
    else => fail Malformed {}
  }
}

fn read_reply(edit body: Cursor) -> Reply {
  match body.u8() {
    'o' => :opened(Opened {
      nonce: body.be64(),
      first_phrase: body.be32(),
      phrase_count: body.be32(),
    })
    'x' => :refused(body.be64(), read_refusal(edit body))
    else => fail Malformed {}
  }
}

fn read_text(edit body: Cursor) -> ShortText {
  size = body.u8()
  body.bytes(size).utf8() else fail Malformed {}
}

fn read_refusal(edit body: Cursor) -> Refusal {
  code = body.u8()
  Refusal.all.first_where(reason => reason.code == code) else fail Malformed {}
}
