// Sound is one channel of 16-bit samples. Lengths of time are counted in samples too.
import sha256

pub type Sample = i16

// These are numbers of samples.
pub const second = 8_000
pub const millisecond = second / 1_000

// This is about 74 hours, and as much as a WAV file can hold.
pub const max_recording_size = (0xffff_ffff - 36) / 2

pub type Recording = List<Sample> where it.size <= max_recording_size

// Both files and packets have the low byte of each sample first.
pub spec fn bytes_of(samples: [Sample]) -> List<u8> {
  claim result.size == 2 * samples.size
  claim every at, sample in samples {
    Int(result[2 * at]) + 256 * Int(result[2 * at + 1]) == Int(sample).floor_mod(65_536)
  }

  last = samples.last() else return []
  bits = Int(last).floor_mod(65_536)
  bytes_of(samples[..samples.size - 1]) + [u8(bits % 256), u8(bits / 256)]
}

pub fn to_bytes(samples: [Sample]) -> List<u8> {
  claim result == bytes_of(samples)

  var bytes = List<u8>()
  bytes.reserve(2 * samples.size)
  for sample in samples { bytes.put_le16(u16.wrap(sample)) }

  bytes
}

pub fn from_bytes(bytes: [u8]) -> List<Sample>? {
  claim every samples: List<Sample> {
    if bytes == bytes_of(samples) { result == samples }
  }

  if bytes.size % 2 != 0 { return none }
  List.filled_by(bytes.size / 2, at => i16.wrap(Int(bytes[2 * at]) + 256 * Int(bytes[2 * at + 1])))
}

// Tells one recording from another. It's the first half of the SHA-256 of the samples' bytes.
pub data Fingerprint { high: u64, low: u64 }

pub fn fingerprint(samples: [Sample]) -> Fingerprint {
  digest = sha256.sha256(to_bytes(samples))
  (some(high), some(low)) = (digest.be64(0), digest.be64(8)) else panic("a digest has 32 bytes")
  Fingerprint { high, low }
}

// This is from Python's hashlib.
expect fingerprint([1, -2]) == Fingerprint { high: 0xdd8b10d263a3a65c, low: 0x4bfc3680c3378c52 }

expect to_bytes([1, -2, -32_768]) == [1, 0, 0xfe, 0xff, 0, 0x80]
expect from_bytes([1, 0, 0]) is none

test "every sample reads back unchanged" {
  samples = List.filled_by(65_536, at => i16(at - 32_768))
  expect from_bytes(to_bytes(samples)) == samples
}
