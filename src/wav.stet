// Reads and writes WAV files, in the one format that books use.
import cursor { Cursor }
import ./sound { Recording }

pub table Fault | message: Literal {
  not_wav       | "it isn't a WAV file"
  wrong_format  | "it isn't 16-bit mono PCM at 8,000 samples a second"
  cut_short     | "it's cut short"
}

const format: List<u8> = format_chunk()

fn format_chunk() -> List<u8> {
  var chunk = List<u8>()
  chunk.put_le16(1)  // PCM
  chunk.put_le16(1)  // channels
  chunk.put_le32(sound.second)
  chunk.put_le32(2 * sound.second)  // bytes a second
  chunk.put_le16(2)                 // bytes a sample
  chunk.put_le16(16)                // bits a sample
  chunk
}

// Returns what comes before this many samples.
pub fn header(size: Size) -> List<u8> {
  require size <= sound.max_recording_size

  var bytes = copy "RIFF".bytes
  bytes.put_le32(u32(36 + 2 * size))
  bytes.extend("WAVEfmt ")
  bytes.put_le32(u32(format.size))
  bytes.extend(format)
  bytes.extend("data")
  bytes.put_le32(u32(2 * size))
  bytes
}

pub fn encode(samples: Recording) -> List<u8> { header(samples.size) + sound.to_bytes(samples) }

pub fn decode(file: [u8]) -> Recording fails Fault {
  if not file.starts_with("RIFF") or file.slice(8, 12) != "WAVE".bytes { fail :not_wav }
  var chunks = cursor.new(file[12..])
  bytes = find_data(edit chunks) catch cursor.Error(_) { fail :cut_short }
  samples = sound.from_bytes(bytes) else fail :cut_short
  Recording.of(samples) else fail :not_wav
}

fn find_data(edit chunks: Cursor) -> [u8] {
  var has_format = false
  loop {
    name = chunks.bytes(4)
    size = chunks.le32()
    body = chunks.bytes(size)
    if name == "fmt " { has_format = body.starts_with(format) }
    if name == "data" {
      return if has_format { body } else { fail Fault.wrong_format }
    }

    _ = chunks.bytes(size % 2)  // A chunk is padded to an even size.
  }
}
