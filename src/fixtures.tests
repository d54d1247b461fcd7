// Recordings and lists of phrases for the other tests.
import ./book { Book }
import ./headings
import ./shelf
import ./sound { Sample }

pub fn numbers(from: Size, to: Size) -> List<Size> { List.filled_by(to - from, at => from + at) }

// Makes phrases of exactly these sizes, with this pause between them. Speech is a ramp that doesn't
// repeat in step with packets or phrases, so a sample in the wrong place shows.
pub fn recording(sizes: [Size], pause: Size = 4_000) -> List<Sample> {
  margin = List.filled(320, i16(7))
  var samples = List<Sample>()
  for number, size in sizes {
    if number > 0 { samples.grow_by(pause, -5) }
    start = samples.size
    samples += margin
      + List.filled_by(size - 640, at => i16(1_000 + (start + at) % 30_011))
      + margin
  }

  samples
}

// In a book with a phrase every 2.5 s, these lead to phrases 2, 2, 5, 8, 10, 15, 18, 18, 20 and 25.
pub const textbook_headings = """
  5500 Cells
  5500 @11
  13000 ## Membranes
  21000 @12
  25500 ### Pores
  38000 ## The nucleus
  45200 @14
  45300 @15
  50500 # Tissues
  63000 ### Skin
  """

// It has 30 phrases, and those headings and pages.
pub fn textbook() -> Book {
  samples = List.filled(4_000, i16(0)) + recording([16_000; 30])
  shelf.build(samples, headings.parse(textbook_headings))
}
