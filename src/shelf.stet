// The folder of books, in which NAME.wav is a recording and NAME.headings lists its headings.
import io
import ./book { Book }
import ./headings { Heading }
import ./narrator { Narration }
import ./sound { Recording }
import ./wav

// The books, by name.
pub type Shelf = Map<Text, Frozen<Book>>

pub type BadBook { name: Text, reason: LogLine }

BadBook is Shown {
  fn text(self) -> LogLine { "can't use the book {@name}: {@reason}" }
}

pub fn load(folder: Path) -> Shelf {
  var books = Map<Text, Frozen<Book>>()
  for file in io.list_names(folder) {
    name = file.strip_suffix(".wav") else continue
    books[name] = Frozen.of(load_book(folder, name))
  }

  books
}

fn load_book(folder: Path, name: Str) -> Book {
  samples = wav.decode(io.read("{folder}/{name}.wav")) catch wav.Fault(fault) {
    fail BadBook { name, reason: "{fault.message}" }
  }

  text = io.read_text("{folder}/{name}.headings") catch io.Error { reason: :missing, .. } { "" }
  listed = headings.parse(text) catch e { fail BadBook { name, reason: "{e}" } }
  build(samples, listed) catch fault { fail BadBook { name, reason: "{fault.message}" } }
}

pub fn build(take samples: Recording, listed: [Heading]) -> Book {
  var book = Book.new(samples)
  for heading in listed { book.add_heading(heading.sample) }

  book
}

// Makes up a recording of the script, and puts it on the shelf in place of any of that name.
pub fn add_made_up(folder: Path, name: Str, script: Str) -> Book {
  Narration { samples, headings: listed } = narrator.narrate(script)
  recording = Recording.of(samples)
    else fail BadBook { name, reason: "it's too long for a WAV file" }
  book = build(recording, listed) catch fault { fail BadBook { name, reason: "{fault.message}" } }
  io.make_folders(folder)
  io.save("{folder}/{name}.headings", headings.format(listed))
  io.save("{folder}/{name}.wav", wav.encode(book.samples))
  book
}
