// The folder of books, in which NAME.wav is a recording and NAME.headings lists its headings and
// pages.
import io
import ./book { Book }
import ./headings { Entry }
import ./narrator { Narration }
import ./sound { Recording }
import ./wav

// The books, by name.
pub type Shelf = Map<Text, Frozen<Book>>

pub type BadBook { name: Text, reason: LogLine }

BadBook is Shown {
  fn text(self) -> LogLine { "can't use the book {@name}: {@reason}" }
}

pub fn load(folder: Path) -> Shelf {
  var books = Map<Text, Frozen<Book>>()
  for file in io.list_names(folder) {
    name = file.strip_suffix(".wav") else continue
    books[name] = Frozen.of(load_book(folder, name))
  }

  books
}

fn load_book(folder: Path, name: Str) -> Book {
  samples = wav.decode(io.read("{folder}/{name}.wav")) catch wav.Fault(fault) {
    fail BadBook { name, reason: "{fault.message}" }
  }

  text = io.read_text("{folder}/{name}.headings") catch io.Error { reason: :missing, .. } { "" }
  listed = headings.parse(text) catch e { fail BadBook { name, reason: "{e}" } }
  build(samples, listed) catch fault { fail BadBook { name, reason: "{fault.message}" } }
}

pub fn build(take samples: Recording, listed: [Entry]) -> Book {
  var book = Book.new(samples)
  for entry in listed {
    match entry.mark {
      :heading(level, title) => book.add_heading(entry.sample, level, title)
      :page(number) => book.add_page(entry.sample, number)
    }
  }

  book
}

// Makes up a recording of the script, and puts it on the shelf in place of any of that name.
pub fn add_made_up(folder: Path, name: Str, script: Str) -> Book {
  Narration { samples, headings: listed } = narrator.narrate(script) catch e {
    fail BadBook { name, reason: "{e}" }
  }

  recording = Recording.of(samples)
    else fail BadBook { name, reason: "it's too long for a WAV file" }
  book = build(recording, listed) catch fault { fail BadBook { name, reason: "{fault.message}" } }
  io.make_folders(folder)
  save_book(folder, name, book.samples, listed)
  book
}

// Both files are written before either is replaced, so a full disk leaves the book as it was. The
// old headings go first, so a crash can't leave a recording with another's.
fn save_book(folder: Path, name: Str, samples: Recording, listed: [Entry]) {
  recording_file: Path = "{folder}/{name}.wav"
  headings_file: Path = "{folder}/{name}.headings"
  recording_draft: Path = "{folder}/{name}.wav.draft"
  headings_draft: Path = "{folder}/{name}.headings.draft"
  write_draft(recording_file, wav.encode(samples), recording_draft)
  write_draft(headings_file, headings.format(listed), headings_draft)
  io.remove(headings_file)
  io.rename(recording_draft, recording_file)
  io.rename(headings_draft, headings_file)
}

fn write_draft(file: Path, contents: [u8], draft: Path) {
  io.remove(draft)  // A crash may have left one.
  io.stage(file, contents, at: draft)
}
