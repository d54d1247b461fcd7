// What the tests in this folder share. Each is a lesson: a listener and the server's handling of
// requests, run a tick at a time over simulated_link.tests, with no sockets or processes.
import ../book { Book }
import ../fixtures { recording }
import ../sound { second }
import ./simulated_link { Lesson }

// ## Books

pub const natural = 4_000  // the narrator's pause

// The phrases last from half a second to three seconds.
pub fn phrase_sizes(count: Size) -> List<Size> {
  List.filled_by(count, number => 4_000 + number * 7_919 % 20_000)
}

pub fn start_of(phrase: Size) -> Size { phrase_sizes(phrase).sum() + phrase * natural }

// Every tenth phrase is a heading.
fn book_of(sizes: [Size]) -> Book {
  var book = Book.new(recording(sizes, natural))
  for phrase in 0..sizes.size by 10 { book.add_heading(sizes[..phrase].sum() + phrase * natural) }

  book
}

pub fn varied_book(count: Size) -> Book { book_of(phrase_sizes(count)) }

pub fn steady_book(count: Size) -> Book { book_of(List.filled(count, Size(2 * second))) }

// ## What happened

// Expects just these phrases to have been heard, each whole and unchanged, with pauses that keep
// their minimum. Returns the pauses. A fixture's samples are above 0 just in its phrases.
pub fn expect_heard(lesson: Lesson, phrases: [Size]) -> List<Int> {
  spoken =
    lesson.book.samples.split_where(sample => sample <= 0).filter(part => not part.is_empty())
  var rest = lesson.heard[..], pauses = List<Int>()
  for phrase in phrases {
    pause = rest.find_where(sample => sample != 0) else panic("a phrase was never heard")
    speech = spoken[phrase]
    is_unchanged = rest[pause..].first_items(speech.size) == speech
    expect is_unchanged
    pauses.push(pause)
    rest = rest[pause + speech.size..]
  }

  expect rest.all(sample => sample == 0)
  expect pauses[1..].all(pause => pause >= natural / 2)
  pauses[1..]
}

// ## Ranges for generated links and commands

pub type Percent = Int where 0 <= it <= 70
pub type Ticks = Int where 0 <= it <= 40
pub type Speed = Int where 300 <= it <= 10_000
pub type Jitter = Int where 0 <= it <= 3
pub type Count = i32 where -3 <= it <= 3
