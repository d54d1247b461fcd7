// Says where in a book a phrase is.
import ./book { Book, Heading, PageNumber }

// So the titles of all six levels fit in one datagram.
const max_title_size = 120

// Returns a line such as `page 12: Cells, Membranes, Pores`.
pub fn describe(book: Book, phrase: Size) -> Text {
  page = if page_at(book, phrase) is some(number) { "page {number}" } else { "no page" }
  titles = sections_at(book, phrase)
    .map(at => book.headings[at].title.first_bytes(max_title_size))
    .filter(title => not title.is_empty())
  if titles.is_empty() { "{page}: no heading" } else { "{page}: {titles.join(", ")}" }
}

// Returns the last page to begin at or before the phrase.
fn page_at(book: Book, phrase: Size) -> PageNumber? {
  claim result is none or any page in book.pages { page.number == result and page.phrase <= phrase }
  claim every page in book.pages {
    if page.phrase <= phrase { result is some(number) and number >= page.number }
  }

  book.pages[..book.pages.partition_point(page => page.phrase <= phrase)].last()?.number
}

// A section lasts until a heading of its level or an outer one.
spec fn holds(headings: [Heading], at: Int, phrase: Int) -> Bool {
  0 <= at < headings.size
    and headings[at].phrase <= phrase
    and every later in at + 1..headings.size {
      headings[later].phrase > phrase or headings[later].level > headings[at].level
    }
}

// Returns the indexes of the headings whose sections hold the phrase, outermost first.
fn sections_at(book: Book, phrase: Size) -> List<Size> {
  claim every at: Size { result.has(at) == holds(book.headings, at, phrase) }
  claim result.is_sorted()

  begun = book.headings.partition_point(heading => heading.phrase <= phrase)
  var found = List<Size>(), deepest = 6
  for at in reverse 0..begun {
    // A section that begins earlier holds the phrase just if it's no deeper than `deepest`.
    invariant every later in at..begun { book.headings[later].level > deepest }
    invariant deepest
      == if found.first() is some(outer) { book.headings[outer].level - 1 } else { 6 }
    invariant every other: Size {
      found.has(other) == (other >= at and holds(book.headings, other, phrase))
    }

    invariant found.is_sorted() and every other in found { at <= other < begun }

    level = book.headings[at].level
    if level <= deepest {
      found.insert(0, at)
      deepest = level - 1
    }
  }

  found
}
