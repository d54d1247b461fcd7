import ./fixtures { recording }

expect Book.new(List.filled(9_000, i16(12))) fails :no_speech

test "a phrase's last packet is short, unless the phrase fills it exactly" {
  book = Book.new(recording([1_024, 1_025, 641]))
  expect book.first_packets == [0, 2, 5, 7]
  expect List.filled_by(7, packet => book.packet(packet).size) == [512, 512, 512, 512, 1, 512, 129]
}

type PhraseSize = Size where 641 <= it <= 3_000

test "a phrase's packets join up to its samples" (sizes: [PhraseSize; 4]) {
  samples = recording(sizes.map(size => Size(size)))
  book = Book.new(samples)
  var start = 0
  for number, size in sizes {
    var joined = List<Sample>()
    for packet in book.first_packets[number]..book.first_packets[number + 1] {
      joined.extend(book.packet(packet))
    }

    expect joined == samples[start..start + size]
    start += size + 4_000
  }
}

test "a sample in a pause belongs to the phrase after it" {
  book = Book.new(recording([1_000, 1_000]))
  expect book.phrase_at(each(0, 999)) == 0
  expect book.phrase_at(each(1_000, 5_000, 5_999)) == 1
  expect book.phrase_at(6_000) is none
}

// It has ten phrases, and the headings are phrases 2, 5 and 7.
fn book_with_headings() -> Book {
  var book = Book.new(recording([1_000; 10]))
  for sample in [10_000, 24_000, 35_500] { book.add_heading(sample) }

  book
}

test "a move forward stops at the last heading" {
  book = book_with_headings()
  expect List.filled_by(10, from => book.next_heading(from, 6)) == [2, 2, 5, 5, 5, 7, 7, 7, 8, 9]
}

test "a move back stops at the start of the book" {
  book = book_with_headings()
  expect List.filled_by(10, from => book.previous_heading(from, 6))
    == [0, 0, 0, 2, 2, 2, 5, 5, 7, 7]
}

test "each heading needs a later phrase than the last" {
  var book = book_with_headings()
  expect book.add_heading(each(0, 35_999)) fails :heading_out_of_order
  expect book.add_heading(46_000) fails :heading_too_late
}

test "pages may share a phrase, but their numbers have to rise and their times can't fall" {
  var book = book_with_headings()
  book.add_page(9_000, 3)
  book.add_page(9_000, 4)
  book.add_page(10_999, 9)
  expect book.pages.map(page => page.phrase) == [2, 2, 2]
  expect book.add_page(20_000, each(8, 9)) fails :page_out_of_order
  expect book.add_page(10_998, 10) fails :page_too_early
  expect book.add_page(46_000, 10) fails :page_too_late
}
