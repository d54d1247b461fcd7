import ./fixtures { recording, textbook }

test "a page and a section each begin at their own phrase" {
  book = textbook()
  expect [1, 2, 14, 15, 17, 18, 20, 29].map(phrase => describe(book, phrase)) == [
    "no page: no heading",
    "page 11: Cells",
    "page 12: Cells, Membranes, Pores",
    "page 12: Cells, The nucleus",
    "page 12: Cells, The nucleus",
    "page 15: Cells, The nucleus",
    "page 15: Tissues",
    "page 15: Tissues, Skin",
  ]
}

test "a book may begin at a deep level, and a heading with no title isn't named" {
  var book = Book.new(recording([1_000; 3]))
  book.add_heading(0, 6, "Preface")
  book.add_heading(5_000, 2, "")
  book.add_heading(10_000, 3, "Pores")
  expect [0, 1, 2].map(phrase => describe(book, phrase))
    == ["no page: Preface", "no page: no heading", "no page: Pores"]
}

test "a long title is cut between characters" {
  var book = Book.new(recording([1_000]))
  book.add_heading(0, 1, "a{"é".repeat(100)}")
  expect describe(book, 0) == "no page: a{"é".repeat(59)}"
}
