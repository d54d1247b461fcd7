import ./fixtures { textbook }

test "each move starts from where the one before it led" {
  moves: List<Move> = [:next(1), :previous(2), :back(4), :previous(6), :next(6), :back(999)]
  expect Position { phrase: 3 }.route(moves, textbook()) == [20, 15, 11, 10, 15, 0]
}

test "only a page or a return that isn't refused leaves a phrase to return to" {
  moves: List<Move> = [:page(13), :retrace, :page(14), :next(6), :page(0), :retrace, :retrace]
  expect Position { phrase: 3 }.route(moves, textbook()) == [none, none, 18, 20, none, 3, 20]
}

test "a deeper heading isn't heeded, even if there's no other" {
  book = textbook()
  expect Position { phrase: 21 }.route([:next(2), :next(3)], book) == [21, 25]
  expect Position { phrase: 19 }.route([:previous(1), :previous(1)], book) == [2, 0]
}
