// The ways to move about a book, and where each leads.
import ./book { Book, Level }
import ./wire { Number }

pub type BackCount = Int where 1 <= it <= 999

pub type Move =
  | next(deepest: Level)  // These two heed only the headings down to that level.
  | previous(deepest: Level)
  | page(Number)
  | back(BackCount)
  | retrace  // to `Position.left`

pub data Position {
  phrase: Number,        // where the next command starts from
  left: Number? = none,  // the phrase that the latest `g` or `r` left
}

pub fn Position.is_in(self, book: Book) -> Bool {
  @phrase < book.phrases.size and not (@left is some(left) and left >= book.phrases.size)
}

// Returns none if the move is refused.
pub fn Position.destination(self, move: Move, book: Book) -> Number? {
  claim match move {
    :next(deepest) => result == book.next_heading(@phrase, deepest)
    :previous(deepest) => result == book.previous_heading(@phrase, deepest)
    :page(number) => result == book.find_page(number)
    :back(count) => result is some(phrase) and @phrase - phrase == min(count, @phrase)
    :retrace => result == @left
  }

  // No move leaves the book.
  claim if @is_in(book) and result is some(phrase) { phrase < book.phrases.size }

  match move {
    :next(deepest) => book.next_heading(@phrase, deepest)
    :previous(deepest) => book.previous_heading(@phrase, deepest)
    :page(number) => try book.find_page(number)
    :back(count) => max(@phrase - count, 0)
    :retrace => @left
  }
}

pub fn Position.after(self, move: Move, destination: Number?) -> Position {
  // A refused move counts for nothing.
  claim if destination is none { result == self }
  claim if destination is some(phrase) {
    result.phrase == phrase and match move {
      :page(_) | :retrace => result.left == @phrase
      :next(_) | :previous(_) | :back(_) => result.left == @left
    }
  }

  phrase = destination else return self
  Position { phrase, left: if move is :page(_) | :retrace { @phrase } else { @left } }
}

// Where these moves end up, when each is made once, in order.
pub spec fn Position.after_all(self, moves: [Move], book: Book) -> Position {
  last = moves.last() else return self
  before = @after_all(moves[..moves.size - 1], book)
  before.after(last, before.destination(last, book))
}

// Each destination is that of its move, from where the moves before it led.
pub spec fn Position.is_route(self, moves: [Move], destinations: [Number?], book: Book) -> Bool {
  destinations.size <= moves.size and every at, destination in destinations {
    destination == @after_all(moves[..at], book).destination(moves[at], book)
  }
}

// Returns each move's destination.
pub fn Position.route(self, moves: [Move], book: Book) -> List<Number?> {
  claim result.size == moves.size and @is_route(moves, result, book)

  var position = self, destinations = List<Number?>()
  for at, move in moves {
    invariant position == @after_all(moves[..at], book)

    destination = position.destination(move, book)
    destinations.push(destination)
    position = position.after(move, destination)
  }

  destinations
}
