// Takes a student's commands in the order typed. Only the server has the book's headings and pages,
// so each command waits here until a question about it has been answered.
import ./book { Book }
import ./moves { Move, Position }
import ./wire { Finding, Number, Question }

type Message = ready(Text) | whereabouts(phrase: Number)

pub type Navigator {
  pub readonly position: Position? = none,  // It's none until the first stream opens.
  pub readonly moves: List<Move> = [],      // all of this run's
  pub readonly settled: Size = 0,           // how many of those have been made or refused
  pub readonly has_moved: Bool = false,     // The sound has yet to follow a move to `position`.

  // For each `w` whose phrase isn't known yet, the number of moves that came before it.
  unplaced: Deque<Size> = Deque(),
  messages: Deque<Message> = Deque(),
}
  claim @settled <= @moves.size
  claim @position is not none or not @has_moved

  // No move is forgotten, changed or settled twice.
  claim every method {
    (old @moves).is_prefix_of(@moves) and @settled >= old @settled
  }

  // A move that's waiting keeps its starting point, so an answer is right however late it comes.
  claim every method {
    if old @position is not none and @settled == old @settled < old @moves.size {
      @position == old @position
    }
  }

pub fn Navigator.new() -> Navigator { Navigator {} }

// They differ at most in what they have to say.
pub spec fn Navigator.has_same_course(self, other: Navigator) -> Bool {
  @position == other.position
    and @moves == other.moves
    and @settled == other.settled
    and @has_moved == other.has_moved
}

// While this holds, the phrases that are buffered may be the wrong ones to play.
pub fn Navigator.is_moving(self) -> Bool { @has_moved or @settled < @moves.size }

pub fn Navigator.has_said_all(self) -> Bool {
  @settled == @moves.size and @unplaced.is_empty() and @messages.is_empty()
}

// The first stream has opened at this phrase, or the phrase has begun.
pub fn Navigator.arrive(edit self, phrase: Number) {
  proved require @position is none or not @is_moving()
  claim @position == Position { phrase, left: (old @position)?.left }

  @position = Position { phrase, left: @position?.left }
  @place_wheres()
}

pub fn Navigator.move(edit self, move: Move) {
  // It waits its turn, unless it's sure to be refused.
  claim @moves == old @moves + [move]
    or (@moves == old @moves
      and @settled == @moves.size
      and @position is some(position)
      and every book: Book { position.destination(move, book) is none })

  // This needs no server, so it needn't hold up the sound.
  if move is :retrace
      and @settled == @moves.size
      and @position is some(Position { left: none, .. }) {
    @refuse(move)
  } else {
    @moves.push(move)
  }
}

pub fn Navigator.ask_where(edit self) {
  claim @has_same_course(old self)

  @unplaced.push_back(@moves.size)
  @place_wheres()
}

// Moves come first, since the sound is waiting for them.
pub fn Navigator.question(self) -> Question? {
  claim (result is some(:route(_, _, _))) == (@position is not none and @settled < @moves.size)
  claim if result is some(:route(earlier, from, asked)) {
    earlier == @settled and @position == from and asked == @moves[@settled..].first_items(200)
  }

  if @settled < @moves.size {
    return :route(@settled, try @position, copy @moves[@settled..].first_items(wire.max_moves))
  }

  for message in @messages {
    if message is :whereabouts(phrase) { return :whereabouts(phrase) }
  }

  none
}

pub fn Navigator.receive(edit self, finding: Finding) {
  // A finding counts only if it's about the very next moves, so a repeated or late one doesn't. It
  // then leads to just where those moves do.
  claim if finding is :route(earlier, destinations)
      and earlier == old @settled
      and earlier + destinations.size <= @moves.size
      and old @position is some(from) {
    @settled == earlier + destinations.size
      and @has_moved == (old @has_moved or destinations.any(destination => destination is not none))
      and every book: Book {
        if from.is_route(@moves[earlier..@settled], destinations, book) {
          @position == from.after_all(@moves[earlier..@settled], book)
        }
      }
  } else {
    @has_same_course(old self)
  }

  claim @moves == old @moves and (@has_moved or @position == old @position)

  match finding {
    :route(earlier, destinations) => {
      is_awaited = earlier == @settled and destinations.size <= @moves.size - @settled
      if is_awaited and @position is not none { @follow(destinations) }
    }
    :whereabouts(phrase, description) => {
      for at in 0..@messages.size {
        if @messages[at] == :whereabouts(phrase) { @messages[at] = :ready(description) }
      }
    }
  }
}

fn Navigator.follow(edit self, destinations: [Number?]) {
  proved require @position is not none and @settled + destinations.size <= @moves.size
  claim @settled == old @settled + destinations.size
  claim @has_moved == (old @has_moved or destinations.any(destination => destination is not none))

  for destination in destinations { @settle(destination) }
}

fn Navigator.settle(edit self, destination: Number?) {
  proved require @position is not none and @settled < @moves.size

  move = @moves[@settled]
  @position = @position.map(position => position.after(move, destination))
  @settled += 1
  if destination is none { @refuse(move) } else { @has_moved = true }
  @place_wheres()
}

fn Navigator.refuse(edit self, move: Move) {
  @messages.push_back(
    :ready(if move is :retrace { "nothing to return to" } else { "no such page" })
  )
}

fn Navigator.place_wheres(edit self) {
  position = @position else return
  while @unplaced.first() == @settled {
    @unplaced.pop_front()
    @messages.push_back(:whereabouts(position.phrase))
  }
}

// Returns the phrase that the sound has to go to, once every move is settled.
pub fn Navigator.take_destination(edit self) -> Number? {
  claim result == if old @has_moved and @settled == @moves.size { @position?.phrase } else { none }
  claim @has_moved == (old @has_moved and result is none)

  if not @has_moved or @settled < @moves.size { return none }
  @has_moved = false
  @position?.phrase
}

// Returns the lines that are ready to print, in the order of their commands.
pub fn Navigator.take_lines(edit self) -> List<Text> {
  claim @has_same_course(old self)

  var lines = List<Text>()
  while @messages.first() is some(:ready(line)) {
    lines.push(line)
    @messages.pop_front()
  }

  lines
}
