// The lines that a student types, and what each has the listener do.
import ./book { Level }
import ./listener { Listener }
import ./moves { BackCount, Move }
import ./wire { Number }

pub const help: Literal = "commands: n or n1 to n6 next heading, p or p1 to p6 previous heading, g212 go to a page, b or b1 to b999 back by phrases, r return, w where am I, h hold, c continue, q quit"

// It stands in for a page whose number is too large to send, and no book has it either.
const impossible_page = 0

const digit = ascii_set("0123456789")

pub type Command = move(Move) | where_am_i | hold | go_on | quit

// Returns none if the line has anything but commands and spaces.
pub fn parse(line: [u8]) -> List<Command>? {
  var commands = List<Command>(), at = line.skip(0, " ")
  while at < line.size {
    end = line.skip(at + 1, digit)
    (letter, digits) = (line[at], line[at + 1..end])
    command = if digits.is_empty() { alone(letter) } else { with_number(letter, digits) }
    commands.push(try command)
    at = line.skip(end, " ")
  }

  commands
}

// Returns false at a `q`, and ignores the commands after it.
pub fn obey(edit listener: Listener, commands: [Command]) -> Bool {
  for command in commands {
    match command {
      :move(move) => listener.move(move)
      :where_am_i => listener.ask_where()
      :hold => listener.hold()
      :go_on => listener.go_on()
      :quit => return false
    }
  }

  true
}

table alone(letter: u8) -> Command? {
  'n'  => :move(:next(6))
  'p'  => :move(:previous(6))
  'b'  => :move(:back(1))
  'r'  => :move(:retrace)
  'w'  => :where_am_i
  'h'  => :hold
  'c'  => :go_on
  'q'  => :quit
  else => none
}

fn with_number(letter: u8, digits: [u8]) -> Command? {
  number = digits.to_int()
  :move(match letter {
    'n' => :next(try Level.of(try number))
    'p' => :previous(try Level.of(try number))
    'b' => :back(try BackCount.of(try number))
    'g' => :page(Number.of(number else impossible_page) else impossible_page)
    else => return none
  })
}

expect parse("") == [] and parse("  ") == []
expect parse("npbrwq") == parse(" n6 p6  b1 r w q ")
expect parse("hc h") == [:hold, :go_on, :hold]

expect parse("n1p2 g0212b999rwq") == [
  :move(:next(1)),
  :move(:previous(2)),
  :move(:page(212)),
  :move(:back(999)),
  :move(:retrace),
  :where_am_i,
  :quit,
]

test "a line with anything else in it has no commands" {
  wrong = each(
    "page 12",
    "quit",
    "n0",
    "n7",
    "p7",
    "n11",
    "n 1",
    "b0",
    "b1000",
    "b-1",
    "g",
    "g 12",
    "g+12",
    "r1",
    "w1",
    "h1",
    "c2",
    "q1",
    "N",
    "x",
    "12",
    "é",
    "b99999999999999999999",
  )
  expect parse(wrong) is none and parse("n {wrong} q") is none
}

test "a huge page number isn't taken for another" {
  expect parse(each("g4294967308", "g18446744073709551628")) == [:move(:page(0))]
}
