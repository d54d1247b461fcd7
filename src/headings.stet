// The file that lists a book's headings and pages. Each line is a time in milliseconds, and then a
// heading such as `## Membranes` or a page such as `@212`.
import ./book { Level, PageNumber }
import ./sound { millisecond }

pub type Mark = heading(level: Level, title: Text) | page(PageNumber)

pub data Entry { sample: Size, mark: Mark }

pub data BadLine { number: Size }

BadLine is Shown {
  fn text(self) -> LogLine { "line {@number} of its headings doesn't begin with a time" }
}

pub data BadPage { digits: Text }

BadPage is Shown {
  fn text(self) -> LogLine { "page {@digits} isn't from 1 to 99999" }
}

pub fn parse(text: Str) -> List<Entry> {
  var found = List<Entry>()
  for index, line in text.lines() {
    if line.is_blank() { continue }
    found.push(parse_line(line.trim_start()) else fail BadLine { number: index + 1 })
  }

  found
}

fn parse_line(line: Str) -> Entry? {
  (digits, _) = line.trim_end().cut(' ')
  time = try digits.to_int()
  sample = try Size.of(try time.checked_mul(millisecond))
  rest = line[digits.size..].trim_start()
  Entry { sample, mark: parse_mark(rest) else :heading(1, rest.trim_end()) }
}

// Returns none for ordinary words, which are a title in this file and a paragraph in a script.
pub fn parse_mark(text: Str) -> Mark? {
  if text.trim().strip_prefix("@") is some(digits) and is_number(digits) {
    number = digits.to_int() else fail BadPage { digits }
    return :page(PageNumber.of(number) else fail BadPage { digits })
  }

  hashes = text.skip(0, "#")
  title = try text[hashes..].strip_prefix(" ")
  :heading(try Level.of(hashes), title.trim())
}

fn is_number(text: Str) -> Bool {
  not text.is_empty() and text.bytes.all(byte => byte.is_digit())
}

pub fn format(listed: [Entry]) -> Text {
  listed.map(entry => "{entry.sample / millisecond} {format_mark(entry.mark)}\n").join("")
}

fn format_mark(mark: Mark) -> Text {
  match mark {
    :page(number) => "@{number}"
    :heading(1, title) if title.get(0) is not some('#' | '@') => title
    :heading(level, title) => "{"#".repeat(level)} {title}"
  }
}

expect parse("0 The cell\r\n\r\n1500") == [
  Entry { sample: 0, mark: :heading(1, "The cell") },
  Entry { sample: 12_000, mark: :heading(1, "") },
]

expect format([Entry { sample: 12_000, mark: :heading(1, "The cell") }]) == "1500 The cell\n"

test "one to six # and a space give a level, and @ and digits give a page" {
  (text, mark) = each(
    ("# Cells", Mark.heading(1, "Cells")),
    ("  ######  Pores ", Mark.heading(6, "Pores")),
    ("## ", Mark.heading(2, "")),
    ("# @12", Mark.heading(1, "@12")),
    ("# ## Walls", Mark.heading(1, "## Walls")),
    ("@1", Mark.page(1)),
    (" @099999 ", Mark.page(99_999)),
  )
  listed = parse("0 {text}")
  expect listed == [Entry { sample: 0, mark }] and parse(format(listed)) == listed
}

test "any other title is level 1" {
  title = each("####### Deep", "##Walls", "##", "@", "@home", "@12 Cells", "@-1", "@+1", "@1.5")
  expect parse("0 {title}") == [Entry { sample: 0, mark: :heading(1, title) }]
}

test "a page's number has to be in range" {
  expect parse("0 @{each("0", "100000", "99999999999999999999")}") fails BadPage { .. }
}

test "a line has to begin with a time that's in range" {
  expect parse("0 Cells\n{each("Tissues", "-1", "1.5", "9223372036854775807")}") fails BadLine {
    number: 2,
  }
}
