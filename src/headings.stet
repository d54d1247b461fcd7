// The file that lists a book's headings. Each line is a time in milliseconds, and then a title for
// whoever edits the file. The student hears the title from the narrator.
import ./sound { millisecond }

pub data Heading { sample: Size, title: Text }

pub data BadLine { number: Size }

BadLine is Shown {
  fn text(self) -> LogLine { "line {@number} of its headings doesn't begin with a time" }
}

pub fn parse(text: Str) -> List<Heading> {
  var found = List<Heading>()
  for index, line in text.lines() {
    if line.is_blank() { continue }
    found.push(parse_line(line) else fail BadLine { number: index + 1 })
  }

  found
}

fn parse_line(line: Str) -> Heading? {
  (digits, title) = line.trim().cut(' ')
  time = try digits.to_int()
  Heading { sample: try Size.of(try time.checked_mul(millisecond)), title: title else "" }
}

pub fn format(listed: [Heading]) -> Text {
  listed.map(heading => "{heading.sample / millisecond} {heading.title}\n").join("")
}

expect parse("0 The cell\r\n\r\n1500")
  == [Heading { sample: 0, title: "The cell" }, Heading { sample: 12_000, title: "" }]

expect format([Heading { sample: 12_000, title: "The cell" }]) == "1500 The cell\n"

test "a line has to begin with a time that's in range" {
  expect parse("0 Cells\n{each("Tissues", "-1", "1.5", "9223372036854775807")}") fails BadLine {
    number: 2,
  }
}
