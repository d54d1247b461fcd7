// A slow model of what a student should hear and be told, through any commands, quits and faults.
// It shares no code with the program's own moves.
import ../book { Book, Level }
import ../fixtures { recording }
import ../sound { Sample, millisecond }
import ./helpers { Count, Ticks, natural, phrase_sizes, start_of }
import ./simulated_link { Lesson, Quality, restart_server }

// ## The book

const last_phrase = 12

// The book begins with a phrase that isn't a heading, and then has its sections.
table level_of(phrase: Int) -> Level? {
  1    => 1
  4    => 3
  7    => 2
  10   => 1
  else => none
}

// Each is a page's number, and its first phrase.
const pages: List<(Int, Int)> = [(2, 1), (3, 6), (5, 6), (6, 12)]

pub fn book_in_sections() -> Book {
  var book = Book.new(recording(phrase_sizes(last_phrase + 1), natural))
  for phrase in 0..=last_phrase {
    if level_of(phrase) is some(level) {
      book.add_heading(start_of(phrase), level, "Part {phrase}")
    }
  }

  for (number, phrase) in pages { book.add_page(start_of(phrase), number) }

  book
}

fn is_heading(phrase: Int, deepest: Int) -> Bool {
  level_of(phrase) is some(level) and level <= deepest
}

// Goes a phrase at a time to the next heading.
fn heading_from(from: Int, step: Int, deepest: Int) -> Int {
  var at = from + step
  while 0 < at <= last_phrase and not is_heading(at, deepest) { at += step }

  if 0 <= at <= last_phrase { at } else { from }
}

// Reads the book from its start, and closes sections as it goes.
fn described(phrase: Int) -> Text {
  var page = "no page", sections = List<(Int, Text)>()
  for at in 0..=phrase {
    for (number, first) in pages {
      if first == at { page = "page {number}" }
    }

    level = level_of(at) else continue
    sections.retain(((outer, _)) => outer < level)
    sections.push((level, "Part {at}"))
  }

  titles = sections.map(((_, title)) => copy title).join(", ")
  if sections.is_empty() { "{page}: no heading" } else { "{page}: {titles}" }
}

// ## The student

// It follows the sound itself, a sample at a time.
pub type Student {
  pub readonly next: Size = 0,              // the phrase that should begin next
  place: Size = 0,                          // where a command would start from
  left: Size? = none,                       // where `r` would lead
  untold: List<Text> = [],                  // the lines that should be printed next
  bookmark: Size = 0,                       // the last phrase to begin
  pub readonly unheard: List<Sample> = [],  // the rest of the current phrase, last sample first
  silence: Int? = none,                     // It's none until this listener has played something.
  is_holding: Bool = false,
  held: Int = 0,      // how much of that silence was during a hold
  lost: Int? = none,  // the time that may be made up, or none just after a move or a resume
}

pub fn Student.new() -> Student { Student {} }

fn Student.hear(edit self, sample: Sample, recorded: [Sample]) {
  if @unheard.is_empty() and sample == 0 {
    @silence = @silence.map(count => count + 1)
    if @is_holding { @held += 1 }
    return
  }

  if @unheard.is_empty() { @begin_phrase(recorded) }
  expect @unheard.pop() == sample
}

fn Student.begin_phrase(edit self, recorded: [Sample]) {
  expect @next <= last_phrase and not @is_holding
  pause = @silence else natural

  // A hold isn't lost time, though it may hide a pause that the server had stretched.
  waited = max(pause - @held, min(pause, natural + 1_500 * millisecond))
  lost = if @lost is some(earlier) { earlier + waited - natural } else { 0 }
  expect pause >= natural / 2 and lost >= 0
  self = Student {
    ..self,
    next: @next + 1,
    place: @next,
    bookmark: @next,
    unheard: recorded[start_of(@next)..start_of(@next + 1) - natural].reversed(),
    silence: 0,
    held: 0,
    lost,
  }
}

pub fn Student.listen(edit self, edit lesson: Lesson, ticks: Int) {
  for _ in 0..ticks {
    lesson.run(1)
    for sample in replace(edit lesson.heard, []) { @hear(sample, lesson.book.samples) }

    for line in lesson.listener.take_lines() { expect @untold.remove(0) == line }
  }
}

type Few = Int where 1 <= it <= 7
pub type Key = n(Level) | p(Level) | g(Few) | b(Few) | r | w
pub type Keys = List<Key> where it.size <= 5

// A command counts from the moment that it's typed, however long the server takes to answer.
fn Student.press(edit self, edit lesson: Lesson, key: Key) {
  from = @place
  match key {
    :n(level) => {
      lesson.enter("n{level}")
      @go_to(heading_from(from, 1, level))
    }
    :p(level) => {
      lesson.enter("p{level}")
      @go_to(heading_from(from, -1, level))
    }
    :g(number) => {
      lesson.enter("g{number}")
      @go_to(
        pages.first_where(page => page.0 == number)?.1 else return @untold.push("no such page")
      )
      @left = from
    }
    :b(count) => {
      lesson.enter("b{count}")
      @go_to(max(from - count, 0))
    }
    :r => {
      lesson.enter("r")
      @go_to(@left else return @untold.push("nothing to return to"))
      @left = from
    }
    :w => {
      lesson.enter("w")
      @untold.push(described(from))
    }
  }
}

fn Student.hold(edit self, edit lesson: Lesson, is_holding: Bool) {
  lesson.enter(if is_holding { "h" } else { "c" })
  @is_holding = is_holding
}

fn Student.go_to(edit self, phrase: Size) { (@place, @next, @lost) = (phrase, phrase, none) }

pub fn Student.move_by_headings(edit self, edit lesson: Lesson, count: Int) {
  for _ in 0..count.abs() {
    @press(edit lesson, if count > 0 { :n(6) } else { :p(6) })
  }
}

// ## A run

pub type Action =
  | wait
  | by_headings(Count)
  | press(Keys, is_in_outage: Bool)
  | quit_and_resume(after_late_requests: Bool)
  | restart_server
  | outage
  | long_delay(then_changes_address: Bool)

// Each action is followed by listening for that long.
pub type Actions = List<(Action, Ticks)> where it.size <= 20

// Before each action, `holds` may have the student type `h`, if it's true, or else `c`.
pub fn follow(actions: Actions, quality: Quality, seed: u32, holds: [Bool] = []) {
  var lesson = Lesson.new(book_in_sections(), quality, seed), student = Student {}
  while student.next == 0 { student.listen(edit lesson, 1) }

  for at, (action, ticks) in actions {
    if holds.get(at) is some(is_holding) { student.hold(edit lesson, is_holding) }
    match action {
      :wait => student.listen(edit lesson, 60)
      :by_headings(count) => student.move_by_headings(edit lesson, count)
      :press(keys, is_in_outage) => {
        if is_in_outage { lesson.quality.loss = 100 }
        for key in keys { student.press(edit lesson, key) }
      }
      :quit_and_resume(after_late_requests) => {
        lesson.quit_and_resume()
        if after_late_requests { lesson.release_late_requests() }
        student = Student {
          next: student.bookmark,
          place: student.bookmark,
          bookmark: student.bookmark,
        }
      }
      :restart_server => restart_server()
      :outage => lesson.quality.loss = 100
      :long_delay(_) => lesson.quality.delay = 600
    }

    student.listen(edit lesson, ticks)
    if action is :long_delay(true) { lesson.change_address() }
    lesson.quality = quality
  }

  student.hold(edit lesson, false)
  while not (lesson.listener.is_finished() and student.untold.is_empty()) {
    student.listen(edit lesson, 1)
  }

  expect student.next == last_phrase + 1 and student.unheard.is_empty()
  expect lesson.listener.navigator.has_said_all()
}
