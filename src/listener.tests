// These tests judge what the student hears against the recording itself.
import sim
import tasks
import ./book { Book, Level }
import ./bookmarks
import ./fixtures { numbers, recording }
import ./wire
import ./lessons/helpers {
  Count, Jitter, Percent, Speed, Ticks, expect_heard, natural, phrase_sizes, start_of, varied_book,
}
import ./lessons/simulated_link { Lesson, Quality, crash_server, restart_server }
import ./requests

with requests

test "moves follow one another, and each lets the phrase finish" {
  var lesson = Lesson.new(
    varied_book(25),
    Quality { loss: 20, repeats: 20, delay: 2, jitter: 3 },
    u32(each(0..5)),
  )
  while lesson.listener.player.playing != 2 { lesson.run(1) }

  for _ in 0..2 {
    lesson.enter("n")
    lesson.run(1)
  }

  while lesson.listener.player.playing != 21 { lesson.run(1) }

  lesson.enter("p")
  lesson.finish()
  _ = expect_heard(lesson, [0, 1, 2, 20, 21, 20, 21, 22, 23, 24])
}

test "on a narrow link, a move doesn't wait behind packets that it will drop" {
  var lesson = Lesson.new(varied_book(40), Quality { delay: 1, speed: 1_500 })
  lesson.run_to(3)
  lesson.enter("n")
  lesson.run(70)
  expect lesson.listener.last_phrase == 10
}

test "over a poor link, a student resumes at their last phrase, even in the middle of a move" {
  var lesson = Lesson.new(
    varied_book(15),
    Quality { loss: 40, repeats: 20, delay: 3, jitter: 10 },
    u32(each(0..3)),
  )
  lesson.run_to(11)
  lesson.enter(each("", "p"))
  lesson.run(1)
  lesson.quit_and_resume()
  if each(false, true) { restart_server() }
  lesson.heard.clear()
  lesson.finish()
  _ = expect_heard(lesson, numbers(11, 15))
}

test "a late report from a student's old address doesn't move their place back" {
  var lesson = Lesson.new(varied_book(8))
  lesson.run_to(2)
  lesson.quality.delay = 600
  lesson.run(1)
  lesson.change_address()
  lesson.quality.delay = 0
  lesson.run_to(5)
  lesson.quit_and_resume()
  lesson.release_late_requests()
  while lesson.listener.last_phrase is none { lesson.run(1) }

  expect lesson.listener.last_phrase == 5
}

test "a move back just as the book ends isn't lost" {
  var lesson = Lesson.new(varied_book(2))
  lesson.finish()
  lesson.enter("p")
  lesson.finish()
  _ = expect_heard(lesson, [0, 1, 0, 1])
}

// ## Any commands, quits and faults, against a model of what the student should hear

const last_phrase = 12

// The book begins with a phrase that isn't a heading, and then has its sections.
table level_of(phrase: Int) -> Level? {
  1    => 1
  4    => 3
  7    => 2
  10   => 1
  else => none
}

// Each is a page's number, and its first phrase.
const pages: List<(Int, Int)> = [(2, 1), (3, 6), (5, 6), (6, 12)]

fn is_heading(phrase: Int, deepest: Int) -> Bool {
  level_of(phrase) is some(level) and level <= deepest
}

// Goes a phrase at a time to the next heading.
fn heading_from(from: Int, step: Int, deepest: Int) -> Int {
  var at = from + step
  while 0 < at <= last_phrase and not is_heading(at, deepest) { at += step }

  if 0 <= at <= last_phrase { at } else { from }
}

// Reads the book from its start, and closes sections as it goes.
fn described(phrase: Int) -> Text {
  var page = "no page", sections = List<(Int, Text)>()
  for at in 0..=phrase {
    for (number, first) in pages {
      if first == at { page = "page {number}" }
    }

    level = level_of(at) else continue
    sections.retain(((outer, _)) => outer < level)
    sections.push((level, "Part {at}"))
  }

  titles = sections.map(((_, title)) => copy title).join(", ")
  if sections.is_empty() { "{page}: no heading" } else { "{page}: {titles}" }
}

// It follows the sound itself, a sample at a time.
type Student {
  next: Size = 0,              // the phrase that should begin next
  place: Size = 0,             // where a command would start from
  left: Size? = none,          // where `r` would lead
  untold: List<Text> = [],     // the lines that should be printed next
  bookmark: Size = 0,          // the last phrase to begin
  unheard: List<Sample> = [],  // the rest of the current phrase, last sample first
  silence: Int? = none,        // It's none until this listener has played something.
  is_holding: Bool = false,
  held: Int = 0,      // how much of that silence was during a hold
  lost: Int? = none,  // the time that may be made up, or none just after a move or a resume
}

fn Student.hear(edit self, sample: Sample, recorded: [Sample]) {
  if @unheard.is_empty() and sample == 0 {
    @silence = @silence.map(count => count + 1)
    if @is_holding { @held += 1 }
    return
  }

  if @unheard.is_empty() { @begin_phrase(recorded) }
  expect @unheard.pop() == sample
}

fn Student.begin_phrase(edit self, recorded: [Sample]) {
  expect @next <= last_phrase and not @is_holding
  pause = @silence else natural

  // A hold isn't lost time, though it may hide a pause that the server had stretched.
  waited = max(pause - @held, min(pause, natural + 1_500 * millisecond))
  lost = if @lost is some(earlier) { earlier + waited - natural } else { 0 }
  expect pause >= natural / 2 and lost >= 0
  self = Student {
    ..self,
    next: @next + 1,
    place: @next,
    bookmark: @next,
    unheard: recorded[start_of(@next)..start_of(@next + 1) - natural].reversed(),
    silence: 0,
    held: 0,
    lost,
  }
}

fn Student.listen(edit self, edit lesson: Lesson, ticks: Int) {
  for _ in 0..ticks {
    lesson.run(1)
    for sample in replace(edit lesson.heard, []) { @hear(sample, lesson.book.samples) }

    for line in lesson.listener.take_lines() { expect @untold.remove(0) == line }
  }
}

type Few = Int where 1 <= it <= 7
type Key = n(Level) | p(Level) | g(Few) | b(Few) | r | w
type Keys = List<Key> where it.size <= 5

// A command counts from the moment that it's typed, however long the server takes to answer.
fn Student.press(edit self, edit lesson: Lesson, key: Key) {
  from = @place
  match key {
    :n(level) => {
      lesson.enter("n{level}")
      @go_to(heading_from(from, 1, level))
    }
    :p(level) => {
      lesson.enter("p{level}")
      @go_to(heading_from(from, -1, level))
    }
    :g(number) => {
      lesson.enter("g{number}")
      @go_to(
        pages.first_where(page => page.0 == number)?.1 else return @untold.push("no such page")
      )
      @left = from
    }
    :b(count) => {
      lesson.enter("b{count}")
      @go_to(max(from - count, 0))
    }
    :r => {
      lesson.enter("r")
      @go_to(@left else return @untold.push("nothing to return to"))
      @left = from
    }
    :w => {
      lesson.enter("w")
      @untold.push(described(from))
    }
  }
}

fn Student.hold(edit self, edit lesson: Lesson, is_holding: Bool) {
  lesson.enter(if is_holding { "h" } else { "c" })
  @is_holding = is_holding
}

fn Student.go_to(edit self, phrase: Size) { (@place, @next, @lost) = (phrase, phrase, none) }

fn Student.move_by_headings(edit self, edit lesson: Lesson, count: Int) {
  for _ in 0..count.abs() {
    @press(edit lesson, if count > 0 { :n(6) } else { :p(6) })
  }
}

type Action =
  | wait
  | by_headings(Count)
  | press(Keys, is_in_outage: Bool)
  | quit_and_resume(after_late_requests: Bool)
  | restart_server
  | outage
  | long_delay(then_changes_address: Bool)

// Each action is followed by listening for that long.
type Actions = List<(Action, Ticks)> where it.size <= 20

fn book_in_sections() -> Book {
  var book = Book.new(recording(phrase_sizes(last_phrase + 1), natural))
  for phrase in 0..=last_phrase {
    if level_of(phrase) is some(level) {
      book.add_heading(start_of(phrase), level, "Part {phrase}")
    }
  }

  for (number, phrase) in pages { book.add_page(start_of(phrase), number) }

  book
}

// Before each action, `holds` may have the student type `h`, if it's true, or else `c`.
fn follow(actions: Actions, quality: Quality, seed: u32, holds: [Bool] = []) {
  var lesson = Lesson.new(book_in_sections(), quality, seed), student = Student {}
  while student.next == 0 { student.listen(edit lesson, 1) }

  for at, (action, ticks) in actions {
    if holds.get(at) is some(is_holding) { student.hold(edit lesson, is_holding) }
    match action {
      :wait => student.listen(edit lesson, 60)
      :by_headings(count) => student.move_by_headings(edit lesson, count)
      :press(keys, is_in_outage) => {
        if is_in_outage { lesson.quality.loss = 100 }
        for key in keys { student.press(edit lesson, key) }
      }
      :quit_and_resume(after_late_requests) => {
        lesson.quit_and_resume()
        if after_late_requests { lesson.release_late_requests() }
        student = Student {
          next: student.bookmark,
          place: student.bookmark,
          bookmark: student.bookmark,
        }
      }
      :restart_server => restart_server()
      :outage => lesson.quality.loss = 100
      :long_delay(_) => lesson.quality.delay = 600
    }

    student.listen(edit lesson, ticks)
    if action is :long_delay(true) { lesson.change_address() }
    lesson.quality = quality
  }

  student.hold(edit lesson, false)
  while not (lesson.listener.is_finished() and student.untold.is_empty()) {
    student.listen(edit lesson, 1)
  }

  expect student.next == last_phrase + 1 and student.unheard.is_empty()
  expect lesson.listener.navigator.has_said_all()
}

test "a second move counts from the first one's heading, however much has been fetched since" {
  follow([(:by_headings(2), each(4..10)), (:by_headings(each(-1, 1)), 0)], Quality {}, 0)
}

test "whatever follows a long delay, its late requests don't change where a student resumes" {
  long_delay = Action.long_delay(each(false, true))
  next = each(Action.wait, :by_headings(1), :by_headings(-1), :long_delay(true), :restart_server)
  follow(
    [(long_delay, 40), (next, each(0, 1, 2)), (:wait, 0), (:quit_and_resume(true), 0)],
    Quality {},
    0,
  )
}

test "whatever a student does on a good link, they hear what they asked for" (actions: Actions) {
  set_time_limit(120s)
  follow(actions, Quality {}, 0)
}

test "whatever a student does on a poor link, they hear what they asked for" (
  actions: Actions,
  loss: Percent,
  repeats: Percent,
  delay: Ticks,
  jitter: Ticks,
  speed: Speed,
  seed: u32,
) {
  set_time_limit(120s)
  follow(actions, Quality { loss, repeats, delay, jitter, speed }, seed)
}

test "whatever happens during a hold, no phrase begins and the student keeps their place" (
  actions: Actions,
  holds: [Bool; 20],
  is_poor: Bool,
  loss: Percent,
  repeats: Percent,
  delay: Ticks,
  jitter: Ticks,
  speed: Speed,
  seed: u32,
) {
  set_time_limit(120s)
  quality = if is_poor { Quality { loss, repeats, delay, jitter, speed } } else { Quality {} }
  follow(actions, quality, seed, holds)
}

type Lines = List<(Keys, Ticks)> where it.size <= 20

test "commands that overlap their repeated and reordered answers each count once" (
  lines: Lines,
  seed: u32,
) {
  set_time_limit(120s)
  actions = lines.map(((keys, ticks)) => (Action.press(keys, false), ticks))
  follow(actions, Quality { loss: 20, repeats: 50, delay: 1, jitter: 15 }, seed)
}

// ## Commands over a poor link

test "moves that are typed during an outage count once, though every datagram then comes twice" {
  var lesson = Lesson.new(fixtures.textbook())
  lesson.run_to(3)
  lesson.quality.loss = 100
  for line in ["g14", "b3", "p"] {
    lesson.run(3)
    lesson.enter(line)
  }

  lesson.run(50)
  lesson.quality = Quality { repeats: 100 }
  lesson.finish()
  _ = expect_heard(lesson, numbers(0, 4) + numbers(10, 30))
}

test "w changes no sample, and tells of the phrase in which it was typed" {
  (quality, outage) = (Quality { delay: each(0, 5) }, each(0, 100))
  var sounds = List<List<Sample>>()
  for count in [0, 50] {
    var lesson = Lesson.new(fixtures.textbook(), quality)
    lesson.run_to(3)
    lesson.quality.loss = 100
    lesson.enter("w".repeat(count))
    lesson.run(outage)
    lesson.quality = quality
    lesson.finish()
    expect lesson.listener.take_lines() == List.filled(count, "page 11: Cells")
    sounds.push(lesson.heard)
  }

  is_unchanged = sounds[0] == sounds[1]
  expect is_unchanged
}

test "w isn't asked again until its answer is known to be lost" {
  var lesson = Lesson.new(fixtures.textbook(), Quality { delay: 5 })
  lesson.run_to(3)
  lesson.enter("w")
  expect lesson.listener.next_question() is not none
  lesson.run(15)
  expect lesson.listener.take_lines().is_empty()
  lesson.run(10)
  expect lesson.listener.take_lines() == ["page 11: Cells"]
}

test "a refused move keeps the buffer" {
  var lesson = Lesson.new(fixtures.textbook())
  lesson.run_to(3)
  lesson.enter("g13")
  lesson.run(1)
  lesson.quality.loss = 100
  lesson.enter("r")
  lesson.run(100)
  expect lesson.listener.last_phrase == 7
  expect lesson.listener.take_lines() == ["no such page", "nothing to return to"]
}

// ## Holding the book

test "a hold lengthens one pause, and no later one makes up for it" {
  var lesson = Lesson.new(varied_book(40), Quality { delay: 1 })
  lesson.run_to(3)
  lesson.enter("h")
  lesson.run(200)
  lesson.enter("c")
  lesson.run(1)
  expect lesson.listener.last_phrase == 4
  lesson.finish()
  pauses = expect_heard(lesson, numbers(0, 40))
  expect pauses[3] > 15 * second and pauses.count(pause => pause != natural) == 1
}

test "a hold that ends before its pause would have changes no pause" {
  var lesson = Lesson.new(varied_book(8))
  lesson.run_to(3)
  lesson.enter("h")
  while lesson.listener.player.is_speaking() { lesson.run(1) }

  lesson.run(each(0..4))
  lesson.enter("c")
  lesson.finish()
  expect expect_heard(lesson, numbers(0, 8)) == [natural; 7]
}

test "the buffer fills during a hold, from wherever a move has led" {
  var lesson = Lesson.new(varied_book(40), Quality { delay: 1, speed: 2_000 })
  lesson.run_to(1)
  lesson.enter("h")
  (line, next) = each(("", 2), ("n", 10))
  lesson.enter(line)
  lesson.run(600)
  expect 30 * second <= lesson.listener.player.buffered() <= 40 * second
  lesson.quality.loss = 100
  lesson.enter("c")
  lesson.run(300)
  lesson.quality.loss = 0
  lesson.finish()
  pauses = expect_heard(lesson, [0, 1] + numbers(next, 40))
  expect pauses[2..12].all(pause => pause <= 2 * second)
}

test "a hold keeps the place through an hour's outage, a restart and a new address" {
  set_time_limit(120s)
  var lesson = Lesson.new(varied_book(30), Quality { delay: 1 })
  lesson.run_to(3)
  lesson.enter("h")
  lesson.quality.loss = 100
  lesson.run(36_000)
  restart_server()
  lesson.change_address()
  lesson.quality.loss = 0
  lesson.enter("c")
  lesson.finish()
  expect expect_heard(lesson, numbers(0, 30)).all(pause => pause >= natural)
}

// ## Two devices

test "a held listener whose port changes leaves another device's bookmark alone" {
  var held = Lesson.new(fixtures.textbook())
  held.run_to(3)
  held.enter("h")
  held.run(5)
  var other = held.on_second_device()
  other.run_to(12)
  other.enter("h")
  other.quit_and_resume()

  held.change_address()
  held.run(30)
  resumed = each(12, 4)
  if resumed == 4 { held.enter("c") }
  held.run(5)
  held.quit_and_resume()
  expect held.bookmark() == resumed
}

type Devices {
  lessons: List<Lesson>,
  begun: List<Size> = [],  // every phrase to begin on either, in order
  reached: Size = 0,       // how far through those the bookmark has got
}

// The bookmark may only go on to a phrase that began later.
fn Devices.run(edit self, ticks: Int) {
  for _ in 0..ticks {
    tasks.each(edit @lessons, (_, edit lesson) => lesson.run(1))
    for edit lesson in @lessons {
      lesson.heard.clear()
      if lesson.listener.last_phrase is some(phrase)
          and lesson.listener.player.position <= tick_size {
        @begun.push(phrase)
      }
    }

    if @lessons[0].bookmark() is some(phrase) {
      @reached += @begun[@reached..].find(phrase) else panic("the bookmark went back")
    }
  }
}

// With its listener gone, nothing could bring back a bookmark that a crash lost, so this saves it.
fn Devices.quit(edit self, device: Device, quality: Quality) {
  @lessons[device].quality = quality
  @run(150)  // It has time to notice a crash.
  @lessons[device].quit_and_resume()
  @lessons[device].enter("h")
  bookmarks.save()
}

type Device = Int where 0 <= it <= 1

type Event =
  | listen(u8)
  | by_headings(Count)
  | quit
  | change_address
  | outage
  | long_delay
  | reconnect
  | restart
  | crash

type Events = List<(Device, Event)> where it.size <= 16

test "whatever befalls two devices, the bookmark is the last phrase that began on either" (
  events: Events,
  first_to_quit: Device,
  loss: Percent,
  repeats: Percent,
  delay: Jitter,
  jitter: Jitter,
  seed: u32,
) {
  set_time_limit(120s)
  quality = Quality { loss, repeats, delay, jitter }
  first = Lesson.new(book_in_sections(), quality, seed)
  var devices = Devices { lessons: [first.on_second_device(), first] }
  for edit lesson in devices.lessons { lesson.enter("h") }

  opening: Events = [(0, :listen(50)), (1, :listen(100))]
  for (device, event) in opening + events {
    edit lesson = devices.lessons[device]
    match event {
      :listen(_) => lesson.enter("c")
      :by_headings(count) =>
        lesson.enter(if count > 0 { "n".repeat(count) } else { "p".repeat(-count) })
      :quit => devices.quit(device, quality)
      :change_address => lesson.change_address()
      :outage => lesson.quality.loss = 100
      :long_delay => lesson.quality.delay = 100
      :reconnect => lesson.quality = quality
      :restart => restart_server()
      :crash => {
        crash_server()
        devices.reached = 0
      }
    }

    if event is :listen(ticks) { devices.run(ticks) }

    // Going over to the other device takes longer than a datagram does.
    devices.lessons[device].enter("h")
    devices.run(20)
  }

  for device in [first_to_quit, 1 - first_to_quit] { devices.quit(device, quality) }

  expect devices.lessons[0].bookmark() == devices.begun.last()
}

// ## Any change to the recording

// Each is made at one sample, which may be in a phrase or a pause.
type Edit = alter | remove | repeat | cut_off

fn edited(take samples: List<Sample>, change: Edit, at: Size) -> List<Sample> {
  match change {
    :alter => samples[at] += 1
    :remove => _ = samples.remove(at)
    :repeat => samples.insert(at, samples[at])
    :cut_off => samples.truncate(max(at, 1_000))  // A book needs some speech.
  }

  samples
}

type Moves = List<(Count, Ticks)> where it.size <= 3

test "however and whenever a recording changes, none of it is heard and the bookmark stays" (
  change: Edit,
  ticks_before: u8,
  moves: Moves,
  loss: Percent,
  repeats: Percent,
  delay: Ticks,
  jitter: Ticks,
  seed: u32,
) {
  set_time_limit(120s)
  var lesson = Lesson.new(book_in_sections(), Quality { loss, repeats, delay, jitter }, seed)
  var student = Student {}
  while student.next == 0 { student.listen(edit lesson, 1) }

  student.listen(edit lesson, ticks_before)
  at = Sim.below(lesson.book.samples.size)
  lesson.replace_book(Book.new(edited(lesson.book.samples, change, at)))
  bookmark = bookmarks.find(("ann", "biology"))

  var ending = ""
  {
    for (count, ticks) in moves {
      student.move_by_headings(edit lesson, count)
      student.listen(edit lesson, ticks)
    }

    student.listen(edit lesson, 6_000)
  } catch wire.Refusal(reason) {
    ending = reason.message
  }

  expect bookmarks.find(("ann", "biology")) == bookmark
  expect ending.contains("the recording has changed")
  expect student.unheard.is_empty() and lesson.listener.is_dry()
}
