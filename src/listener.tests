// These tests judge what the student hears against the recording itself.
import sim
import tasks
import ./book { Book }
import ./bookmarks
import ./fixtures { numbers }
import ./wire
import ./lessons/helpers {
  Count, Jitter, Percent, Speed, Ticks, expect_heard, natural, varied_book,
}
import ./lessons/model { Action, Actions, Keys, Student, book_in_sections, follow }
import ./lessons/simulated_link { Lesson, Quality, crash_server, restart_server }
import ./requests

with requests

test "moves follow one another, and each lets the phrase finish" {
  var lesson = Lesson.new(
    varied_book(25),
    Quality { loss: 20, repeats: 20, delay: 2, jitter: 3 },
    u32(each(0..5)),
  )
  while lesson.listener.player.playing != 2 { lesson.run(1) }

  for _ in 0..2 {
    lesson.enter("n")
    lesson.run(1)
  }

  while lesson.listener.player.playing != 21 { lesson.run(1) }

  lesson.enter("p")
  lesson.finish()
  _ = expect_heard(lesson, [0, 1, 2, 20, 21, 20, 21, 22, 23, 24])
}

test "on a narrow link, a move doesn't wait behind packets that it will drop" {
  var lesson = Lesson.new(varied_book(40), Quality { delay: 1, speed: 1_500 })
  lesson.run_to(3)
  lesson.enter("n")
  lesson.run(70)
  expect lesson.listener.last_phrase == 10
}

test "over a poor link, a student resumes at their last phrase, even in the middle of a move" {
  var lesson = Lesson.new(
    varied_book(15),
    Quality { loss: 40, repeats: 20, delay: 3, jitter: 10 },
    u32(each(0..3)),
  )
  lesson.run_to(11)
  lesson.enter(each("", "p"))
  lesson.run(1)
  lesson.quit_and_resume()
  if each(false, true) { restart_server() }
  lesson.heard.clear()
  lesson.finish()
  _ = expect_heard(lesson, numbers(11, 15))
}

test "a late report from a student's old address doesn't move their place back" {
  var lesson = Lesson.new(varied_book(8))
  lesson.run_to(2)
  lesson.quality.delay = 600
  lesson.run(1)
  lesson.change_address()
  lesson.quality.delay = 0
  lesson.run_to(5)
  lesson.quit_and_resume()
  lesson.release_late_requests()
  while lesson.listener.last_phrase is none { lesson.run(1) }

  expect lesson.listener.last_phrase == 5
}

test "a move back just as the book ends isn't lost" {
  var lesson = Lesson.new(varied_book(2))
  lesson.finish()
  lesson.enter("p")
  lesson.finish()
  _ = expect_heard(lesson, [0, 1, 0, 1])
}

// ## Any commands, quits and faults, against a model of what the student should hear

test "a second move counts from the first one's heading, however much has been fetched since" {
  follow([(:by_headings(2), each(4..10)), (:by_headings(each(-1, 1)), 0)], Quality {}, 0)
}

test "whatever follows a long delay, its late requests don't change where a student resumes" {
  long_delay = Action.long_delay(each(false, true))
  next = each(Action.wait, :by_headings(1), :by_headings(-1), :long_delay(true), :restart_server)
  follow(
    [(long_delay, 40), (next, each(0, 1, 2)), (:wait, 0), (:quit_and_resume(true), 0)],
    Quality {},
    0,
  )
}

test "whatever a student does on a good link, they hear what they asked for" (actions: Actions) {
  set_time_limit(120s)
  follow(actions, Quality {}, 0)
}

test "whatever a student does on a poor link, they hear what they asked for" (
  actions: Actions,
  loss: Percent,
  repeats: Percent,
  delay: Ticks,
  jitter: Ticks,
  speed: Speed,
  seed: u32,
) {
  set_time_limit(120s)
  follow(actions, Quality { loss, repeats, delay, jitter, speed }, seed)
}

test "whatever happens during a hold, no phrase begins and the student keeps their place" (
  actions: Actions,
  holds: [Bool; 20],
  is_poor: Bool,
  loss: Percent,
  repeats: Percent,
  delay: Ticks,
  jitter: Ticks,
  speed: Speed,
  seed: u32,
) {
  set_time_limit(120s)
  quality = if is_poor { Quality { loss, repeats, delay, jitter, speed } } else { Quality {} }
  follow(actions, quality, seed, holds)
}

type Lines = List<(Keys, Ticks)> where it.size <= 20

test "commands that overlap their repeated and reordered answers each count once" (
  lines: Lines,
  seed: u32,
) {
  set_time_limit(120s)
  actions = lines.map(((keys, ticks)) => (Action.press(keys, false), ticks))
  follow(actions, Quality { loss: 20, repeats: 50, delay: 1, jitter: 15 }, seed)
}

// ## Commands over a poor link

test "moves that are typed during an outage count once, though every datagram then comes twice" {
  var lesson = Lesson.new(fixtures.textbook())
  lesson.run_to(3)
  lesson.quality.loss = 100
  for line in ["g14", "b3", "p"] {
    lesson.run(3)
    lesson.enter(line)
  }

  lesson.run(50)
  lesson.quality = Quality { repeats: 100 }
  lesson.finish()
  _ = expect_heard(lesson, numbers(0, 4) + numbers(10, 30))
}

test "w changes no sample, and tells of the phrase in which it was typed" {
  (quality, outage) = (Quality { delay: each(0, 5) }, each(0, 100))
  var sounds = List<List<Sample>>()
  for count in [0, 50] {
    var lesson = Lesson.new(fixtures.textbook(), quality)
    lesson.run_to(3)
    lesson.quality.loss = 100
    lesson.enter("w".repeat(count))
    lesson.run(outage)
    lesson.quality = quality
    lesson.finish()
    expect lesson.listener.take_lines() == List.filled(count, "page 11: Cells")
    sounds.push(lesson.heard)
  }

  is_unchanged = sounds[0] == sounds[1]
  expect is_unchanged
}

test "w isn't asked again until its answer is known to be lost" {
  var lesson = Lesson.new(fixtures.textbook(), Quality { delay: 5 })
  lesson.run_to(3)
  lesson.enter("w")
  expect lesson.listener.next_question() is not none
  lesson.run(15)
  expect lesson.listener.take_lines().is_empty()
  lesson.run(10)
  expect lesson.listener.take_lines() == ["page 11: Cells"]
}

test "a refused move keeps the buffer" {
  var lesson = Lesson.new(fixtures.textbook())
  lesson.run_to(3)
  lesson.enter("g13")
  lesson.run(1)
  lesson.quality.loss = 100
  lesson.enter("r")
  lesson.run(100)
  expect lesson.listener.last_phrase == 7
  expect lesson.listener.take_lines() == ["no such page", "nothing to return to"]
}

// ## Holding the book

test "a hold lengthens one pause, and no later one makes up for it" {
  var lesson = Lesson.new(varied_book(40), Quality { delay: 1 })
  lesson.run_to(3)
  lesson.enter("h")
  lesson.run(200)
  lesson.enter("c")
  lesson.run(1)
  expect lesson.listener.last_phrase == 4
  lesson.finish()
  pauses = expect_heard(lesson, numbers(0, 40))
  expect pauses[3] > 15 * second and pauses.count(pause => pause != natural) == 1
}

test "a hold that ends before its pause would have changes no pause" {
  var lesson = Lesson.new(varied_book(8))
  lesson.run_to(3)
  lesson.enter("h")
  while lesson.listener.player.is_speaking() { lesson.run(1) }

  lesson.run(each(0..4))
  lesson.enter("c")
  lesson.finish()
  expect expect_heard(lesson, numbers(0, 8)) == [natural; 7]
}

test "the buffer fills during a hold, from wherever a move has led" {
  var lesson = Lesson.new(varied_book(40), Quality { delay: 1, speed: 2_000 })
  lesson.run_to(1)
  lesson.enter("h")
  (line, next) = each(("", 2), ("n", 10))
  lesson.enter(line)
  lesson.run(600)
  expect 30 * second <= lesson.listener.player.buffered() <= 40 * second
  lesson.quality.loss = 100
  lesson.enter("c")
  lesson.run(300)
  lesson.quality.loss = 0
  lesson.finish()
  pauses = expect_heard(lesson, [0, 1] + numbers(next, 40))
  expect pauses[2..12].all(pause => pause <= 2 * second)
}

test "a hold keeps the place through an hour's outage, a restart and a new address" {
  set_time_limit(120s)
  var lesson = Lesson.new(varied_book(30), Quality { delay: 1 })
  lesson.run_to(3)
  lesson.enter("h")
  lesson.quality.loss = 100
  lesson.run(36_000)
  restart_server()
  lesson.change_address()
  lesson.quality.loss = 0
  lesson.enter("c")
  lesson.finish()
  expect expect_heard(lesson, numbers(0, 30)).all(pause => pause >= natural)
}

// ## Two devices

test "a held listener whose port changes leaves another device's bookmark alone" {
  var held = Lesson.new(fixtures.textbook())
  held.run_to(3)
  held.enter("h")
  held.run(5)
  var other = held.on_second_device()
  other.run_to(12)
  other.enter("h")
  other.quit_and_resume()

  held.change_address()
  held.run(30)
  resumed = each(12, 4)
  if resumed == 4 { held.enter("c") }
  held.run(5)
  held.quit_and_resume()
  expect held.bookmark() == resumed
}

type Devices {
  lessons: List<Lesson>,
  begun: List<Size> = [],  // every phrase to begin on either, in order
  reached: Size = 0,       // how far through those the bookmark has got
}

// The bookmark may only go on to a phrase that began later.
fn Devices.run(edit self, ticks: Int) {
  for _ in 0..ticks {
    tasks.each(edit @lessons, (_, edit lesson) => lesson.run(1))
    for edit lesson in @lessons {
      lesson.heard.clear()
      if lesson.listener.last_phrase is some(phrase)
          and lesson.listener.player.position <= tick_size {
        @begun.push(phrase)
      }
    }

    if @lessons[0].bookmark() is some(phrase) {
      @reached += @begun[@reached..].find(phrase) else panic("the bookmark went back")
    }
  }
}

// With its listener gone, nothing could bring back a bookmark that a crash lost, so this saves it.
fn Devices.quit(edit self, device: Device, quality: Quality) {
  @lessons[device].quality = quality
  @run(150)  // It has time to notice a crash.
  @lessons[device].quit_and_resume()
  @lessons[device].enter("h")
  bookmarks.save()
}

type Device = Int where 0 <= it <= 1

type Event =
  | listen(u8)
  | by_headings(Count)
  | quit
  | change_address
  | outage
  | long_delay
  | reconnect
  | restart
  | crash

type Events = List<(Device, Event)> where it.size <= 16

test "whatever befalls two devices, the bookmark is the last phrase that began on either" (
  events: Events,
  first_to_quit: Device,
  loss: Percent,
  repeats: Percent,
  delay: Jitter,
  jitter: Jitter,
  seed: u32,
) {
  set_time_limit(120s)
  quality = Quality { loss, repeats, delay, jitter }
  first = Lesson.new(book_in_sections(), quality, seed)
  var devices = Devices { lessons: [first.on_second_device(), first] }
  for edit lesson in devices.lessons { lesson.enter("h") }

  opening: Events = [(0, :listen(50)), (1, :listen(100))]
  for (device, event) in opening + events {
    edit lesson = devices.lessons[device]
    match event {
      :listen(_) => lesson.enter("c")
      :by_headings(count) =>
        lesson.enter(if count > 0 { "n".repeat(count) } else { "p".repeat(-count) })
      :quit => devices.quit(device, quality)
      :change_address => lesson.change_address()
      :outage => lesson.quality.loss = 100
      :long_delay => lesson.quality.delay = 100
      :reconnect => lesson.quality = quality
      :restart => restart_server()
      :crash => {
        crash_server()
        devices.reached = 0
      }
    }

    if event is :listen(ticks) { devices.run(ticks) }

    // Going over to the other device takes longer than a datagram does.
    devices.lessons[device].enter("h")
    devices.run(20)
  }

  for device in [first_to_quit, 1 - first_to_quit] { devices.quit(device, quality) }

  expect devices.lessons[0].bookmark() == devices.begun.last()
}

// ## Any change to the recording

// Each is made at one sample, which may be in a phrase or a pause.
type Edit = alter | remove | repeat | cut_off

fn edited(take samples: List<Sample>, change: Edit, at: Size) -> List<Sample> {
  match change {
    :alter => samples[at] += 1
    :remove => _ = samples.remove(at)
    :repeat => samples.insert(at, samples[at])
    :cut_off => samples.truncate(max(at, 1_000))  // A book needs some speech.
  }

  samples
}

type Moves = List<(Count, Ticks)> where it.size <= 3

test "however and whenever a recording changes, none of it is heard and the bookmark stays" (
  change: Edit,
  ticks_before: u8,
  moves: Moves,
  loss: Percent,
  repeats: Percent,
  delay: Ticks,
  jitter: Ticks,
  seed: u32,
) {
  set_time_limit(120s)
  var lesson = Lesson.new(book_in_sections(), Quality { loss, repeats, delay, jitter }, seed)
  var student = Student.new()
  while student.next == 0 { student.listen(edit lesson, 1) }

  student.listen(edit lesson, ticks_before)
  at = Sim.below(lesson.book.samples.size)
  lesson.replace_book(Book.new(edited(lesson.book.samples, change, at)))
  bookmark = bookmarks.find(("ann", "biology"))

  var ending = ""
  {
    for (count, ticks) in moves {
      student.move_by_headings(edit lesson, count)
      student.listen(edit lesson, ticks)
    }

    student.listen(edit lesson, 6_000)
  } catch wire.Refusal(reason) {
    ending = reason.message
  }

  expect bookmarks.find(("ann", "biology")) == bookmark
  expect ending.contains("the recording has changed")
  expect student.unheard.is_empty() and lesson.listener.is_dry()
}
