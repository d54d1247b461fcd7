// Where a student resumes after a poor link, and with two devices.
import tasks
import ../bookmarks
import ../fixtures { numbers }
import ../listener { tick_size }
import ./helpers { Count, Jitter, Percent, expect_heard, varied_book }
import ./model { Action, book_in_sections, follow }
import ./simulated_link { Lesson, Quality, crash_server, restart_server }
import ../requests

with requests

test "over a poor link, a student resumes at their last phrase, even in the middle of a move" {
  var lesson = Lesson.new(
    varied_book(15),
    Quality { loss: 40, repeats: 20, delay: 3, jitter: 10 },
    u32(each(0..3)),
  )
  lesson.run_to(11)
  lesson.enter(each("", "p"))
  lesson.run(1)
  lesson.quit_and_resume()
  if each(false, true) { restart_server() }
  lesson.heard.clear()
  lesson.finish()
  _ = expect_heard(lesson, numbers(11, 15))
}

test "a late report from a student's old address doesn't move their place back" {
  var lesson = Lesson.new(varied_book(8))
  lesson.run_to(2)
  lesson.quality.delay = 600
  lesson.run(1)
  lesson.change_address()
  lesson.quality.delay = 0
  lesson.run_to(5)
  lesson.quit_and_resume()
  lesson.release_late_requests()
  while lesson.listener.last_phrase is none { lesson.run(1) }

  expect lesson.listener.last_phrase == 5
}

test "whatever follows a long delay, its late requests don't change where a student resumes" {
  long_delay = Action.long_delay(each(false, true))
  next = each(Action.wait, :by_headings(1), :by_headings(-1), :long_delay(true), :restart_server)
  follow(
    [(long_delay, 40), (next, each(0, 1, 2)), (:wait, 0), (:quit_and_resume(true), 0)],
    Quality {},
    0,
  )
}

// ## Two devices

test "a held listener whose port changes leaves another device's bookmark alone" {
  var held = Lesson.new(fixtures.textbook())
  held.run_to(3)
  held.enter("h")
  held.run(5)
  var other = held.on_second_device()
  other.run_to(12)
  other.enter("h")
  other.quit_and_resume()

  held.change_address()
  held.run(30)
  resumed = each(12, 4)
  if resumed == 4 { held.enter("c") }
  held.run(5)
  held.quit_and_resume()
  expect held.bookmark() == resumed
}

type Device = Int where 0 <= it <= 1

type Devices {
  lessons: List<Lesson>,
  begun: List<Size> = [],  // every phrase to begin on either, in order
  reached: Size = 0,       // how far through those the bookmark has got
}

// The bookmark may only go on to a phrase that began later.
fn Devices.run(edit self, ticks: Int) {
  for _ in 0..ticks {
    tasks.each(edit @lessons, (_, edit lesson) => lesson.run(1))
    for edit lesson in @lessons {
      lesson.heard.clear()
      if lesson.listener.last_phrase is some(phrase)
          and lesson.listener.player.position <= tick_size {
        @begun.push(phrase)
      }
    }

    if @lessons[0].bookmark() is some(phrase) {
      @reached += @begun[@reached..].find(phrase) else panic("the bookmark went back")
    }
  }
}

// With its listener gone, nothing could bring back a bookmark that a crash lost, so this saves it.
fn Devices.quit(edit self, device: Device, quality: Quality) {
  @lessons[device].quality = quality
  @run(150)  // It has time to notice a crash.
  @lessons[device].quit_and_resume()
  @lessons[device].enter("h")
  bookmarks.save()
}

type Event =
  | listen(u8)
  | by_headings(Count)
  | quit
  | change_address
  | outage
  | long_delay
  | reconnect
  | restart
  | crash

type Events = List<(Device, Event)> where it.size <= 16

test "whatever befalls two devices, the bookmark is the last phrase that began on either" (
  events: Events,
  first_to_quit: Device,
  loss: Percent,
  repeats: Percent,
  delay: Jitter,
  jitter: Jitter,
  seed: u32,
) {
  set_time_limit(120s)
  quality = Quality { loss, repeats, delay, jitter }
  first = Lesson.new(book_in_sections(), quality, seed)
  var devices = Devices { lessons: [first.on_second_device(), first] }
  for edit lesson in devices.lessons { lesson.enter("h") }

  opening: Events = [(0, :listen(50)), (1, :listen(100))]
  for (device, event) in opening + events {
    edit lesson = devices.lessons[device]
    match event {
      :listen(_) => lesson.enter("c")
      :by_headings(count) =>
        lesson.enter(if count > 0 { "n".repeat(count) } else { "p".repeat(-count) })
      :quit => devices.quit(device, quality)
      :change_address => lesson.change_address()
      :outage => lesson.quality.loss = 100
      :long_delay => lesson.quality.delay = 100
      :reconnect => lesson.quality = quality
      :restart => restart_server()
      :crash => {
        crash_server()
        devices.reached = 0
      }
    }

    if event is :listen(ticks) { devices.run(ticks) }

    // Going over to the other device takes longer than a datagram does.
    devices.lessons[device].enter("h")
    devices.run(20)
  }

  for device in [first_to_quit, 1 - first_to_quit] { devices.quit(device, quality) }

  expect devices.lessons[0].bookmark() == devices.begun.last()
}
