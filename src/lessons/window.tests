// The listener's window keeps a link busy, without filling its queue.
import ../fixtures { numbers }
import ../listener { tick_size }
import ../sound { second }
import ./helpers { Jitter, expect_heard, natural, steady_book, varied_book }
import ./simulated_link { Lesson, Quality, restart_server }
import ../requests

with requests

// ## Keeping up with the narrator

test "a link that gains a second of delay each way still keeps up with the narrator" {
  var lesson = Lesson.new(varied_book(150))
  lesson.run(50)
  lesson.quality.delay = 10
  lesson.finish()
  expect expect_heard(lesson, numbers(0, 150)).count(pause => pause != natural) == 0
}

type Delay = Int where 0 <= it <= 20
type AmpleSpeed = Int where 2_500 <= it <= 10_000

test "however a link's delay changes, the student keeps up if it has speed to spare" (
  delays: [Delay; 3],
  jitter: Jitter,
  speed: AmpleSpeed,
  seed: u32,
) {
  set_time_limit(120s)
  var lesson = Lesson.new(varied_book(120), Quality { jitter, speed }, seed)
  for delay in delays {
    lesson.quality.delay = delay
    lesson.run(100)
  }

  lesson.finish()
  expect expect_heard(lesson, numbers(0, 120)).sum() <= 119 * natural + 60 * second
}

test "however long a stream took to open, that doesn't hold up its phrases" {
  link = Quality { delay: each(0, 3, 20), speed: each(700, 2_000, 10_000) }
  expect ticks_to_fourth_phrase(link, outage: each(30, 300, 1_100))
    <= ticks_to_fourth_phrase(link, outage: 0) + 30
}

fn ticks_to_fourth_phrase(link: Quality, outage: Int) -> Int {
  var lesson = Lesson.new(varied_book(60), Quality { ..link, loss: 100 })
  lesson.run(outage)
  lesson.quality = link
  lesson.run_to(3)
  lesson.heard.size / tick_size - outage
}

// ## A narrow link with a long queue

// Returns how many ticks that took.
fn Lesson.run_to_next_phrase(edit self) -> Int {
  (before, start) = (@listener.last_phrase, @heard.size)
  while @listener.last_phrase == before { @run(1) }

  (@heard.size - start) / tick_size
}

fn Lesson.run_to_message(edit self) -> Int {
  start = @heard.size
  while @listener.take_lines().is_empty() { @run(1) }

  (@heard.size - start) / tick_size
}

// The student types `w n` as a phrase begins, and `q` a second into the next.
fn Lesson.expect_prompt_commands(edit self) {
  _ = @run_to_next_phrase()
  heading = @listener.last_phrase.map(phrase => phrase / 10 * 10 + 10)
  @enter("w n")
  waited = @run_to_message()
  expect waited <= 100
  expect waited + @run_to_next_phrase() <= 350 and @listener.last_phrase == heading
  @run(10)
  expect @quit() <= 30 and @bookmark() == heading
}

test "at 4,000 bytes a second, sound and commands are prompt whatever the queue holds" {
  set_time_limit(120s)
  quality = Quality { speed: 400, delay: each(1, 2), queue: each(8, 64, 256) * 1_024, headers: 28 }
  var lesson = Lesson.new(steady_book(299), quality)
  while lesson.heard.size <= 420 * second { expect lesson.run_to_next_phrase() <= 350 }

  expect lesson.listener.last_phrase is some(phrase) and phrase >= 36
  lesson.expect_prompt_commands()
}

test "commands are prompt on a long link that has slowed, though its queue has no limit" {
  var lesson =
    Lesson.new(steady_book(299), Quality { delay: 5, queue: Int.max_value(), headers: 28 })
  lesson.run(50)
  lesson.quality.speed = 400
  lesson.run(each(600, 4_150))
  lesson.expect_prompt_commands()
}

test "a faster link with a long queue is kept busy" {
  (speed, delay, count) = each((800, 1, 82), (800, 2, 82), (12_500, 5, 165))
  var lesson =
    Lesson.new(steady_book(299), Quality { speed, delay, queue: 64 * 1_024, headers: 28 })
  lesson.run(4_200)
  expect lesson.listener.last_phrase is some(phrase) and phrase + 1 >= count
}

type Narrow = Int where 300 <= it <= 1_500
type QueueSize = Int where 16 << 10 <= it <= 1 << 20
type ShortDelay = Int where 0 <= it <= 5
type Beginning = steady | fast | outage | shorter | longer
type Use = listen | hold | restart | where_am_i | next_heading | long_line

test "whatever came before, a narrow link soon queues at most 3 s, and is still kept busy" (
  speed: Narrow,
  delay: ShortDelay,
  queue: QueueSize,
  beginning: Beginning,
  steps: [Use; 4],
) {
  set_time_limit(120s)
  var lesson = Lesson.new(steady_book(150), Quality { speed, delay, queue, headers: 28 })
  quality = lesson.quality
  match beginning {
    :steady => {}
    :fast => lesson.quality.speed = 100_000
    :outage => lesson.quality.loss = 100
    :shorter => lesson.quality.delay = 0
    :longer => lesson.quality.delay = 10
  }

  lesson.run(50)
  lesson.quality = quality
  lesson.run(900)

  // A phrase takes 34,000 bytes, and the statuses take 70 a tick.
  ticks = List.filled_by(8, _ => lesson.run_to_next_phrase()).sum()
  expect ticks * (speed - 70) <= 10 * 34_000

  for step in steps {
    match step {
      :listen => lesson.enter("c")
      :hold => lesson.enter("h")
      :restart => restart_server()
      :where_am_i => lesson.enter("w")
      :next_heading => lesson.enter("n")
      :long_line => lesson.enter("np".repeat(300))
    }

    for _ in 0..400 {
      lesson.run(1)
      expect lesson.queued() <= 30
    }
  }
}
