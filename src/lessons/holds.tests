// Holding the book over a poor link.
import ../fixtures { numbers }
import ../sound { second }
import ./helpers { Percent, Speed, Ticks, expect_heard, natural, varied_book }
import ./model { Actions, follow }
import ./simulated_link { Lesson, Quality, restart_server }
import ../requests

with requests

test "a hold lengthens one pause, and no later one makes up for it" {
  var lesson = Lesson.new(varied_book(40), Quality { delay: 1 })
  lesson.run_to(3)
  lesson.enter("h")
  lesson.run(200)
  lesson.enter("c")
  lesson.run(1)
  expect lesson.listener.last_phrase == 4
  lesson.finish()
  pauses = expect_heard(lesson, numbers(0, 40))
  expect pauses[3] > 15 * second and pauses.count(pause => pause != natural) == 1
}

test "a hold that ends before its pause would have changes no pause" {
  var lesson = Lesson.new(varied_book(8))
  lesson.run_to(3)
  lesson.enter("h")
  while lesson.listener.player.is_speaking() { lesson.run(1) }

  lesson.run(each(0..4))
  lesson.enter("c")
  lesson.finish()
  expect expect_heard(lesson, numbers(0, 8)) == [natural; 7]
}

test "the buffer fills during a hold, from wherever a move has led" {
  var lesson = Lesson.new(varied_book(40), Quality { delay: 1, speed: 2_000 })
  lesson.run_to(1)
  lesson.enter("h")
  (line, next) = each(("", 2), ("n", 10))
  lesson.enter(line)
  lesson.run(600)
  expect 30 * second <= lesson.listener.player.buffered() <= 40 * second
  lesson.quality.loss = 100
  lesson.enter("c")
  lesson.run(300)
  lesson.quality.loss = 0
  lesson.finish()
  pauses = expect_heard(lesson, [0, 1] + numbers(next, 40))
  expect pauses[2..12].all(pause => pause <= 2 * second)
}

test "a hold keeps the place through an hour's outage, a restart and a new address" {
  set_time_limit(120s)
  var lesson = Lesson.new(varied_book(30), Quality { delay: 1 })
  lesson.run_to(3)
  lesson.enter("h")
  lesson.quality.loss = 100
  lesson.run(36_000)
  restart_server()
  lesson.change_address()
  lesson.quality.loss = 0
  lesson.enter("c")
  lesson.finish()
  expect expect_heard(lesson, numbers(0, 30)).all(pause => pause >= natural)
}

test "whatever happens during a hold, no phrase begins and the student keeps their place" (
  actions: Actions,
  holds: [Bool; 20],
  is_poor: Bool,
  loss: Percent,
  repeats: Percent,
  delay: Ticks,
  jitter: Ticks,
  speed: Speed,
  seed: u32,
) {
  set_time_limit(120s)
  quality = if is_poor { Quality { loss, repeats, delay, jitter, speed } } else { Quality {} }
  follow(actions, quality, seed, holds)
}
