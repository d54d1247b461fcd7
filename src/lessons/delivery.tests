// Every phrase is heard whole, and only the pauses show how poor the link was.
import ../book { Book }
import ../fixtures { numbers, recording }
import ../sound { second }
import ./helpers { Percent, Speed, Ticks, expect_heard, natural, varied_book }
import ./simulated_link { Lesson, Quality, restart_server }
import ../requests

with requests

// ## Pauses

test "on a good connection, every pause is the narrator's own" {
  var lesson = Lesson.new(varied_book(30), Quality { delay: each(0, 1) })
  lesson.finish()
  expect expect_heard(lesson, numbers(0, 30)) == [natural; 29]
}

test "a slow spell stretches pauses, and later ones make up exactly that time" {
  var lesson = Lesson.new(varied_book(120), Quality { delay: 1, speed: 1_100 })
  lesson.run(400)
  lesson.quality.speed = 10_000
  lesson.finish()
  pauses = expect_heard(lesson, numbers(0, 120))
  expect pauses[..10].sum() > 2 * 10 * natural and pauses.has(natural / 2)
  expect pauses.sum() == 119 * natural
}

test "when a link slows a little, pauses stretch before the buffer is empty" {
  var lesson = Lesson.new(varied_book(80), Quality { delay: 1 })
  lesson.run(30)
  lesson.quality.speed = 1_200
  lesson.finish()

  // The buffer covers the first thirty phrases or so.
  pauses = expect_heard(lesson, numbers(0, 80))
  expect pauses[..25] == [natural; 25] and pauses.all(pause => pause >= natural)
  expect pauses.last_items(50).count(pause => pause > natural) > 25
  expect lesson.listener.player.overrun == 0
}

test "a link that's only just fast enough isn't swamped" {
  var lesson = Lesson.new(varied_book(40), Quality { speed: 1_500 })
  lesson.finish()
  expect expect_heard(lesson, numbers(0, 40)).all(pause => pause <= 2 * second)
}

// ## Outages and restarts

test "a book that was opened during an outage begins soon after it" {
  var lesson = Lesson.new(varied_book(60), Quality { loss: 100, delay: 1, speed: 2_000 })
  lesson.run(600)
  lesson.quality.loss = 0
  lesson.run(50)
  expect lesson.listener.last_phrase is not none
}

test "an outage is heard only if it outlasts the buffer, and then as one long pause" {
  (seconds, long_pauses) = each((20, 0), (60, 1))
  var lesson = Lesson.new(varied_book(40))
  lesson.run(200)
  lesson.quality.loss = 100
  lesson.run(10 * seconds)
  lesson.quality.loss = 0
  lesson.finish()
  expect expect_heard(lesson, numbers(0, 40)).count(pause => pause > 2 * second) == long_pauses
}

test "a restart of the server isn't heard, even once the whole book has been cleared" {
  var lesson = Lesson.new(varied_book(30), Quality { delay: 1 })
  lesson.run(each(100, 600))
  restart_server()
  lesson.finish()
  expect expect_heard(lesson, numbers(0, 30)) == [natural; 29]
}

// ## Whole phrases

test "a phrase that's longer than the buffer still plays" {
  var lesson = Lesson.new(Book.new(recording([100 * second])), Quality { loss: 10 })
  lesson.finish()
  _ = expect_heard(lesson, [0])
}

test "a link that's long, lossy and narrow at once still gets through" {
  quality = each(
    Quality { loss: 60, delay: 29, jitter: 36, speed: 300 },
    Quality { loss: 70, delay: 40, jitter: 40, speed: 300 },
    Quality { loss: 70, delay: 0, jitter: 40, speed: 300 },
  )
  var lesson = Lesson.new(varied_book(6), quality)
  lesson.finish()
  expect lesson.heard.size <= 3_600 * second
  _ = expect_heard(lesson, numbers(0, 6))
}

test "however bad the link, every phrase is heard whole, unchanged and in order" (
  loss: Percent,
  repeats: Percent,
  delay: Ticks,
  jitter: Ticks,
  speed: Speed,
  restart: u8,
  seed: u32,
) {
  var lesson = Lesson.new(varied_book(6), Quality { loss, repeats, delay, jitter, speed }, seed)
  lesson.run(restart)
  restart_server()
  lesson.finish()
  _ = expect_heard(lesson, numbers(0, 6))
}
