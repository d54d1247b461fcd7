// Moves and `w` over a poor link.
import ../fixtures { numbers }
import ../sound { Sample }
import ./helpers { Percent, Speed, Ticks, expect_heard, varied_book }
import ./model { Action, Actions, Keys, follow }
import ./simulated_link { Lesson, Quality }
import ../requests

with requests

test "moves follow one another, and each lets the phrase finish" {
  var lesson = Lesson.new(
    varied_book(25),
    Quality { loss: 20, repeats: 20, delay: 2, jitter: 3 },
    u32(each(0..5)),
  )
  while lesson.listener.player.playing != 2 { lesson.run(1) }

  for _ in 0..2 {
    lesson.enter("n")
    lesson.run(1)
  }

  while lesson.listener.player.playing != 21 { lesson.run(1) }

  lesson.enter("p")
  lesson.finish()
  _ = expect_heard(lesson, [0, 1, 2, 20, 21, 20, 21, 22, 23, 24])
}

test "on a narrow link, a move doesn't wait behind packets that it will drop" {
  var lesson = Lesson.new(varied_book(40), Quality { delay: 1, speed: 1_500 })
  lesson.run_to(3)
  lesson.enter("n")
  lesson.run(70)
  expect lesson.listener.last_phrase == 10
}

test "a move back just as the book ends isn't lost" {
  var lesson = Lesson.new(varied_book(2))
  lesson.finish()
  lesson.enter("p")
  lesson.finish()
  _ = expect_heard(lesson, [0, 1, 0, 1])
}

test "moves that are typed during an outage count once, though every datagram then comes twice" {
  var lesson = Lesson.new(fixtures.textbook())
  lesson.run_to(3)
  lesson.quality.loss = 100
  for line in ["g14", "b3", "p"] {
    lesson.run(3)
    lesson.enter(line)
  }

  lesson.run(50)
  lesson.quality = Quality { repeats: 100 }
  lesson.finish()
  _ = expect_heard(lesson, numbers(0, 4) + numbers(10, 30))
}

test "a refused move keeps the buffer" {
  var lesson = Lesson.new(fixtures.textbook())
  lesson.run_to(3)
  lesson.enter("g13")
  lesson.run(1)
  lesson.quality.loss = 100
  lesson.enter("r")
  lesson.run(100)
  expect lesson.listener.last_phrase == 7
  expect lesson.listener.take_lines() == ["no such page", "nothing to return to"]
}

// ## Where am I?

test "w changes no sample, and tells of the phrase in which it was typed" {
  (quality, outage) = (Quality { delay: each(0, 5) }, each(0, 100))
  var sounds = List<List<Sample>>()
  for count in [0, 50] {
    var lesson = Lesson.new(fixtures.textbook(), quality)
    lesson.run_to(3)
    lesson.quality.loss = 100
    lesson.enter("w".repeat(count))
    lesson.run(outage)
    lesson.quality = quality
    lesson.finish()
    expect lesson.listener.take_lines() == List.filled(count, "page 11: Cells")
    sounds.push(lesson.heard)
  }

  is_unchanged = sounds[0] == sounds[1]
  expect is_unchanged
}

test "w isn't asked again until its answer is known to be lost" {
  var lesson = Lesson.new(fixtures.textbook(), Quality { delay: 5 })
  lesson.run_to(3)
  lesson.enter("w")
  expect lesson.listener.next_question() is not none
  lesson.run(15)
  expect lesson.listener.take_lines().is_empty()
  lesson.run(10)
  expect lesson.listener.take_lines() == ["page 11: Cells"]
}

// ## Against the model

test "a second move counts from the first one's heading, however much has been fetched since" {
  follow([(:by_headings(2), each(4..10)), (:by_headings(each(-1, 1)), 0)], Quality {}, 0)
}

test "whatever a student does on a good link, they hear what they asked for" (actions: Actions) {
  set_time_limit(120s)
  follow(actions, Quality {}, 0)
}

test "whatever a student does on a poor link, they hear what they asked for" (
  actions: Actions,
  loss: Percent,
  repeats: Percent,
  delay: Ticks,
  jitter: Ticks,
  speed: Speed,
  seed: u32,
) {
  set_time_limit(120s)
  follow(actions, Quality { loss, repeats, delay, jitter, speed }, seed)
}

type Lines = List<(Keys, Ticks)> where it.size <= 20

test "commands that overlap their repeated and reordered answers each count once" (
  lines: Lines,
  seed: u32,
) {
  set_time_limit(120s)
  actions = lines.map(((keys, ticks)) => (Action.press(keys, false), ticks))
  follow(actions, Quality { loss: 20, repeats: 50, delay: 1, jitter: 15 }, seed)
}
