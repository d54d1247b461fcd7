fn player_with_two_phrases() -> Player {
  var player = Player.new()
  player.add(Cleared { phrase: 0, pause: 5, samples: [1, 2, 3] })
  player.add(Cleared { phrase: 1, pause: 2, samples: [4, 5] })
  player
}

test "phrases play with their pauses between them" {
  var player = player_with_two_phrases()
  expect player.play(5) == [1, 2, 3, 0, 0] and player.playing == 0
  expect player.play(3) == [4, 5, 0] and player.playing == 1
  expect player.is_dry() and player.overrun == 0
}

test "the buffer falls by one with each sample" {
  var player = player_with_two_phrases()
  played = each(0..8)
  _ = player.play(played)
  expect player.buffered() == 7 - played
}

test "a late phrase's pause includes the wait for it" {
  var player = player_with_two_phrases()
  _ = player.play(7 + 10)
  player.add(Cleared { phrase: 2, pause: 4, samples: [6] })
  expect player.play(1) == [6] and player.overrun == 6
}

test "a move finishes the phrase, and still leaves a pause" {
  var player = player_with_two_phrases()
  _ = player.play(1)
  player.drop_queue()
  player.add(Cleared { phrase: 9, pause: 3, samples: [9] })
  expect player.play(6) == [2, 3, 0, 0, 0, 9]
}

test "a wait for a move finishes the phrase and keeps the next, and any extra silence is lost time" {
  var player = player_with_two_phrases()
  _ = player.play(1)
  expect player.play_without_queue(7, is_chosen: false) == [2, 3, 0, 0, 0, 0, 0]
  expect player.play(2) == [4, 5] and player.overrun == 3
}

test "silence that the student chose counts toward the pause, but isn't lost time" {
  var player = player_with_two_phrases()
  _ = player.play(1)
  (count, next): (Size, List<Sample>) = each((3, [0, 4]), (4, [4, 5]), (100, [4, 5]))
  _ = player.play_without_queue(count, is_chosen: true)
  expect player.play(2) == next and player.overrun == 0
}

test "a wait on either side of a chosen silence is still lost time, and so is the next one" {
  var player = player_with_two_phrases()
  _ = player.play(7 + 4)
  _ = player.play_without_queue(100, is_chosen: true)
  _ = player.play(6)
  player.add(Cleared { phrase: 2, pause: 4, samples: [6] })
  expect player.play(1 + 5)[0] == 6 and player.overrun == 6
  player.add(Cleared { phrase: 3, pause: 4, samples: [7] })
  expect player.play(1) == [7] and player.overrun == 7
}

type Count = Size where it <= 12
type Queued = List<(Count, Count)> where it.size <= 4

test "peeking gives just what then plays" (queued: Queued, counts: List<Count>) {
  var player = Player.new()
  for phrase, (pause, size) in queued {
    player.add(Cleared { phrase, pause, samples: List.filled_by(size + 1, at => i16(at + 1)) })
  }

  for count in counts {
    peeked = player.peek(count)
    expect player.play(count) == peeked
  }
}
