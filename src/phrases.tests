fn steady(size: Size, level: Sample) -> List<Sample> { List.filled(size, level) }

test "a recording with no speech has no phrases" {
  expect find([]).is_empty()
  expect find(steady(5_000, each(-330, 0, 330))).is_empty()
}

test "one sample above the room's noise is speech" {
  samples = steady(2_000, 0) + steady(1, each(-32_768, -331, 331, 32_767)) + steady(2_000, 0)
  expect find(samples) == [Phrase { pause: 4_000, start: 1_680, end: 2_321 }]
}

test "200 ms of quiet is a pause, and one sample less is inside a phrase" {
  word = steady(800, 9_000)
  expect find(word + steady(1_599, 0) + word) == [Phrase { pause: 4_000, start: 0, end: 3_199 }]
  expect find(word + steady(1_600, 0) + word) == [
    Phrase { pause: 4_000, start: 0, end: 1_120 },
    Phrase { pause: 960, start: 2_080, end: 3_200 },
  ]
}

type Length = Size where 1 <= it <= 30
data Word { sound: Length, quiet: Length }  // in units of 10 ms

test "every long gap between words is found, and no sound is left out" (words: [Word; 6]) {
  samples = words.flat_map(word => steady(80 * word.sound, -2_000) + steady(80 * word.quiet, 100))
  found = find(samples)
  expect found.size == 1 + words[..5].count(word => word.quiet >= 20)
  expect found.sum(phrase => samples[phrase.start..phrase.end].count(sample => sample == -2_000))
    == words.sum(word => 80 * word.sound)
}
