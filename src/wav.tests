import codec

// Python's wave module writes these bytes for the same samples.
expect codec.hex(encode([1, -2]))
  == "524946462800000057415645666d74201000000001000100401f0000803e00000200100064617461040000000100feff"

expect decode("") fails :not_wav
expect decode("RIFF....AVI LIST") fails :not_wav

test "a recording reads back unchanged" (samples: Recording) {
  expect decode(encode(samples)) == samples
}

test "a chunk of another kind is skipped, with its padding" {
  file = encode([5, 6])
  expect decode(concat([file[..36], "LIST", [3, 0, 0, 0], "abc\0", file[36..]])) == [5, 6]
}

test "a file that's cut short is refused" {
  file = encode([5, 6])
  expect decode(file[..each(12..48)]) fails :cut_short
}

test "another format is refused" {
  var file = encode([5, 6])
  file[each(20..36)] += 1
  expect decode(file) fails :wrong_format
}
