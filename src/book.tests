import ./fixtures { recording }

expect Book.new(List.filled(9_000, i16(12))) fails :no_speech

test "a phrase's last packet is short, unless the phrase fills it exactly" {
  book = Book.new(recording([1_024, 1_025, 641]))
  expect book.first_packets == [0, 2, 5, 7]
  expect List.filled_by(7, packet => book.packet(packet).size) == [512, 512, 512, 512, 1, 512, 129]
}

type PhraseSize = Size where 641 <= it <= 3_000

test "a phrase's packets join up to its samples" (sizes: [PhraseSize; 4]) {
  samples = recording(sizes.map(size => Size(size)))
  book = Book.new(samples)
  var start = 0
  for number, size in sizes {
    var joined = List<Sample>()
    for packet in book.first_packets[number]..book.first_packets[number + 1] {
      joined.extend(book.packet(packet))
    }

    expect joined == samples[start..start + size]
    start += size + 4_000
  }
}

test "a sample in a pause belongs to the phrase after it" {
  book = Book.new(recording([1_000, 1_000]))
  expect book.phrase_at(each(0, 999)) == 0
  expect book.phrase_at(each(1_000, 5_000, 5_999)) == 1
  expect book.phrase_at(6_000) is none
}
