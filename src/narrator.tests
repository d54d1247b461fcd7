import ./shelf

expect syllables("Nucleus,") == [:u, :e]
expect syllables("42") == [:u]

test "the pauses that are found are the script's punctuation, and not the gaps between words" {
  narration = narrate("# The cell\n\nA cell is small, but busy. Look at it.\n# Why?\nIt divides.")
  book = shelf.build(narration.samples, narration.headings)
  expect book.headings == [0, 4]

  // In tenths of a second, less the phrases' margins.
  expect book.phrases[1..].map(phrase => phrase.pause / (100 * millisecond)) == [9, 2, 6, 9, 9]
}
