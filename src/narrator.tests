import ./shelf

expect syllables("Nucleus,") == [:u, :e]
expect syllables("42") == [:u]

test "the pauses that are found are the script's punctuation, and not the gaps between words" {
  narration = narrate("# The cell\n\nA cell is small, but busy. Look at it.\n# Why?\nIt divides.")
  book = shelf.build(narration.samples, narration.headings)
  expect book.headings.map(heading => heading.phrase) == [0, 4]

  // In tenths of a second, less the phrases' margins.
  expect book.phrases[1..].map(phrase => phrase.pause / (100 * millisecond)) == [9, 2, 6, 9, 9]
}

test "a script's pages and # marks aren't spoken" {
  narration = narrate("@7\n# Cells\nThey are small.\n## Walls\n@8\nThey are thin.")
  plain = each("# Cells\nThey are small.\n## Walls\n", "Cells\nThey are small.\nWalls\n")
  is_unchanged = narration.samples == narrate("{plain}They are thin.").samples
  expect is_unchanged

  book = shelf.build(narration.samples, narration.headings)
  expect book.phrases.size == 4
  expect book.headings.map(heading => "{heading.level} at {heading.phrase}") == ["1 at 0", "2 at 2"]
  expect book.pages.map(page => "{page.number} at {page.phrase}") == ["7 at 0", "8 at 3"]
}
