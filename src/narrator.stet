// Makes up a recording from a script. The voice only sings each word's vowels, but it has speech's
// rhythm: short gaps between words, pauses at punctuation, and room noise throughout.
import math { pi, tau }
import random
import ./headings { Entry }
import ./sound { Sample, millisecond }

const room_noise = 60
const word_gap = 50 * millisecond
const syllable_size = 190 * millisecond
const harmonics = 20

// Each has two resonances, in hertz.
table Vowel | low: F64 | high: F64 {
  a         | 730.0    | 1_090.0
  e         | 530.0    | 1_840.0
  i         | 300.0    | 2_200.0
  o         | 500.0    | 840.0
  u         | 320.0    | 870.0
}

pub data Narration { samples: List<Sample> = [], headings: List<Entry> = [] }

// Each line of the script is a paragraph, a heading such as `## Walls` or a page such as `@8`.
pub fn narrate(script: Str) -> Narration {
  var narration = Narration {}
  for line in script.lines() {
    if headings.parse_mark(line) is some(mark) {
      narration.headings.push(Entry { sample: narration.samples.size, mark })
      if mark is :heading(_, title) { narration.say(title) }
    } else {
      narration.say(line)
    }
  }

  var noise = random.new(1)
  for edit sample in narration.samples {
    sample += i16(noise.below(2 * room_noise + 1) - room_noise)
  }

  narration
}

fn Narration.say(edit self, paragraph: Str) {
  words = paragraph.words().list()
  var pitch = 150.0
  for at, word in words {
    for vowel in syllables(word) {
      @samples.append(sing(vowel, pitch))
      pitch = 105.0 + (pitch - 105.0) * 0.9  // A voice falls toward the end of a breath.
    }

    gap = if at + 1 == words.size { 1_000 * millisecond } else { gap_after(word) }
    if gap > word_gap { pitch = 150.0 }
    @samples.grow_by(gap, 0)
  }
}

fn gap_after(word: Str) -> Size {
  match word.bytes.last() {
    some(',' | ';' | ':') => 350 * millisecond
    some('.' | '?' | '!') => 700 * millisecond
    else => word_gap
  }
}

// There's one for each run of vowels, and a word with none is hummed.
fn syllables(word: Str) -> List<Vowel> {
  var found = List<Vowel>(), follows_vowel = false
  for letter in word.lower_ascii().chars {
    vowel = Vowel.from_name("{letter}")
    if vowel is some(first) and not follows_vowel { found.push(first) }
    follows_vowel = vowel is not none
  }

  if found.is_empty() { [:u] } else { found }
}

fn sing(vowel: Vowel, pitch: F64) -> List<Sample> {
  tones = List.filled_by(harmonics, index => {
    hertz = pitch * F64(index + 1)
    (hertz, resonance(hertz, vowel.low) + 0.5 * resonance(hertz, vowel.high))
  })

  gain = 20_000.0 / tones.sum(((_, strength)) => strength)

  List.filled_by(syllable_size, at => {
    seconds = F64(at) / F64(sound.second)
    wave = tones.sum(((hertz, strength)) => strength * (tau * hertz * seconds).sin())
    swell = (pi * F64(at) / F64(syllable_size)).sin()
    i16((gain * swell * wave).to_int() else panic("a sum of sines is finite"))
  })
}

fn resonance(hertz: F64, peak: F64) -> F64 { 1.0 / (1.0 + ((hertz - peak) / 90.0).powi(2)) }
