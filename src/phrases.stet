// Divides a recording into phrases, at the narrator's pauses.
import ./sound { Sample, millisecond }

// Room noise stays within this, which is about 40 dB below the loudest sample.
const quiet_level = 330

// A phrase keeps this much quiet at each end, so that a soft consonant stays with its word.
const margin = 40 * millisecond

// A shorter gap than this, between the margins, may be inside a word.
pub const shortest_pause = 120 * millisecond

// Even the first phrase needs a pause, since a student can move to it from another.
const opening_pause = 500 * millisecond

pub type Pause = Size where it >= shortest_pause

pub data Phrase {
  pause: Pause,  // what the narrator left before it
  start: Size,
  end: Size,
} where start < end

pub fn Phrase.size(self) -> Size { @end - @start }

// The spec functions take their numbers from README.md, and not from the constants that they judge.
pub spec fn is_quiet(samples: [Sample], start: Int, end: Int) -> Bool {
  0 <= start <= end <= samples.size and every at in start..end { -330 <= samples[at] <= 330 }
}

// The phrases are in order, each pause is the gap before its phrase, and there's nothing but quiet
// before, between and after them.
pub spec fn is_divided_at_pauses(samples: [Sample], phrases: [Phrase]) -> Bool {
  has_quiet_gaps(samples, phrases)
    and is_quiet(samples, end_of(phrases, phrases.size), samples.size)
}

pub spec fn has_quiet_gaps(samples: [Sample], phrases: [Phrase]) -> Bool {
  every number, phrase in phrases {
    phrase.end <= samples.size
      and is_quiet(samples, end_of(phrases, number), phrase.start)
      and (number == 0 or phrase.pause == phrase.start - end_of(phrases, number))
  }
}

// Where the first `count` phrases end.
pub spec fn end_of(phrases: [Phrase], count: Int) -> Int {
  if 1 <= count <= phrases.size { phrases[count - 1].end } else { 0 }
}

// Nothing that should be a pause is left inside a phrase, and nothing shorter is taken for one.
// With `is_divided_at_pauses`, this leaves only one way to divide a recording.
pub spec fn is_fully_divided(samples: [Sample], phrases: [Phrase]) -> Bool {
  opaque

  every number, phrase in phrases {
    has_margins(samples, phrase)
      and has_no_pause(samples, phrase.start, phrase.end)
      and phrase.pause >= 120 * millisecond
      and (number > 0 or phrase.pause == max(phrase.start, 500 * millisecond))
  }
}

// A phrase has just 40 ms of quiet at each end, or less where the recording has no more.
pub spec fn has_margins(samples: [Sample], phrase: Phrase) -> Bool {
  edge = 40 * millisecond
  phrase.end <= samples.size
    and (phrase.start == 0 or is_quiet(samples, phrase.start, phrase.start + edge))
    and (phrase.end == samples.size or is_quiet(samples, phrase.end - edge, phrase.end))
    and not is_quiet(samples, phrase.start, min(phrase.start + edge + 1, phrase.end))
    and not is_quiet(samples, max(phrase.end - edge - 1, phrase.start), phrase.end)
}

pub spec fn has_no_pause(samples: [Sample], start: Int, end: Int) -> Bool {
  every from in start..end {
    if from + 200 * millisecond <= end { not is_quiet(samples, from, from + 200 * millisecond) }
  }
}

pub fn find(samples: [Sample]) -> List<Phrase> {
  claim is_divided_at_pauses(samples, result)
  claim is_fully_divided(samples, result)

  var found = List<Phrase>()
  spec var last_sound = -1
  for at, sample in samples {
    // The last phrase ends a margin after the latest sound.
    invariant -1 <= last_sound < at and is_quiet(samples, last_sound + 1, at)
    invariant if found.last() is some(phrase) {
      phrase.start <= last_sound
        and not is_quiet(samples, last_sound, last_sound + 1)
        and phrase.end == min(last_sound + 1 + margin, samples.size)
    }

    // The phrases so far keep the claims, apart from the end of the last, which may yet move.
    invariant has_quiet_gaps(samples, found)
    invariant every phrase in found { has_no_pause(samples, phrase.start, phrase.end) }
    invariant every phrase in found {
      (phrase.start == 0 or is_quiet(samples, phrase.start, phrase.start + margin))
        and not is_quiet(samples, phrase.start, min(phrase.start + margin + 1, phrase.end))
    }

    invariant every number, phrase in found {
      if number < found.size - 1 { has_margins(samples, phrase) }
    }

    invariant if found.first() is some(phrase) { phrase.pause == max(phrase.start, opening_pause) }

    // There has been nothing but quiet since the last phrase ended.
    invariant end_of(found, found.size) >= at or is_quiet(samples, end_of(found, found.size), at)

    if -quiet_level <= sample <= quiet_level { continue }
    spec last_sound = at
    start = max(at - margin, 0)
    end = min(at + 1 + margin, samples.size)
    if found.is_empty() {
      found.push(Phrase { pause: max(start, opening_pause), start, end })
      continue
    }

    last = found.size - 1
    pause = start - found[last].end
    if pause >= shortest_pause {
      found.push(Phrase { pause, start, end })
    } else {
      found[last].end = end
    }
  }

  found
}
