// Divides a recording into phrases, at the narrator's pauses.
import ./sound { Sample, millisecond }

// Room noise stays within this, which is about 40 dB below the loudest sample.
pub const quiet_level = 330

// A phrase keeps this much quiet at each end, so that a soft consonant stays with its word.
const margin = 40 * millisecond

// A shorter gap than this, between the margins, may be inside a word.
pub const shortest_pause = 120 * millisecond

// Even the first phrase needs a pause, since a student can skip to it from another.
const opening_pause = 500 * millisecond

pub type Pause = Size where it >= shortest_pause

pub data Phrase {
  pause: Pause,  // what the narrator left before it
  start: Size,
  end: Size,
} where start < end

pub fn Phrase.size(self) -> Size { @end - @start }

pub spec fn is_quiet(samples: [Sample], start: Int, end: Int) -> Bool {
  0 <= start <= end <= samples.size
    and every at in start..end { -quiet_level <= samples[at] <= quiet_level }
}

// The phrases are in order, each pause is the gap before its phrase, and there's nothing but quiet
// before, between and after them.
pub spec fn is_divided_at_pauses(samples: [Sample], phrases: [Phrase]) -> Bool {
  has_quiet_gaps(samples, phrases)
    and is_quiet(samples, end_of(phrases, phrases.size), samples.size)
}

pub spec fn has_quiet_gaps(samples: [Sample], phrases: [Phrase]) -> Bool {
  every number, phrase in phrases {
    phrase.end <= samples.size
      and is_quiet(samples, end_of(phrases, number), phrase.start)
      and (number == 0 or phrase.pause == phrase.start - end_of(phrases, number))
  }
}

// Where the first `count` phrases end.
pub spec fn end_of(phrases: [Phrase], count: Int) -> Int {
  if 1 <= count <= phrases.size { phrases[count - 1].end } else { 0 }
}

pub fn find(samples: [Sample]) -> List<Phrase> {
  claim is_divided_at_pauses(samples, result)

  var found = List<Phrase>()
  for at, sample in samples {
    // There has been nothing but quiet since the last phrase ended.
    invariant end_of(found, found.size) >= at or is_quiet(samples, end_of(found, found.size), at)

    if -quiet_level <= sample <= quiet_level { continue }
    start = max(at - margin, 0)
    end = min(at + 1 + margin, samples.size)
    if found.is_empty() {
      found.push(Phrase { pause: max(start, opening_pause), start, end })
      continue
    }

    last = found.size - 1
    pause = start - found[last].end
    if pause >= shortest_pause {
      found.push(Phrase { pause, start, end })
    } else {
      found[last].end = end
    }
  }

  found
}
