// A recording that's ready to send: its phrases, its headings, its pages and its numbered packets.
import ./phrases { Phrase }
import ./sound { Fingerprint, Recording, Sample }

// The most samples in a packet, which is 64 ms. A packet never holds parts of two phrases.
pub const packet_size = 512

pub type Level = Int where 1 <= it <= 6  // Level 1 is the outermost.
pub type PageNumber = Int where 1 <= it <= 99_999

pub data Heading { phrase: Size, level: Level, title: Text }

// A print page, which begins at this sample, and so with this phrase.
pub data Page { number: PageNumber, sample: Size, phrase: Size }

pub type Book {
  pub readonly samples: Recording,
  pub readonly fingerprint: Fingerprint,
  pub readonly phrases: List<Phrase>,
  pub readonly headings: List<Heading> = [],
  pub readonly pages: List<Page> = [],

  // Packets are numbered through the whole book. Phrase n has those from `first_packets[n]` up to
  // `first_packets[n + 1]`.
  pub readonly first_packets: List<Size>,
}
  claim phrases.is_divided_at_pauses(@samples, @phrases)
  claim phrases.is_fully_divided(@samples, @phrases)
  claim @phrases.size >= 1
  claim numbers_packets(@first_packets, @phrases)
  // So every number and pause fits in a message.
  claim @phrases.size <= @first_packets[@phrases.size] <= @samples.size
  claim every phrase in @phrases { phrase.pause <= sound.max_recording_size }
  claim every at, heading in @headings {
    heading.phrase < @phrases.size
      and every earlier in 0..at { @headings[earlier].phrase < heading.phrase }
  }
  claim every at, page in @pages {
    page.phrase < @phrases.size and every earlier in 0..at {
      @pages[earlier].number < page.number and @pages[earlier].phrase <= page.phrase
    }
  }
  claim every page in @pages { @is_first_to_end_after(page.phrase, page.sample) }

pub spec fn numbers_packets(first_packets: [Size], spoken: [Phrase]) -> Bool {
  first_packets.size == spoken.size + 1
    and first_packets[0] == 0
    and every number, phrase in spoken {
      first_packets[number + 1]
        == first_packets[number] + (phrase.end - phrase.start).ceil_div(packet_size)
    }
    and every later in 0..first_packets.size {
      every earlier in 0..later { first_packets[earlier] < first_packets[later] }
    }
}

pub table Fault        | message: Literal {
  no_speech            | "the recording has no speech"
  heading_too_late     | "a heading comes after the last phrase"
  heading_out_of_order | "a heading isn't at a later phrase than the one before it"
  page_too_late        | "a page comes after the last phrase"
  page_too_early       | "a page has an earlier time than the one before it"
  page_out_of_order    | "a page's number isn't above the one before it"
}

pub fn Book.new(take samples: Recording) -> Book fails Fault {
  claim if succeeds { result.samples == old samples }
  claim if succeeds { result.fingerprint == sound.fingerprint(old samples) }
  claim fails == phrases.is_quiet(old samples, 0, old samples.size)

  spoken = phrases.find(samples)
  if spoken.is_empty() { fail :no_speech }
  first_packets = number_packets(spoken)
  prove every count in 0..=spoken.size {
    count <= first_packets[count] <= phrases.end_of(spoken, count)
  }

  fingerprint = sound.fingerprint(samples)
  Book { samples, fingerprint, phrases: spoken, first_packets }
}

fn number_packets(spoken: [Phrase]) -> List<Size> {
  claim numbers_packets(result, spoken)

  var first_packets: List<Size> = [0]
  for number, phrase in spoken {
    first_packets.push(first_packets[number] + phrase.size().ceil_div(packet_size))
  }

  first_packets
}

pub spec fn Book.is_first_to_end_after(self, number: Int, sample: Int) -> Bool {
  0 <= number < @phrases.size and phrases.end_of(@phrases, number) <= sample < @phrases[number].end
}

// Returns the phrase that's being spoken at this sample, or else the next one, if there is one.
pub fn Book.phrase_at(self, sample: Size) -> Size? {
  claim if result is some(number) { @is_first_to_end_after(number, sample) }
  claim (result is none) == (sample >= phrases.end_of(@phrases, @phrases.size))

  // So a bookmark leads back to the phrase that it was made from.
  claim every number, phrase in @phrases {
    if phrase.start == sample { result == number }
  }

  number = @phrases.partition_point(phrase => phrase.end <= sample)
  if number < @phrases.size { number } else { none }
}

pub fn Book.packet_count(self) -> Size { @first_packets[@phrases.size] }

// A phrase's packets hold its samples from the recording, in order, and the last has what's left.
pub spec fn Book.is_packet(self, packet: Int, samples: [Sample]) -> Bool {
  0 <= packet < @packet_count() and every number, phrase in @phrases {
    start = phrase.start + (packet - @first_packets[number]) * packet_size
    if @first_packets[number] <= packet < @first_packets[number + 1] {
      samples == @samples[start..min(start + packet_size, phrase.end)]
    }
  }
}

pub fn Book.packet(self, packet: Size) -> [Sample] {
  require packet < @packet_count()
  claim @is_packet(packet, result)

  number = @first_packets.partition_point(first => first <= packet) - 1
  phrase = @phrases[number]
  start = phrase.start + (packet - @first_packets[number]) * packet_size
  @samples[start..min(start + packet_size, phrase.end)]
}

// ## Headings

// `sample` may be anywhere in the heading's phrase, or in the pause before it.
pub fn Book.add_heading(edit self, sample: Size, level: Level = 1, title: Str = "") fails Fault {
  claim if succeeds {
    @headings.last() is some(added)
      and @headings == old @headings + [added]
      and @is_first_to_end_after(added.phrase, sample)
      and added.level == level
      and added.title == title
  }

  phrase = @phrase_at(sample) else fail :heading_too_late
  if @headings.last() is some(last) and last.phrase >= phrase { fail :heading_out_of_order }
  @headings.push(Heading { phrase, level, title })
}

// Returns the first heading after `from` that's no deeper than this, or else `from`.
pub fn Book.next_heading(self, from: Size, deepest: Level) -> Size {
  claim result == from or (result > from and @has_heading(result, deepest))
  claim every heading in @headings {
    if heading.level <= deepest and heading.phrase > from { from < result <= heading.phrase }
  }

  later = @headings[@headings.partition_point(heading => heading.phrase <= from)..]
  later.first_where(heading => heading.level <= deepest)?.phrase else from
}

// Returns the last heading before `from` that's no deeper than this, or else the start.
pub fn Book.previous_heading(self, from: Size, deepest: Level) -> Size {
  claim result == 0 or (result < from and @has_heading(result, deepest))
  claim every heading in @headings {
    if heading.level <= deepest and heading.phrase < from { heading.phrase <= result }
  }

  earlier = @headings[..@headings.partition_point(heading => heading.phrase < from)]
  earlier.last_where(heading => heading.level <= deepest)?.phrase else 0
}

pub spec fn Book.has_heading(self, phrase: Int, deepest: Int) -> Bool {
  any heading in @headings { heading.phrase == phrase and heading.level <= deepest }
}

// ## Pages

pub fn Book.add_page(edit self, sample: Size, number: PageNumber) fails Fault {
  claim fails
    == (sample >= phrases.end_of(@phrases, @phrases.size)
      or ((old @pages).last() is some(last) and (number <= last.number or sample < last.sample)))
  claim if succeeds {
    @pages.last() is some(added)
      and @pages == old @pages + [added]
      and added.number == number
      and added.sample == sample
  }

  phrase = @phrase_at(sample) else fail :page_too_late
  if @pages.last() is some(last) {
    if last.number >= number { fail :page_out_of_order }
    if last.sample > sample { fail :page_too_early }
  }

  @pages.push(Page { number, sample, phrase })
}

// Returns the phrase with which that page begins.
pub fn Book.find_page(self, number: Int) -> Size? {
  claim (result is none) == every page in @pages { page.number != number }
  claim every page in @pages {
    if page.number == number { result == page.phrase }
  }

  page = try @pages.get(@pages.partition_point(earlier => earlier.number < number))
  if page.number == number { page.phrase } else { none }
}
