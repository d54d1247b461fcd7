// Delivers a book to one listener. The server has no timers: it sends only in answer to a report.
import uuid { Uuid }
import ./book { Book }
import ./fidelity { is_true_permit, is_true_reply }
import ./pacing { Outlook }
import ./sound { millisecond }
import ./wire {
  Number, Packet, Permit, Permits, Reply, Report, Status, Time, max_burst, max_permits,
}

// One run through a book, from some phrase onward.
pub type Stream {
  pub readonly book: Frozen<Book>,
  pub readonly first_phrase: Size,
  pub readonly sent: Size,     // Every packet below this has been sent.
  pub readonly cleared: Size,  // Every phrase below this has been given a permit.
  pub readonly lag: Size = 0,  // how far the listener is behind the narrator
  pub readonly latest: Report,

  // The newest permits, which are sent again, unchanged, until the listener says that it has them.
  pub readonly unconfirmed: List<Permit> = [],

  // Every permit that the stream has given, from its first phrase on.
  pub readonly given: ProofOnly<List<Permit>> = proof_only([]),
}
  claim @first_phrase <= @cleared <= @book.phrases.size
  claim @latest.acknowledged <= @sent <= @book.packet_count()
  claim @cleared == @latest.permitted + @unconfirmed.size and @unconfirmed.size <= max_permits
  claim are_earned(@unconfirmed, @latest, @book)
  claim @given.size == @cleared - @first_phrase and @first_phrase <= @latest.permitted
  claim @unconfirmed == @given[@latest.permitted - @first_phrase..]

  // A permit never changes once it has been given.
  claim every method { (old @given).is_prefix_of(@given) }

  // The time lost is what the listener waited beyond its permits, and what they added to the
  // narrator's pauses. It's never negative, so nobody is hurried ahead of the narrator.
  claim @lag == @latest.overrun + time_added(@given, @book)
  claim @lag <= @latest.overrun + 1_500 * millisecond * @given.size

  // A listener's very first phrase doesn't wait, so stretching its pause would count time that was
  // never lost.
  claim if @given.first() is some(first) { first.pause <= @book.phrases[@first_phrase].pause }

// How much longer these permits' pauses are than the narrator's, less what they make up.
pub spec fn time_added(permits: [Permit], book: Book) -> Int {
  permits.sum(permit => permit.pause - (book.phrases.get(permit.phrase)?.pause else 0))
}

// How long these permits' phrases take to play, with their pauses.
pub spec fn playing_time(permits: [Permit], book: Book) -> Int {
  permits.sum(permit => permit.pause + speaking_time(permit.phrase, book))
}

pub spec fn speaking_time(number: Int, book: Book) -> Int {
  if book.phrases.get(number) is some(phrase) { phrase.end - phrase.start } else { 0 }
}

// The pause of the unconfirmed permit at this position suits the latest report, given the permits
// that come before it.
pub spec fn Stream.is_paced(self, at: Int) -> Bool {
  0 <= at < @unconfirmed.size
    and @book.phrases.get(@latest.permitted + at) is some(phrase)
    and pacing.is_paced(
      @unconfirmed[at].pause,
      natural: phrase.pause,
      buffered: @latest.buffered
        + playing_time(@unconfirmed[..at], @book)
        + phrase.pause
        + (phrase.end - phrase.start),
      narrated: phrase.end - @book.phrases[@first_phrase].start,
      lag: @latest.overrun + time_added(@given[..@latest.permitted + at - @first_phrase], @book),
    )
}

// The permits are for the next phrases that the listener needs, in order. It has acknowledged all
// of each one's packets, and each pause keeps its minimum.
pub spec fn are_earned(permits: [Permit], report: Report, book: Book) -> Bool {
  every at, permit in permits {
    permit.phrase == report.permitted + at
      and permit.phrase < book.phrases.size
      and permit.end_packet == book.first_packets[permit.phrase + 1]
      and permit.end_packet <= report.acknowledged
      and pacing.keeps_minimum(permit.pause, book.phrases[permit.phrase].pause)
  }
}

// A stream's answer to a report. The fields after `packets` are as in `Status`.
pub data Answer { packets: List<Packet>, serial: Number, sent: Number, permits: Permits }

pub spec fn Answer.is_true_to(self, book: Book) -> Bool {
  every packet in @packets { book.is_packet(packet.number, packet.samples) }
    and every permit in @permits { is_true_permit(permit, book) }
}

// The status goes last, so that a listener can take the packets that it lacks by then as lost.
pub fn Answer.replies(self, stream: Uuid, time: Time?) -> List<Reply> {
  claim result.size == @packets.size + 1
    and result[@packets.size]
      == :status(stream, Status { serial: @serial, sent: @sent, permits: @permits, time })
  claim every at, packet in @packets { result[at] == :audio(stream, packet) }
  claim every book: Book {
    if @is_true_to(book) {
      every reply in result { is_true_reply(reply, book) }
    }
  }

  status = Status { serial: @serial, sent: @sent, permits: @permits, time }
  @packets.map(packet => Reply.audio(stream, packet)) + [:status(stream, status)]
}

// A stream may begin at the end of the book. A listener that already has the last phrases uses such
// a stream to say which is playing.
pub fn Stream.new(take book: Frozen<Book>, first_phrase: Size) -> Stream {
  require first_phrase <= book.phrases.size
  claim identical(result.book, old book)
  claim result.first_phrase == result.cleared == result.latest.permitted == first_phrase
  claim result.sent == result.latest.acknowledged == result.book.first_packets[first_phrase]
  claim result.latest is Report { serial: 0, overrun: 0, playing: none, .. }

  first_packet = book.first_packets[first_phrase]
  latest = Report {
    serial: 0,
    acknowledged: first_packet,
    wanted: first_packet,
    permitted: first_phrase,
  }

  Stream { book, first_phrase, sent: first_packet, cleared: first_phrase, latest }
}

// These are the only reasons to ignore a report. The claims use this in place of `accepts`, so that
// a slip there can't change them too.
pub spec fn Stream.is_stale_or_false(self, report: Report) -> Bool {
  is_overtaken = report.serial <= @latest.serial
  takes_back = report.acknowledged < @latest.acknowledged
    or report.permitted < @latest.permitted
    or report.overrun < @latest.overrun
  has_what_was_never_sent = report.acknowledged > @sent or report.permitted > @cleared
  plays_without_permit = report.playing is some(phrase) and phrase >= report.permitted
  misses_what_was_never_lost = any packet in report.missing {
    packet < report.acknowledged or packet >= @sent
  }

  is_overtaken
    or takes_back
    or has_what_was_never_sent
    or plays_without_permit
    or misses_what_was_never_lost
}

fn Stream.accepts(self, report: Report) -> Bool {
  report.serial > @latest.serial
    and @latest.acknowledged <= report.acknowledged <= @sent
    and @latest.permitted <= report.permitted <= @cleared
    and @latest.overrun <= report.overrun
    and not (report.playing is some(phrase) and phrase >= report.permitted)
    and report.missing.all(packet => report.acknowledged <= packet < @sent)
}

pub fn Stream.answer(edit self, report: Report) -> Answer? {
  claim never panics

  claim (result is none) == (old self).is_stale_or_false(report)
  claim identical(@book, old @book) and @first_phrase == old @first_phrase
  claim if result is none { identical(self, old self) }
  claim if result is some(answer) {
    @latest == report
      and answer.serial == report.serial
      and answer.sent == @sent
      and answer.permits == @unconfirmed
  }

  claim if result is some(answer) { are_earned(answer.permits, report, @book) }

  // A permit that's repeated is unchanged, and each new one is paced by the real buffer and lag.
  claim if result is some(answer) {
    repeated = (old @unconfirmed)[report.permitted - old @latest.permitted..]
    repeated.is_prefix_of(answer.permits)
      and every at in repeated.size..answer.permits.size { @is_paced(at) }
  }

  // A listener that lies still can't get a permit for a phrase that hadn't all been sent.
  claim if result is some(answer) {
    every permit in answer.permits { permit.end_packet <= old @sent }
  }

  // No phrase that has been acknowledged is kept waiting, unless the status is full.
  claim if result is some(answer) and answer.permits.size < 32 {
    next = report.permitted + answer.permits.size
    next == @book.phrases.size or @book.first_packets[next + 1] > report.acknowledged
  }

  // Every packet has the recording's own samples, and every one that was asked for is sent again.
  claim if result is some(answer) {
    report.missing.size <= answer.packets.size <= max_burst
      and every at, number in report.missing { answer.packets[at].number == number }
      and every packet in answer.packets { @book.is_packet(packet.number, packet.samples) }
  }

  // The rest are new, and come in order with none left out.
  claim if result is some(answer) {
    fresh = answer.packets[report.missing.size..]
    @sent == old @sent + fresh.size
      and every at, packet in fresh { packet.number == old @sent + at }
  }

  // It sends all that the listener has room for, up to 8 packets, and nothing beyond that.
  claim if result is some(answer) {
    room = max(min(report.wanted, @book.packet_count()) - old @sent, 0)
    answer.packets.size == min(report.missing.size + room, 8)
  }

  if not @accepts(report) { return none }
  @unconfirmed.remove_range(0, report.permitted - @latest.permitted)
  @lag += report.overrun - @latest.overrun
  @latest = report
  spec kept = @unconfirmed
  while @can_clear_next() {
    // These aren't needed, but they save a long search.
    invariant kept.is_prefix_of(@unconfirmed)
    invariant every at in kept.size..@unconfirmed.size { @is_paced(at) }

    @clear_next()
  }

  packets = @next_packets()
  Answer { packets, serial: report.serial, sent: @sent, permits: @unconfirmed }
}

fn Stream.can_clear_next(self) -> Bool {
  @cleared < @book.phrases.size
    and @book.first_packets[@cleared + 1] <= @latest.acknowledged
    and @unconfirmed.size < max_permits
}

fn Stream.clear_next(edit self) {
  proved require @can_clear_next()
  claim @is_paced(old @unconfirmed.size)

  phrase = @book.phrases[@cleared]

  // The report's buffer leaves out the permits that hadn't arrived when it was written.
  in_transit = @unconfirmed.sum(permit => permit.pause + @book.phrases[permit.phrase].size())
  outlook = Outlook {
    buffered: @latest.buffered + in_transit + phrase.pause + phrase.size(),
    narrated: phrase.end - @book.phrases[@first_phrase].start,
    lag: @lag,
  }

  pause = pacing.choose_pause(phrase.pause, outlook)
  @lag += pause - phrase.pause
  permit = Permit { phrase: @cleared, pause, end_packet: @book.first_packets[@cleared + 1] }
  @unconfirmed.push(permit)
  @given = proof_only(@given + [permit])
  @cleared += 1
}

// Repairs come first, since a phrase is waiting for each of them.
fn Stream.next_packets(edit self) -> List<Packet> {
  var packets = @latest.missing.map(number => Packet { number, samples: copy @book.packet(number) })
  while packets.size < max_burst and @sent < min(@latest.wanted, @book.packet_count()) {
    packets.push(Packet { number: @sent, samples: copy @book.packet(@sent) })
    @sent += 1
  }

  packets
}
