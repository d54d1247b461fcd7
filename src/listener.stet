// A student's side of the protocol, with no network or clock. Whoever drives it sends its
// `next_requests` in each tick, passes it the time and the replies, prints its lines and plays its
// sound.
import ./book { Book }
import ./fidelity { is_true_phrase, is_true_reply }
import ./moves { Move }
import ./navigator { Navigator }
import ./player { Player }
import ./receiver { Progress, Receiver }
import ./server_clock { ServerClock }
import ./sound { Sample, millisecond, second }
import ./window { Window }
import ./wire { Open, Place, Question, Refusal, Replaced, Reply, Request, Time }

pub const tick_size = 100 * millisecond

// This is also the longest outage that goes unheard.
const full_buffer = 30 * second

// The answer to this many is about as small as a status.
const few_moves = 8

// How many ticks to wait for a silent server. It doesn't go by the clock, since the server isn't
// asked while the listener is suspended or its output is held up.
const patience = 120 * second / tick_size

// All that lasts for just one stream, from when the listener first asks for it.
data Stream {
  earlier_overrun: Size = 0,    // the part of the player's that came before it
  opens_sent: Size = 0,         // how many times it has been asked for
  receiver: Receiver? = none,   // It's none until the server has opened it.
  named_after: Size = 0,        // Every report after this one has named `last_phrase`.
  large_question_in: Size = 0,  // the last report that followed a large question

  // The phrase that each of its reports named, in order.
  named: ProofOnly<List<wire.Number?>> = proof_only([]),
}

pub type Listener {
  // What the student hears, and has asked for.
  pub readonly player: Player = Player.new(),
  pub readonly navigator: Navigator = Navigator.new(),
  pub readonly is_held: Bool = false,
  has_quit: Bool = false,

  // What the bookmark should be.
  pub readonly last_phrase: Size? = none,  // the latest to begin, even if a move has come since
  began: Time = 0,                         // when that was, by `clock`
  clock: ServerClock = ServerClock.new(),

  // The server, and the way to it.
  open: Open,  // the request for `stream`
  stream: Stream = Stream {},
  link_limit: Size? = none,  // the last stream's, which the next begins with
  unanswered: Size = 0,      // the ticks since the server was last heard, or a hold ended

  // The server has said so, and hasn't opened a stream of the old one since.
  pub readonly has_recording_changed: Bool = false,
}
  claim @stream.named.size == (@stream.receiver?.serial else 0)
    and @stream.named_after <= @stream.named.size
  claim every phrase in @stream.named[@stream.named_after..] { phrase == @last_phrase }
  claim @player.playing is none or @player.playing == @last_phrase

  // It has no stream of a changed recording, and so can't report its old phrase numbers.
  claim @stream.receiver is none or not @has_recording_changed

  // A stream is told only of the waiting since it was asked for, so none is made up twice.
  claim every method {
    @stream.earlier_overrun
      == if @open.nonce == old @open.nonce { old @stream.earlier_overrun } else { @player.overrun }
  }

  // It leaves a stream only by asking for one of the same recording, until that's answered.
  claim every method {
    match (old @stream.receiver, @stream.receiver) {
      (some(before), some(now)) => now.opened == before.opened
      (some(before), none) => @open.replaces?.stream == before.opened.stream
        and @open.replaces?.recording == before.opened.recording
      (none, _) => @open.replaces == old @open.replaces
    }
  }

  // Only playing moves the sound on, so nothing cuts a phrase or a pause short.
  claim every method except [play_tick] {
    @last_phrase == old @last_phrase
      and @began == old @began
      and @player.speech == old @player.speech
      and @player.position == old @player.position
      and @player.silence == old @player.silence
      and @player.chosen == old @player.chosen
      and @player.overrun == old @player.overrun
  }

  // Only the student begins or ends a hold, and no phrase begins during one.
  claim every method except [hold, go_on, quit] { @is_held == old @is_held }
  claim every method {
    if old @is_held {
      @last_phrase == old @last_phrase
        and @began == old @began
        and @player.speech == old @player.speech
        and @player.position >= old @player.position
    }
  }

  // Only the student adds a move, and only a reply settles one.
  claim every method except [move] { @navigator.moves == old @navigator.moves }
  claim every method except [receive] { @navigator.settled == old @navigator.settled }

  // Commands start from the phrase that's playing, until a move leads somewhere else.
  claim if @player.playing is some(phrase) and not @navigator.has_moved {
    @navigator.position?.phrase == phrase
  }

  // Only a reply can bring in a wrong phrase, or one that's out of order.
  claim every method except [receive, receive_while_opening, reopen] {
    (not (old self).is_in_order() or @is_in_order())
      and every book: Book { not (old self).is_true_to(book) or @is_true_to(book) }
  }

// What's playing, and all that's waiting to play, is from this book.
pub spec fn Listener.is_true_to(self, book: Book) -> Bool {
  is_playing_it = match @last_phrase {
    some(number) => book.phrases.get(number) is some(phrase)
      and @player.speech == book.samples[phrase.start..phrase.end]
    none => @player.speech.is_empty()
  }

  is_playing_it
    and every cleared in @player.queue { is_true_phrase(cleared, book) }
    and if @stream.receiver is some(receiver) { receiver.is_true_to(book) } else { true }
}

// Since the latest move, no phrase has been left out or repeated: the one that's playing, those in
// the queue and the next to be fetched follow one another.
pub spec fn Listener.is_in_order(self) -> Bool {
  next = @next_to_fetch() else return @player.playing is none and @player.queue.is_empty()
  first = next - @player.queue.size
  every at, cleared in @player.queue { cleared.phrase == first + at }
    and not (@player.playing is some(phrase) and phrase + 1 != first)
}

// It's none while the server has yet to say where a bookmark or a page is.
pub spec fn Listener.next_to_fetch(self) -> Int? {
  if @stream.receiver is some(receiver) { return receiver.permitted }
  if @open.place is :phrase(phrase) { phrase } else { none }
}

pub fn Listener.new(take open: Open) -> Listener {
  claim result.is_in_order() and every book: Book { result.is_true_to(book) }

  Listener { open }
}

// Call this after any wait, before passing on replies or playing a tick.
pub fn Listener.note_time(edit self, now: MonotonicTime) {
  claim identical(self, Listener { ..old self, clock: @clock })

  @clock.advance(now)
}

// Call this once in each tick, with whether any reply came in it.
pub fn Listener.note_tick(edit self, has_heard: Bool) {
  claim identical(self, Listener { ..old self, unanswered: @unanswered })

  @unanswered = if has_heard { 0 } else { @unanswered + 1 }
}

pub fn Listener.is_out_of_patience(self) -> Bool { @unanswered > patience }

pub fn Listener.move(edit self, move: Move) {
  claim @player == old @player
  claim Navigator.move.calls.size == 1 and any Navigator.move(_, given) returned _ { given == move }

  @navigator.move(move)
}

pub fn Listener.ask_where(edit self) {
  claim identical(self, Listener { ..old self, navigator: @navigator })
  claim @navigator.has_same_course(old @navigator)

  @navigator.ask_where()
}

pub fn Listener.take_lines(edit self) -> List<Text> {
  claim identical(self, Listener { ..old self, navigator: @navigator })
  claim @navigator.has_same_course(old @navigator)

  @navigator.take_lines()
}

pub fn Listener.hold(edit self) {
  claim identical(self, Listener { ..old self, is_held: true })

  @is_held = true
}

// If this ends a hold, a silent server gets its full time again.
pub fn Listener.go_on(edit self) {
  claim identical(self, Listener { ..old self, is_held: false, unanswered: @unanswered })
  claim @unanswered == if old @is_held { 0 } else { old @unanswered }

  if @is_held { @unanswered = 0 }
  @is_held = false
}

// Calls off any hold or move, so that the reports can name the phrase that the student was hearing.
// Their commands are still answered.
pub fn Listener.quit(edit self) {
  claim @has_quit and not @is_held
  claim if (old self).is_in_order() and @last_phrase is some(phrase) {
    @next_to_fetch() is some(next) and phrase < next
  }

  @has_quit = true
  @is_held = false
  if @player.playing is none and @last_phrase is some(phrase) {
    @player.drop_queue()
    @reopen(:phrase(phrase + 1))
  }
}

// All that it can play for now. No phrase begins during a hold or while a move is waiting, but the
// queue is kept, since the move may be refused.
pub spec fn Listener.upcoming(self) -> [Sample] {
  if @is_held or @navigator.is_moving() {
    @player.speech[@player.position..]
  } else {
    @player.upcoming()
  }
}

fn Listener.may_begin(self) -> Bool { not @is_held and not @navigator.is_moving() }

pub fn Listener.is_dry(self) -> Bool {
  claim result == @upcoming().is_empty()

  if @may_begin() { @player.is_dry() } else { not @player.is_speaking() }
}

// Whether a phrase begins in the next tick.
pub fn Listener.is_about_to_begin(self) -> Bool {
  @may_begin() and @player.begins_within(tick_size)
}

// Returns what `play_tick` would, without moving on.
pub fn Listener.peek_tick(self) -> List<Sample> {
  claim result.size == tick_size
  claim every at, sample in result { sample == (@upcoming().get(at) else 0) }

  if @may_begin() { @player.peek(tick_size) } else { @player.peek_without_queue(tick_size) }
}

pub fn Listener.play_tick(edit self) -> List<Sample> {
  spec due = (old self).upcoming()
  claim result.size == tick_size and every at, sample in result { sample == (due.get(at) else 0) }
  claim @upcoming() == due[min(tick_size, due.size)..] and @player.follows(old @player)
  claim @last_phrase == (@player.playing else old @last_phrase)

  // Until another phrase begins, commands start from the same place.
  claim if @player.playing == old @player.playing { @navigator.has_same_course(old @navigator) }

  // A phrase is dated once, as it begins, and later than any time that the server has given.
  claim if @player.playing == old @player.playing {
    @began == old @began
  } else {
    @began > old @began and @began > @clock.time()
  }

  // A hold's silence counts toward the pause, but is never lost time, and the queue waits for it.
  claim if @is_held {
    @player.position + @player.silence == old @player.position + old @player.silence + tick_size
      and @player.silence - @player.chosen == old @player.silence - old @player.chosen
      and @player.overrun == old @player.overrun
      and @player.queue == old @player.queue
  }

  claim if not @is_held { @player.chosen <= old @player.chosen }

  if not @may_begin() {
    return @player.play_without_queue(tick_size, is_chosen: @is_held)
  }

  before = @player.playing
  samples = @player.play(tick_size)
  if @player.playing != before and @player.playing is some(phrase) {
    @last_phrase = phrase
    @began = max(@began, @clock.time()) + 1
    @navigator.arrive(phrase)
    @stream.named_after = @stream.receiver?.serial else 0
  }

  samples
}

// Whether the server knows which phrase began last.
pub fn Listener.is_bookmarked(self) -> Bool {
  claim if @stream.receiver is some(receiver)
      and receiver.answered == receiver.serial > @stream.named_after {
    result
  }

  claim if result and @last_phrase is not none {
    @stream.receiver is some(receiver)
      and receiver.answered > 0
      and @stream.named[receiver.answered - 1] == @last_phrase
  }

  @last_phrase is none
    or (@stream.receiver is some(receiver) and receiver.answered > @stream.named_after)
}

pub fn Listener.is_finished(self) -> Bool {
  claim if result {
    @player.upcoming().is_empty()
      and not @is_held
      and not @navigator.is_moving()
      and @stream.receiver is some(receiver)
      and receiver.permitted == receiver.opened.phrase_count
  }

  @may_begin()
    and @player.is_dry()
    and @stream.receiver is some(receiver)
    and receiver.has_whole_book()
}

// Returns what to send in this tick, in order.
pub fn Listener.next_requests(edit self) -> List<Request> {
  // Once the student's moves are settled, it drops the queue and asks for the phrase that they led
  // to. Nothing is dropped otherwise, and so not if they were all refused.
  claim if old @navigator.has_moved
      and @navigator.settled == @navigator.moves.size
      and not @has_quit {
    result.last() is some(:open(Open { place: :phrase(phrase), .. }))
      and @navigator.position?.phrase == phrase
      and @open.nonce != old @open.nonce
      and @player.queue.is_empty()
      and not @navigator.is_moving()
  } else {
    @player == old @player and @navigator.has_same_course(old @navigator)
  }

  claim last Listener.next_question returned question
    and last Listener.next_request returned request
    and if question is some(asked) { result == [asked, request] } else { result == [request] }

  question = @next_question()
  @follow_moves()
  request = @next_request()
  if question is some(asked) { [asked, request] } else { [request] }
}

fn Listener.follow_moves(edit self) {
  if not @has_quit and @navigator.take_destination() is some(destination) {
    @player.drop_queue()
    @reopen(:phrase(destination))
  }
}

// This goes beside the tick's request, and not in its place, so that it can't hold up the sound.
pub fn Listener.next_question(edit self) -> Request? {
  claim identical(self, Listener { ..old self, stream: @stream })
  claim identical(@stream, Stream { ..old @stream, large_question_in: @stream.large_question_in })
  claim if @stream.receiver is some(receiver) and @navigator.question() is some(question) {
    result == :question(receiver.opened.stream, question)
      or (result is none
        and is_large(question, receiver.window)
        and @stream.large_question_in > receiver.answered)
  } else {
    result is none
  }

  receiver = try @stream.receiver
  question = try @navigator.question()

  // Like a repair, a large answer is asked for again only once it's known to be lost.
  if is_large(question, receiver.window) {
    if @stream.large_question_in > receiver.answered { return none }
    @stream.large_question_in = receiver.serial + 1
  }

  :question(receiver.opened.stream, question)
}

// Whether answering it in every tick could fill the link.
fn is_large(question: Question, window: Window) -> Bool {
  match question {
    :whereabouts(_) => true
    :route(_, _, asked) => asked.size > few_moves and window.limit is not none
  }
}

// Asks for the stream until it has opened, and then reports on it.
fn Listener.next_request(edit self) -> Request {
  claim @player == old @player and @navigator.has_same_course(old @navigator)
  claim if result is :open(open) { open == @open and @stream.receiver is none }

  // A report tells the truth, and names the last phrase whenever the server would believe it.
  claim if result is :report(id, report) {
    @stream.receiver is some(receiver)
      and id == receiver.opened.stream
      and report.serial == receiver.serial
      and report.acknowledged == receiver.acknowledged
      and report.permitted == receiver.permitted
      and report.buffered == @player.upcoming().size
      and report.overrun == @player.overrun - @stream.earlier_overrun
      and report.playing
        == if (@last_phrase else 0) < report.permitted { @last_phrase } else { none }
      and report.began == @began
      and @stream.named == old @stream.named + [report.playing]
  }

  edit receiver = @stream.receiver else {
    @stream.opens_sent += 1
    return :open(@open)
  }

  progress = Progress {
    buffered: @player.buffered(),
    overrun: @player.overrun - @stream.earlier_overrun,
    last_phrase: @last_phrase,
    began: @began,
  }

  // On a narrow link, more packets would only delay a move, which is likely to drop them.
  has_room = progress.buffered < full_buffer and not @navigator.is_moving()
  report = receiver.next_report(progress, has_room)
  if report.playing is none { @stream.named_after = report.serial }
  @stream.named = proof_only(@stream.named + [report.playing])
  :report(receiver.opened.stream, report)
}

// Replies that belong to an earlier request or stream are dropped.
pub fn Listener.receive(edit self, reply: Reply) fails Refusal {
  // Only a firm refusal of its own request ends the book, and not during a hold or while there's
  // something to play.
  claim fails
    == (reply is :refused(nonce, reason)
      and reason is not :try_later
      and nonce == old @open.nonce
      and old @stream.receiver is none
      and not @is_held
      and @upcoming().is_empty())

  claim @player.extends(old @player)
  claim every book: Book {
    if (old self).is_true_to(book) and is_true_reply(reply, book) { @is_true_to(book) }
  }

  // The order is kept, even through a restart of the server, if a stream opens where it was asked
  // to.
  claim if (old self).is_in_order() {
    @is_in_order()
      or (reply is :opened(opened)
        and opened.nonce == @open.nonce
        and @open.place is :phrase(asked)
        and opened.first_phrase != asked)
  }

  // It takes in each reply that's meant for it.
  claim match (old @stream.receiver, reply) {
    (none, :opened(opened)) if opened.nonce == old @open.nonce => @stream.receiver?.opened == opened
    (none, :refused(nonce, :recording_changed)) if nonce == old @open.nonce =>
      identical(self, Listener { ..old self, has_recording_changed: true })
    (some(before), :audio(id, packet)) if id == before.opened.stream => any Receiver.receive_packet(
      _, given,
    ) returned _ { given == packet }
    (some(before), :status(id, status))
      if id == before.opened.stream => any Receiver.receive_status(_, given) returned cleared {
        given == status and @player.queue == old @player.queue + cleared
      }
    (some(before), :finding(id, finding)) if id == before.opened.stream => any Navigator.receive(
      _, given,
    ) returned _ { given == finding }
      and identical(self, Listener { ..old self, navigator: @navigator })
    (some(before), :unknown_stream(id)) if id == before.opened.stream => @stream.receiver is none
      and @open.place is :phrase(next)
      and next == before.permitted
      and @open.nonce != old @open.nonce
    else => identical(self, old self)
  }

  edit receiver = @stream.receiver else return @receive_while_opening(reply)
  own = receiver.opened.stream
  match reply {
    :audio(id, packet) if id == own => receiver.receive_packet(packet)
    :status(id, status) if id == own => {
      if status.time is some(time) { @clock.catch_up(time) }
      for cleared in receiver.receive_status(status) { @player.add(cleared) }
    }
    :finding(id, finding) if id == own => @navigator.receive(finding)

    // The server has restarted, or our address has changed. What's been cleared goes on playing.
    :unknown_stream(id) if id == own => @reopen(:phrase(receiver.permitted))
    else => {}
  }
}

fn Listener.receive_while_opening(edit self, reply: Reply) fails Refusal {
  proved require @stream.receiver is none

  match reply {
    :opened(opened) if opened.nonce == @open.nonce => {
      @stream.receiver = Receiver.new(opened, Window.new(@stream.opens_sent, @link_limit))
      @has_recording_changed = false
      if @navigator.position is none { @navigator.arrive(opened.first_phrase) }
    }

    // Any hold ends, and what's been cleared is played, first. Meanwhile we keep asking, and the
    // answer may change.
    :refused(nonce, reason) if nonce == @open.nonce and reason is not :try_later => {
      if reason is :recording_changed { @has_recording_changed = true }
      if @is_dry() and not @is_held { fail reason }
    }
    else => {}
  }
}

fn Listener.reopen(edit self, place: Place) {
  @open.nonce +%= 1
  @open.place = place
  if @stream.receiver is some(receiver) {
    @link_limit = receiver.window.limit
    @open.replaces = Replaced {
      stream: receiver.opened.stream,
      recording: receiver.opened.recording,
    }
  }

  @stream = Stream { earlier_overrun: @player.overrun }
}
