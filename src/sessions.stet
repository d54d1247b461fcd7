// The streams that are open, and whose they are. None of this is saved: after a restart, each
// listener opens a new stream where its old one had got to.
import addr { Endpoint }
import shared_state { SharedState, Table, Visitor }
import uuid { Uuid }
import ./book { Book }
import ./bookmarks
import ./delivery { Answer, Stream }
import ./fidelity { is_true_opening }
import ./wire { Opened, Report }

// This bounds the server's memory, so an idle stream never has to expire.
const max_streams_per_student = 8

pub shared port Sessions = SharedState<State>

pub data Session {
  student: Text,
  book_name: Text,
  address: Endpoint,
  nonce: u64,
  stream: Stream,
  last_heard: MonotonicTime,
}

pub type State {
  pub readonly sessions: Table<Uuid, Session> = Table(),
  by_student: Table<Text, List<Uuid>> = Table(),  // in the order that they were opened
}
  // A student's list has only their own streams.
  claim every student: Text {
    if @by_student.get(student) is some(ids) {
      every id in ids { @sessions.get(id)?.student == student }
    }
  }

// Nobody else's streams have been opened, changed or closed.
pub spec fn State.differs_only_for(self, student: Str, earlier: State) -> Bool {
  every id: Uuid {
    (was, now) = (earlier.sessions.get(id), @sessions.get(id))
    identical(now, was)
      or ((was?.student else student) == student and (now?.student else student) == student)
  }
}

fn State.visit_tables(edit self, edit visitor: Visitor) {
  @sessions.visit(edit visitor)
  @by_student.visit(edit visitor)
}

pub fn State.new() -> State { State {} }

pub fn new() -> SharedState<State> { shared_state.new(State.new(), State.visit_tables) }

// A request that's repeated gets the stream that it got the first time.
pub fn State.open(edit self, new_id: Uuid, take session: Session, replaces: Uuid?) -> Opened {
  claim @differs_only_for(old session.student, old self)

  // The stream is the caller's own: this one, or else the one that the same request opened.
  claim @sessions.get(result.stream) is some(own)
    and own.student == old session.student
    and own.address == old session.address
    and own.nonce == old session.nonce == result.nonce
    and result.first_phrase == own.stream.first_phrase
    and is_true_opening(result, own.stream.book)
    and identical(own, (old @sessions).get(result.stream) else old session)

  // The student's stream that a new one replaces is closed, whichever address it had, so that its
  // late reports can't move their bookmark.
  claim if replaces is some(left) and left != new_id and not (old @sessions).has(result.stream) {
    @sessions.get(left)?.student != old session.student
  }

  for id in copy @by_student.get_or_insert(session.student, []) {
    earlier = @sessions.at(id)
    if earlier.nonce == session.nonce and earlier.address == session.address {
      return earlier.opened(id)
    }
  }

  if @sessions.has(new_id) { panic("a stream's random id is already in use") }
  if replaces is some(left) and @sessions.get(left)?.student == session.student { @close(left) }

  ids = copy @by_student.at(session.student)
  if ids.size >= max_streams_per_student {
    @close(ids.min_by(id => @sessions.at(id).last_heard) else panic("a full list isn't empty"))
  }

  opened = session.opened(new_id)
  @by_student.at_to_edit(session.student).push(new_id)
  @sessions.put(new_id, session)
  opened
}

fn Session.opened(self, id: Uuid) -> Opened {
  Opened {
    nonce: @nonce,
    stream: id,
    first_phrase: @stream.first_phrase,
    first_packet: @stream.book.first_packets[@stream.first_phrase],
    phrase_count: @stream.book.phrases.size,
    recording: @stream.book.fingerprint,
  }
}

// A stream works only from the address that was told its id. So a forged sender can't have sound
// sent to someone who never asked for it.
pub fn State.owner(self, id: Uuid, sender: Endpoint) -> Text? {
  claim (result is not none) == (@sessions.get(id)?.address == sender)
  claim result is none or result == @sessions.get(id)?.student

  session = try @sessions.get(id)
  if session.address == sender { session.student } else { none }
}

pub data Reading { student: Text, book: Frozen<Book> }

pub fn State.reading(self, id: Uuid, sender: Endpoint) -> Reading? {
  claim (result is not none) == (@sessions.get(id)?.address == sender)
  claim if result is some(reading) and @sessions.get(id) is some(session) {
    reading.student == session.student and identical(reading.book, session.stream.book)
  }

  Reading { student: try @owner(id, sender), book: @sessions.at(id).stream.book }
}

pub data Outcome {
  answer: Answer,
  key: bookmarks.Key,
  phrase_start: Size?,  // in samples, if the report has a phrase to offer as the bookmark
}

pub fn State.report(
  edit self,
  id: Uuid,
  sender: Endpoint,
  report: Report,
  now: MonotonicTime,
) -> Outcome? {
  spec found = (old @sessions).get(id)

  // A report counts just when it's fresh, and comes from the address that opened its stream.
  claim (result is not none)
    == (found is some(session)
      and session.address == sender
      and not session.stream.is_stale_or_false(report))
  claim if found is some(session) and session.address == sender {
    @differs_only_for(session.student, old self)
  } else {
    identical(self, old self)
  }

  // It offers a place only for its own student and book, just when it names a new phrase or date,
  // and that's where the phrase starts.
  claim if result is some(outcome) and found is some(session) {
    latest = session.stream.latest
    outcome.key == (session.student, session.book_name)
      and if report.playing is some(phrase)
          and (report.playing != latest.playing or report.began != latest.began) {
            outcome.phrase_start == session.stream.book.phrases[phrase].start
          } else {
            outcome.phrase_start is none
          }
  }

  // The answer is the one that its stream gives, so that the stream's claims hold of it too.
  claim Stream.answer.calls.size <= 1
  claim before Stream.answer(stream, told) {
    found is some(session) and identical(stream, session.stream) and told == report
  }

  claim if result is some(outcome) {
    last Stream.answer returned some(answer) and outcome.answer == answer
  }

  // It's from that book, and the stream goes on from this report.
  claim if result is some(outcome) and found is some(session) {
    outcome.answer.is_true_to(session.stream.book)
      and delivery.are_earned(outcome.answer.permits, report, session.stream.book)
      and @sessions.get(id) is some(after)
      and identical(after, Session { ..session, stream: after.stream, last_heard: now })
      and identical(after.stream.book, session.stream.book)
      and after.stream.latest == report
      and after.stream.unconfirmed == outcome.answer.permits
  }

  student = try @owner(id, sender)
  edit session = @sessions.at_to_edit(id)

  // Dates can't do this job alone. A phrase with no date, or an impossible one, is taken to have
  // begun just now, so each report that repeated it would take the bookmark from another device.
  is_news =
    report.playing != session.stream.latest.playing or report.began != session.stream.latest.began
  answer = try session.stream.answer(report)
  session.last_heard = now
  key: bookmarks.Key = (session.student, session.book_name)
  phrase_start = if is_news {
    report.playing.map(phrase => session.stream.book.phrases[phrase].start)
  } else {
    none
  }

  @close_earlier(id, student, sender)
  Outcome { answer, key, phrase_start }
}

// A listener that uses a new stream has left its earlier ones, whose late reports mustn't count.
fn State.close_earlier(edit self, id: Uuid, student: Str, sender: Endpoint) {
  // It closes nothing but that student's other streams from that address.
  claim every other: Uuid {
    identical(@sessions.get(other), (old @sessions).get(other))
      or (other != id
        and @sessions.get(other) is none
        and (old @sessions).get(other) is some(closed)
        and closed.student == student
        and closed.address == sender)
  }

  for earlier in copy @by_student.at(student) {
    if earlier == id { break }
    if @sessions.at(earlier).address == sender { @close(earlier) }
  }
}

fn State.close(edit self, id: Uuid) {
  claim @sessions.get(id) is none
  claim every other: Uuid {
    other == id or identical(@sessions.get(other), (old @sessions).get(other))
  }

  @by_student.at_to_edit(@sessions.at(id).student).retain(other => other != id)
  @sessions.remove(id)
}
