// The streams that are open, and whose they are. None of this is saved: after a restart, each
// listener opens a new stream where its old one had got to.
import addr { Endpoint }
import shared_state { SharedState, Table, Visitor }
import uuid { Uuid }
import ./bookmarks { Bookmark }
import ./delivery { Answer, Stream }
import ./wire { Opened, Report }

// This bounds the server's memory, so an idle stream never has to expire.
const max_streams_per_student = 8

pub shared port Sessions = SharedState<State>

pub data Session {
  student: Text,
  book_name: Text,
  address: Endpoint,
  nonce: u64,
  stream: Stream,
  last_heard: MonotonicTime,
}

pub type State {
  sessions: Table<Uuid, Session> = Table(),
  by_student: Table<Text, List<Uuid>> = Table(),  // in the order that they were opened
}

fn State.visit_tables(edit self, edit visitor: Visitor) {
  @sessions.visit(edit visitor)
  @by_student.visit(edit visitor)
}

pub fn State.new() -> State { State {} }

pub fn new() -> SharedState<State> { shared_state.new(State.new(), State.visit_tables) }

// A request that's repeated gets the stream that it got the first time.
pub fn State.open(edit self, new_id: Uuid, take session: Session) -> Opened {
  ids = copy @by_student.get_or_insert(session.student, [])
  for id in ids {
    earlier = @sessions.at(id)
    if earlier.nonce == session.nonce and earlier.address == session.address {
      return earlier.opened(id)
    }
  }

  if ids.size >= max_streams_per_student {
    @close(ids.min_by(id => @sessions.at(id).last_heard) else panic("a full list isn't empty"))
  }

  opened = session.opened(new_id)
  @by_student.at_to_edit(session.student).push(new_id)
  @sessions.put(new_id, session)
  opened
}

fn Session.opened(self, id: Uuid) -> Opened {
  Opened {
    nonce: @nonce,
    stream: id,
    first_phrase: @stream.first_phrase,
    first_packet: @stream.book.first_packets[@stream.first_phrase],
    phrase_count: @stream.book.phrases.size,
  }
}

// A stream works only from the address that was told its id. So a forged sender can't have sound
// sent to someone who never asked for it.
pub fn State.owner(self, id: Uuid, sender: Endpoint) -> Text? {
  session = try @sessions.get(id)
  if session.address == sender { session.student } else { none }
}

pub data Outcome {
  answer: Answer,
  moved: (bookmarks.Key, Bookmark)?,  // the student's new place, if another phrase has begun
}

fn Session.bookmark(self, phrase: Size) -> (bookmarks.Key, Bookmark) {
  ((@student, @book_name), Bookmark { sample: @stream.book.phrases[phrase].start })
}

pub fn State.report(
  edit self,
  id: Uuid,
  sender: Endpoint,
  report: Report,
  now: MonotonicTime,
) -> Outcome? {
  student = try @owner(id, sender)
  edit session = @sessions.at_to_edit(id)
  has_moved = report.playing != session.stream.latest.playing
  answer = try session.stream.answer(report)
  session.last_heard = now
  moved = if has_moved { report.playing.map(phrase => session.bookmark(phrase)) } else { none }

  // A listener that uses a new stream has left its earlier ones, whose late reports mustn't count.
  for earlier in copy @by_student.at(student) {
    if earlier == id { break }
    if @sessions.at(earlier).address == sender { @close(earlier) }
  }

  Outcome { answer, moved }
}

fn State.close(edit self, id: Uuid) {
  @by_student.at_to_edit(@sessions.at(id).student).retain(other => other != id)
  @sessions.remove(id)
}
