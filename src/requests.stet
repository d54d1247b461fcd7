// Answers each request, once it's known whose it is.
import addr { Endpoint }
import shared_state
import uuid { Uuid }
import server/auth
import server/auth_throttle
import server/config
import server/rate
import ./book { Book }
import ./bookmarks
import ./delivery { Stream }
import ./fidelity { is_true_finding }
import ./sessions { Outcome, Session, Sessions }
import ./shelf { Shelf }
import ./whereabouts
import ./wire { Finding, Open, Opened, Place, Question, Refusal, Reply, Report, Request }

// A listener needs about ten a second.
const request_rate: rate.Rate = rate.Rate { name: "requests", n: 100, per: 1s, burst: 100 }

// What the operator set up, which doesn't change while the server runs.
pub data Library { students: config.Tokens, books: Shelf }

pub fn answer(library: Library, sender: Endpoint, request: Request) -> List<Reply> {
  claim before open_book(given, from, open) {
    identical(given, library) and from == sender and request == :open(open)
  }

  claim before answer_report(stream, from, report) {
    from == sender and request == :report(stream, report)
  }

  claim before answer_question(stream, from, question) {
    from == sender and request == :question(stream, question)
  }

  claim match request {
    :open(open) => (last open_book returned opened and result == [:opened(opened)])
      or (open_book failed _ and result is [:refused(nonce, _)] and nonce == open.nonce)
    :report(_, _) => last answer_report returned replies and result == replies
    :question(_, _) => last answer_question returned replies and result == replies
  }

  match request {
    :open(open) => {
      opened = open_book(library, sender, open) catch reason {
        return [:refused(open.nonce, reason)]
      }

      [:opened(opened)]
    }
    :report(stream, report) => answer_report(stream, sender, report)
    :question(stream, question) => answer_question(stream, sender, question)
  }
}

fn open_book(library: Library, sender: Endpoint, open: Open) -> Opened fails Refusal {
  // The stream, and any bookmark that's looked up for it, are those of the token's own student.
  claim before bookmarks.find(key) {
    last identify(students, _, token) returned student
      and identical(students, library.students)
      and token == open.token
      and key == (student, open.book)
  }

  claim before sessions.State.open(_, _, session, replaces) {
    last identify(students, _, token) returned student
      and identical(students, library.students)
      and token == open.token
      and session.student == student
      and session.address == sender
      and session.nonce == open.nonce
      and replaces == open.replaces?.stream
      and session.book_name == open.book
      and library.books.get(open.book) is some(book)
      and identical(session.stream.book, book)
      and last first_phrase(from, place, _) returned first
      and identical(from, book)
      and place == open.place
      and session.stream.first_phrase == first
  }

  // A listener that has had one recording never gets a stream of another.
  claim before sessions.State.open(_, _, session, _) {
    open.replaces is none or open.replaces?.recording == session.stream.book.fingerprint
  }

  claim if succeeds {
    last sessions.State.open returned opened and opened == result
  }

  student = identify(library.students, sender, open.token)
  if not rate.spend(request_rate, student, 1) { fail :try_later }
  book = library.books.get(open.book) else fail :no_such_book
  if open.replaces is some(replaced) and replaced.recording != book.fingerprint {
    fail :recording_changed
  }

  session = Session {
    student,
    book_name: open.book,
    address: sender,
    nonce: open.nonce,
    stream: Stream.new(book, first_phrase(book, open.place, (student, open.book))),
    last_heard: Clock.monotonic(),
  }

  id = uuid.v4(Random.bytes(16))
  shared_state.change(Sessions, (state, _) => state.open(id, session, open.replaces?.stream))
}

fn identify(students: config.Tokens, sender: Endpoint, token: Str) -> Text fails Refusal {
  claim if succeeds {
    any auth.verify_token_text(text, all) returned some(verified) {
      text == token and identical(all, students) and verified.subject == result
    }
  }

  source = auth_throttle.from_forwarded(sender.address).unless_long_token_text(token)
  outcome =
    auth_throttle.attempt<Text>(source, () => auth.verify_token_text(token, students)?.subject)
  match outcome {
    :valid(student) => student
    :invalid => fail :bad_token
    :try_later => fail :try_later
  }
}

fn first_phrase(book: Book, place: Place, key: bookmarks.Key) -> Size fails Refusal {
  claim fails == match place {
    :bookmark => false
    :phrase(asked) => asked > book.phrases.size
    :page(number) => book.find_page(number) is none
  }

  claim if succeeds and place is :phrase(asked) { result == asked }
  claim if succeeds and place is :page(number) { book.find_page(number) == result }

  // A bookmark leads back to the phrase that it was made from, and with none the book starts.
  claim if succeeds and place is :bookmark {
    last bookmarks.find(asked) returned found and asked == key and match found {
      some(bookmark) => every number, phrase in book.phrases {
        phrase.start != bookmark.sample or result == number
      }
      none => result == 0
    }
  }

  match place {
    :bookmark => {
      bookmark = bookmarks.find(key) else return 0

      // The recording may have been replaced by a shorter one.
      book.phrase_at(bookmark.sample) else (book.phrases.size - 1)
    }
    :phrase(phrase) if phrase > book.phrases.size => fail :no_such_phrase
    :phrase(phrase) => phrase
    :page(number) => book.find_page(number) else fail :no_such_page
  }
}

fn answer_report(stream: Uuid, sender: Endpoint, report: Report) -> List<Reply> {
  // The bookmark and the replies are the ones that `State.report` gives for this very report.
  claim before sessions.State.report(_, id, from, told, _) {
    id == stream and from == sender and told == report
  }

  claim before bookmarks.offer(key, sample, began) {
    last sessions.State.report returned some(outcome)
      and key == outcome.key
      and outcome.phrase_start == sample
      and began == report.began
  }

  claim before bookmarks.time_for(key) {
    last sessions.State.report returned some(outcome) and key == outcome.key
  }

  // Someone else's stream looks just like one that doesn't exist. A student's own report goes
  // unanswered only if they're over their quota, or `State.report` ignores it.
  claim before sessions.State.owner(_, id, from) { id == stream and from == sender }
  claim (last sessions.State.report returned some(outcome)
      and ((report.began is none and result == outcome.answer.replies(stream, none))
        or (report.began is not none
          and last bookmarks.time_for returned time
          and result == outcome.answer.replies(stream, time)))
      and (outcome.phrase_start is none or bookmarks.offer called))
    or (sessions.State.owner returned none and result == [:unknown_stream(stream)])
    or ((rate.spend returned false or sessions.State.report returned none) and result.is_empty())

  student = shared_state.read(Sessions, state => state.owner(stream, sender))
    else return [:unknown_stream(stream)]
  if not rate.spend(request_rate, student, 1) { return [] }

  now = Clock.monotonic()
  outcome = shared_state.change(Sessions, (state, _) => state.report(stream, sender, report, now))
    else return []
  if outcome.phrase_start is some(sample) { bookmarks.offer(outcome.key, sample, report.began) }
  time = if report.began is none { none } else { some(bookmarks.time_for(outcome.key)) }
  outcome.answer.replies(stream, time)
}

fn answer_question(stream: Uuid, sender: Endpoint, question: Question) -> List<Reply> {
  // It's answered from the book of the sender's own stream. As with a report, someone else's stream
  // looks just like one that doesn't exist.
  claim before sessions.State.reading(_, id, from) { id == stream and from == sender }
  claim before look_up(book, asked) {
    last sessions.State.reading returned some(reading)
      and identical(book, reading.book)
      and asked == question
  }

  claim (last look_up returned some(finding) and result == [:finding(stream, finding)])
    or (sessions.State.reading returned none and result == [:unknown_stream(stream)])
    or ((rate.spend returned false or look_up returned none) and result.is_empty())

  reading = shared_state.read(Sessions, state => state.reading(stream, sender))
    else return [:unknown_stream(stream)]
  if not rate.spend(request_rate, reading.student, 1) { return [] }
  finding = look_up(reading.book, question) else return []
  [:finding(stream, finding)]
}

// Returns none if the question names a phrase that the book doesn't have.
fn look_up(book: Book, question: Question) -> Finding? {
  claim if result is some(finding) { is_true_finding(finding, question, book) }
  claim (result is not none) == match question {
    :route(_, from, _) => from.phrase < book.phrases.size and (from.left else 0) < book.phrases.size
    :whereabouts(phrase) => phrase < book.phrases.size
  }

  match question {
    :route(earlier, from, moves) if from.is_in(book) => :route(earlier, from.route(moves, book))
    :whereabouts(phrase) if phrase < book.phrases.size =>
      :whereabouts(phrase, whereabouts.describe(book, phrase))
    else => none
  }
}
