// Answers each request, once it's known whose it is.
import addr { Endpoint }
import shared_state
import uuid { Uuid }
import server/auth
import server/auth_throttle
import server/config
import server/rate
import ./book { Book }
import ./bookmarks
import ./delivery { Stream }
import ./sessions { Session, Sessions }
import ./shelf { Shelf }
import ./wire { Open, Opened, Place, Refusal, Reply, Report, Request }

// A listener needs about ten a second.
const request_rate: rate.Rate = rate.Rate { name: "requests", n: 100, per: 1s, burst: 100 }

// What the operator set up, which doesn't change while the server runs.
pub data Library { students: config.Tokens, books: Shelf }

pub fn answer(library: Library, sender: Endpoint, request: Request) -> List<Reply> {
  match request {
    :open(open) => {
      opened = open_book(library, sender, open) catch reason {
        return [:refused(open.nonce, reason)]
      }

      [:opened(opened)]
    }
    :report(stream, report) => answer_report(stream, sender, report)
  }
}

fn open_book(library: Library, sender: Endpoint, open: Open) -> Opened fails Refusal {
  student = identify(library.students, sender, open.token)
  if not rate.spend(request_rate, student, 1) { fail :try_later }
  book = library.books.get(open.book) else fail :no_such_book
  session = Session {
    student,
    book_name: open.book,
    address: sender,
    nonce: open.nonce,
    stream: Stream.new(book, first_phrase(book, open.place, (student, open.book))),
    last_heard: Clock.monotonic(),
  }

  id = uuid.v4(Random.bytes(16))
  shared_state.change(Sessions, (state, _) => state.open(id, session))
}

fn identify(students: config.Tokens, sender: Endpoint, token: Str) -> Text fails Refusal {
  source = auth_throttle.from_forwarded(sender.address).unless_long_token_text(token)
  outcome =
    auth_throttle.attempt<Text>(source, () => auth.verify_token_text(token, students)?.subject)
  match outcome {
    :valid(student) => student
    :invalid => fail :bad_token
    :try_later => fail :try_later
  }
}

fn first_phrase(book: Book, place: Place, key: bookmarks.Key) -> Size fails Refusal {
  match place {
    :bookmark => {
      bookmark = bookmarks.find(key) else return 0

      // The recording may have been replaced by a shorter one.
      book.phrase_at(bookmark.sample) else (book.phrases.size - 1)
    }
    :phrase(phrase) | :heading(phrase, _) if phrase > book.phrases.size => fail :no_such_phrase
    :phrase(phrase) => phrase
    :heading(from, count) => book.skip(from, count)
  }
}

fn answer_report(stream: Uuid, sender: Endpoint, report: Report) -> List<Reply> {
  student = shared_state.read(Sessions, state => state.owner(stream, sender))
    else return [:unknown_stream(stream)]
  if not rate.spend(request_rate, student, 1) { return [] }

  now = Clock.monotonic()
  outcome = shared_state.change(Sessions, (state, _) => state.report(stream, sender, report, now))
    else return []
  if outcome.moved is some((key, bookmark)) { bookmarks.move(key, bookmark) }
  outcome.answer.replies(stream)
}
