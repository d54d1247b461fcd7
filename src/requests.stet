// Answers each request, once it's known whose it is.
import addr
import server/auth
import server/auth_throttle
import server/config
import ./bookmarks
import ./shelf { Shelf }
import ./wire { Open, Refusal, Reply, Request }

// What the operator set up, which doesn't change while the server runs.
pub data Library { students: config.Tokens, books: Shelf }

pub fn answer(library: Library, sender: addr.Endpoint, request: Request) -> List<Reply> {
  match request {
    :open(open) => {
      opened = open_book(library, sender, open) catch reason {
        return [:refused(open.nonce, reason)]
      }

      [:opened(opened)]
    }
    :report(stream, _) => [:unknown_stream(stream)]
  }
}

fn open_book(library: Library, sender: addr.Endpoint, open: Open) -> wire.Opened fails Refusal {
  student = identify(library.students, sender, open.token)
  book = library.books.get(open.book) else fail :no_such_book
  wire.Opened {
    nonce: open.nonce,
    first_phrase: bookmarks.find((student, open.book)) else 0,
    phrase_count: book.phrases.size,
  }
}

fn identify(students: config.Tokens, sender: addr.Endpoint, token: Str) -> Text fails Refusal {
  source = auth_throttle.from_forwarded(sender.address).unless_long_token_text(token)
  match auth_throttle.attempt<Text>(
    source,
    () => auth.verify_token_text(token, students)?.subject,
  ) {
    :valid(student) => student
    :invalid => fail :bad_token
    :try_later => fail :try_later
  }
}
