// What it means for a message or a phrase to be true to a book. The server claims this of what it
// sends, and the listener claims that if it holds of what comes in, it holds of what's played.
import ./book { Book }
import ./pacing
import ./player { Cleared }
import ./wire { Finding, Opened, Permit, Question, Reply }

pub spec fn is_true_reply(reply: Reply, book: Book) -> Bool {
  match reply {
    :opened(opened) => is_true_opening(opened, book)
    :audio(_, packet) => book.is_packet(packet.number, packet.samples)
    :status(_, status) => every permit in status.permits { is_true_permit(permit, book) }
    :refused(_, _) | :finding(_, _) | :unknown_stream(_) => true
  }
}

pub spec fn is_true_opening(opened: Opened, book: Book) -> Bool {
  opened.first_phrase <= opened.phrase_count
    and opened.phrase_count == book.phrases.size
    and opened.recording == book.fingerprint
    and opened.first_packet == book.first_packets[opened.first_phrase]
}

pub spec fn is_true_permit(permit: Permit, book: Book) -> Bool {
  permit.phrase < book.phrases.size
    and permit.end_packet == book.first_packets[permit.phrase + 1]
    and pacing.keeps_minimum(permit.pause, book.phrases[permit.phrase].pause)
}

// It has all of the narrator's samples for that phrase, and its pause keeps its minimum.
pub spec fn is_true_phrase(cleared: Cleared, book: Book) -> Bool {
  book.phrases.get(cleared.phrase) is some(phrase)
    and cleared.samples == book.samples[phrase.start..phrase.end]
    and pacing.keeps_minimum(cleared.pause, phrase.pause)
}

// It answers this question, and gives each move's destination in this book.
pub spec fn is_true_finding(finding: Finding, question: Question, book: Book) -> Bool {
  match question {
    :route(earlier, from, moves) => finding is :route(echoed, destinations)
      and echoed == earlier
      and destinations.size == moves.size
      and from.is_route(moves, destinations, book)
    :whereabouts(phrase) => finding is :whereabouts(echoed, _) and echoed == phrase
  }
}
