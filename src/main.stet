import cli
import io
import server/saved_state
import ./bookmarks
import ./listen
import ./requests
import ./serve
import ./sessions
import ./shelf
import ./sound
import ./wire

// Only a report moves a bookmark. Only a request with a token reads its place, or opens a stream.
claim never uses bookmarks.offer except [requests.answer_report]
claim never uses bookmarks.find except [requests.open_book, bookmarks.time_for]
claim never uses bookmarks.time_for except [requests.answer_report]
claim never uses bookmarks.Bookmarks except [bookmarks.find, bookmarks.offer, bookmarks.save]
claim never uses saved_state.Database.change except [bookmarks.save]
claim never uses sessions.State.open except [requests.open_book]

// The server sends nothing but the replies to a request.
claim never uses Udp.reply except [serve.answer_datagram]
claim never uses Udp.send
claim never uses Udp.write except [listen.run]

// A talking-book server that absorbs network delays in the narrator's pauses.
type Command =
  | serve(serve.Options)  // serve books to the students whose tokens are in STUDENTS
  | listen(book: wire.ShortText, listen.Options)  // play a book, as the student in TOKEN
  | narrate(book: wire.ShortText, NarrateOptions)  // make up a recording of a script

data NarrateOptions {
  // on each line a paragraph, a heading such as "## Walls" or a page such as "@8"
  script: cli.File,
  into: cli.File,  // the folder of books
}

Command is cli.Cli

pub fn main() -> u8 {
  command = cli.read<Command>("pauses") catch e { return cli.report(e) }
  match command {
    :serve(options) => serve.run(options)
    :listen(name, options) => listen.run(name, options)
    :narrate(name, options) => {
      book = shelf.add_made_up(options.into.path(), name, io.read_text(options.script.path()))
      seconds = book.samples.size / sound.second
      Console.print("{name}: {seconds} s, {book.phrases.size.with_noun("phrase", "phrases")}")
      0
    }
  }
}
