// A listener and the server's real handling of requests, joined by a poor connection. Times here
// are in ticks. A test that uses this says `with requests`.
import addr
import random { Rng }
import shared_state
import tasks
import server/config
import ../book { Book }
import ../bookmarks { Bookmarks, Places }
import ../commands
import ../listener { Listener }
import ../requests { Library, anns_token }
import ../sessions { Sessions }
import ../sound { Sample }
import ../wire { Open }

pub data Quality {
  loss: Int = 0,     // percent
  repeats: Int = 0,  // percent
  delay: Int = 0,
  jitter: Int = 0,
  speed: Int = 1_000_000,  // in bytes a tick, where speech needs about 1,700
  queue: Int? = none,      // in bytes, or else a second's worth
  headers: Int = 0,        // the bytes that each datagram takes beyond its own
}

data Datagram { port: u16, bytes: List<u8> }  // The port is the listener's.

// One direction. Like a router, it drops what its queue can't hold.
type Link { rng: Rng, backlog: Int = 0, in_flight: List<(Int, Datagram)> = [] }

fn Link.send(edit self, quality: Quality, now: Int, datagram: Datagram) {
  if @backlog > (quality.queue else (10 * quality.speed)) { return }
  @backlog += datagram.bytes.size + quality.headers
  if @rng.below(100) < quality.loss { return }
  copies = if @rng.below(100) < quality.repeats { 2 } else { 1 }
  for _ in 0..copies {
    due = now + @backlog / quality.speed + quality.delay + @rng.below(quality.jitter + 1)
    @in_flight.push((due, datagram))
  }
}

fn Link.arrivals(edit self, quality: Quality, now: Int) -> List<Datagram> {
  @backlog = max(@backlog - quality.speed, 0)
  arrived = @in_flight.filter(((due, _)) => due <= now).map(((_, datagram)) => copy datagram)
  @in_flight.retain(((due, _)) => due > now)
  arrived
}

pub type Lesson {
  pub book: Frozen<Book>,
  pub quality: Quality,
  pub listener: Listener = new_listener(),
  pub heard: List<Sample> = [],
  library: Library,
  port: u16 = 1,  // the listener's
  up: Link,
  down: Link,
  now: Int = 0,
}

// The server starts afresh, and so forgets any earlier lesson's streams and unsaved bookmark.
pub fn Lesson.new(take book: Book, quality: Quality = Quality {}, seed: u32 = 0) -> Lesson {
  crash_server()
  shelved = Frozen.of(book)
  Lesson {
    book: shelved,
    quality,
    library: Library {
      students: config.tokens_from_env("STUDENTS"),
      books: Map.of_pairs([("biology", shelved)]),
    },
    up: Link { rng: random.new(seed) },
    down: Link { rng: random.new(~seed) },
  }
}

fn new_listener() -> Listener {
  Listener.new(Open { nonce: 0, token: anns_token, book: "biology" })
}

// The server saves its bookmarks as it stops, and forgets everything else.
pub fn restart_server() {
  bookmarks.save()
  crash_server()
}

// It starts again with only what it had saved.
pub fn crash_server() {
  saved = Places.from_store()
  shared_state.change(Bookmarks, (places, _) => { places = saved })
  shared_state.change(Sessions, (state, _) => { state = sessions.State.new() })
}

// The server restarts with this book. `book` is still the one that the student began.
pub fn Lesson.replace_book(edit self, take book: Book) {
  restart_server()
  @library.books["biology"] = Frozen.of(book)
}

// The student quits, and starts a new listener at their bookmark. The old one waits for as long as
// the server takes to hear where it was, and its late datagrams may still arrive afterward.
pub fn Lesson.quit_and_resume(edit self) {
  _ = @quit()
  @listener = new_listener()
  @port += 1
}

// Returns how long it took to leave the bookmark.
pub fn Lesson.quit(edit self) -> Int {
  start = @now
  @listener.quit()
  while not @listener.is_bookmarked() { @exchange() }

  @now - start
}

// The student starts a listener at their bookmark, on another device with a link of its own.
pub fn Lesson.on_second_device(self) -> Lesson {
  Lesson {
    book: @book,
    quality: @quality,
    library: @library,
    port: 1_000,
    up: Link { rng: random.new(1) },
    down: Link { rng: random.new(~u32(1)) },
  }
}

// The student types this line, which has no `q`.
pub fn Lesson.enter(edit self, line: Str) {
  expect commands.obey(edit @listener, commands.parse(line) else panic("the line was mistyped"))
}

// The listener moves to another network, without knowing it.
pub fn Lesson.change_address(edit self) { @port += 1 }

// Every request that's still on its way reaches the server, before any that's sent from now on.
pub fn Lesson.release_late_requests(edit self) {
  for edit entry in @up.in_flight { entry.0 = @now }
}

pub fn Lesson.bookmark(self) -> Size? {
  @book.phrase_at((try bookmarks.find(("ann", "biology"))).sample)
}

// How long a reply would now wait in the link's queue.
pub fn Lesson.queued(self) -> Int { @down.backlog / @quality.speed }

pub fn Lesson.run(edit self, ticks: Int) {
  for _ in 0..ticks {
    @exchange()
    @heard.append(@listener.play_tick())
  }
}

// Runs until this phrase has begun.
pub fn Lesson.run_to(edit self, phrase: Size) {
  while @listener.last_phrase != phrase { @run(1) }
}

pub fn Lesson.finish(edit self) {
  while not @listener.is_finished() { @run(1) }
}

fn Lesson.exchange(edit self) {
  if @now > 72_000 { panic("the book didn't finish in two hours") }
  @listener.note_time(Clock.monotonic())
  for request in @listener.next_requests() {
    @up.send(@quality, @now, Datagram { port: @port, bytes: request.encode() })
  }

  for Datagram { port, bytes } in @up.arrivals(@quality, @now) {
    request = wire.decode_request(bytes) else panic("a request was malformed")
    sender = addr.Endpoint { address: addr.parse("127.0.0.1") else panic("it's an address"), port }
    replies = requests.answer(@library, sender, request)
    for reply in replies {
      @down.send(@quality, @now, Datagram { port, bytes: reply.encode() })
    }
  }

  for Datagram { port, bytes } in @down.arrivals(@quality, @now) {
    reply = wire.decode_reply(bytes) else panic("a reply was malformed")
    if port == @port { @listener.receive(reply) }
  }

  _ = tasks.sleep(100ms)
  @now += 1
}
