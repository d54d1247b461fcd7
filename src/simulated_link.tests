// A listener and the server's sessions, joined by a poor connection. Times here are in ticks.
import addr
import random { Rng }
import uuid { Uuid }
import ./book { Book }
import ./delivery { Stream }
import ./listener { Listener }
import ./sessions { Session }
import ./sound { Sample }
import ./wire { Open, Reply, Request }

pub data Quality {
  loss: Int = 0,     // percent
  repeats: Int = 0,  // percent
  delay: Int = 0,
  jitter: Int = 0,
  speed: Int = 1_000_000,  // in bytes a tick, where speech needs about 1,700
}

// One direction. Like a router, it drops what it couldn't send within a second.
type Link { rng: Rng, backlog: Int = 0, in_flight: List<(Int, List<u8>)> = [] }

fn Link.send(edit self, quality: Quality, now: Int, bytes: [u8]) {
  if @backlog > 10 * quality.speed { return }
  @backlog += bytes.size
  if @rng.below(100) < quality.loss { return }
  copies = if @rng.below(100) < quality.repeats { 2 } else { 1 }
  for _ in 0..copies {
    due = now + @backlog / quality.speed + quality.delay + @rng.below(quality.jitter + 1)
    @in_flight.push((due, bytes))
  }
}

fn Link.arrivals(edit self, quality: Quality, now: Int) -> List<List<u8>> {
  @backlog = max(@backlog - quality.speed, 0)
  arrived = @in_flight.filter(((due, _)) => due <= now).map(((_, bytes)) => copy bytes)
  @in_flight.retain(((due, _)) => due > now)
  arrived
}

pub type Lesson {
  pub book: Frozen<Book>,
  pub quality: Quality,
  pub listener: Listener = Listener.new(Open { nonce: 0, token: "", book: "" }),
  server: sessions.State = sessions.State.new(),
  pub heard: List<Sample> = [],
  up: Link,
  down: Link,
  now: Int = 0,
}

pub fn Lesson.new(take book: Book, quality: Quality, seed: u32 = 0) -> Lesson {
  Lesson {
    book: Frozen.of(book),
    quality,
    up: Link { rng: random.new(seed) },
    down: Link { rng: random.new(~seed) },
  }
}

pub fn Lesson.restart_server(edit self) { @server = sessions.State.new() }

pub fn Lesson.run(edit self, ticks: Int) {
  for _ in 0..ticks {
    @up.send(@quality, @now, @listener.next_request().encode())
    for bytes in @up.arrivals(@quality, @now) {
      request = wire.decode_request(bytes) else panic("a request was malformed")
      for reply in @answer(request) { @down.send(@quality, @now, reply.encode()) }
    }

    for bytes in @down.arrivals(@quality, @now) {
      @listener.receive(wire.decode_reply(bytes) else panic("a reply was malformed"))
    }

    @heard.append(@listener.play_tick())
    @now += 1
  }
}

pub fn Lesson.finish(edit self) {
  while not @listener.is_finished() {
    if @now > 72_000 { panic("the book didn't finish in two hours") }
    @run(1)
  }
}

fn Lesson.answer(edit self, request: Request) -> List<Reply> {
  address = addr.Endpoint {
    address: addr.parse("127.0.0.1") else panic("it's an address"),
    port: 1,
  }

  match request {
    :open(open) => {
      first_phrase = match open.place {
        :bookmark => 0
        :phrase(phrase) => phrase
        :heading(from, count) => @book.skip(from, count)
      }

      stream = Stream.new(@book, first_phrase)
      session = Session {
        student: "",
        book_name: "",
        address,
        nonce: open.nonce,
        stream,
        last_heard: Clock.monotonic(),
      }

      [:opened(@server.open(Uuid { high: open.nonce, low: u64(@now) }, session))]
    }
    :report(id, report) => {
      if @server.owner(id, address) is none { return [:unknown_stream(id)] }
      outcome = @server.report(id, address, report, Clock.monotonic()) else return []
      outcome.answer.replies(id)
    }
  }
}
