// Runs a listener in real time. It writes sound to standard output, and reads commands from
// standard input.
import cli
import clock
import io
import net
import queue
import settings
import sockets
import system
import tasks
import unix
import ./book { PageNumber }
import ./commands { Command }
import ./listener { Listener, tick_size }
import ./sound
import ./wav
import ./wire { Open, Place, ShortText }
import ./messages { Messages }

const tick: Duration = Duration.from_ms(tick_size / sound.millisecond)

// Sound is written this far ahead of the clock, so that whatever plays it never runs short.
const lead = 300ms

// How long to wait for the server to take the last bookmark. This is counted in ticks and not by
// the clock, since the server isn't asked while we're suspended or held up.
const parting_patience = 3s

// A signal ends the listener after this long, whatever it's waiting for.
const signal_grace = 4s

const missed_warning: Literal = "the server may have missed your last phrase"

// Any more wait for the next tick, so that a flood can't hold up the sound.
const max_replies_per_tick = 256

// This is as many as a full pipe can bring at once, so only a flood waits for a later tick.
const max_waiting_lines = 65_536

// Long enough to read keys that came while the listener was suspended or running late.
const reading_time = 2ms

pub data Options {
  server: settings.Peer,  // the server's UDP address
  from_start: Bool,       // ignore the bookmark
  page: Int?,             // start at this print page
} where page is none or not from_start, "--page can't be used with --from-start"

pub Options is cli.Cli

fn Options.place(self) -> Place {
  number = @page else return if @from_start { :phrase(0) } else { :bookmark }
  :page(PageNumber.of(number) else fail wire.Refusal.no_such_page)
}

// A line is queued whole, so that no phrase begins between its commands.
type Line = List<Command>

shared port Keyboard = queue.Queue<Line> { handle }

fn keyboard(take request: queue.Request<Line>) -> queue.Response<Line> { Keyboard.handle(request) }

// Returns the exit code.
pub fn run(book: ShortText, options: Options) -> u8 {
  secret = settings.secret("TOKEN") else return io.report(2, "set TOKEN to the student's token")
  token = ShortText.of(copy Str(secret.expose())) else return io.report(2, "TOKEN is too long")
  place = options.place() catch refusal { return io.report(1, "{refusal.message}") }
  :ok(socket) = Udp.connect(options.server.host, options.server.port)
    else return io.report(1, "can't reach the server")

  nonce = u64(clock.random_id(Int.max_value()))
  open = Open { nonce, token, book, place }
  (exit_code, received) = sockets.until_signal([:int, :term, :hup], signal_grace, () => {
    with Messages = messages.none_yet() { messages.printing(() => play_with_keys(socket, open)) }
  })

  if received is some(signal) { Signals.exit_with_signal(signal) }
  exit_code
}

fn play_with_keys(socket: net.Socket, open: Open) -> u8 {
  // Each of these blocks every task while nobody is reading.
  claim never uses Log
  claim never uses Stderr

  with Keyboard = queue.Queue<Line>.new(max_waiting_lines) {
    tasks.cancel_when(() => play_and_leave(socket, open), read_keys) catch failure {
      match failure {
        wire.Refusal(refusal) => messages.report(1, "{refusal.message}")
        io.Error(e) => messages.report(1, "error: {e}")
      }
    }
  }
}

type Ending =
  | stopped  // by the student, a signal or the end of the book
  | output_failed(io.Error)
  | unanswered

fn play_and_leave(socket: net.Socket, open: Open) -> u8 {
  // However the sound stops, it tries to leave a bookmark, unless the server has already failed it.
  claim after play returned :stopped | :output_failed(_) { leave_bookmark called }
  claim before messages.report(_, _) { last play returned :unanswered }

  var listener = Listener.new(open)
  ending = play(edit listener, socket)
  if ending is :unanswered { return messages.report(1, "the server isn't answering") }

  leave_bookmark_or_warn(edit listener, socket)
  if listener.has_recording_changed { fail wire.Refusal.recording_changed }
  if ending is :output_failed(e) { fail e }
  0
}

fn play(edit listener: Listener, socket: net.Socket) -> Ending {
  // It gives up only when there's nothing left to play, and never during a hold.
  claim if succeeds and result is :unanswered { listener.is_dry() and not listener.is_held }

  // Nor does a refusal end it during a hold.
  claim if fails { not listener.is_held }

  // Sound that couldn't be written isn't counted as played, so it can't move the bookmark.
  claim before Listener.play_tick(_) { last write_tick returned true }

  // The length isn't known yet, so the header gives the largest, as a stream's usually does.
  io.write_stdout(wav.header(sound.max_recording_size)) catch e { return ending_for(e) }

  // Keys that came during the last write count now, so that a move can keep the book from ending.
  var due = Clock.monotonic() - lead
  while obey_keys(edit listener) and not listener.is_finished() {
    // If the output was held up, go on from now instead of racing to make up the time.
    due = max(due + tick, Clock.monotonic() - lead)
    exchange(edit listener, socket, due)
    if play_tick(edit listener) is some(ending) { return ending }
  }

  :stopped
}

// Writes one tick's sound, or else says why the sound has ended.
//
// A command always comes before a phrase. Nothing waits between obeying the keys and starting to
// write, and if a phrase's start has to wait for the player, new keys call that write off. They're
// then obeyed, and the tick's sound is worked out again.
fn play_tick(edit listener: Listener) -> Ending? {
  _ = tasks.sleep(reading_time)
  loop {
    if not obey_keys(edit listener) { return :stopped }
    if listener.is_dry() and not listener.is_held {
      if listener.has_recording_changed { fail wire.Refusal.recording_changed }
      if listener.is_out_of_patience() { return :unanswered }
    }

    if tasks.is_canceled() { return :stopped }
    is_written = write_tick(listener) catch e { return ending_for(e) }

    if is_written { break }
  }

  listener.note_time(Clock.monotonic())
  _ = listener.play_tick()
  none
}

// Returns false, with nothing written, if a phrase's start was still waiting for the player when
// keys or a signal came.
fn write_tick(listener: Listener) -> Bool fails io.Error {
  claim if succeeds and result {
    io.write_stdout returned _ or Stdout.write_unbuffered returned :done
  }

  bytes = sound.to_bytes(listener.peek_tick())
  if not listener.is_about_to_begin() {
    io.write_stdout(bytes)
    return true
  }

  // A write that's partly done can't be taken back, so it gets all the time that it needs.
  outcome = tasks.cancel_when(
    () => Stdout.write_unbuffered(bytes, forever.ms()),
    () => { _ = queue.wait_for_item(keyboard) },
  )
  match outcome {
    :done => true
    :canceled | :timed_out => false
    :failed(reason) => fail io.Error { path: "standard output", reason }
    :torn(_) | :malformed => fail io.Error { path: "standard output", reason: :other }
  }
}

fn ending_for(take e: io.Error) -> Ending {
  if e.reason is :canceled { :stopped } else { :output_failed(e) }
}

// Sends a tick's requests, takes the replies that have come by the deadline, and queues the
// messages that they bring for printing.
fn exchange(edit listener: Listener, socket: net.Socket, deadline: MonotonicTime) {
  if listener.next_question() is some(question) { _ = Udp.write(socket, question.encode()) }
  _ = Udp.write(socket, listener.next_request().encode())  // If it's lost, the next one will do.
  _ = tasks.sleep(deadline - Clock.monotonic())

  var has_heard = false
  for _ in 0..max_replies_per_tick {
    var bytes = List<u8>()
    if Udp.receive_now(socket, edit bytes, wire.max_datagram_size) is not :ok(_, _) { break }
    listener.note_time(Clock.monotonic())
    listener.receive(wire.decode_reply(bytes) else continue)
    has_heard = true
  }

  listener.note_tick(has_heard)
  for line in listener.take_lines() { messages.say(system.unquoted_line(line)) }
}

fn leave_bookmark_or_warn(edit listener: Listener, socket: net.Socket) {
  // A second Ctrl-C would end the program at once.
  ignored: List<unix.SignalKind> = if tasks.is_canceled() { [:int] } else { [] }
  is_left = sockets.ignore_signals(ignored, () => {
    tasks.uncanceled(forever, () => leave_bookmark(edit listener, socket))
  }) catch refusal {
    if not listener.is_bookmarked() { messages.say("{missed_warning}") }
    fail refusal
  }

  if not is_left { messages.say("{missed_warning}") }
}

// Reports until the server has answered a report that names the last phrase, and any commands that
// were waiting. Returns whether the bookmark was left.
fn leave_bookmark(edit listener: Listener, socket: net.Socket) -> Bool {
  listener.quit()
  var waited = 0s
  while waited < parting_patience
      and not (listener.is_bookmarked() and listener.navigator.has_said_all()) {
    exchange(edit listener, socket, Clock.monotonic() + tick)
    waited += tick
  }

  listener.is_bookmarked()
}

// Obeys the lines that have been read. Returns false if the student has quit.
fn obey_keys(edit listener: Listener) -> Bool {
  for line in queue.drain(keyboard) {
    if not commands.obey(edit listener, line) { return false }
  }

  true
}

fn read_keys() {
  io.each_stdin_line(typed => {
    if commands.parse(typed) is some(line) {
      _ = queue.put(keyboard, line)
    } else {
      messages.say("{commands.help}")
    }
  }) catch e {
    if not tasks.is_canceled() { messages.say("can't read the keys: {e}") }
  }

  // The book goes on after the input has ended, even if it was held.
  _ = queue.put(keyboard, [:go_on])
  _ = tasks.sleep(forever)
}
