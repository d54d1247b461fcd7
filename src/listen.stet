// The `listen` command: its options, the tasks that it runs, and how it ends.
import cli
import clock
import io
import net
import settings
import sockets
import tasks
import ./book { PageNumber }
import ./keyboard { Keyboard }
import ./listener { Listener }
import ./messages { Messages }
import ./parting
import ./playback
import ./wire { Open, Place, ShortText }

// A signal ends the listener after this long, whatever it's waiting for.
const signal_grace = 4s

pub data Options {
  server: settings.Peer,  // the server's UDP address
  from_start: Bool,       // ignore the bookmark
  page: Int?,             // start at this print page
} where page is none or not from_start, "--page can't be used with --from-start"

pub Options is cli.Cli

fn Options.place(self) -> Place {
  number = @page else return if @from_start { :phrase(0) } else { :bookmark }
  :page(PageNumber.of(number) else fail wire.Refusal.no_such_page)
}

// Returns the exit code.
pub fn run(book: ShortText, options: Options) -> u8 {
  secret = settings.secret("TOKEN") else return io.report(2, "set TOKEN to the student's token")
  token = ShortText.of(copy Str(secret.expose())) else return io.report(2, "TOKEN is too long")
  place = options.place() catch refusal { return io.report(1, "{refusal.message}") }
  :ok(socket) = Udp.connect(options.server.host, options.server.port)
    else return io.report(1, "can't reach the server")

  nonce = u64(clock.random_id(Int.max_value()))
  open = Open { nonce, token, book, place }
  (exit_code, received) = sockets.until_signal([:int, :term, :hup], signal_grace, () => {
    with Messages = messages.none_yet() { messages.printing(() => play_with_keys(socket, open)) }
  })

  if received is some(signal) { Signals.exit_with_signal(signal) }
  exit_code
}

fn play_with_keys(socket: net.Socket, open: Open) -> u8 {
  // Each of these blocks every task while nobody is reading.
  claim never uses Log
  claim never uses Stderr

  with Keyboard = keyboard.no_lines_yet() {
    tasks.cancel_when(() => play_and_leave(socket, open), keyboard.read_keys) catch failure {
      match failure {
        wire.Refusal(refusal) => messages.report(1, "{refusal.message}")
        io.Error(e) => messages.report(1, "error: {e}")
      }
    }
  }
}

fn play_and_leave(socket: net.Socket, open: Open) -> u8 {
  // However the sound stops, it tries to leave a bookmark, unless the server has already failed it.
  claim after playback.play returned :stopped | :output_failed(_) { parting.leave_bookmark called }
  claim before messages.report(_, _) { last playback.play returned :unanswered }

  var listener = Listener.new(open)
  ending = playback.play(edit listener, socket)
  if ending is :unanswered { return messages.report(1, "the server isn't answering") }

  parting.leave_bookmark_or_warn(edit listener, socket)
  if listener.has_recording_changed { fail wire.Refusal.recording_changed }
  if ending is :output_failed(e) { fail e }
  0
}
