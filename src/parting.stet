// Once the sound has stopped, tries to tell the server which phrase began last.
import net
import sockets
import tasks
import unix
import ./connection { tick }
import ./listener { Listener }
import ./messages

// How long to wait for the server to take the last bookmark. This is counted in ticks and not by
// the clock, since the server isn't asked while we're suspended or held up.
const patience = 3s

const missed_warning: Literal = "the server may have missed your last phrase"

pub fn leave_bookmark_or_warn(edit listener: Listener, socket: net.Socket) {
  // A second Ctrl-C would end the program at once.
  ignored: List<unix.SignalKind> = if tasks.is_canceled() { [:int] } else { [] }
  is_left = sockets.ignore_signals(ignored, () => {
    tasks.uncanceled(forever, () => leave_bookmark(edit listener, socket))
  }) catch refusal {
    if not listener.is_bookmarked() { messages.say("{missed_warning}") }
    fail refusal
  }

  if not is_left { messages.say("{missed_warning}") }
}

// Reports until the server has answered a report that names the last phrase, and any commands that
// were waiting. Returns whether the bookmark was left.
pub fn leave_bookmark(edit listener: Listener, socket: net.Socket) -> Bool {
  listener.quit()
  var waited = 0s
  while waited < patience and not (listener.is_bookmarked() and listener.navigator.has_said_all()) {
    connection.exchange(edit listener, socket, Clock.monotonic() + tick)
    waited += tick
  }

  listener.is_bookmarked()
}
