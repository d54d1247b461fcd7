// Reads the lines that a student types, in a task of its own, and keeps them until they're obeyed.
import io
import queue
import tasks
import ./commands { Command }
import ./listener { Listener }
import ./messages

// This is as many as a full pipe can bring at once, so only a flood waits for a later tick.
const max_waiting_lines = 65_536

// Long enough to read keys that came while the listener was suspended or running late.
const reading_time = 2ms

// A line is queued whole, so that no phrase begins between its commands.
pub type Line = List<Command>

pub shared port Keyboard = queue.Queue<Line> { handle }

fn waiting(take request: queue.Request<Line>) -> queue.Response<Line> { Keyboard.handle(request) }

pub fn no_lines_yet() -> queue.Queue<Line> { queue.Queue<Line>.new(max_waiting_lines) }

// Runs until it's canceled.
pub fn read_keys() {
  io.each_stdin_line(typed => {
    if commands.parse(typed) is some(line) {
      _ = queue.put(waiting, line)
    } else {
      messages.say("{commands.help}")
    }
  }) catch e {
    if not tasks.is_canceled() { messages.say("can't read the keys: {e}") }
  }

  // The book goes on after the input has ended, even if it was held.
  _ = queue.put(waiting, [:go_on])
  _ = tasks.sleep(forever)
}

// Lets `read_keys` catch up with what has been typed.
pub fn catch_up() { _ = tasks.sleep(reading_time) }

pub fn wait_for_line() { _ = queue.wait_for_item(waiting) }

// Obeys the lines that have been read. Returns false if the student has quit.
pub fn obey_keys(edit listener: Listener) -> Bool {
  for line in queue.drain(waiting) {
    if not commands.obey(edit listener, line) { return false }
  }

  true
}
