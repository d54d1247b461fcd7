// Prints a listener's messages on standard error, in order, without making it wait for a reader.
import exec
import net
import queue
import tasks

const max_waiting = 100_000
const max_per_write = 100

pub shared port Messages = queue.Queue<LogLine> { handle }

fn waiting(take request: queue.Request<LogLine>) -> queue.Response<LogLine> {
  Messages.handle(request)
}

// Runs `work`, and returns its exit code once all that it said has been printed, even after a
// cancel.
pub fn printing(work: fn() -> u8) -> u8 {
  (exit_code, _) = tasks.all(
    () => {
      code = work()
      queue.close(waiting)
      code
    },
    () => tasks.uncanceled(forever, print_all),
  )
  exit_code
}

pub fn none_yet() -> queue.Queue<LogLine> { queue.Queue<LogLine>.new(max_waiting) }

// The line is dropped if too many are waiting.
pub fn say(take line: LogLine) {
  _ = queue.try_put(waiting, line)
  _ = tasks.yield_now()  // so that a long burst is printed as it goes
}

// Says why the listener is ending, and returns the exit code.
pub fn report(exit_code: u8, take reason: LogLine) -> u8 {
  say(reason)
  exit_code
}

fn print_all() {
  // Unlike the log, this holds up only its own task. A scene has only the log.
  stream = Exec.standard_stream(:error)
  while queue.pop_many(waiting, max_per_write) is :ok(lines) {
    if stream is :ok(connection) {
      // If this fails, there's nowhere left to say so.
      _ = Net.write(connection, lines.map(line => "{line}\n").join(""))
    } else {
      for line in lines { Log.line(line) }
    }
  }
}
