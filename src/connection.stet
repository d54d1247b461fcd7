// Carries a listener's requests and replies over its socket, a tick at a time.
import net
import system
import tasks
import ./listener { Listener, tick_size }
import ./messages
import ./sound
import ./wire

pub const tick: Duration = Duration.from_ms(tick_size / sound.millisecond)

// Any more wait for the next tick, so that a flood can't hold up the sound.
const max_replies_per_tick = 256

// Sends a tick's requests, takes the replies that have come by the deadline, and queues the
// messages that they bring for printing.
pub fn exchange(edit listener: Listener, socket: net.Socket, deadline: MonotonicTime) {
  // If a request is lost, the next tick's will do.
  for request in listener.next_requests() { _ = Udp.write(socket, request.encode()) }

  _ = tasks.sleep(deadline - Clock.monotonic())

  var has_heard = false
  for _ in 0..max_replies_per_tick {
    var bytes = List<u8>()
    if Udp.receive_now(socket, edit bytes, wire.max_datagram_size) is not :ok(_, _) { break }
    listener.note_time(Clock.monotonic())
    listener.receive(wire.decode_reply(bytes) else continue)
    has_heard = true
  }

  listener.note_tick(has_heard)
  for line in listener.take_lines() { messages.say(system.unquoted_line(line)) }
}
