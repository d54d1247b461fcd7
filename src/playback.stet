// Plays a listener's sound to standard output, in real time.
import io
import net
import tasks
import ./connection { tick }
import ./keyboard
import ./listener { Listener }
import ./sound
import ./wav
import ./wire

// Sound is written this far ahead of the clock, so that whatever plays it never runs short.
const lead = 300ms

pub type Ending =
  | stopped  // by the student, a signal or the end of the book
  | output_failed(io.Error)
  | unanswered

pub fn play(edit listener: Listener, socket: net.Socket) -> Ending {
  // It gives up only when there's nothing left to play, and never during a hold.
  claim if succeeds and result is :unanswered { listener.is_dry() and not listener.is_held }

  // Nor does a refusal end it during a hold.
  claim if fails { not listener.is_held }

  // Sound that couldn't be written isn't counted as played, so it can't move the bookmark.
  claim before Listener.play_tick(_) { last write_tick returned true }

  // The length isn't known yet, so the header gives the largest, as a stream's usually does.
  io.write_stdout(wav.header(sound.max_recording_size)) catch e { return ending_for(e) }

  // Keys that came during the last write count now, so that a move can keep the book from ending.
  var due = Clock.monotonic() - lead
  while keyboard.obey_keys(edit listener) and not listener.is_finished() {
    // If the output was held up, go on from now instead of racing to make up the time.
    due = max(due + tick, Clock.monotonic() - lead)
    connection.exchange(edit listener, socket, due)
    if play_tick(edit listener) is some(ending) { return ending }
  }

  :stopped
}

// Writes one tick's sound, or else says why the sound has ended.
//
// A command always comes before a phrase. Nothing waits between obeying the keys and starting to
// write, and if a phrase's start has to wait for the player, new keys call that write off. They're
// then obeyed, and the tick's sound is worked out again.
fn play_tick(edit listener: Listener) -> Ending? {
  keyboard.catch_up()
  loop {
    if not keyboard.obey_keys(edit listener) { return :stopped }
    if listener.is_dry() and not listener.is_held {
      if listener.has_recording_changed { fail wire.Refusal.recording_changed }
      if listener.is_out_of_patience() { return :unanswered }
    }

    if tasks.is_canceled() { return :stopped }
    is_written = write_tick(listener) catch e { return ending_for(e) }

    if is_written { break }
  }

  listener.note_time(Clock.monotonic())
  _ = listener.play_tick()
  none
}

// Returns false, with nothing written, if a phrase's start was still waiting for the player when
// keys or a signal came.
fn write_tick(listener: Listener) -> Bool fails io.Error {
  claim if succeeds and result {
    io.write_stdout returned _ or Stdout.write_unbuffered returned :done
  }

  bytes = sound.to_bytes(listener.peek_tick())
  if not listener.is_about_to_begin() {
    io.write_stdout(bytes)
    return true
  }

  // A write that's partly done can't be taken back, so it gets all the time that it needs.
  outcome =
    tasks.cancel_when(() => Stdout.write_unbuffered(bytes, forever.ms()), keyboard.wait_for_line)
  match outcome {
    :done => true
    :canceled | :timed_out => false
    :failed(reason) => fail io.Error { path: "standard output", reason }
    :torn(_) | :malformed => fail io.Error { path: "standard output", reason: :other }
  }
}

fn ending_for(take e: io.Error) -> Ending {
  if e.reason is :canceled { :stopped } else { :output_failed(e) }
}
