// Turns cleared phrases into sound. It's only given whole phrases, so it can only run dry in a
// pause.
import ./sound { Sample }

pub data Cleared { phrase: Size, pause: Size, samples: List<Sample> } where samples.size > 0

pub type Player {
  pub readonly queue: List<Cleared> = [],
  pub readonly speech: List<Sample> = [],  // the latest phrase to begin
  pub readonly position: Size = 0,         // how much of that has been played
  pub readonly silence: Size = 0,          // how long ago it ended
  pub readonly playing: Size? = none,      // its number, unless the student has skipped since
  pub readonly overrun: Size = 0,          // all the silence beyond what permits asked for
} where position <= speech.size

pub fn Player.new() -> Player { Player {} }

pub fn Player.add(edit self, take cleared: Cleared) { @queue.push(cleared) }

// Drops the phrases that haven't begun. The wait that follows isn't time to be made up.
pub fn Player.skip(edit self) {
  @queue.clear()
  @playing = none
}

pub fn Player.is_speaking(self) -> Bool { @position < @speech.size }

pub fn Player.is_dry(self) -> Bool { @queue.is_empty() and not @is_speaking() }

// How long it could play without being given any more.
pub fn Player.buffered(self) -> Size {
  queued = @queue.sum(cleared => cleared.pause + cleared.samples.size)
  pause_played = if @queue.first() is some(next) { next.pause - @pause_left(next) } else { 0 }
  @speech.size - @position + queued - pause_played
}

// Nothing comes before the very first phrase, so it needn't wait.
fn Player.pause_left(self, next: Cleared) -> Size {
  if @speech.is_empty() { 0 } else { max(next.pause - @silence, 0) }
}

pub fn Player.next_sample(edit self) -> Sample {
  spec before = old self

  // A phrase that has begun goes on, a sample at a time, to its end.
  claim if before.is_speaking() {
    result == before.speech[before.position]
      and self == Player { ..before, position: before.position + 1 }
  }

  // After that there's silence, until the next phrase is here and its pause has passed.
  claim if not before.is_speaking() {
    if before.queue.first() is some(next)
        and (before.speech.is_empty() or before.silence >= next.pause) {
      result == next.samples[0]
        and @speech == next.samples
        and @position == 1
        and @silence == 0
        and @queue == before.queue[1..]
    } else {
      result == 0
        and @silence == before.silence + 1
        and self == Player { ..before, silence: @silence }
    }
  }

  if not @is_speaking() and @queue.first() is some(next) and @pause_left(next) == 0 {
    @begin_next()
  }

  if not @is_speaking() {
    @silence += 1
    return 0
  }

  @position += 1
  @speech[@position - 1]
}

fn Player.begin_next(edit self) {
  Cleared { phrase, pause, samples } = @queue.remove(0)
  if @playing is not none { @overrun += @silence - pause }
  @position = 0
  @silence = 0
  @speech = samples
  @playing = phrase
}

pub fn Player.play(edit self, count: Size) -> List<Sample> {
  List.filled_by(count, _ => @next_sample())
}
