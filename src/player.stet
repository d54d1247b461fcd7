// Turns cleared phrases into sound. It's only given whole phrases, so it can only run dry in a
// pause.
import ./sound { Sample }

pub data Cleared { phrase: Size, pause: Size, samples: List<Sample> } where samples.size > 0

pub type Player {
  pub readonly queue: List<Cleared> = [],
  pub readonly speech: List<Sample> = [],  // the latest phrase to begin
  pub readonly position: Size = 0,         // how much of that has been played
  pub readonly silence: Size = 0,          // how long ago it ended
  pub readonly chosen: Size = 0,           // how much of that silence the student asked for
  pub readonly playing: Size? = none,      // its number, unless the student has moved since
  pub readonly overrun: Size = 0,          // all other silence beyond what permits asked for
} where position <= speech.size
  claim @position == @speech.size or @silence == 0
  claim @chosen <= @silence
  claim @playing is none or not @speech.is_empty()

// All that's left to play: the rest of this phrase, and then each pause and phrase in the queue.
pub spec fn Player.upcoming(self) -> [Sample] {
  rest = @speech[@position..]
  next = @queue.first() else return rest
  wait = if @speech.is_empty() { 0 } else { next.pause - @silence }
  rest + zeros(wait) + next.samples + @queue[1..].flat_map(with_pause)
}

pub spec fn with_pause(cleared: Cleared) -> [Sample] { zeros(cleared.pause) + cleared.samples }

pub spec fn zeros(count: Int) -> [Sample] {
  claim result.size == max(count, 0) and every sample in result { sample == 0 }

  if count <= 0 { [] } else { zeros(count - 1) + [0] }
}

pub fn Player.new() -> Player { Player {} }

// It's the earlier player, but for any phrases that have joined its queue.
pub spec fn Player.extends(self, earlier: Player) -> Bool {
  self == Player { ..earlier, queue: @queue } and earlier.queue.is_prefix_of(@queue)
}

pub fn Player.add(edit self, take cleared: Cleared) {
  claim @extends(old self) and @queue == old @queue + [old cleared]

  @queue.push(cleared)
}

// Drops the phrases that haven't begun. The wait that follows isn't time to be made up.
pub fn Player.drop_queue(edit self) {
  claim self == Player { ..old self, queue: [], playing: none }

  @queue.clear()
  @playing = none
}

pub fn Player.is_speaking(self) -> Bool { @position < @speech.size }

pub fn Player.is_dry(self) -> Bool {
  claim result == @upcoming().is_empty()

  @queue.is_empty() and not @is_speaking()
}

// How long it could play without being given any more.
pub fn Player.buffered(self) -> Size {
  claim result == @upcoming().size

  queued = @queue.sum(cleared => cleared.pause + cleared.samples.size)
  pause_played = if @queue.first() is some(next) { next.pause - @pause_left(next) } else { 0 }
  @speech.size - @position + queued - pause_played
}

pub fn Player.begins_within(self, count: Size) -> Bool {
  @queue.first() is some(next) and @speech.size - @position + @pause_left(next) < count
}

// Nothing comes before the very first phrase, so it needn't wait.
fn Player.pause_left(self, next: Cleared) -> Size {
  if @speech.is_empty() { 0 } else { max(next.pause - @silence, 0) }
}

// Only a wait beyond the permit counts as lost time, and not one at the start or a move, or one
// that the student asked for.
pub spec fn Player.time_lost(self, next: Cleared) -> Int {
  if @playing is none { 0 } else { max(@silence - @chosen - next.pause, 0) }
}

pub fn Player.next_sample(edit self) -> Sample {
  spec before = old self

  // A phrase that has begun goes on, a sample at a time, to its end.
  claim if before.is_speaking() {
    result == before.speech[before.position]
      and self == Player { ..before, position: before.position + 1 }
  }

  // After that there's silence, until the next phrase is here and its pause has passed.
  claim if not before.is_speaking() {
    if before.queue.first() is some(next)
        and (before.speech.is_empty() or before.silence >= next.pause) {
      result == next.samples[0]
        and @speech == next.samples
        and @position == 1
        and @silence == 0
        and @queue == before.queue[1..]
        and @playing == next.phrase
        and @overrun == before.overrun + before.time_lost(next)
    } else {
      result == 0
        and @silence == before.silence + 1
        and self == Player { ..before, silence: @silence }
    }
  }

  claim result == (before.upcoming().first() else 0)
  claim @upcoming() == before.upcoming()[min(1, before.upcoming().size)..]

  if not @is_speaking() and @queue.first() is some(next) and @pause_left(next) == 0 {
    @begin_next()
  }

  if not @is_speaking() {
    @silence += 1
    return 0
  }

  @position += 1
  @speech[@position - 1]
}

fn Player.begin_next(edit self) {
  Cleared { phrase, pause, samples } = @queue.remove(0)
  if @playing is not none { @overrun += max(@silence - @chosen - pause, 0) }
  @position = 0
  @silence = 0
  @chosen = 0
  @speech = samples
  @playing = phrase
}

// Some phrases from the front of the earlier queue have begun, and the last of them is playing.
// Only the first can have been late, since the rest were there in time.
pub spec fn Player.follows(self, earlier: Player) -> Bool {
  begun = earlier.queue.size - @queue.size
  if begun < 0 or @queue != earlier.queue[begun..] { return false }
  if begun == 0 {
    return @playing == earlier.playing and @speech == earlier.speech and @overrun == earlier.overrun
  }

  latest = earlier.queue[begun - 1]
  late = earlier.time_lost(earlier.queue[0])
  @playing == latest.phrase and @speech == latest.samples and @overrun == earlier.overrun + late
}

pub fn Player.play(edit self, count: Size) -> List<Sample> {
  spec due = (old self).upcoming()
  claim result.size == count and every at, sample in result { sample == (due.get(at) else 0) }
  claim @upcoming() == due[min(count, due.size)..]
  claim @follows(old self)

  List.filled_by(count, at => {
    invariant @upcoming() == due[min(at, due.size)..]
    invariant @follows(old self)
    invariant if @queue.size == old @queue.size and @queue.first() is some(next) {
      @time_lost(next) == (old self).time_lost(next)
    }

    invariant if @queue.size < old @queue.size and @queue.first() is some(next) {
      @silence <= next.pause
    }

    @next_sample()
  })
}

// Returns what `play` would, without moving on.
pub fn Player.peek(self, count: Size) -> List<Sample> {
  claim result.size == count
  claim every at, sample in result { sample == (@upcoming().get(at) else 0) }

  var samples = copy @speech[@position..].first_items(count)
  for at, cleared in @queue {
    invariant samples == Player { ..self, queue: @queue[..at] }.upcoming().first_items(count)

    pause = if at == 0 { @pause_left(cleared) } else { cleared.pause }
    samples.grow_by(min(pause, count - samples.size), 0)
    samples.extend(cleared.samples.first_items(count - samples.size))
  }

  samples.grow_to(count, 0)
  samples
}

// Plays as if the queue were empty, so the phrase finishes and no other begins. That's for a hold,
// whose silence the student has chosen, and for a move that's waiting for the server.
pub fn Player.play_without_queue(edit self, count: Size, is_chosen: Bool) -> List<Sample> {
  claim result == (old self).peek_without_queue(count)
  claim @position == min(old @position + count, @speech.size)
  claim @position + @silence == old @position + old @silence + count
  claim @chosen == old @chosen + if is_chosen { @silence - old @silence } else { 0 }
  claim self == Player { ..old self, position: @position, silence: @silence, chosen: @chosen }

  samples = @peek_without_queue(count)
  spoken = min(count, @speech.size - @position)
  @position += spoken
  @silence += count - spoken
  if is_chosen { @chosen += count - spoken }
  samples
}

pub fn Player.peek_without_queue(self, count: Size) -> List<Sample> {
  claim result.size == count
  claim every at, sample in result { sample == (@speech[@position..].get(at) else 0) }

  var samples = copy @speech[@position..].first_items(count)
  samples.grow_to(count, 0)
  samples
}
