// A listener's reckoning of the server's time, by which it dates each phrase that it begins. It
// counts on through an outage, and never needs the device's own date, which may be wrong.
import ./wire { Time }

pub type ServerClock {
  set_to: Time = 0,
  elapsed: Duration = 0s,  // since it was set
  now: MonotonicTime? = none,
}

pub fn ServerClock.new() -> ServerClock { ServerClock {} }

pub fn ServerClock.time(self) -> Time { @set_to + Time(@elapsed.ms()) }

pub fn ServerClock.advance(edit self, now: MonotonicTime) {
  @elapsed += now - (@now else now)
  @now = now
}

// It's never put back, since a time that seems early was probably just delayed.
pub fn ServerClock.catch_up(edit self, time: Time) {
  claim @time() == max(time, (old self).time())

  if time > @time() { (@set_to, @elapsed) = (time, 0s) }
}
