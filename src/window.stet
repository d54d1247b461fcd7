// Decides how many packets a stream may have on their way: enough to keep the link busy, but not so
// many that permits and answers wait long in its queue. Times are counted in reports.
import ./wire

const second = 10

// A longer wait for a stream may have been an outage, so it isn't believed until a status has come.
const max_first_round_trip = second

// Packets may wait in the link's queue for this long, or for a round trip if that's longer.
const tolerance = 6

pub type Window {
  round_trip: Size,           // the quickest that an answer has come lately
  jitter: Size = 0,           // the most by which one has been overtaken lately
  arrivals: List<Size> = [],  // when each recent packet came
  probe: Probe = Probe {},

  // How many new packets the link can have at once. It's none until an answer has been slow.
  pub readonly limit: Size?,
}

// The latest attempt to learn why answers are slow.
data Probe {
  from: Size = 0,               // its first report
  delay: Size = 0,              // of the answer that began it
  earlier_limit: Size? = none,  // to go back to, if the link is just longer
  stage: Stage = :done,
}

type Stage = draining | timing(last_report: Size, quickest: Size, since: Size) | done

// `round_trip` is how many requests were sent before the stream opened. That's often the best
// measure, since later answers queue behind packets.
pub fn Window.new(round_trip: Size, limit: Size?) -> Window { Window { round_trip, limit } }

pub fn Window.note_packet(edit self, now: Size) { @arrivals.push(now) }

// A queue keeps its order, so this much of any delay may have another cause.
pub fn Window.note_overtaken(edit self, lag: Size) {
  @jitter = max(@jitter, min(lag, max(@round_trip, second)))
}

// This report has been answered, and no later one has.
pub fn Window.note_answer(edit self, now: Size, report: Size) {
  delay = now - report + 1
  @time_answer(now, report, delay)

  // What the link delivers in the time that an answer may take is all that it should be given at
  // once. The one more lets that grow again from nothing.
  longest = @round_trip + @jitter + max(@round_trip, tolerance)
  period = max(delay, longest)
  @arrivals.retain(time => time > now - period)
  fitting = @arrivals.size * longest / period + 1
  @limit = if delay > longest { fitting } else { @limit.map(limit => max(limit, fitting)) }
}

// A slow answer means that the link has become longer, or just that our own packets are queueing.
// To learn which, ask for none until all of them have come. The reports sent meanwhile are answered
// quicker and quicker until the queue is empty, and only then does their delay count. That leaves
// the link idle, so it's done in under one round trip of ten, unless the delay has doubled.
fn Window.time_answer(edit self, now: Size, report: Size, delay: Size) {
  @round_trip = min(@round_trip, delay)
  match @probe.stage {
    :done => {
      is_slow = delay > @round_trip + min(@round_trip, second)
      is_due = now - @probe.from >= 10 * (delay + second) or delay > 2 * @probe.delay
      if is_slow and is_due {
        @probe = Probe { from: now + 1, delay, earlier_limit: @limit, stage: :draining }
        @jitter /= 2
      }
    }
    :draining if report < @probe.from => {}
    :draining => @probe.stage = :timing(now, delay, report)
    :timing(last_report, _, _) if report > last_report => @probe.stage = :done
    :timing(last_report, quickest, _) if delay < quickest =>
      @probe.stage = :timing(last_report, delay, report)
    :timing(_, _, since) if report < since + 3 => {}
    :timing(_, quickest, _) => {
      if quickest > @round_trip + tolerance { @limit = @probe.earlier_limit }
      @round_trip = quickest
      @probe.stage = :done
    }
  }
}

// Repairs wait too, since they alone can keep a queue full.
pub fn Window.is_draining(self) -> Bool { @probe.stage is :draining }

// How many new packets may be on their way, beside the repairs of those that are lost. `awaited`
// already are.
pub fn Window.room(edit self, now: Size, answered: Size, awaited: Size, lost: Size) -> Int {
  // After a slow opening, the first report asks for nothing, so that it times an empty link.
  is_doubted = answered == 0 and @round_trip > max_first_round_trip
  if @is_draining() or (is_doubted and now == 1) { return 0 }

  // This follows what the link has just carried, since asking a narrow link for much more only
  // overflows a short queue, and leaves gaps in every phrase. But it assumes at least a packet for
  // each report, or a long, lossy link would never get going.
  round_trip = if is_doubted { max_first_round_trip } else { @round_trip }
  arrived = @arrivals.count(time => time >= now - @round_trip)
  carried = wire.max_burst + 2 * max(arrived, round_trip) + @jitter

  // The server could use more only if the link slowed, and they would then all be in its queue.
  room = min(carried - lost, wire.max_burst * (round_trip + @jitter + 1))
  limit = @limit else return room

  // They're spread out, or one status would wait behind them all.
  min(room, min(limit, awaited + limit.ceil_div(max(round_trip, tolerance))))
}
