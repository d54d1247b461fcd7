// Decides how many packets a stream may have on their way: enough to keep the link busy, but not so
// many that permits and answers wait long in its queue.
//
// Every time here is a count of reports, and a report's serial says when it was sent. An answer's
// delay is the number of reports from its own to the latest, so it's at least 1.
import ./wire

const reports_per_second = 10

// A longer wait for a stream may have been an outage, so it isn't believed until a status has come.
const max_first_round_trip = reports_per_second

// Packets may wait in the link's queue for this long, or for a round trip if that's longer. With a
// short round trip and rounding, that keeps the wait for a command's answer to about a second.
const tolerance = 6

// A probe leaves the link idle for about one delay, so the next waits for this many.
const probe_spacing = 10

// A delay is a whole number, so a queue that's emptying slowly gives the same one a few times
// running. The quickest is believed only once this many more reports have failed to beat it.
const reports_to_settle = 3

pub type Window {
  round_trip: Size,           // the quickest that an answer has come lately
  jitter: Size = 0,           // the most by which one has been overtaken lately
  arrivals: List<Size> = [],  // when each recent packet came
  probe: Probe = Probe {},

  // How many new packets the link can have at once. It's none until an answer has been slow.
  pub readonly limit: Size?,
}

// A slow answer means that the link has become longer, or just that our own packets are queueing. A
// probe learns which, by letting the queue empty and timing the link then. This is the latest one.
data Probe {
  first_report: Size = 0,
  delay: Size = 0,              // of the answer that began it
  earlier_limit: Size? = none,  // to go back to, if the link is just longer
  stage: Stage = :done,
}

type Stage =
  // No packets are asked for. It waits for the answer to the probe's first report, which comes
  // behind all that were on their way.
  | draining
  // The reports that were sent meanwhile are answered quicker and quicker until the queue is empty.
  // It waits for their delay to stop falling.
  | timing(Timing)
  // It waits for a slow answer.
  | done

data Timing {
  last_report: Size,  // that asked for no packets
  quickest: Size,     // of the delays so far
  quickest_report: Size,
}

// `round_trip` is how many requests were sent before the stream opened. That's often the best
// measure, since later answers queue behind packets.
pub fn Window.new(round_trip: Size, limit: Size?) -> Window { Window { round_trip, limit } }

// ## Measuring the link

pub fn Window.note_packet(edit self, now: Size) { @arrivals.push(now) }

// A queue keeps its order, so this much of any delay may have another cause. It's capped, so that
// one stray answer can't excuse a long queue.
pub fn Window.note_overtaken(edit self, lag: Size) {
  @jitter = max(@jitter, min(lag, max(@round_trip, reports_per_second)))
}

// This report has been answered, and no later one has.
pub fn Window.note_answer(edit self, now: Size, report: Size) {
  delay = now - report + 1
  @round_trip = min(@round_trip, delay)
  match @probe.stage {
    :done => if @needs_probe(now, delay) { @begin_probe(now, delay) }
    :draining => if report >= @probe.first_report {
      @probe.stage = :timing(Timing { last_report: now, quickest: delay, quickest_report: report })
    }
    :timing(timing) => @time_link(timing, report, delay)
  }

  @update_limit(now, delay)
}

fn Window.needs_probe(self, now: Size, delay: Size) -> Bool {
  // It took over twice the round trip, or over a second more.
  is_slow = delay > @round_trip + min(@round_trip, reports_per_second)

  // The added second keeps probes rare on a short link too. But a delay that has doubled is news,
  // and doesn't wait.
  is_due = now - @probe.first_report >= probe_spacing * (delay + reports_per_second)
  is_slow and (is_due or delay > 2 * @probe.delay)
}

fn Window.begin_probe(edit self, now: Size, delay: Size) {
  @probe = Probe { first_report: now + 1, delay, earlier_limit: @limit, stage: :draining }

  // Nothing else lowers the jitter, so this lets it fade once a link has stopped reordering. If it
  // hasn't, the next overtaken answers raise it again.
  @jitter /= 2
}

fn Window.time_link(edit self, timing: Timing, report: Size, delay: Size) {
  if report > timing.last_report {
    // This answer waited behind new packets, so the probe ends with nothing learned.
    @probe.stage = :done
  } else if delay < timing.quickest {
    @probe.stage = :timing(Timing { ..timing, quickest: delay, quickest_report: report })
  } else if report >= timing.quickest_report + reports_to_settle {
    // If even the empty link is slow, our packets weren't the cause, and needn't have been limited.
    if timing.quickest > @round_trip + tolerance { @limit = @probe.earlier_limit }
    @round_trip = timing.quickest
    @probe.stage = :done
  }
}

// What the link delivers in the time that an answer may take is all that it should be given at
// once. The one more lets that grow again from nothing.
fn Window.update_limit(edit self, now: Size, delay: Size) {
  longest = @round_trip + @jitter + max(@round_trip, tolerance)
  period = max(delay, longest)
  @arrivals.retain(time => time > now - period)
  fitting = @arrivals.size * longest / period + 1
  @limit = if delay > longest { fitting } else { @limit.map(limit => max(limit, fitting)) }
}

// ## Asking for packets

// Repairs wait too, since they alone can keep a queue full.
pub fn Window.is_draining(self) -> Bool { @probe.stage is :draining }

// How many new packets may be on their way, beside the repairs of those that are lost. `awaited`
// already are.
pub fn Window.room(self, now: Size, answered: Size, awaited: Size, lost: Size) -> Int {
  // After a slow opening, the first report asks for nothing, so that it times an empty link.
  is_doubted = answered == 0 and @round_trip > max_first_round_trip
  if @is_draining() or (is_doubted and now == 1) { return 0 }

  round_trip = if is_doubted { max_first_round_trip } else { @round_trip }
  room = min(@link_can_carry(now, round_trip) - lost, @server_can_send(round_trip))
  limit = @limit else return room
  min(room, spread_out(limit, awaited, round_trip))
}

// This is twice what the link carried in the last round trip, so that it can grow, and a burst to
// begin with. Asking a narrow link for much more only overflows a short queue, and leaves gaps in
// every phrase. But it assumes at least a packet for each report, or a long, lossy link would never
// get going.
fn Window.link_can_carry(self, now: Size, round_trip: Size) -> Int {
  arrived = @arrivals.count(time => time >= now - @round_trip)
  wire.max_burst + 2 * max(arrived, round_trip) + @jitter
}

// This is a burst for each report that's on its way, and for the next. The server could use more
// only if the link slowed, and they would then all be in its queue.
fn Window.server_can_send(self, round_trip: Size) -> Int {
  wire.max_burst * (round_trip + @jitter + 1)
}

// Each report adds only its share of the limit, or one status would wait behind them all.
fn spread_out(limit: Size, awaited: Size, round_trip: Size) -> Int {
  min(limit, awaited + limit.ceil_div(max(round_trip, tolerance)))
}
