// The listener's end of one stream. It gathers packets into phrases, and asks for what was lost.
import ./player { Cleared }
import ./sound { Sample }
import ./wire { Number, Opened, Packet, PacketSamples, Report, Status }

pub type Receiver {
  pub readonly opened: Opened,
  pub readonly serial: Size = 0,    // of the latest report
  pub readonly answered: Size = 0,  // the latest report whose status has come
  pub readonly permitted: Size,     // the next phrase that needs a permit
  first_packet: Size,               // of that phrase
  acknowledged: Size,
  sent: Size,
  wanted: Size,
  packets: Map<Size, PacketSamples> = Map(),
  requested_in: Map<Size, Size> = Map(),  // for a lost packet, the last report that asked for it
  round_trip: Size,  // the quickest that an answer has come, counted in requests
  arrivals: List<Size> = [],  // the serial at which each packet of the last round trip came
}

// `round_trip` is how many requests were sent before `opened` came. That's often the best measure,
// since later answers queue behind packets.
pub fn Receiver.new(opened: Opened, round_trip: Size) -> Receiver {
  first = opened.first_packet
  Receiver {
    opened,
    permitted: opened.first_phrase,
    first_packet: first,
    acknowledged: first,
    sent: first,
    wanted: first,
    round_trip,
  }
}

pub fn Receiver.has_whole_book(self) -> Bool { @permitted == @opened.phrase_count }

pub fn Receiver.receive_packet(edit self, packet: Packet) {
  if not (@acknowledged <= packet.number < @wanted) or @packets.has(packet.number) { return }
  @packets[packet.number] = packet.samples
  @arrivals.push(@serial)
  @requested_in.swap_remove(packet.number)
  while @packets.has(@acknowledged) { @acknowledged += 1 }
}

// Returns the phrases that this status clears for the first time.
pub fn Receiver.receive_status(edit self, status: Status) -> List<Cleared> {
  if status.serial > @serial or status.sent > @wanted { return [] }
  @answered = max(@answered, status.serial)
  @sent = max(@sent, status.sent)
  @round_trip = min(@round_trip, @serial - status.serial + 1)

  var cleared = List<Cleared>()
  for permit in status.permits {
    if permit.phrase == @permitted and @first_packet < permit.end_packet <= @acknowledged {
      cleared.push(Cleared {
        phrase: permit.phrase,
        pause: permit.pause,
        samples: @take_phrase(permit.end_packet),
      })
    }
  }

  cleared
}

fn Receiver.take_phrase(edit self, end_packet: Size) -> List<Sample> {
  var samples = List<Sample>()
  for number in @first_packet..end_packet {
    samples.extend(@packets.swap_remove(number) else panic("an acknowledged packet is kept"))
  }

  @first_packet = end_packet
  @permitted += 1
  samples
}

// The caller fills in what the player knows.
pub fn Receiver.next_report(edit self, has_room: Bool) -> Report {
  @serial += 1
  var lost = List<Number>()
  for number in @acknowledged..@sent {
    if not @packets.has(number) { lost.push(number) }
  }

  missing = @choose_repairs(lost)
  for number in missing { @requested_in[number] = @serial }

  since = @serial - @round_trip
  @arrivals.retain(serial => serial >= since)
  if has_room { @wanted = max(@wanted, @sent - lost.size + @window()) }
  Report {
    serial: @serial,
    acknowledged: @acknowledged,
    wanted: @wanted,
    permitted: @permitted,
    missing,
  }
}

// How many packets may be on their way or lost. It follows what the link has just carried, since
// asking a narrow link for much more only overflows its queue, and leaves gaps in every phrase.
// But it assumes at least a packet for each report, or a long, lossy link would never get going.
fn Receiver.window(self) -> Size { wire.max_burst + 2 * max(@arrivals.size, @round_trip) }

fn Receiver.choose_repairs(self, lost: [Number]) -> List<Number> {
  // A repair is sent before its report's status, so it isn't overdue until that status has come.
  // That suits a link with any delay, and needs no timer.
  var due =
    lost.filter(number => not (@requested_in.get(number) is some(serial) and serial > @answered))

  // They're spread over the wait for a status, so that they aren't all lost together again.
  due.truncate(min(1 + lost.size.ceil_div(@serial - @answered), wire.max_burst))
  due
}
