// The listener's end of one stream. It gathers packets into phrases, and asks for what was lost.
import ./player { Cleared }
import ./sound { Sample }
import ./wire { Number, Opened, Packet, PacketSamples, Report, Status }

// The most new packets that may be on their way or lost, so that a slow link isn't swamped.
const window = 48

pub type Receiver {
  pub readonly opened: Opened,
  pub readonly serial: Size = 0,    // of the latest report
  pub readonly answered: Size = 0,  // the latest report whose status has come
  pub readonly permitted: Size,     // the next phrase that needs a permit
  first_packet: Size,               // of that phrase
  acknowledged: Size,
  sent: Size,
  wanted: Size,
  packets: Map<Size, PacketSamples> = Map(),
  requested_in: Map<Size, Size> = Map(),  // for a lost packet, the last report that asked for it
}

pub fn Receiver.new(opened: Opened) -> Receiver {
  first = opened.first_packet
  Receiver {
    opened,
    permitted: opened.first_phrase,
    first_packet: first,
    acknowledged: first,
    sent: first,
    wanted: first,
  }
}

pub fn Receiver.has_whole_book(self) -> Bool { @permitted == @opened.phrase_count }

pub fn Receiver.receive_packet(edit self, packet: Packet) {
  if not (@acknowledged <= packet.number < @wanted) { return }
  @packets[packet.number] = packet.samples
  @requested_in.swap_remove(packet.number)
  while @packets.has(@acknowledged) { @acknowledged += 1 }
}

// Returns the phrases that this status clears for the first time.
pub fn Receiver.receive_status(edit self, status: Status) -> List<Cleared> {
  if status.serial > @serial or status.sent > @wanted { return [] }
  @answered = max(@answered, status.serial)
  @sent = max(@sent, status.sent)

  var cleared = List<Cleared>()
  for permit in status.permits {
    if permit.phrase == @permitted and @first_packet < permit.end_packet <= @acknowledged {
      cleared.push(Cleared {
        phrase: permit.phrase,
        pause: permit.pause,
        samples: @take_phrase(permit.end_packet),
      })
    }
  }

  cleared
}

fn Receiver.take_phrase(edit self, end_packet: Size) -> List<Sample> {
  var samples = List<Sample>()
  for number in @first_packet..end_packet {
    samples.extend(@packets.swap_remove(number) else panic("an acknowledged packet is kept"))
  }

  @first_packet = end_packet
  @permitted += 1
  samples
}

// The caller fills in what the player knows.
pub fn Receiver.next_report(edit self, has_room: Bool) -> Report {
  @serial += 1
  var lost_count = 0, missing = List<Number>()
  for number in @acknowledged..@sent {
    if @packets.has(number) { continue }
    lost_count += 1

    // A repair is sent before its report's status, so it isn't overdue until that status has come.
    // That suits a link with any delay, and needs no timer.
    is_on_its_way = @requested_in.get(number) is some(serial) and serial > @answered
    if not is_on_its_way and missing.size < wire.max_burst {
      missing.push(number)
      @requested_in[number] = @serial
    }
  }

  if has_room { @wanted = max(@wanted, @sent - lost_count + window) }
  Report {
    serial: @serial,
    acknowledged: @acknowledged,
    wanted: @wanted,
    permitted: @permitted,
    missing,
  }
}
