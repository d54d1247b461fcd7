// The listener's end of one stream. It gathers packets into phrases, and asks for what was lost.
import ./book { Book, packet_size }
import ./fidelity { is_true_opening, is_true_permit, is_true_phrase }
import ./player { Cleared }
import ./sound { Sample }
import ./window { Window }
import ./wire { Number, Opened, Packet, PacketSamples, Report, Status, Time }

pub type Receiver {
  pub readonly opened: Opened,
  pub readonly serial: Size = 0,    // of the latest report
  pub readonly answered: Size = 0,  // the latest report whose status has come
  pub readonly permitted: Size,     // the next phrase that needs a permit
  pub readonly first_packet: Size,  // of that phrase
  pub readonly acknowledged: Size,
  pub readonly sent: Size,
  pub readonly wanted: Size,
  pub readonly packets: Map<Size, PacketSamples> = Map(),
  requested_in: Map<Size, Size> = Map(),  // for a lost packet, the last report that asked for it
  pub readonly window: Window,
}
  // It acknowledges just the packets before the first that it lacks.
  claim @first_packet <= @acknowledged and not @packets.has(@acknowledged)
  claim every number in @first_packet..@acknowledged { @packets.has(number) }
  claim @answered <= @serial

// Its place is in this book, and so is every packet that it holds.
pub spec fn Receiver.is_true_to(self, book: Book) -> Bool {
  @opened.phrase_count == book.phrases.size
    and @permitted <= book.phrases.size
    and @first_packet == book.first_packets[@permitted]
    and every number, samples in @packets { book.is_packet(number, samples) }
}

pub fn Receiver.new(opened: Opened, take window: Window) -> Receiver {
  claim result.opened == opened and result.permitted == opened.first_phrase
  claim result.serial == 0 and result.packets.is_empty()
  claim every book: Book {
    if is_true_opening(opened, book) { result.is_true_to(book) }
  }

  first = opened.first_packet
  Receiver {
    opened,
    permitted: opened.first_phrase,
    first_packet: first,
    acknowledged: first,
    sent: first,
    wanted: first,
    window,
  }
}

pub fn Receiver.has_whole_book(self) -> Bool { @permitted == @opened.phrase_count }

pub fn Receiver.receive_packet(edit self, packet: Packet) {
  spec is_awaited =
    old @acknowledged <= packet.number < old @wanted and not (old @packets).has(packet.number)
  claim if is_awaited {
    @packets.get(packet.number) == packet.samples
  } else {
    identical(self, old self)
  }

  claim every other: Size {
    other == packet.number or @packets.get(other) == (old @packets).get(other)
  }

  claim every book: Book {
    if (old self).is_true_to(book) and book.is_packet(packet.number, packet.samples) {
      @is_true_to(book)
    }
  }

  if not (@acknowledged <= packet.number < @wanted) or @packets.has(packet.number) { return }
  @packets[packet.number] = packet.samples
  @window.note_packet(@serial)
  @requested_in.swap_remove(packet.number)
  while @packets.has(@acknowledged) { @acknowledged += 1 }
}

// Returns the phrases that this status clears for the first time.
pub fn Receiver.receive_status(edit self, status: Status) -> List<Cleared> {
  // The phrases come in order, each with its permit's pause, and none is cleared twice.
  claim @permitted == old @permitted + result.size
  claim every at, cleared in result {
    cleared.phrase == old @permitted + at and any permit in status.permits {
      permit.phrase == cleared.phrase and permit.pause == cleared.pause
    }
  }

  // Each is whole and unchanged, in whatever order its packets came.
  claim every book: Book {
    if (old self).is_true_to(book)
        and every permit in status.permits { is_true_permit(permit, book) } {
      @is_true_to(book) and every cleared in result { is_true_phrase(cleared, book) }
    }
  }

  // A permit for the next phrase is never passed over, once its packets are here.
  claim if status.serial <= @serial and status.sent <= @wanted {
    every permit in status.permits {
      if permit.phrase == old @permitted
          and old @first_packet < permit.end_packet <= @acknowledged {
        not result.is_empty()
      }
    }
  }

  claim @answered
    == if status.serial <= @serial and status.sent <= @wanted {
      max(old @answered, status.serial)
    } else {
      old @answered
    }

  if status.serial > @serial or status.sent > @wanted { return [] }
  if status.serial > @answered {
    @window.note_answer(@serial, status.serial)
  } else {
    @window.note_overtaken(@answered - status.serial)
  }

  @answered = max(@answered, status.serial)
  @sent = max(@sent, status.sent)

  var cleared = List<Cleared>()
  for at, permit in status.permits {
    invariant if cleared.is_empty() {
      @first_packet == old @first_packet and every passed in status.permits[..at] {
        not (passed.phrase == @permitted and @first_packet < passed.end_packet <= @acknowledged)
      }
    }

    if permit.phrase == @permitted and @first_packet < permit.end_packet <= @acknowledged {
      cleared.push(Cleared {
        phrase: permit.phrase,
        pause: permit.pause,
        samples: @take_phrase(permit.end_packet),
      })
    }
  }

  cleared
}

fn Receiver.take_phrase(edit self, end_packet: Size) -> List<Sample> {
  proved require @first_packet < end_packet <= @acknowledged
  claim @first_packet == end_packet and @permitted == old @permitted + 1
  claim every book: Book {
    if (old self).is_true_to(book)
        and old @permitted < book.phrases.size
        and end_packet == book.first_packets[old @permitted + 1] {
      phrase = book.phrases[old @permitted]
      @is_true_to(book) and result == book.samples[phrase.start..phrase.end]
    }
  }

  var samples = List<Sample>()
  for number in @first_packet..end_packet {
    invariant every other: Size {
      @packets.get(other)
        == if @first_packet <= other < number { none } else { (old @packets).get(other) }
    }

    invariant every book: Book {
      if (old self).is_true_to(book)
          and @permitted < book.phrases.size
          and end_packet == book.first_packets[@permitted + 1] {
        phrase = book.phrases[@permitted]
        samples
          == book.samples[
            phrase.start..min(phrase.start + (number - @first_packet) * packet_size, phrase.end)
          ]
      }
    }

    samples.extend(@packets.swap_remove(number) else panic("an acknowledged packet is kept"))
  }

  @first_packet = end_packet
  @permitted += 1
  samples
}

// What a report says of the sound. The fields are as in `Report`.
pub data Progress {
  buffered: Number = 0,
  overrun: Number = 0,
  last_phrase: Number? = none,
  began: Time = 0,
}

pub fn Receiver.next_report(edit self, progress: Progress, has_room: Bool) -> Report {
  claim result.serial == @serial == old @serial + 1
  claim result.acknowledged == @acknowledged and result.permitted == @permitted

  // It asks again only for packets that were sent and haven't come.
  claim every number in result.missing {
    @acknowledged <= number < @sent and not @packets.has(number)
  }

  claim result.wanted == @wanted >= old @wanted and (has_room or @wanted == old @wanted)

  @serial += 1
  var lost = List<Number>()
  for number in @acknowledged..@sent {
    if not @packets.has(number) { lost.push(number) }
  }

  missing: List<Number> = if @window.is_draining() { [] } else { @choose_repairs(lost) }
  for number in missing { @requested_in[number] = @serial }

  room = @window.room(@serial, @answered, @wanted - @sent, lost.size)
  if has_room { @wanted = max(@wanted, @sent + room) }
  Report {
    serial: @serial,
    acknowledged: @acknowledged,
    wanted: @wanted,
    permitted: @permitted,
    buffered: progress.buffered,
    overrun: progress.overrun,
    // After a move back, the server wouldn't believe a phrase that's beyond this stream's.
    playing: if progress.last_phrase is some(phrase) and phrase < @permitted {
      phrase
    } else {
      none
    },
    began: progress.began,
    missing,
  }
}

fn Receiver.choose_repairs(self, lost: [Number]) -> List<Number> {
  // A repair is sent before its report's status, so it isn't overdue until that status has come.
  // That suits a link with any delay, and needs no timer.
  var due =
    lost.filter(number => not (@requested_in.get(number) is some(serial) and serial > @answered))

  // They're spread over the wait for a status, so that they aren't all lost together again.
  due.truncate(min(1 + lost.size.ceil_div(@serial - @answered), wire.max_burst))
  due
}
