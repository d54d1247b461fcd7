// A student's side of the protocol, with no network or clock. Whoever drives it sends
// `next_request` once in each tick, passes it the replies, and plays its sound.
import ./player { Player }
import ./receiver { Receiver }
import ./sound { Sample, millisecond, second }
import ./wire { Open, Place, Refusal, Reply, Report, Request }

pub const tick_size = 100 * millisecond

// This is also the longest outage that goes unheard.
const full_buffer = 30 * second

pub type Listener {
  open: Open,
  open_count: Size = 0,                     // how many times it has been sent
  pub readonly receiver: Receiver? = none,  // It's none until the server has answered `open`.
  pub readonly player: Player = Player.new(),
  earlier_overrun: Size = 0,               // the part of the player's that came before this stream
  pub readonly last_phrase: Size? = none,  // the latest to begin, even if a skip has come since
  moved_after: Size = 0,                   // this stream's last report that didn't name that phrase
  pending_skip: i32 = 0,
}

pub fn Listener.new(take open: Open) -> Listener { Listener { open } }

// Skips this many headings, or back if it's negative. Skips that come close together add up.
pub fn Listener.skip(edit self, count: i32) { @pending_skip += count }

// Calls off any skip, so that the reports can name the phrase that the student was hearing.
pub fn Listener.quit(edit self) {
  @pending_skip = 0
  if @player.playing is none and @last_phrase is some(phrase) {
    @player.skip()
    @reopen(:phrase(phrase + 1))
  }
}

pub fn Listener.play_tick(edit self) -> List<Sample> {
  before = @player.playing
  samples = @player.play(tick_size)
  if @player.playing != before {
    @last_phrase = @player.playing
    @moved_after = @receiver?.serial else 0
  }

  samples
}

// Whether the server knows which phrase began last.
pub fn Listener.is_bookmarked(self) -> Bool {
  @last_phrase is none or (@receiver is some(receiver) and receiver.answered > @moved_after)
}

pub fn Listener.is_finished(self) -> Bool {
  @pending_skip == 0
    and @player.is_dry()
    and @receiver is some(receiver)
    and receiver.has_whole_book()
}

pub fn Listener.next_request(edit self) -> Request {
  // Until a stream is open, we don't know where a skip would count from.
  if @pending_skip != 0 and @receiver is some(current) {
    from = @player.playing else @player.queue.first()?.phrase else current.permitted
    @player.skip()
    @reopen(:heading(from, replace(edit @pending_skip, 0)))
  }

  edit receiver = @receiver else {
    @open_count += 1
    return :open(@open)
  }

  buffered = @player.buffered()
  report = Report {
    ..receiver.next_report(buffered < full_buffer),
    buffered,
    overrun: @player.overrun - @earlier_overrun,
    // After a skip back, the server wouldn't believe a phrase that's beyond the new stream's.
    playing: if @last_phrase is some(phrase) and phrase < receiver.permitted {
      phrase
    } else {
      none
    },
  }

  if report.playing is none { @moved_after = report.serial }
  :report(receiver.opened.stream, report)
}

// Replies that belong to an earlier request or stream are dropped.
pub fn Listener.receive(edit self, reply: Reply) fails Refusal {
  edit receiver = @receiver else return @receive_while_opening(reply)
  stream = receiver.opened.stream
  match reply {
    :audio(id, packet) if id == stream => receiver.receive_packet(packet)
    :status(id, status) if id == stream => {
      for cleared in receiver.receive_status(status) { @player.add(cleared) }
    }

    // The server has restarted, or our address has changed. What's been cleared goes on playing.
    :unknown_stream(id) if id == stream => @reopen(:phrase(receiver.permitted))
    else => {}
  }
}

fn Listener.receive_while_opening(edit self, reply: Reply) fails Refusal {
  match reply {
    :opened(opened) if opened.nonce == @open.nonce => @receiver = Receiver.new(opened, @open_count)
    :refused(nonce, reason) if nonce == @open.nonce and reason is not :try_later => fail reason
    else => {}
  }
}

fn Listener.reopen(edit self, place: Place) {
  @open.nonce +%= 1
  @open.place = place
  @open_count = 0
  @moved_after = 0
  @receiver = none
  @earlier_overrun = @player.overrun
}
