// Chooses how long each pause lasts. This is the only place where a book's timing is changed.
import ./phrases { Pause, shortest_pause }
import ./sound { millisecond, second }

// Pauses are stretched while the listener has less than this to play.
const safe_buffer = 6 * second

// They're shortened only while it has more than this, so that the pace doesn't swing to and fro.
const ample_buffer = 10 * second

// A silence that's much longer sounds like a lost connection.
const max_stretch = 1_500 * millisecond

// How things would stand if a phrase were cleared with its natural pause.
pub data Outlook {
  buffered: Size,  // what the listener would have left to play
  narrated: Size,  // how long the narrator took, from the stream's start to the phrase's end
  lag: Size,       // how far longer pauses have put the listener behind the narrator
}

// A stream begins with an empty buffer, so at first it's enough to have half of what has come.
pub fn Outlook.shortfall(self) -> Int {
  claim (result > 0) == (@buffered < 6 * second and @buffered < @narrated / 2)

  min(safe_buffer, @narrated / 2) - @buffered
}

pub spec fn keeps_minimum(pause: Int, natural: Int) -> Bool {
  2 * pause >= natural and pause >= 120 * millisecond
}

// When a pause may differ from the narrator's, and by how much. The last three are an `Outlook`'s.
pub spec fn is_paced(pause: Int, natural: Int, buffered: Int, narrated: Int, lag: Int) -> Bool {
  is_low = buffered < 6 * second and buffered < narrated / 2
  can_catch_up = lag > 0 and buffered > 10 * second and natural > 120 * millisecond
  (pause > natural) == is_low
    and (pause < natural) == can_catch_up
    and pause <= natural + 1_500 * millisecond
    // Nobody is hurried past where the narrator would be, or into running out of speech.
    and natural - pause <= lag
    and (pause >= natural or buffered - (natural - pause) >= 10 * second)
}

// Each pause corrects half of what's wrong with the buffer, so that the change is spread out.
pub fn choose_pause(natural: Pause, outlook: Outlook) -> Size {
  claim keeps_minimum(result, natural)
  claim is_paced(result, natural, outlook.buffered, outlook.narrated, outlook.lag)

  shortfall = outlook.shortfall()
  if shortfall > 0 { return natural + min(shortfall.ceil_div(2), max_stretch) }
  surplus = outlook.buffered - ample_buffer
  if surplus <= 0 { return natural }
  max(natural - min(surplus.ceil_div(2), outlook.lag), minimum(natural))
}

fn minimum(natural: Pause) -> Pause { max(natural.ceil_div(2), shortest_pause) }
