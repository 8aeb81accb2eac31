// How a player chooses the format of its next segment.

import ./catalog { Encoding, Film, can_play }
import ./downloads { Download }
import ./scenario { Device, Millis }

const recent_count = 3   // How many downloads the speed is measured over.
const safe_percent = 80  // How much of that speed a player counts on.

// What a player remembers of its requests, so that it doesn't follow every change in its speed.
pub type Chooser {
  pub readonly last: Size? = none,  // The format of the last one, whether or not it arrived.
  stepped_down_ms: Millis? = none,  // When it requested its latest step down.
}

pub fn Chooser.new() -> Chooser { Chooser {} }

// Returns the format to request now, for a player that holds `held_ms` of video.
pub fn Chooser.choose(
  edit self,
  film: Film,
  device: Device,
  arrived: [Download],
  held_ms: Int,
  now: Millis,
) -> Size {
  proved require @suits(film, device)
  claim @last == result and @suits(film, device)

  picked = pick(film, device, arrived)
  last = @last else picked
  if is_better(film, picked, last) and @is_settling(device, now) { return last }
  if is_better(film, last, picked) {
    if can_ride_out(film.encodings[last], device, arrived, held_ms) { return last }
    @stepped_down_ms = now
  }

  @last = picked
  picked
}

fn Chooser.is_settling(self, device: Device, now: Millis) -> Bool {
  @stepped_down_ms is some(since_ms) and now - since_ms < device.settle_ms
}

// Returns the best format that recent downloads suggest will keep up. If there's none, or nothing
// has arrived yet, returns the smallest.
fn pick(film: Film, device: Device, arrived: [Download]) -> Size {
  claim result < film.encodings.size and can_play(device, film.encodings[result])

  playable =
    List.filled_by(film.encodings.size, i => i).filter(i => can_play(device, film.encodings[i]))
  safe = playable.filter(i => keeps_up(film, film.encodings[i], arrived))

  safe.max_by(i => rank(film, i))
    else playable.min_by(i => film.encodings[i].average_bytes)
    else panic("a viewer who can't play any format is refused")
}

fn is_better(film: Film, one: Size, other: Size) -> Bool { rank(film, one) > rank(film, other) }

// At the same height, a stored format beats a conversion, which can only have lost detail.
fn rank(film: Film, i: Size) -> (Int, Bool, Int, Int) {
  encoding = film.encodings[i]
  (encoding.height, encoding.source is none, encoding.average_bytes, -i)
}

fn keeps_up(film: Film, encoding: Encoding, arrived: [Download]) -> Bool {
  Speed { bytes, ms } = recent_speed(encoding, arrived) else return false
  i128(encoding.average_bytes) * ms * 100 <= i128(bytes) * film.segment_ms * safe_percent
}

// Says that an average segment would arrive with at least half of the buffer still held.
fn can_ride_out(encoding: Encoding, device: Device, arrived: [Download], held_ms: Int) -> Bool {
  Speed { bytes, ms } = recent_speed(encoding, arrived) else return false

  // The segment takes average_bytes * ms / bytes. Multiplying through leaves nothing to round.
  2 * (i128(held_ms) * bytes - i128(encoding.average_bytes) * ms) >= i128(device.buffer_ms) * bytes
}

data Speed { bytes: Int, ms: Int }

// Returns the speed that a format is judged by, or none if nothing has arrived yet.
fn recent_speed(encoding: Encoding, arrived: [Download]) -> Speed? {
  recent = arrived.last_items(recent_count)
  if recent.is_empty() { return none }

  bytes = recent.sum(download => Int(download.bytes))
  var ms = recent.sum(download => download.delays.total_ms())

  // Otherwise a slow conversion would keep a player from ever trying a format that needs none.
  if encoding.source is none { ms -= recent.sum(download => download.converting_ms) }
  Speed { bytes, ms }
}

// The rest of this file defines the terms that its claims use.

// Says that the device can play the format that it would keep.
pub spec fn Chooser.suits(self, film: Film, device: Device) -> Bool {
  last = @last else return true
  last < film.encodings.size and can_play(device, film.encodings[last])
}
