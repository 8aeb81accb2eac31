// How a player chooses the format of its next segment.

import ./catalog { Encoding, Film, can_play }
import ./downloads { Download }
import ./scenario { Device, Height, Millis }

const recent_count = 3   // How many downloads the speed is measured over.
const safe_percent = 80  // How much of that speed a player counts on.

// What a player remembers of its requests, so that it doesn't follow every change in its speed.
pub type Chooser {
  pub readonly cap: Height? = none,  // The server's limit on this viewer's picture.
  last: Size? = none,                // The format of its last request, whether or not that arrived.
  stepped_down_ms: Millis? = none,   // When it requested its latest step down.
  pub readonly history: ProofOnly<List<Choice>> = proof_only([]),
}

pub fn Chooser.new(cap: Height? = none) -> Chooser { Chooser { cap } }

// Returns the format in which to request `segment` now, for a player that holds `held_ms` of video.
pub fn Chooser.choose(
  self,
  film: Film,
  device: Device,
  segment: Size,
  arrived: [Download],
  held_ms: Int,
  now: Millis,
) -> Size {
  proved require @is_steady(film, device)
  claim @allows(result, film, device, now)

  picked = pick(film, device, @cap, segment, arrived)
  last = @last else return picked
  if is_better(film, picked, last) and @is_settling(device, now) { return last }
  if is_better(film, last, picked)
      and can_ride_out(film.encodings[last], device, segment, arrived, held_ms) {
    return last
  }

  picked
}

pub fn Chooser.record_request(edit self, encoding: Size, segment: Size, film: Film, now: Millis) {
  proved require every choice in @history { choice.at_ms <= now }
  claim @history == old @history + [Choice { at_ms: now, encoding, segment }]
  claim every device: Device {
    if (old self).is_steady(film, device) and (old self).allows(encoding, film, device, now) {
      @is_steady(film, device)
    }
  }

  if @last is some(last) and is_better(film, last, encoding) { @stepped_down_ms = now }
  @last = encoding
  @history = proof_only(@history + [Choice { at_ms: now, encoding, segment }])
}

fn Chooser.is_settling(self, device: Device, now: Millis) -> Bool {
  @stepped_down_ms is some(since_ms) and now - since_ms < device.settle_ms
}

// Returns the best format that recent downloads suggest will keep up. If there's none, or nothing
// has arrived yet, returns the smallest.
fn pick(film: Film, device: Device, cap: Height?, segment: Size, arrived: [Download]) -> Size {
  claim is_on_offer(result, film, device, cap)

  offered = on_offer(film, device, cap)
  safe = offered.filter(i => keeps_up(film, film.encodings[i], segment, arrived))

  safe.max_by(i => rank(film, i))
    else offered.min_by(i => film.encodings[i].average_bytes)
    else panic("a viewer who can't play any format is refused")
}

// Returns the formats that the device can play and the cap allows. The cap turns nobody away, so if
// it allows none of them, returns just the shortest.
fn on_offer(film: Film, device: Device, cap: Height?) -> List<Int> {
  claim every i in result { is_on_offer(i, film, device, cap) }

  playable =
    List.filled_by(film.encodings.size, i => i).filter(i => can_play(device, film.encodings[i]))
  max_height = cap else return playable
  allowed = playable.filter(i => film.encodings[i].height <= max_height)
  if not allowed.is_empty() { return allowed }

  shortest = playable.min_by(i => (film.encodings[i].height, film.encodings[i].average_bytes))
    else panic("a viewer who can't play any format is refused")
  [shortest]
}

fn is_better(film: Film, one: Size, other: Size) -> Bool {
  claim result == outranks(film, one, other)

  rank(film, one) > rank(film, other)
}

// At the same height, a stored format beats a conversion, which can only have lost detail.
fn rank(film: Film, i: Size) -> (Int, Bool, Int, Int) {
  encoding = film.encodings[i]
  (encoding.height, encoding.source is none, encoding.average_bytes, -i)
}

fn keeps_up(film: Film, encoding: Encoding, segment: Size, arrived: [Download]) -> Bool {
  Speed { bytes, ms } = recent_speed(encoding, segment, arrived) else return false
  i128(encoding.average_bytes) * ms * 100 <= i128(bytes) * film.segment_ms * safe_percent
}

// Says that an average segment would arrive with at least half of the buffer still held.
fn can_ride_out(
  encoding: Encoding,
  device: Device,
  segment: Size,
  arrived: [Download],
  held_ms: Int,
) -> Bool {
  Speed { bytes, ms } = recent_speed(encoding, segment, arrived) else return false

  // The segment takes average_bytes * ms / bytes. Multiplying through leaves nothing to round.
  2 * (i128(held_ms) * bytes - i128(encoding.average_bytes) * ms) >= i128(device.buffer_ms) * bytes
}

data Speed { bytes: Int, ms: Int }

// Returns the speed that a format is judged by for this segment, or none if nothing has arrived
// yet.
fn recent_speed(encoding: Encoding, segment: Size, arrived: [Download]) -> Speed? {
  recent = arrived.last_items(recent_count)
  if recent.is_empty() { return none }

  bytes = recent.sum(download => Int(download.bytes))
  var ms = recent.sum(download => download.delays.total_ms())

  // Otherwise a slow conversion would keep a player from ever trying a format that needs none.
  if not encoding.needs_converting(segment) { ms -= recent.sum(download => download.converting_ms) }
  Speed { bytes, ms }
}

// The rest of this file defines the terms that its claims use.

// A request's time, format and segment.
pub data Choice { at_ms: Millis, encoding: Size, segment: Size }

pub spec fn choice_of(download: Download) -> Choice {
  Choice { at_ms: download.requested_ms, encoding: download.encoding, segment: download.segment }
}

// Says that the device can play the format, and that it's within the cap or else the shortest that
// the device can play.
pub spec fn is_on_offer(i: Int, film: Film, device: Device, cap: Height?) -> Bool {
  encoding = film.encodings.get(i) else return false
  can_play(device, encoding)
    and (encoding.height <= (cap else encoding.height) or is_the_shortest(i, film, device))
}

spec fn is_the_shortest(i: Int, film: Film, device: Device) -> Bool {
  opaque
  encoding = film.encodings.get(i) else return false
  every j, other in film.encodings {
    if can_play(device, other) {
      (encoding.height, encoding.average_bytes, i) <= (other.height, other.average_bytes, j)
    }
  }
}

// Says that it has only chosen what's on offer, that it remembers its choices rightly, and that it
// has always waited to step up.
pub spec fn Chooser.is_steady(self, film: Film, device: Device) -> Bool {
  (every choice in @history { is_on_offer(choice.encoding, film, device, @cap) })
    and @last == @history.last()?.encoding
    and (every down in 1..@history.size {
      if outranks(film, @history[down - 1].encoding, @history[down].encoding) {
        @stepped_down_ms is some(ms) and @history[down].at_ms <= ms
      }
    })
    and waits_to_step_up(@history, film, device.settle_ms)
}

pub spec fn Chooser.allows(self, encoding: Size, film: Film, device: Device, now: Millis) -> Bool {
  is_on_offer(encoding, film, device, @cap)
    and not (@last is some(last) and outranks(film, encoding, last) and @is_settling(device, now))
}

pub spec fn waits_to_step_up(choices: [Choice], film: Film, settle_ms: Int) -> Bool {
  every up in 1..choices.size {
    every down in 1..up {
      if outranks(film, choices[down - 1].encoding, choices[down].encoding)
          and outranks(film, choices[up].encoding, choices[up - 1].encoding) {
        choices[up].at_ms >= choices[down].at_ms + settle_ms
      }
    }
  }
}

pub spec fn outranks(film: Film, one: Size, other: Size) -> Bool {
  opaque
  a = film.encodings.get(one) else return false
  b = film.encodings.get(other) else return false
  (a.height, a.source is none, a.average_bytes, other)
    > (b.height, b.source is none, b.average_bytes, one)
}
