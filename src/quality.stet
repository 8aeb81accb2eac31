// How a player chooses the format of its next segment.

import ./catalog { Encoding, Film, can_play }
import ./downloads { Download }
import ./scenario { Device }

const recent_count = 3   // How many downloads the speed is measured over.
const safe_percent = 80  // How much of that speed a player counts on.

// Returns the best format that recent downloads suggest will keep up. If there's none, or nothing
// has arrived yet, returns the smallest.
pub fn choose(film: Film, device: Device, arrived: [Download]) -> Size {
  claim result < film.encodings.size and can_play(device, film.encodings[result])

  recent = arrived.last_items(recent_count)
  playable =
    List.filled_by(film.encodings.size, i => i).filter(i => can_play(device, film.encodings[i]))
  safe = playable.filter(i => keeps_up(film, film.encodings[i], recent))

  safe.max_by(i => rank(film.encodings[i]))
    else playable.min_by(i => film.encodings[i].average_bytes)
    else panic("a viewer who can't play any format is refused")
}

// At the same height, a stored format beats a conversion, which can only have lost detail.
fn rank(encoding: Encoding) -> (Int, Bool, Int) {
  (encoding.height, encoding.source is none, encoding.average_bytes)
}

fn keeps_up(film: Film, encoding: Encoding, recent: [Download]) -> Bool {
  if recent.is_empty() { return false }

  bytes = recent.sum(download => Int(download.bytes))
  var ms = recent.sum(download => download.delays.total_ms())

  // Otherwise a slow conversion would keep a player from ever trying a format that needs none.
  if encoding.source is none { ms -= recent.sum(download => download.converting_ms) }
  i128(encoding.average_bytes) * ms * 100 <= i128(bytes) * film.segment_ms * safe_percent
}
