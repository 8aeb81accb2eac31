// Hidden time, which is reading or sending that a pause isn't blamed on.
//
// Say that a segment has to wait for a conversion that was already under way when it was requested.
// A faster disk or upload would have fetched the segment before it sooner, but the player would
// only have waited that much longer for the conversion. So some of that fetching costs nothing.
//
// The whole rule is in this file. A download gets its `limit_ms` when it's requested, uses that up
// by `next_ms` as it's read and sent, and may lose it `after_seek`.

import ./catalog { Film }
import ./conversions { Conversions, Piece }
import ./downloads { Download, Service }
import ./pauses { Delays, Reason }
import ./playback { Playback }
import ./scenario { Length }

// Returns the most that a download of the piece may hide of its reading, and also of its sending,
// if a player with this playback requests it now.
pub fn limit_ms(
  piece: Piece,
  started: Conversions,
  playback: Playback,
  waiting_for: Reason?,
) -> Size {
  if awaits_first_segment(playback, waiting_for) { return 0 }

  conversion = started.by_piece.get(piece) else return 0
  before = playback.arrived.last() else panic("a player that has run dry has shown something")

  // One that was left resting would start again as soon as it was requested.
  if conversion.ran_until_ms <= before.requested_ms { return 0 }

  // The request couldn't have come sooner by more than the last fetch took. And a resource that
  // takes longer than a segment lasts can't keep up by itself, so that's never excused.
  fetching_ms = before.delays.total_ms() - before.converting_ms
  min(conversion.worked_ms, min(fetching_ms, playback.segment_ms))
}

// Returns how much of the download's next `ms` is hidden, if it gets `service` for that long.
pub fn next_ms(download: Download, service: Service, ms: Length) -> Size {
  if service.is_converting or download.converting_ms == 0 { return 0 }
  min(ms, download.hidden_limit_ms - download.delays.at(service.share.resource).hidden_ms)
}

// If a seek has made the download the first segment, takes back what it has hidden, and lets it
// hide no more. Pauses have their own copies of its delays, so those that have ended don't change.
pub fn after_seek(edit download: Download, playback: Playback, waiting_for: Reason?) {
  if not awaits_first_segment(playback, waiting_for) { return }
  download.hidden_limit_ms = 0
  download.delays.disk.hidden_ms = 0
  download.delays.upload.hidden_ms = 0
}

// Says that the next segment to arrive is the first since the player started or sought. That one
// hides nothing, since it's the press that it had to wait for, and not an earlier download.
fn awaits_first_segment(playback: Playback, waiting_for: Reason?) -> Bool {
  playback.is_empty() and waiting_for is some(:start | :seek)
}

// The rest of this file defines the terms for claims about hidden time. Player claims them of its
// downloads and pauses, and `rules.hides_time_only_behind_conversions` says what a report shows.

// Says that neither its reading nor its sending has been hidden for longer than `ms`, or will be.
pub spec fn is_at_most(download: Download, ms: Int) -> Bool {
  download.hidden_limit_ms <= ms
    and download.delays.disk.hidden_ms <= download.hidden_limit_ms
    and download.delays.upload.hidden_ms <= download.hidden_limit_ms
}

// Says that conversion's own delay isn't hidden, and that nothing is unless something was
// converted.
pub spec fn is_only_behind_a_conversion(delays: Delays, is_converted: Bool) -> Bool {
  delays.conversion.hidden_ms == 0
    and (is_converted or (delays.disk.hidden_ms == 0 and delays.upload.hidden_ms == 0))
}

// Says that it has only waited for a conversion, or had time hidden, if its segment needs one.
pub spec fn waits_and_hides_only_if_converted(download: Download, film: Film) -> Bool {
  is_converted = film.is_converted(download.encoding, download.segment)
  (is_converted or download.converting_ms == 0)
    and is_only_behind_a_conversion(download.delays, is_converted)
}
