// A player's request for one segment in one format.

import ./catalog { Film }
import ./jobs { Job, Share, transfer }
import ./scenario { Length, Millis }

pub data Download {
  segment: Size,
  encoding: Size,
  requested_ms: Millis,
  elapsed_ms: Size = 0,
  job: Job,
}

pub fn Download.new(film: Film, segment: Size, encoding: Size, now: Millis) -> Download {
  bytes = film.encodings[encoding].segment_bytes[segment]
  job = Job { stages: [transfer(:disk, bytes), transfer(:upload, bytes)] }
  Download { segment, encoding, requested_ms: now, job }
}

pub fn Download.has_arrived(self) -> Bool { @job.is_done() }

pub fn Download.advance(edit self, share: Share, ms: Length) {
  @elapsed_ms += ms
  @job.advance(share, ms)
}
