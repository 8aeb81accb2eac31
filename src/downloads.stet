// A player's request for one segment in one format.

import ./catalog { Film }
import ./jobs { Job, Share, transfer }
import ./pauses { Delays }
import ./scenario { ByteCount, Length, Millis }

pub data Download {
  segment: Size,
  encoding: Size,
  bytes: ByteCount,
  requested_ms: Millis,
  job: Job,
  delays: Delays = Delays {},
}

pub fn Download.new(film: Film, segment: Size, encoding: Size, now: Millis) -> Download {
  bytes = film.encodings[encoding].segment_bytes[segment]
  job = Job { stages: [transfer(:disk, bytes), transfer(:upload, bytes)] }
  Download { segment, encoding, bytes, requested_ms: now, job }
}

pub fn Download.has_arrived(self) -> Bool { @job.is_done() }

pub fn Download.advance(edit self, share: Share, ms: Length) {
  @delays.add(share, ms)
  @job.advance(share, ms)
}
