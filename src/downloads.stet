// A player's request for one segment in one format.

import ./catalog { Film, can_play }
import ./jobs { Job, Share, transfer }
import ./pauses { Delays }
import ./scenario { ByteCount, Length, Millis, Viewer }

pub data Download {
  segment: Size,
  encoding: Size,
  bytes: ByteCount,
  requested_ms: Millis,
  job: Job,
  delays: Delays = Delays {},
  converting_ms: Size = 0,  // How much of those delays was spent waiting for a conversion.
  was_shown: Bool = false,  // Whether any part of it was.
}

pub fn Download.new(
  film: Film,
  segment: Size,
  encoding: Size,
  is_at_home: Bool,
  now: Millis,
) -> Download {
  // All of the segment has to be read, and all of it sent unless the viewer is at home.
  spec whole = 1000 * film.encodings[encoding].segment_bytes[segment]
  claim result.job.stages.size == if is_at_home { 1 } else { 2 }
  claim every stage in result.job.stages { stage.amount == whole and stage.done == 0 }

  bytes = film.encodings[encoding].segment_bytes[segment]
  var job = Job { stages: [transfer(:disk, bytes)] }
  if not is_at_home { job.stages.push(transfer(:upload, bytes)) }
  Download { segment, encoding, bytes, requested_ms: now, job }
}

pub spec fn Download.suits(self, viewer: Viewer, film: Film) -> Bool {
  @encoding < film.encodings.size and can_play(viewer.device, film.encodings[@encoding])
}

pub fn Download.has_arrived(self) -> Bool { @job.is_done() }

// What the server is doing for a download. If it's converting the segment, the share is the
// conversion's, and the download's own job has to wait.
pub data Service { share: Share, is_converting: Bool }

pub fn Download.advance(edit self, service: Service, ms: Length) {
  @delays.add(service.share, ms)
  if service.is_converting { @converting_ms += ms } else { @job.advance(service.share, ms) }
}
