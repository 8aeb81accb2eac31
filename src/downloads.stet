// A player's request for one segment in one format.

import ./catalog { Film, can_play }
import ./hidden
import ./jobs { Job, Resource, Share, parts_per_byte, transfer }
import ./pauses { Delays }
import ./scenario { ByteCount, Length, Millis, Viewer }

pub data Download {
  segment: Size,
  encoding: Size,
  bytes: ByteCount,
  requested_ms: Millis,
  job: Job,
  delays: Delays = Delays {},
  converting_ms: Size = 0,  // How much of those delays was spent waiting for a conversion.
  was_shown: Bool = false,  // Whether any part of it was.

  // The most of its reading that may be hidden, and also of its sending. hidden.stet has the rule.
  hidden_limit_ms: Size = 0,
}

pub fn Download.new(
  film: Film,
  segment: Size,
  encoding: Size,
  is_at_home: Bool,
  now: Millis,
  hidden_limit_ms: Size,
) -> Download {
  // All of the segment has to be read, and all of it sent unless the viewer is at home.
  spec whole = parts_per_byte * film.encodings[encoding].segment_bytes[segment]
  claim result.job.stages.size == if is_at_home { 1 } else { 2 }
  claim every stage in result.job.stages { stage.amount == whole and stage.done == 0 }

  bytes = film.encodings[encoding].segment_bytes[segment]
  var job = Job { stages: [transfer(:disk, bytes)] }
  if not is_at_home { job.stages.push(transfer(:upload, bytes)) }
  Download { segment, encoding, bytes, requested_ms: now, job, hidden_limit_ms }
}

// Says that the viewer can play it, and that its job is to read the whole segment, and to send all
// of it unless they're at home.
pub spec fn Download.suits(self, viewer: Viewer, film: Film) -> Bool {
  encoding = film.encodings.get(@encoding) else return false
  stages = @job.stages
  can_play(viewer.device, encoding)
    and encoding.segment_bytes.get(@segment) == @bytes
    and stages.size == (if viewer.is_at_home { 1 } else { 2 })
    and stages[0].is_transfer(:disk, @bytes)
    and (viewer.is_at_home or stages[1].is_transfer(:upload, @bytes))
}

// Returns when it arrived or was abandoned, or else the present time.
pub spec fn Download.ended_ms(self) -> Int {
  @requested_ms + @delays.disk.ms + @delays.conversion.ms + @delays.upload.ms
}

pub fn Download.has_arrived(self) -> Bool { @job.is_done() }

// What the server is doing for a download. If it's converting the segment, the share is the
// conversion's, and the download's own job has to wait.
pub data Service { share: Share, is_converting: Bool }

// Returns how much of a resource goes to the download's own job.
pub spec fn own_rate(service: Service?, resource: Resource) -> Int {
  if service is some(given) and not given.is_converting { given.share.rate_of(resource) } else { 0 }
}

// Lets time pass, and returns how much of it was hidden.
pub fn Download.advance(edit self, service: Service, ms: Length) -> Size {
  proved require service.is_converting or @job.can_use(service.share)
  claim every resource: Resource {
    @job.used(resource) <= (old @job).used(resource) + own_rate(service, resource) * ms
  }

  claim every limit_ms: Int {
    if hidden.is_at_most(old self, limit_ms) { hidden.is_at_most(self, limit_ms) }
  }

  claim @ended_ms() == (old self).ended_ms() + ms
  claim service.is_converting or @converting_ms == old @converting_ms
  claim result == hidden.next_ms(old self, service, ms)
  claim every resource: Resource {
    @delays.at(resource).hidden_ms
      == (old @delays).at(resource).hidden_ms
        + if resource == service.share.resource { result } else { 0 }
  }

  claim @job.is_same_work_as(old @job) and (not service.is_converting or @job == old @job)
  claim self == Download { ..old self, job: @job, delays: @delays, converting_ms: @converting_ms }

  hidden_ms = hidden.next_ms(self, service, ms)
  @delays.add(service.share, ms, hidden_ms)
  if service.is_converting { @converting_ms += ms } else { @job.advance(service.share, ms) }
  hidden_ms
}
