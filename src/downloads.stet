// A player's request for one segment in one format.

import ./catalog { Film, can_play }
import ./jobs { Job, Resource, Share, parts_per_byte, transfer }
import ./pauses { Delays }
import ./scenario { ByteCount, Length, Millis, Viewer }

pub data Download {
  segment: Size,
  encoding: Size,
  bytes: ByteCount,
  requested_ms: Millis,
  job: Job,
  delays: Delays = Delays {},
  converting_ms: Size = 0,  // How much of those delays was spent waiting for a conversion.
  was_shown: Bool = false,  // Whether any part of it was.

  // How much sooner it could have been requested, only to wait that much longer for its conversion.
  head_start_ms: Size = 0,
}

pub fn Download.new(
  film: Film,
  segment: Size,
  encoding: Size,
  is_at_home: Bool,
  now: Millis,
  head_start_ms: Size,
) -> Download {
  // All of the segment has to be read, and all of it sent unless the viewer is at home.
  spec whole = parts_per_byte * film.encodings[encoding].segment_bytes[segment]
  claim result.job.stages.size == if is_at_home { 1 } else { 2 }
  claim every stage in result.job.stages { stage.amount == whole and stage.done == 0 }

  bytes = film.encodings[encoding].segment_bytes[segment]
  var job = Job { stages: [transfer(:disk, bytes)] }
  if not is_at_home { job.stages.push(transfer(:upload, bytes)) }
  Download { segment, encoding, bytes, requested_ms: now, job, head_start_ms }
}

// Says that the viewer can play it, and that its job is to read the whole segment, and to send all
// of it unless they're at home.
pub spec fn Download.suits(self, viewer: Viewer, film: Film) -> Bool {
  encoding = film.encodings.get(@encoding) else return false
  stages = @job.stages
  can_play(viewer.device, encoding)
    and encoding.segment_bytes.get(@segment) == @bytes
    and stages.size == (if viewer.is_at_home { 1 } else { 2 })
    and stages[0].is_transfer(:disk, @bytes)
    and (viewer.is_at_home or stages[1].is_transfer(:upload, @bytes))
}

// Says that it has only waited for a conversion, or had time hidden, if its segment needs one.
pub spec fn Download.hides_fairly(self, film: Film) -> Bool {
  is_converted = film.is_converted(@encoding, @segment)
  (is_converted or @converting_ms == 0) and @delays.hide_fairly(is_converted)
}

// Says that neither its reading nor its sending has been hidden for longer than `ms`, or will be.
pub spec fn Download.hides_at_most(self, ms: Int) -> Bool {
  @head_start_ms <= ms
    and @delays.disk.hidden_ms <= @head_start_ms
    and @delays.upload.hidden_ms <= @head_start_ms
}

// Returns when it arrived or was abandoned, or else the present time.
pub spec fn Download.ended_ms(self) -> Int {
  @requested_ms + @delays.disk.ms + @delays.conversion.ms + @delays.upload.ms
}

pub fn Download.has_arrived(self) -> Bool { @job.is_done() }

// What the server is doing for a download. If it's converting the segment, the share is the
// conversion's, and the download's own job has to wait.
pub data Service { share: Share, is_converting: Bool }

// Returns how much of a resource goes to the download's own job.
pub spec fn own_rate(service: Service?, resource: Resource) -> Int {
  if service is some(given) and not given.is_converting { given.share.rate_of(resource) } else { 0 }
}

// Returns how much of the next `ms` a faster resource wouldn't save. If a conversion was late
// despite its head start, then getting the segment before it sooner would only have used that head
// start up.
pub fn Download.hidden_ms(self, service: Service, ms: Length) -> Size {
  if service.is_converting or @converting_ms == 0 { return 0 }
  min(ms, @head_start_ms - @delays.at(service.share.resource).hidden_ms)
}

// Takes back the time that has been hidden so far, and hides no more.
pub fn Download.hide_nothing(edit self) {
  @head_start_ms = 0
  @delays.disk.hidden_ms = 0
  @delays.upload.hidden_ms = 0
}

pub fn Download.advance(edit self, service: Service, ms: Length) {
  proved require service.is_converting or @job.can_use(service.share)
  claim every resource: Resource {
    @job.used(resource) <= (old @job).used(resource) + own_rate(service, resource) * ms
  }

  claim every limit_ms: Int {
    if (old self).hides_at_most(limit_ms) { @hides_at_most(limit_ms) }
  }

  claim @ended_ms() == (old self).ended_ms() + ms
  claim service.is_converting or @converting_ms == old @converting_ms
  claim every resource: Resource {
    @delays.at(resource).hidden_ms
      == (old @delays).at(resource).hidden_ms
        + if resource == service.share.resource { (old self).hidden_ms(service, ms) } else { 0 }
  }

  claim @job.is_same_work_as(old @job) and (not service.is_converting or @job == old @job)
  claim self == Download { ..old self, job: @job, delays: @delays, converting_ms: @converting_ms }

  @delays.add(service.share, ms, @hidden_ms(service, ms))
  if service.is_converting { @converting_ms += ms } else { @job.advance(service.share, ms) }
}
