// The times that a viewer was kept waiting, and what kept them.

import ./hidden
import ./jobs { Resource, Share }
import ./scenario { Length, Millis }

// A player waits for its first video, for video after a seek, or because its buffer ran dry.
pub type Reason = start | seek | stall

// The time spent at one resource, and the most jobs that shared it meanwhile.
pub data Delay {
  ms: Size = 0,
  most_jobs: Size = 0,

  // How much of `ms` a faster resource wouldn't have saved, because the player would only have
  // waited that much longer for a conversion. hidden.stet has the rule.
  hidden_ms: Size = 0,
} where hidden_ms <= ms

fn Delay.blamed_ms(self) -> Int { @ms - @hidden_ms }

pub data Delays { disk: Delay = Delay {}, conversion: Delay = Delay {}, upload: Delay = Delay {} }

pub fn Delays.at(self, resource: Resource) -> edit Delay {
  match resource {
    :disk => @disk
    :conversion => @conversion
    :upload => @upload
  }
}

pub fn Delays.add(edit self, share: Share, ms: Length, hidden_ms: Size = 0) {
  edit delay = @at(share.resource)
  delay.ms += ms
  delay.hidden_ms += hidden_ms
  delay.most_jobs = max(delay.most_jobs, share.jobs)
}

pub fn Delays.total_ms(self) -> Int { @disk.ms + @conversion.ms + @upload.ms }

pub fn Delays.bottleneck(self) -> Resource {
  claim every other: Resource { @at(other).blamed_ms() <= @at(result).blamed_ms() }

  if @disk.blamed_ms() >= max(@conversion.blamed_ms(), @upload.blamed_ms()) { return :disk }
  if @conversion.blamed_ms() >= @upload.blamed_ms() { :conversion } else { :upload }
}

pub data Pause {
  at_ms: Millis,
  duration_ms: Size = 0,
  position_ms: Size,
  reason: Reason,

  // These count from when the late segment was requested, and not from when the picture froze. A
  // segment that was slow to convert may be almost sent by then, and the upload isn't to blame.
  delays: Delays,
}

// Says that every moment of it is put down to some resource.
pub spec fn Pause.is_explained(self) -> Bool {
  0 < @duration_ms <= @delays.disk.ms + @delays.conversion.ms + @delays.upload.ms
}

pub spec fn is_paused_at(pauses: [Pause], at_ms: Int) -> Bool {
  any pause in pauses { pause.at_ms <= at_ms < pause.at_ms + pause.duration_ms }
}

// Records that the viewer waited `ms` for a download that had `share`. `start` is the pause that
// begins now, unless the last one is still going on.
pub fn record_wait(
  edit pauses: List<Pause>,
  take start: Pause,
  share: Share,
  ms: Length,
  hidden_ms: Size,
) {
  proved require start.duration_ms == 0 and every pause in pauses { pause.is_explained() }
  claim every pause in pauses { pause.is_explained() }
  claim every at_ms: Int {
    is_paused_at(pauses, at_ms)
      == (is_paused_at(old pauses, at_ms) or start.at_ms <= at_ms < start.at_ms + ms)
  }

  claim every is_converted: Bool {
    if (every pause in old pauses {
      hidden.is_only_behind_a_conversion(pause.delays, is_converted)
    })
        and hidden.is_only_behind_a_conversion(start.delays, is_converted)
        and (hidden_ms == 0 or (is_converted and share.resource is not :conversion)) {
      every pause in pauses {
        hidden.is_only_behind_a_conversion(pause.delays, is_converted)
      }
    }
  }

  if not (pauses.last() is some(last) and last.runs_into(start)) { pauses.push(start) }

  edit pause = pauses[pauses.size - 1]
  pause.duration_ms += ms
  pause.delays.add(share, ms, hidden_ms)
}

fn Pause.runs_into(self, next: Pause) -> Bool {
  next.at_ms == @at_ms + @duration_ms
    and next.position_ms == @position_ms
    and next.reason == @reason
}
