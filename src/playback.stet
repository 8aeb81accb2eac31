// A player's buffer, and the record of what it has shown. Only this module can add to that record.

import ./downloads { Download }
import ./scenario { Length, Millis }

// An unbroken stretch of one segment on the screen.
pub data Showing {
  at_ms: Millis,  // When it began.
  from_ms: Size,  // The part of the title that it covers.
  to_ms: Size,
  download: Size,  // An index into `arrived`.
  follows_seek: Bool,
}

pub type Playback {
  pub readonly segment_ms: Length,
  pub readonly position_ms: Size = 0,
  pub readonly showings: List<Showing> = [],

  // Every download that has ever arrived. The buffer is those from `front` on, and it starts with
  // the segment that the position is in.
  pub readonly arrived: List<Download> = [],
  front: Size = 0,
  pub readonly has_sought: Bool = false,  // Whether there was a seek since the last showing.
}
  claim @front <= @arrived.size
  claim every i in @front..@arrived.size {
    @arrived[i].segment == @position_ms / @segment_ms + i - @front
  }

  // Everything that's shown lies within a segment that has fully arrived.
  claim every download in @arrived {
    every stage in download.job.stages { stage.done == stage.amount }
  }
  claim every showing in @showings {
    showing.download < @arrived.size
      and @arrived[showing.download].segment * @segment_ms <= showing.from_ms
      and showing.from_ms < showing.to_ms
      and showing.to_ms <= (@arrived[showing.download].segment + 1) * @segment_ms
  }

  // A download is marked as shown exactly when some of it was.
  claim every i, download in @arrived {
    download.was_shown == any showing in @showings { showing.download == i }
  }

  // Each showing starts where the one before it ended, unless there was a seek between them.
  claim every i in 0..@showings.size {
    @showings[i].follows_seek or @showings[i].from_ms == end_ms(@showings[..i])
  }
  claim @has_sought or @position_ms == end_ms(@showings)
  claim every method except [seek] {
    if not old @has_sought {
      not @has_sought
        and @showings.count(each => each.follows_seek)
          == (old @showings).count(each => each.follows_seek)
    }
  }

pub spec fn end_ms(showings: [Showing]) -> Int {
  if showings.size == 0 { 0 } else { showings[showings.size - 1].to_ms }
}

pub fn Playback.new(segment_ms: Length) -> Playback { Playback { segment_ms } }

fn Playback.segment(self) -> Int { @position_ms / @segment_ms }

// Returns the first segment that the buffer lacks.
pub fn Playback.next_segment(self) -> Int { @segment() + @arrived.size - @front }

pub fn Playback.is_empty(self) -> Bool { @front == @arrived.size }

pub fn Playback.buffered_ms(self) -> Int {
  if @is_empty() { 0 } else { @next_segment() * @segment_ms - @position_ms }
}

pub fn Playback.ms_left_in_segment(self) -> Int { (@segment() + 1) * @segment_ms - @position_ms }

pub fn Playback.add(edit self, take download: Download) {
  proved require download.has_arrived(), download.segment == @next_segment(), not download.was_shown

  @arrived.push(download)
}

// Shows the next `ms` of the segment at the front of the buffer.
pub fn Playback.show(edit self, now: Millis, ms: Length) {
  require not @is_empty(), ms <= @ms_left_in_segment()

  ends_segment = ms == @ms_left_in_segment()
  showing = Showing {
    at_ms: now,
    from_ms: @position_ms,
    to_ms: @position_ms + ms,
    download: @front,
    follows_seek: @has_sought,
  }

  if edit @showings.last() is some(last) and last.runs_into(showing) {
    last.to_ms = showing.to_ms
  } else {
    @showings.push(showing)
  }

  @arrived[@front].was_shown = true
  if ends_segment { @front += 1 }
  @position_ms += ms
  @has_sought = false
}

// Moves the position. If it lands in the buffer, the segments from there on are kept.
pub fn Playback.seek(edit self, to_ms: Millis) {
  skipped = to_ms / @segment_ms - @segment()
  @front = if 0 <= skipped < @arrived.size - @front { @front + skipped } else { @arrived.size }
  @position_ms = to_ms
  @has_sought = true
}

pub fn Playback.empty_buffer(edit self) { @front = @arrived.size }

pub fn Showing.duration_ms(self) -> Int { @to_ms - @from_ms }

fn Showing.runs_into(self, next: Showing) -> Bool {
  not next.follows_seek and next.download == @download and next.at_ms == @at_ms + @duration_ms()
}
