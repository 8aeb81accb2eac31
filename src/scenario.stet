// What a caller supplies: a server, its titles, and the people who watch them.

import json { Json }

// These limits keep every total in a report within 64 bits, since no total exceeds a speed times a
// time.
pub const max_ms = 1_000_000_000  // About 11 days.
pub const max_bytes = 1_000_000_000_000
pub const max_power = 1_000_000_000

pub type Millis = Int where 0 <= it <= max_ms
pub type Length = Int where 1 <= it <= max_ms
pub type ByteCount = Int where 1 <= it <= max_bytes
pub type Power = Int where 1 <= it <= max_power
pub type Height = Int where it >= 1
pub type Count = Int where it >= 0

pub data Scenario {
  server: Server,
  titles: List<Title> = [],
  viewers: List<Viewer> = [],
  until_ms: Length = max_ms,  // The run ends here, or sooner if nothing more can happen.
}

pub Scenario is Json

pub data Server {
  disk_bytes_per_second: ByteCount,
  upload_bytes_per_second: ByteCount,
  conversion_power: Power,  // In any unit, as long as each recipe's cost uses the same one.

  // How many segments past a download it converts, in the same format, while that's being sent.
  convert_ahead: Size = 0,

  // The tallest picture for viewers who aren't at home. With 0, there's no cap.
  max_away_height: Count = 0,
}

pub fn Server.cap_for(self, viewer: Viewer) -> Height? {
  if viewer.is_at_home or @max_away_height == 0 { none } else { @max_away_height }
}

pub data Title { name: Text, segment_ms: Length, formats: List<Format> = [] }

pub data Format {
  name: Text,
  codec: Text,
  height: Height,
  segment_bytes: List<ByteCount> = [],
  recipe: Recipe? = none,  // A format that has none is already stored on the disk.
}

pub data Recipe {
  from: Text,   // The name of a stored format of the same title.
  cost: Power,  // The power that converts a second of video in a second.

  // How many of the format's first segments were converted before the night.
  ready_segments: Count = 0,
}

pub data Viewer {
  name: Text,
  title: Text,
  device: Device,
  is_at_home: Bool = false,  // A screen in the server's own house doesn't use the upload.
  actions: List<Action> = [],
}

pub data Device {
  codecs: List<Text> = [],
  max_height: Height,
  buffer_ms: Length = 30_000,  // It downloads while it holds less video than this.
  start_ms: Length = 4_000,    // A pause lasts until it holds this much, or the rest of the title.
  settle_ms: Length = 60_000,  // After a step down in quality, it waits this long to step up.
}

pub data Action { at_ms: Millis, press: Button }

// `hold` is the pause button. It keeps downloading, while `stop` also empties the buffer.
pub type Button = play | hold | seek(Millis) | stop
