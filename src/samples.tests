// Small titles and viewers, whose numbers are easy to follow by hand.

import ./scenario {
  Action, Button, ByteCount, Count, Device, Format, Height, Millis, Power, Recipe, Scenario, Server,
  Title, Viewer,
}

pub fn stored(name: Str, height: Height, bytes: ByteCount, count: Size = 4) -> Format {
  Format { name, codec: "h264", height, segment_bytes: List.filled(count, bytes) }
}

pub fn converted(format: Format, from: Str, cost: Power, ready_segments: Count = 0) -> Format {
  Format { ..format, recipe: Recipe { from, cost, ready_segments } }
}

// An original that's too tall for `tv`, and a conversion of it that isn't. So every segment that's
// watched has to be converted.
pub fn needing_conversion(
  original_bytes: ByteCount,
  bytes: ByteCount,
  cost: Power,
  count: Size = 4,
  ready_segments: Count = 0,
) -> List<Format> {
  [
    stored("4k", 2160, original_bytes, count),
    converted(stored("hd", 1080, bytes, count), "4k", cost, ready_segments),
  ]
}

// Each segment lasts a second.
pub fn film(take formats: List<Format>) -> Title {
  Title { name: "film", segment_ms: 1000, formats }
}

// It starts as soon as it has one segment.
pub fn tv() -> Device { Device { codecs: ["h264"], max_height: 1080, start_ms: 1 } }

pub fn viewer(name: Str, take actions: List<Action> = [at(0, :play)]) -> Viewer {
  Viewer { name, title: "film", device: tv(), actions }
}

// A segment of 1,000 bytes takes 10 ms to read and 100 ms to send.
pub const server = Server {
  disk_bytes_per_second: 100_000,
  upload_bytes_per_second: 10_000,
  conversion_power: 100,
}

// It reads or writes a segment of up to 1,000,000 bytes in 1 ms.
pub const fast_disk = Server { ..server, disk_bytes_per_second: 1_000_000_000 }

pub fn night(take formats: List<Format>, take viewers: List<Viewer>) -> Scenario {
  Scenario { server, titles: [film(formats)], viewers }
}

pub fn at(at_ms: Millis, press: Button) -> Action { Action { at_ms, press } }

// Ann can't play the original. A segment of sd takes 1,550 ms to convert, and 110 to read and send.
pub fn otters(ready_segments: Count = 0, cost: Power = 150) -> Scenario {
  formats: List<Format> = [
    stored("4k", 2160, 400_000),
    converted(stored("sd", 480, 100_000), "4k", cost, ready_segments),
  ]

  Scenario {
    server: Server {
      disk_bytes_per_second: 10_000_000,
      upload_bytes_per_second: 1_000_000,
      conversion_power: 100,
    },
    titles: [Title { ..film(formats), name: "Otters" }],
    viewers: [
      Viewer { ..viewer("Ann"), title: "Otters", device: Device { ..tv(), start_ms: 1000 } },
    ],
  }
}

// Adds a format that she can play, whose segments take 3,070 ms to convert.
pub fn otters_with_hd(ready_segments: Count) -> Scenario {
  var scenario = otters()
  scenario.titles[0].formats.push(converted(stored("hd", 1080, 300_000), "4k", 300, ready_segments))
  scenario
}

// A second of video takes 1,500 ms to convert, 900 to send, and 1 each time that it's read or
// written.
pub fn slow_night(
  take viewers: List<Viewer>,
  convert_ahead: Size = 0,
  count: Size = 4,
) -> Scenario {
  Scenario {
    ..night(needing_conversion(9000, 9000, cost: 150, count: count), viewers),
    server: Server { ..fast_disk, convert_ahead },
  }
}
