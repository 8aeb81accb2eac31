// Small titles and viewers, whose numbers are easy to follow by hand.

import ./scenario { Action, ByteCount, Device, Format, Height, Power, Recipe, Title, Viewer }

pub fn stored(name: Str, height: Height, bytes: ByteCount, count: Size = 4) -> Format {
  Format { name, codec: "h264", height, segment_bytes: List.filled(count, bytes) }
}

pub fn converted(format: Format, from: Str, cost: Power) -> Format {
  Format { ..format, recipe: Recipe { from, cost } }
}

// Each segment lasts a second.
pub fn film(take formats: List<Format>) -> Title {
  Title { name: "film", segment_ms: 1000, formats }
}

// It starts as soon as it has one segment.
pub fn tv() -> Device { Device { codecs: ["h264"], max_height: 1080, start_ms: 1 } }

pub fn viewer(
  name: Str,
  take actions: List<Action> = [Action { at_ms: 0, press: :play }],
) -> Viewer {
  Viewer { name, title: "film", device: tv(), actions }
}
