// Makes up small, busy scenarios, in which viewers often want the same segment at the same time.

import random { Rng }

import /src/scenario {
  Action, Button, ByteCount, Device, Format, Recipe, Scenario, Server, Title, Viewer,
}

pub fn random_night(seed: u64) -> Scenario {
  var rng = random.new(seed)
  var server = Server {
    disk_bytes_per_second: 1000 + rng.below(20_000),
    upload_bytes_per_second: 500 + rng.below(6000),
    conversion_power: 1 + rng.below(12),
    convert_ahead: rng.below(3),
  }

  var titles = List.filled_by(1 + rng.below(2), i => random_title(edit rng, "title {i}"))
  viewers = List.filled_by(1 + rng.below(4), i => {
    random_viewer(edit rng, "viewer {i}", titles[rng.below(titles.size)])
  })

  until_ms = if rng.below(4) == 0 { 1 + rng.below(150) } else { 2000 }
  if rng.below(2) == 0 {
    for edit title in titles { make_some_ready(edit rng, edit title) }
  }

  // Heights go up to 3, so a cap may allow all of a viewer's formats, some of them or none.
  if rng.below(2) == 0 { server.max_away_height = 1 + rng.below(3) }

  Scenario { server, titles, viewers, until_ms }
}

fn make_some_ready(edit rng: Rng, edit title: Title) {
  for edit format in title.formats {
    count = format.segment_bytes.size
    if edit format.recipe is some(recipe) { recipe.ready_segments = rng.below(count + 1) }
  }
}

fn random_title(edit rng: Rng, name: Str) -> Title {
  count = 1 + rng.below([10, 30][rng.below(2)])
  var formats = List<Format>()
  for i in 0..2 + rng.below(3) {
    sources = formats.filter(format => format.recipe is none)
    formats.push(Format {
      name: "format {i}",
      codec: ["h264", "hevc"][rng.below(2)],
      height: 1 + rng.below(3),
      segment_bytes: random_sizes(edit rng, count),
      recipe: if rng.below(4) > 0 and rng.choice(sources) is some(source) {
        Recipe { from: source.name, cost: 1 + rng.below(4) }
      } else {
        none
      },
    })
  }

  rng.shuffle(edit formats)
  Title { name, segment_ms: 1 + rng.below(15), formats }
}

fn random_sizes(edit rng: Rng, count: Size) -> List<ByteCount> {
  most = 1 + rng.below(30)
  List.filled_by(count, _ => 1 + rng.below(most))
}

fn random_viewer(edit rng: Rng, name: Str, title: Title) -> Viewer {
  playable = title.formats[rng.below(title.formats.size)]
  start_ms = 1 + rng.below(20)
  device = Device {
    codecs: if rng.below(2) == 0 { ["h264", "hevc"] } else { [playable.codec] },
    max_height: playable.height + rng.below(2),
    buffer_ms: start_ms + rng.below(40),
    start_ms,
    settle_ms: 1 + rng.below([10, 100][rng.below(2)]),
  }

  // With a wide step, viewers often press buttons in the same millisecond.
  step_ms = [1, 5, 25][rng.below(3)]
  var actions: List<Action> = [Action { at_ms: 5 * rng.below(4), press: :play }]
  for _ in 0..rng.below([8, 24][rng.below(2)]) {
    press: Button = match rng.below(8) {
      0 => :stop
      1 => :hold
      2..=4 => :play
      else => :seek(rng.below(playable.segment_bytes.size * title.segment_ms + 1))
    }

    actions.push(Action { at_ms: step_ms * rng.below(150 / step_ms), press })
  }

  Viewer { name, title: title.name, device, is_at_home: rng.below(3) == 0, actions }
}

// Everyone needs the same few conversions, and keeps stopping and seeking. So a conversion often
// rests and resumes, and a seek often lands in the segment that's on its way.
pub fn restless_night(seed: u64) -> Scenario {
  var rng = random.new(seed)
  server = Server {
    disk_bytes_per_second: 10_000 + rng.below(30_000),
    upload_bytes_per_second: 500 + rng.below(3000),
    conversion_power: 1 + rng.below(3),
    convert_ahead: rng.below(3),
  }

  count = 4 + rng.below(8)
  stored = Format {
    name: "4k",
    codec: "hevc",
    height: 2,
    segment_bytes: random_sizes(edit rng, count),
  }

  converted = Format {
    name: "hd",
    codec: "h264",
    height: 1,
    segment_bytes: List.filled(count, 10 + rng.below(20)),
    recipe: Recipe { from: "4k", cost: 1 + rng.below(3) },
  }

  title = Title { name: "title", segment_ms: 10 + rng.below(10), formats: [stored, converted] }
  viewers = List.filled_by(2 + rng.below(3), i => restless_viewer(edit rng, "viewer {i}", title))
  Scenario { server, titles: [title], viewers, until_ms: 2000 }
}

fn restless_viewer(edit rng: Rng, name: Str, title: Title) -> Viewer {
  var actions = List<Action>(), at_ms = rng.below(20)
  for _ in 0..8 {
    to_ms = rng.below(title.formats[0].segment_bytes.size * title.segment_ms)
    actions.push(Action { at_ms, press: :seek(to_ms) })
    actions.push(Action { at_ms, press: :play })

    // A short visit leaves a conversion resting, and a long one reaches the next segment.
    at_ms += rng.below([5, 150][rng.below(2)])
    press = [Button.stop, Button.stop, Button.hold, Button.play][rng.below(4)]
    actions.push(Action { at_ms, press })
    at_ms += rng.below(10)
  }

  device = Device { codecs: ["h264"], max_height: 1, start_ms: 1 + rng.below(30) }
  Viewer { name, title: title.name, device, is_at_home: rng.below(4) == 0, actions }
}
