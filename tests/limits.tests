import random { Rng }

import /fourscreens { advise, run }
import /src/samples { converted, night, stored, tv, viewer }
import /src/scenario { Device, Format, Scenario, Server, Title, Viewer }
import ./nights { random_night }

const most = 1_000_000_000_000
const billion = 1_000_000_000

test "every number can be at either end of its range" {
  bytes = each(1, most)
  segment_ms = each(1, billion / 4)
  server = Server {
    disk_bytes_per_second: each(1, most),
    upload_bytes_per_second: each(1, most),
    conversion_power: each(1, billion),
    convert_ahead: each(0, 1 << 56),
  }

  formats: List<Format> = [
    stored("hd", 1080, bytes),
    converted(stored("sd", 1, 1), "hd", each(1, billion)),
  ]
  device = Device { ..tv(), buffer_ms: each(1, billion), settle_ms: each(1, billion) }
  viewers = List.filled_by(3, i => Viewer { ..viewer("viewer {i}"), device })
  report = run(Scenario { server, titles: [Title { name: "film", segment_ms, formats }], viewers })
  expect report.ended_ms == billion or report.viewers.all(each => each.outcome is :finished)
}

test "a server that's too slow to deliver anything leaves one long pause" {
  ann = run(night([stored("hd", 1080, most)], [viewer("ann")])).viewers[0]
  expect ann.outcome == :watching and ann.showings == []
  expect ann.pauses.map(pause => (pause.duration_ms, pause.bottleneck)) == [(billion, :disk)]
}

// Returns a number from 1 to `limit`, which is as likely to be short as long.
fn any_size(edit rng: Rng, limit: Int) -> Int { 1 + rng.below(min(1 << rng.below(42), limit)) }

test "a busy night with numbers of any size doesn't overflow" (seed: u64) {
  var rng = random.new(seed)
  var scenario = Scenario { ..random_night(seed), until_ms: billion }
  scenario.server.disk_bytes_per_second = any_size(edit rng, most)
  scenario.server.upload_bytes_per_second = any_size(edit rng, most)
  scenario.server.conversion_power = any_size(edit rng, billion)

  // Every time is stretched alike, so that seeks stay within their titles.
  stretch = any_size(edit rng, billion / 1000)
  for edit title in scenario.titles {
    title.segment_ms *= stretch
    for edit format in title.formats {
      for edit bytes in format.segment_bytes { bytes = any_size(edit rng, most) }
      if edit format.recipe is some(recipe) { recipe.cost = any_size(edit rng, billion) }
    }
  }

  for edit each in scenario.viewers {
    each.device.buffer_ms *= stretch
    each.device.start_ms *= stretch
    each.device.settle_ms *= stretch
    for edit action in each.actions {
      action.at_ms *= stretch
      if action.press is :seek(to_ms) { action.press = :seek(to_ms * stretch) }
    }
  }

  expect run(scenario) succeeds
  expect advise(scenario) succeeds
}
