// Checks the rules in NOTES.md from the outside, by reading only a scenario and its report.

import /fourscreens { run }
import /src/jobs { Resource }
import /src/report { Request, Showing }
import /src/scenario { Format, Scenario, Title }
import ./nights { random_night, restless_night }
import ./reading { is_capped, playable_by, steps, title_of }

fn Title.format(self, name: Str) -> Format {
  @formats.first_where(format => format.name == name) else panic("no such format")
}

// Says that the segment wasn't on the disk when the night began.
fn Format.lacks(self, segment: Int) -> Bool {
  @recipe is some(recipe) and segment >= recipe.ready_segments
}

fn Request.is_for(self, showing: Showing) -> Bool {
  @segment == showing.segment and @format == showing.format
}

test "a player shows only segments that have fully arrived" (seed: u64) {
  scenario = random_night(seed)
  for i, seen in run(scenario).viewers {
    segment_ms = title_of(scenario, scenario.viewers[i]).segment_ms
    for showing in seen.showings {
      expect showing.position_ms / segment_ms == showing.segment
      expect (showing.position_ms + showing.duration_ms - 1) / segment_ms == showing.segment
      expect seen.requests.any(request => {
        request.is_for(showing)
          and request.has_arrived
          and request.at_ms + request.duration_ms <= showing.at_ms
      })
    }
  }
}

test "a player goes on from where it was, or from the latest seek" (seed: u64) {
  scenario = random_night(seed)
  for i, seen in run(scenario).viewers {
    var position_ms = 0, since_ms = 0
    for showing in seen.showings {
      for action in scenario.viewers[i].actions.sorted_by(each => each.at_ms) {
        if action.press is :seek(to_ms) and since_ms <= action.at_ms <= showing.at_ms {
          position_ms = to_ms
        }
      }

      expect showing.position_ms == position_ms and showing.at_ms >= since_ms
      position_ms += showing.duration_ms
      since_ms = showing.at_ms + showing.duration_ms
    }
  }
}

test "a player never requests a format that it can't play" (seed: u64) {
  scenario = random_night(seed)
  for i, seen in run(scenario).viewers {
    viewer = scenario.viewers[i]
    for request in seen.requests {
      format = title_of(scenario, viewer).format(request.format)
      expect viewer.device.codecs.has(format.codec) and format.height <= viewer.device.max_height
    }
  }
}

test "a viewer who's away gets nothing taller than the cap, unless it leaves them nothing" (
  seed: u64,
) {
  scenario = random_night(seed)
  cap = scenario.server.max_away_height
  for i, seen in run(scenario).viewers {
    viewer = scenario.viewers[i]
    if not is_capped(scenario, viewer) { continue }
    for request in seen.requests {
      height = title_of(scenario, viewer).format(request.format).height
      if height <= cap { continue }
      expect playable_by(scenario, viewer).all(format => format.height >= height)
      expect request.format == seen.requests[0].format
    }
  }
}

test "a cap is like lowering the device of each viewer who's away, wherever that isn't refused" (
  seed: u64,
) {
  scenario = random_night(seed)
  var by_hand = copy scenario
  by_hand.server.max_away_height = 0
  for edit viewer in by_hand.viewers {
    if not is_capped(scenario, viewer) { continue }
    viewer.device.max_height = min(viewer.device.max_height, scenario.server.max_away_height)
  }

  report = run(scenario)
  expect report == (run(by_hand) catch _ { return })
}

test "a segment is converted once, before anyone gets it" (seed: u64) {
  scenario = random_night(seed)
  report = run(scenario)
  for i, seen in report.viewers {
    title = title_of(scenario, scenario.viewers[i])
    for request in seen.requests {
      conversions = report.conversions.filter(each => {
        each.title == title.name
          and each.format == request.format
          and each.segment == request.segment
      })

      expect conversions.size
        == if title.format(request.format).lacks(request.segment) { 1 } else { 0 }
      if request.has_arrived and conversions.first() is some(conversion) {
        expect conversion.finished_ms is some(ms) and ms < request.at_ms + request.duration_ms
      }
    }
  }
}

test "a ready segment is never converted, even ahead of a download" (seed: u64) {
  scenario = random_night(seed)
  for conversion in run(scenario).conversions {
    title = scenario.titles.filter(each => each.name == conversion.title)[0]
    expect title.format(conversion.format).lacks(conversion.segment)
  }
}

test "the server never does more than it had time for" (seed: u64, until_ms: u8) {
  scenario = Scenario { ..random_night(seed), until_ms: 1 + Int(until_ms) }
  report = run(scenario)
  work = report.work.total
  expect work.disk_bytes * 1000 <= scenario.server.disk_bytes_per_second * report.ended_ms
  expect work.upload_bytes * 1000 <= scenario.server.upload_bytes_per_second * report.ended_ms
  expect work.conversion_work <= scenario.server.conversion_power * report.ended_ms
}

test "a viewer who only presses play sees it all, and is always watching or in a pause" (
  seed: u64,
) {
  var scenario = Scenario { ..random_night(seed), until_ms: 1_000_000 }
  for edit viewer in scenario.viewers { viewer.actions.truncate(1) }

  for i, seen in run(scenario).viewers {
    viewer = scenario.viewers[i]
    spans = seen.showings.map(each => (each.at_ms, each.duration_ms))
      + seen.pauses.map(each => (each.at_ms, each.duration_ms))

    var now: Int = viewer.actions[0].at_ms
    for (at_ms, duration_ms) in spans.sorted() {
      expect at_ms == now and duration_ms > 0
      now += duration_ms
    }

    title = title_of(scenario, viewer)
    expect seen.showings.sum(each => each.duration_ms)
      == title.segment_ms * title.formats[0].segment_bytes.size
    expect seen.outcome == :finished and seen.work.wasted.disk_bytes == 0
  }
}

test "a conversion is wasted exactly when nobody saw its segment" (seed: u64) {
  scenario = random_night(seed)
  report = run(scenario)
  for conversion in report.conversions {
    var was_seen = false
    for i, seen in report.viewers {
      if scenario.viewers[i].title != conversion.title { continue }
      if seen.showings.any(
        each => each.format == conversion.format and each.segment == conversion.segment
      ) {
        was_seen = true
      }
    }

    expect conversion.was_shown == was_seen
  }
}

test "a viewer who waited for no conversion has each pause blamed on its longest delay" (
  seed: u64,
) {
  scenario = random_night(seed)
  report = run(scenario)
  for i, seen in report.viewers {
    has_waited = seen.requests.any(request => report.conversions.any(each => {
      each.title == scenario.viewers[i].title
        and each.format == request.format
        and each.segment == request.segment
        and not (each.finished_ms is some(ms) and ms <= request.at_ms)
    }))

    if has_waited { continue }
    for pause in seen.pauses {
      delays = Resource.all.map(resource => pause.delays.at(resource))
      expect delays.all(
        delay => delay.hidden_ms == 0 and delay.ms <= pause.delays.at(pause.bottleneck).ms
      )
    }
  }
}

test "each download hides at most a segment's length, and the first after a press nothing" (
  seed: u64,
) {
  scenario = each(random_night(seed), restless_night(seed))
  for i, seen in run(scenario).viewers {
    segment_ms = title_of(scenario, scenario.viewers[i]).segment_ms
    for pause in seen.pauses {
      excused = seen.requests.count(request => {
        request.at_ms < pause.at_ms + pause.duration_ms
          and pause.at_ms < request.at_ms + request.duration_ms
          and (pause.reason is :stall or request.segment != pause.position_ms / segment_ms)
      })

      expect Resource.all.all(each => pause.delays.at(each).hidden_ms <= excused * segment_ms)
    }
  }
}

test "after a step down, there's no step up until settle_ms have passed" (seed: u64) {
  scenario = random_night(seed)
  for i, seen in run(scenario).viewers {
    viewer = scenario.viewers[i]
    (downs, ups) = steps(seen, title_of(scenario, viewer))
    for down_ms in downs {
      expect not ups.any(up_ms => down_ms <= up_ms < down_ms + viewer.device.settle_ms)
    }
  }
}
