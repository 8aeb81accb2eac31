// Checks the rules in NOTES.md from the outside, by reading only a scenario and its report.

import /fourscreens { run }
import /src/jobs { Resource }
import /src/report { Outcome, Report, Request, Showing, ViewerReport }
import /src/scenario { Format, Scenario, Title, Viewer }
import ./nights { random_night, restless_night }

fn Scenario.title_of(self, viewer: Viewer) -> Title {
  @titles.first_where(title => title.name == viewer.title) else panic("no such title")
}

fn Title.format(self, name: Str) -> Format {
  @formats.first_where(format => format.name == name) else panic("no such format")
}

// Says that the segment wasn't on the disk when the night began.
fn Format.lacks(self, segment: Int) -> Bool {
  @recipe is some(recipe) and segment >= recipe.ready_segments
}

fn Request.is_for(self, showing: Showing) -> Bool {
  @segment == showing.segment and @format == showing.format
}

test "a player shows only segments that have fully arrived" (seed: u64) {
  scenario = random_night(seed)
  for i, seen in run(scenario).viewers {
    segment_ms = scenario.title_of(scenario.viewers[i]).segment_ms
    for showing in seen.showings {
      expect showing.position_ms / segment_ms == showing.segment
      expect (showing.position_ms + showing.duration_ms - 1) / segment_ms == showing.segment
      expect seen.requests.any(request => {
        request.is_for(showing)
          and request.has_arrived
          and request.at_ms + request.duration_ms <= showing.at_ms
      })
    }
  }
}

test "a player goes on from where it was, or from the latest seek" (seed: u64) {
  scenario = random_night(seed)
  for i, seen in run(scenario).viewers {
    var position_ms = 0, since_ms = 0
    for showing in seen.showings {
      for action in scenario.viewers[i].actions.sorted_by(each => each.at_ms) {
        if action.press is :seek(to_ms) and since_ms <= action.at_ms <= showing.at_ms {
          position_ms = to_ms
        }
      }

      expect showing.position_ms == position_ms and showing.at_ms >= since_ms
      position_ms += showing.duration_ms
      since_ms = showing.at_ms + showing.duration_ms
    }
  }
}

test "a player never requests a format that it can't play" (seed: u64) {
  scenario = random_night(seed)
  for i, seen in run(scenario).viewers {
    viewer = scenario.viewers[i]
    for request in seen.requests {
      format = scenario.title_of(viewer).format(request.format)
      expect viewer.device.codecs.has(format.codec) and format.height <= viewer.device.max_height
    }
  }
}

fn Scenario.playable_by(self, viewer: Viewer) -> List<Format> {
  @title_of(viewer).formats.filter(
    format => viewer.device.codecs.has(format.codec) and format.height <= viewer.device.max_height
  )
}

fn Scenario.is_capped(self, viewer: Viewer) -> Bool {
  @server.max_away_height > 0 and not viewer.is_at_home
}

test "a viewer who's away gets nothing taller than the cap, unless it leaves them nothing" (
  seed: u64,
) {
  scenario = random_night(seed)
  cap = scenario.server.max_away_height
  for i, seen in run(scenario).viewers {
    viewer = scenario.viewers[i]
    if not scenario.is_capped(viewer) { continue }
    for request in seen.requests {
      height = scenario.title_of(viewer).format(request.format).height
      if height <= cap { continue }
      expect scenario.playable_by(viewer).all(format => format.height >= height)
      expect request.format == seen.requests[0].format
    }
  }
}

test "a cap is like lowering the device of each viewer who's away, wherever that isn't refused" (
  seed: u64,
) {
  scenario = random_night(seed)
  var by_hand = copy scenario
  by_hand.server.max_away_height = 0
  for edit viewer in by_hand.viewers {
    if not scenario.is_capped(viewer) { continue }
    viewer.device.max_height = min(viewer.device.max_height, scenario.server.max_away_height)
  }

  report = run(scenario)
  expect report == (run(by_hand) catch _ { return })
}

test "the made-up nights have caps that leave a viewer some formats, and none" {
  var with_some = 0, with_none = 0, without_the_shortest = 0
  for seed in 0..300 {
    scenario = random_night(u64(seed))
    for viewer in scenario.viewers.filter(each => scenario.is_capped(each)) {
      heights = scenario.playable_by(viewer).map(format => format.height)
      allowed = heights.count(height => height <= scenario.server.max_away_height)
      if 0 < allowed < heights.size { with_some += 1 }
      if allowed > 0 { continue }
      with_none += 1
      if scenario.title_of(viewer).formats.any(format => heights.all(h => format.height < h)) {
        without_the_shortest += 1
      }
    }
  }

  expect with_some >= 10 and with_none >= 10 and without_the_shortest >= 5
}

test "a segment is converted once, before anyone gets it" (seed: u64) {
  scenario = random_night(seed)
  report = run(scenario)
  for i, seen in report.viewers {
    title = scenario.title_of(scenario.viewers[i])
    for request in seen.requests {
      conversions = report.conversions.filter(each => {
        each.title == title.name
          and each.format == request.format
          and each.segment == request.segment
      })

      expect conversions.size
        == if title.format(request.format).lacks(request.segment) { 1 } else { 0 }
      if request.has_arrived and conversions.first() is some(conversion) {
        expect conversion.finished_ms is some(ms) and ms < request.at_ms + request.duration_ms
      }
    }
  }
}

test "a ready segment is never converted, even ahead of a download" (seed: u64) {
  scenario = random_night(seed)
  for conversion in run(scenario).conversions {
    title = scenario.titles.filter(each => each.name == conversion.title)[0]
    expect title.format(conversion.format).lacks(conversion.segment)
  }
}

test "the server never does more than it had time for" (seed: u64, until_ms: u8) {
  scenario = Scenario { ..random_night(seed), until_ms: 1 + Int(until_ms) }
  report = run(scenario)
  work = report.work.total
  expect work.disk_bytes * 1000 <= scenario.server.disk_bytes_per_second * report.ended_ms
  expect work.upload_bytes * 1000 <= scenario.server.upload_bytes_per_second * report.ended_ms
  expect work.conversion_work <= scenario.server.conversion_power * report.ended_ms
}

test "a viewer who only presses play sees it all, and is always watching or in a pause" (
  seed: u64,
) {
  var scenario = Scenario { ..random_night(seed), until_ms: 1_000_000 }
  for edit viewer in scenario.viewers { viewer.actions.truncate(1) }

  for i, seen in run(scenario).viewers {
    viewer = scenario.viewers[i]
    spans = seen.showings.map(each => (each.at_ms, each.duration_ms))
      + seen.pauses.map(each => (each.at_ms, each.duration_ms))

    var now: Int = viewer.actions[0].at_ms
    for (at_ms, duration_ms) in spans.sorted() {
      expect at_ms == now and duration_ms > 0
      now += duration_ms
    }

    title = scenario.title_of(viewer)
    expect seen.showings.sum(each => each.duration_ms)
      == title.segment_ms * title.formats[0].segment_bytes.size
    expect seen.outcome == :finished and seen.work.wasted.disk_bytes == 0
  }
}

test "a conversion is wasted exactly when nobody saw its segment" (seed: u64) {
  scenario = random_night(seed)
  report = run(scenario)
  for conversion in report.conversions {
    var was_seen = false
    for i, seen in report.viewers {
      if scenario.viewers[i].title != conversion.title { continue }
      if seen.showings.any(
        each => each.format == conversion.format and each.segment == conversion.segment
      ) {
        was_seen = true
      }
    }

    expect conversion.was_shown == was_seen
  }
}

test "a viewer who waited for no conversion has each pause blamed on its longest delay" (
  seed: u64,
) {
  scenario = random_night(seed)
  report = run(scenario)
  for i, seen in report.viewers {
    has_waited = seen.requests.any(request => report.conversions.any(each => {
      each.title == scenario.viewers[i].title
        and each.format == request.format
        and each.segment == request.segment
        and not (each.finished_ms is some(ms) and ms <= request.at_ms)
    }))

    if has_waited { continue }
    for pause in seen.pauses {
      delays = Resource.all.map(resource => pause.delays.at(resource))
      expect delays.all(
        delay => delay.hidden_ms == 0 and delay.ms <= pause.delays.at(pause.bottleneck).ms
      )
    }
  }
}

test "each download hides at most a segment's length, and the first after a press nothing" (
  seed: u64,
) {
  scenario = each(random_night(seed), restless_night(seed))
  for i, seen in run(scenario).viewers {
    segment_ms = scenario.title_of(scenario.viewers[i]).segment_ms
    for pause in seen.pauses {
      excused = seen.requests.count(request => {
        request.at_ms < pause.at_ms + pause.duration_ms
          and pause.at_ms < request.at_ms + request.duration_ms
          and (pause.reason is :stall or request.segment != pause.position_ms / segment_ms)
      })

      expect Resource.all.all(each => pause.delays.at(each).hidden_ms <= excused * segment_ms)
    }
  }
}

// Returns when the viewer requested a worse format than before, and when a better one.
fn ViewerReport.steps(self, title: Title) -> (List<Int>, List<Int>) {
  best_first = title.formats
    .sorted_by(
      f => (
        -f.height,
        f.recipe is not none,
        -(f.segment_bytes.sum(b => Int(b)) / f.segment_bytes.size),
      )
    )
    .map(format => format.name)
  places = @requests.map(request => best_first.find(request.format) else panic("no such format"))

  var downs = List<Int>(), ups = List<Int>()
  for i in 1..places.size {
    if places[i] > places[i - 1] { downs.push(@requests[i].at_ms) }
    if places[i] < places[i - 1] { ups.push(@requests[i].at_ms) }
  }

  (downs, ups)
}

test "after a step down, there's no step up until settle_ms have passed" (seed: u64) {
  scenario = random_night(seed)
  for i, seen in run(scenario).viewers {
    viewer = scenario.viewers[i]
    (downs, ups) = seen.steps(scenario.title_of(viewer))
    for down_ms in downs {
      expect not ups.any(up_ms => down_ms <= up_ms < down_ms + viewer.device.settle_ms)
    }
  }
}

test "the made-up nights have players that step down and then up again" {
  var count = 0
  for seed in 0..100 {
    scenario = random_night(u64(seed))
    for i, seen in run(scenario).viewers {
      (downs, ups) = seen.steps(scenario.title_of(scenario.viewers[i]))
      if downs.any(down_ms => ups.any(up_ms => up_ms > down_ms)) { count += 1 }
    }
  }

  expect count >= 10
}

fn ViewerReport.changes_format_across_a_seek(self) -> Bool {
  any i in 1..@showings.size {
    @showings[i].format != @showings[i - 1].format
      and @showings[i].position_ms != @showings[i - 1].position_ms + @showings[i - 1].duration_ms
  }
}

test "the made-up nights reach the cases that the rules are about" {
  reports = List.filled_by(100, seed => run(random_night(u64(seed))))
  viewers = reports.flat_map(report => report.viewers)
  stalls = viewers.flat_map(viewer => viewer.pauses).filter(pause => pause.reason is :stall)
  expect Resource.all.all(resource => stalls.any(stall => stall.bottleneck == resource))
  expect stalls.count(stall => stall.delays.upload.hidden_ms > 0) >= 10
  expect viewers.count(viewer => not viewer.quality_changes.is_empty()) >= 20
  expect viewers.count(viewer => viewer.requests.any(request => not request.has_arrived)) >= 20
  expect reports.count(report => report.work.wasted.conversion_work > 0) >= 20
  expect viewers.count(viewer => viewer.changes_format_across_a_seek()) >= 10
  for outcome in Outcome.all { expect viewers.any(viewer => viewer.outcome == outcome) }
}
