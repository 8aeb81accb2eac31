// Checks that the made-up nights reach the cases that matter. If they stopped doing so, the tests
// that run on them would still pass, and would check less.

import /fourscreens { advise, run }
import /src/jobs { Resource }
import /src/report { Outcome, ViewerReport }
import ./nights { random_night }
import ./reading { is_capped, playable_by, steps, title_of }

fn ViewerReport.changes_format_across_a_seek(self) -> Bool {
  any i in 1..@showings.size {
    @showings[i].format != @showings[i - 1].format
      and @showings[i].position_ms != @showings[i - 1].position_ms + @showings[i - 1].duration_ms
  }
}

test "the made-up nights reach the cases that the rules are about" {
  reports = List.filled_by(100, seed => run(random_night(u64(seed))))
  viewers = reports.flat_map(report => report.viewers)
  stalls = viewers.flat_map(viewer => viewer.pauses).filter(pause => pause.reason is :stall)
  expect Resource.all.all(resource => stalls.any(stall => stall.bottleneck == resource))
  expect stalls.count(stall => stall.delays.upload.hidden_ms > 0) >= 10
  expect viewers.count(viewer => not viewer.quality_changes.is_empty()) >= 20
  expect viewers.count(viewer => viewer.requests.any(request => not request.has_arrived)) >= 20
  expect reports.count(report => report.work.wasted.conversion_work > 0) >= 20
  expect viewers.count(viewer => viewer.changes_format_across_a_seek()) >= 10
  for outcome in Outcome.all { expect viewers.any(viewer => viewer.outcome == outcome) }
}

test "the made-up nights have caps that leave a viewer some formats, and none" {
  var with_some = 0, with_none = 0, without_the_shortest = 0
  for seed in 0..300 {
    scenario = random_night(u64(seed))
    for viewer in scenario.viewers.filter(each => is_capped(scenario, each)) {
      heights = playable_by(scenario, viewer).map(format => format.height)
      allowed = heights.count(height => height <= scenario.server.max_away_height)
      if 0 < allowed < heights.size { with_some += 1 }
      if allowed > 0 { continue }
      with_none += 1
      if title_of(scenario, viewer).formats.any(format => heights.all(h => format.height < h)) {
        without_the_shortest += 1
      }
    }
  }

  expect with_some >= 10 and with_none >= 10 and without_the_shortest >= 5
}

test "the made-up nights have players that step down and then up again" {
  var count = 0
  for seed in 0..100 {
    scenario = random_night(u64(seed))
    for i, seen in run(scenario).viewers {
      (downs, ups) = steps(seen, title_of(scenario, scenario.viewers[i]))
      if downs.any(down_ms => ups.any(up_ms => up_ms > down_ms)) { count += 1 }
    }
  }

  expect count >= 10
}

test "the made-up nights have every kind of remedy, and ties" {
  lists = List.filled_by(50, seed => advise(random_night(u64(seed))).remedies)
  changes = lists.flat_map(remedies => remedies.map(each => each.change))
  expect changes.count(change => change is :prepare(_)) >= 10
  expect changes.count(change => change is :without(_)) >= 10
  for resource in Resource.all {
    expect changes.count(change => change is :raise(raise) and raise.resource == resource) >= 10
  }

  expect lists.count(remedies => Set.of(remedies.map(each => each.saved_ms)).size < remedies.size)
    >= 5
}
