// Segments that were converted before the night.

import /fourscreens { run }
import /src/catalog { Refusal }
import /src/report { Report }
import /src/samples { at, otters, otters_with_hd }
import /src/scenario { Action, Viewer }
import /src/waste { Tally, Work }
import ./reading { waits }

fn Report.conversion_starts(self) -> List<(Int, Int)> {
  @conversions.map(each => (each.segment, each.started_ms))
}

test "only the segments that aren't ready are converted, and counted as work" {
  report = run(otters(ready_segments: 2))
  expect waits(report.viewers[0]) == [(:start, 0, 110), (:stall, 3110, 430)]
  expect report.conversion_starts() == [(2, 220), (3, 1880)]
  expect report.work == Tally {
    total: Work { disk_bytes: 1_400_000, conversion_work: 300_000, upload_bytes: 400_000 },
  }
}

test "converting ahead treats a ready segment as finished" {
  var scenario = otters(ready_segments: 2)
  scenario.server.convert_ahead = 1
  report = run(scenario)
  expect report.conversion_starts() == [(2, 110), (3, 1670)]
  expect waits(report.viewers[0]) == [(:start, 0, 110), (:stall, 3110, 230)]
}

test "converting ahead from a ready segment goes past those that were converted since" {
  var scenario = otters(ready_segments: 2)
  scenario.server.convert_ahead = 3

  // Bo leaves just as segment 2 is converted.
  actions: List<Action> = [at(0, :seek(2000)), at(0, :play), at(1550, :stop)]
  scenario.viewers.push(Viewer { ..scenario.viewers[0], name: "Bo", actions })
  scenario.viewers[0].actions = [at(5000, :play)]
  expect run(scenario).conversion_starts() == [(2, 0), (3, 5000)]
}

test "nothing is converted if all of a format is ready" {
  var scenario = otters(ready_segments: 4)
  scenario.server.convert_ahead = each(0, 1, 9)
  report = run(scenario)
  expect report.conversions == [] and waits(report.viewers[0]) == [(:start, 0, 110)]
}

test "a player judges a format like a stored one just while the next segment is ready in it" {
  (ready_segments, formats) = each((0, "sd sd sd sd"), (2, "sd hd sd sd"), (4, "sd hd hd hd"))
  requests = run(otters_with_hd(ready_segments)).viewers[0].requests
  expect requests.map(each => each.format).join(" ") == formats
}

test "a player that has used up the ready segments stalls on the next conversions" {
  expect waits(run(otters_with_hd(2)).viewers[0]) == [(:start, 0, 1660), (:stall, 4660, 650)]
}

test "more ready segments than the title has are refused" {
  expect run(otters(ready_segments: each(5, Int.max_value()))) fails Refusal {
    message: `title "Otters" has more ready_segments of "sd" than it has segments`,
  }
}
