import /fourscreens { advise }
import /src/advice { Advice }
import /src/catalog { Refusal }
import /src/changes { Change, Preparation, Raise }
import /src/jobs { Resource }
import /src/samples { at, night, otters, stored, tv, viewer }
import /src/scenario { Device, Length, Scenario, Viewer }
import /src/score { Score, Scores }

fn prepare_sd(bytes: Int, takes_ms: Length) -> Change {
  :prepare(Preparation { title: "Otters", format: "sd", bytes, takes_ms })
}

fn raise(resource: Resource, to: Int) -> Change { :raise(Raise { resource, to }) }

fn Advice.savings(self) -> List<(Change, Int)> {
  @remedies.map(remedy => (remedy.change, remedy.saved_ms))
}

test "the largest saving comes first, and each resource has one raise" {
  advice = advise(otters())
  expect advice.scores.night == Score { waited_ms: 3640, stalls: 3, average_height: 480 }
  expect advice.savings() == [
    (prepare_sd(400_000, 6200), 3530),
    (raise(:conversion, 400), 3105),
    (raise(:upload, 4_000_000), 300),
    (raise(:disk, 40_000_000), 176),
  ]
  expect advice.remedies.map(remedy => remedy.scores.night.stalls) == [0, 0, 3, 3]
  expect advice.remedies[0].scores.night == Score { waited_ms: 110, stalls: 0, average_height: 480 }
}

test "a format that's partly ready costs only the rest, and comes before a raise that ties with it" {
  expect advise(otters(ready_segments: 2)).savings()[..2]
    == [(prepare_sd(200_000, 3100), 430), (raise(:conversion, 125), 430)]
}

test "preparing may take as long as the longest run, but no longer" {
  expect advise(Scenario { ..otters(cost: 24_999_995), until_ms: 5000 }).savings()
    == [(prepare_sd(400_000, 1_000_000_000), 4890)]

  advice = advise(Scenario { ..otters(cost: 24_999_996), until_ms: 5000 })
  expect advice.scores.night == Score { waited_ms: 5000, stalls: 0, average_height: 0 }
  expect advice.remedies == []
}

// This is the night in README.md.
fn ann_and_bo() -> Scenario {
  device = Device { ..tv(), start_ms: 4000 }
  viewers: List<Viewer> = [
    Viewer { ..viewer("Ann"), device },
    Viewer { ..viewer("Bo", [at(3060, :play)]), device },
  ]

  var scenario = night([stored("HD", 1080, 3_000_000, 2)], viewers)
  scenario.titles[0].segment_ms = 4000
  scenario.server.disk_bytes_per_second = 50_000_000
  scenario.server.upload_bytes_per_second = 1_000_000
  scenario
}

fn Scores.waits(self) -> List<(Text, Int, Int)> {
  @viewers.map(each => (each.name, each.score.waited_ms, each.score.stalls))
}

test "doing without a viewer saves what they cost the others" {
  advice = advise(ann_and_bo())
  expect advice.savings() == [
    (raise(:upload, 4_000_000), 9680),
    (:without("Ann"), 3060),
    (:without("Bo"), 2120),
    (raise(:disk, 200_000_000), 345),
  ]

  expect advice.scores.waits() == [("Ann", 5180, 1), ("Bo", 6120, 0)]
  expect advice.remedies[0].scores.waits() == [("Ann", 810, 0), ("Bo", 810, 0)]
  expect advice.remedies[1].scores.waits() == [("Bo", 3060, 0)]
}

test "a night with nobody in it needs no remedy" {
  expect advise(Scenario { ..otters(), viewers: [] }).remedies == []
}

test "advice refuses what a run refuses" {
  expect advise(otters(ready_segments: 5)) fails Refusal {
    message: `title "Otters" has more ready_segments of "sd" than it has segments`,
  }
}
