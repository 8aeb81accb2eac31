import /fourscreens { run }
import ./samples { at, film, night, otters, otters_with_hd, stored, tv, viewer }
import ./scenario { Device, Viewer }

fn scores(scenario: Scenario) -> Scores { Scores.of(scenario, run(scenario)) }

test "a viewer's height is weighted by the time that each format was shown" {
  score = Score { waited_ms: 1660, stalls: 0, average_height: 930 }
  expect scores(otters_with_hd(4))
    == Scores { night: score, viewers: [ViewerScore { name: "Ann", score }] }
}

test "starts, seeks and stalls are all waiting, but only stalls are counted" {
  var scenario = otters(ready_segments: 2)
  scenario.viewers[0].actions.push(at(4000, :seek(0)))
  expect run(scenario).viewers[0].pauses.map(pause => (pause.reason, pause.duration_ms))
    == [(:start, 110), (:stall, 430), (:seek, 110)]
  expect scores(scenario).night == Score { waited_ms: 650, stalls: 1, average_height: 480 }
}

test "the night's height is weighted by time, and not by viewer, and is rounded down" {
  // Each title has a format named "only". Bo sees two seconds of his, and Cy sees nothing.
  bo = Viewer { ..viewer("bo", [at(9000, :play), at(11_110, :stop)]), title: "other" }
  var scenario = night([stored("only", 1080, 1000)], [viewer("ann"), bo, viewer("cy", [])])
  scenario.titles.push(Title { ..film([stored("only", 482, 1000)]), name: "other" })

  scored = scores(scenario)
  expect scored.viewers.map(each => each.score.average_height) == [1080, 482, 0]
  expect scored.night == Score { waited_ms: 220, stalls: 0, average_height: 880 }
}

test "a night with nobody in it scores nothing" {
  expect scores(night([stored("hd", 1080, 1000)], []))
    == Scores { night: Score { waited_ms: 0, stalls: 0, average_height: 0 }, viewers: [] }
}

test "the tallest picture can be scored" {
  tallest = Int.max_value()
  device = Device { ..tv(), max_height: tallest }
  viewers = List.filled_by(3, i => Viewer { ..viewer("viewer {i}"), device })
  expect scores(night([stored("tall", tallest, 1000)], viewers)).night.average_height == tallest
}
