// Ways to read a night and its report, which several files of tests share.

import /fourscreens { run }
import /src/pauses { Reason }
import /src/report { Pause, ViewerReport }
import /src/scenario { Format, Scenario, Title, Viewer }

// Each is (reason, when, duration).
pub fn waits(seen: ViewerReport) -> List<(Reason, Int, Int)> {
  seen.pauses.map(pause => (pause.reason, pause.at_ms, pause.duration_ms))
}

// Runs the night, and returns the last viewer's stalls.
pub fn stalls(scenario: Scenario) -> List<Pause> {
  run(scenario).viewers[scenario.viewers.size - 1].pauses.filter(pause => pause.reason is :stall)
}

pub fn title_of(scenario: Scenario, viewer: Viewer) -> Title {
  scenario.titles.first_where(title => title.name == viewer.title) else panic("no such title")
}

pub fn playable_by(scenario: Scenario, viewer: Viewer) -> List<Format> {
  title_of(scenario, viewer).formats.filter(
    format => viewer.device.codecs.has(format.codec) and format.height <= viewer.device.max_height
  )
}

pub fn is_capped(scenario: Scenario, viewer: Viewer) -> Bool {
  scenario.server.max_away_height > 0 and not viewer.is_at_home
}

// Returns when the viewer requested a worse format than before, and when a better one.
pub fn steps(seen: ViewerReport, title: Title) -> (List<Int>, List<Int>) {
  best_first = title.formats
    .sorted_by(
      f => (
        -f.height,
        f.recipe is not none,
        -(f.segment_bytes.sum(b => Int(b)) / f.segment_bytes.size),
      )
    )
    .map(format => format.name)
  places =
    seen.requests.map(request => best_first.find(request.format) else panic("no such format"))

  var downs = List<Int>(), ups = List<Int>()
  for i in 1..places.size {
    if places[i] > places[i - 1] { downs.push(seen.requests[i].at_ms) }
    if places[i] < places[i - 1] { ups.push(seen.requests[i].at_ms) }
  }

  (downs, ups)
}
