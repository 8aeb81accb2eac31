// Ways to read a night and its report, which several files of tests share.

import /fourscreens { run }
import /src/pauses { Reason }
import /src/report { Pause, ViewerReport }
import /src/scenario { Scenario }

// Each is (reason, when, duration).
pub fn waits(seen: ViewerReport) -> List<(Reason, Int, Int)> {
  seen.pauses.map(pause => (pause.reason, pause.at_ms, pause.duration_ms))
}

// Runs the night, and returns the last viewer's stalls.
pub fn stalls(scenario: Scenario) -> List<Pause> {
  run(scenario).viewers[scenario.viewers.size - 1].pauses.filter(pause => pause.reason is :stall)
}
