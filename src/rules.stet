// What's proved of every report. These rules read only a scenario and its report, as a caller
// could, and call none of the code that they judge.

import ./catalog { has_distinct_names }
import ./report { Report, ViewerReport }
import ./scenario { Scenario, Title, Viewer }

pub spec fn hold(scenario: Scenario, report: Report) -> Bool {
  has_distinct_names(scenario.titles)
    and report.viewers.size == scenario.viewers.size
    and every i, viewer in scenario.viewers {
      any title in scenario.titles {
        title.name == viewer.title and hold_for_viewer(viewer, title, report.viewers[i])
      }
    }
}

pub spec fn hold_for_viewer(viewer: Viewer, title: Title, seen: ViewerReport) -> Bool {
  seen.name == viewer.name and requests_only_what_it_can_play(viewer, title, seen)
}

spec fn requests_only_what_it_can_play(viewer: Viewer, title: Title, seen: ViewerReport) -> Bool {
  every request in seen.requests {
    any format in title.formats {
      format.name == request.format
        and format.height <= viewer.device.max_height
        and viewer.device.codecs.has(format.codec)
    }
  }
}
