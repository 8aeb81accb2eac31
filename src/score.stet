// Sums up a report in a few numbers, so that two nights can be compared.

import ./report { Report, ViewerReport }
import ./scenario { Height, Scenario, Title }

pub data Scores { night: Score, viewers: List<ViewerScore> }

pub data ViewerScore { name: Text, score: Score }

pub data Score {
  waited_ms: Int,  // The time spent in pauses of every reason.
  stalls: Int,
  average_height: Int,  // Weighted by time shown and rounded down, or 0 if nothing was shown.
}

// What one viewer adds to a score. `height_ms` is each showing's height times its length.
type Viewing { waited_ms: Int, stalls: Int, shown_ms: Int, height_ms: i128 }

pub fn Scores.of(scenario: Scenario, report: Report) -> Scores {
  viewings = List.filled_by(report.viewers.size, i => {
    title = scenario.titles.first_where(each => each.name == scenario.viewers[i].title)
      else panic("a viewer of an unknown title is refused")
    Viewing.of(report.viewers[i], title)
  })

  Scores {
    night: Score.of(viewings),
    viewers: List.filled_by(viewings.size, i => {
      ViewerScore { name: report.viewers[i].name, score: Score.of([viewings[i]]) }
    }),
  }
}

fn Viewing.of(seen: ViewerReport, title: Title) -> Viewing {
  Viewing {
    waited_ms: seen.pauses.sum(pause => pause.duration_ms),
    stalls: seen.pauses.count(pause => pause.reason is :stall),
    shown_ms: seen.showings.sum(showing => showing.duration_ms),
    height_ms: seen.showings.sum(
      showing => i128(height(title, showing.format)) * showing.duration_ms
    ),
  }
}

fn height(title: Title, format: Str) -> Height {
  title.formats.first_where(each => each.name == format)?.height
    else panic("only a format of the title is shown")
}

fn Score.of(viewings: [Viewing]) -> Score {
  shown_ms = viewings.sum(each => each.shown_ms)
  height_ms = viewings.sum(each => each.height_ms)
  Score {
    waited_ms: viewings.sum(each => each.waited_ms),
    stalls: viewings.sum(each => each.stalls),
    average_height: if shown_ms == 0 { 0 } else { Int(height_ms / shown_ms) },
  }
}
