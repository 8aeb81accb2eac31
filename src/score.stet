// Sums up a report in a few numbers, so that two nights can be compared.

import ./report { Report, ViewerReport }
import ./scenario { Height, Scenario, Title }

pub data Scores { night: Score, viewers: List<ViewerScore> }

pub data ViewerScore { name: Text, score: Score }

pub data Score {
  waited_ms: Int,  // The time spent in pauses of every reason.
  stalls: Int,
  average_height: Int,  // Weighted by time shown and rounded down, or 0 if nothing was shown.
}

// What one viewer adds to a score. `height_ms` is each showing's height times its length.
type Viewing { waited_ms: Int, stalls: Int, shown_ms: Int, height_ms: i128 }

pub fn Scores.of(scenario: Scenario, report: Report) -> Scores {
  claim result.are_of(report, scenario)

  viewings = List.filled_by(report.viewers.size, i => {
    title = scenario.titles.first_where(each => each.name == scenario.viewers[i].title)
      else panic("a viewer of an unknown title is refused")
    Viewing.of(report.viewers[i], title)
  })

  prove every i, viewing in viewings {
    seen = report.viewers[i]
    viewing.waited_ms == waited_ms(seen)
      and viewing.stalls == stalls(seen)
      and viewing.shown_ms == shown_ms(seen)
      and viewing.height_ms == height_ms(report, scenario, i)
  }

  prove viewings.sum(each => each.waited_ms) == report.viewers.sum(waited_ms)
  prove viewings.sum(each => each.stalls) == report.viewers.sum(stalls)

  Scores {
    night: Score.of(viewings),
    viewers: List.filled_by(viewings.size, i => {
      ViewerScore { name: report.viewers[i].name, score: Score.of([viewings[i]]) }
    }),
  }
}

fn Viewing.of(seen: ViewerReport, title: Title) -> Viewing {
  claim result.waited_ms == waited_ms(seen) and result.stalls == stalls(seen)
  claim result.shown_ms == shown_ms(seen)
  claim result.height_ms
    == seen.showings.sum(showing => height_of(title, showing.format) * showing.duration_ms)

  Viewing {
    waited_ms: seen.pauses.sum(pause => pause.duration_ms),
    stalls: seen.pauses.count(pause => pause.reason is :stall),
    shown_ms: seen.showings.sum(showing => showing.duration_ms),
    height_ms: seen.showings.sum(
      showing => i128(height(title, showing.format)) * showing.duration_ms
    ),
  }
}

fn height(title: Title, format: Str) -> Height {
  claim result == height_of(title, format)

  title.formats.first_where(each => each.name == format)?.height
    else panic("only a format of the title is shown")
}

fn Score.of(viewings: [Viewing]) -> Score {
  claim result.waited_ms == viewings.sum(each => each.waited_ms)
  claim result.stalls == viewings.sum(each => each.stalls)
  claim result.average_height
    == average(viewings.sum(each => each.height_ms), viewings.sum(each => each.shown_ms))

  shown_ms = viewings.sum(each => each.shown_ms)
  height_ms = viewings.sum(each => each.height_ms)
  Score {
    waited_ms: viewings.sum(each => each.waited_ms),
    stalls: viewings.sum(each => each.stalls),
    average_height: if shown_ms == 0 { 0 } else { Int(height_ms / shown_ms) },
  }
}

// The rest of this file defines the terms that its claims use.

pub spec fn Scores.are_of(self, report: Report, scenario: Scenario) -> Bool {
  @night.waited_ms == report.viewers.sum(waited_ms)
    and @night.stalls == report.viewers.sum(stalls)
    and @night.average_height == average(
      range_list(0, report.viewers.size).sum(i => height_ms(report, scenario, i)),
      report.viewers.sum(shown_ms),
    )
    and @viewers.size == report.viewers.size
    and every i, seen in report.viewers {
      score = @viewers[i].score
      @viewers[i].name == seen.name
        and score.waited_ms == waited_ms(seen)
        and score.stalls == stalls(seen)
        and score.average_height == average(height_ms(report, scenario, i), shown_ms(seen))
    }
}

pub spec fn waited_ms(seen: ViewerReport) -> Int { seen.pauses.sum(pause => pause.duration_ms) }

spec fn stalls(seen: ViewerReport) -> Int { seen.pauses.count(pause => pause.reason is :stall) }

spec fn shown_ms(seen: ViewerReport) -> Int { seen.showings.sum(showing => showing.duration_ms) }

// Adds up the height of viewer i's picture over every millisecond that was shown.
spec fn height_ms(report: Report, scenario: Scenario, i: Int) -> Int {
  seen = report.viewers.get(i) else return 0
  viewer = scenario.viewers.get(i) else return 0
  title = scenario.titles.first_where(each => each.name == viewer.title) else return 0
  seen.showings.sum(showing => height_of(title, showing.format) * showing.duration_ms)
}

spec fn height_of(title: Title, name: Str) -> Int {
  format = title.formats.first_where(each => each.name == name) else return 0
  format.height
}

spec fn average(total: Int, ms: Int) -> Int {
  if ms == 0 { 0 } else { total / ms }
}
