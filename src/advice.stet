// Finds what would shorten a night's waiting, by making one change at a time and running it again.

import json { Json }

import /fourscreens { run }
import ./changes { Change, changed, preparations, raises }
import ./jobs { Resource }
import ./scenario { Scenario }
import ./score { Scores }

pub data Advice { scores: Scores, remedies: List<Remedy> }

pub Advice is Json

// A change, the changed night's scores, and how much less waiting that night has. Without a viewer,
// only the others' waiting counts, before and after.
pub data Remedy { change: Change, scores: Scores, saved_ms: Int }

pub fn Advice.of(scenario: Scenario) -> Advice {
  scores = scores_of(scenario)
  var remedies = preparations(scenario).map(change => try_out(change, scenario, scores))
  for resource in Resource.all {
    tried = raises(scenario.server, resource).map(change => try_out(change, scenario, scores))
    if first_near_the_best(tried) is some(remedy) { remedies.push(remedy) }
  }

  for viewer in scenario.viewers {
    remedies.push(try_out(:without(viewer.name), scenario, scores))
  }

  remedies.retain(remedy => remedy.saved_ms > 0)
  remedies.sort_by(remedy => -remedy.saved_ms)
  Advice { scores, remedies }
}

fn scores_of(scenario: Scenario) -> Scores { Scores.of(scenario, run(scenario)) }

fn try_out(change: Change, scenario: Scenario, before: Scores) -> Remedy {
  scores = scores_of(changed(scenario, change))
  staying = before.viewers.filter(viewer => change != :without(viewer.name))
  saved_ms = staying.sum(viewer => viewer.score.waited_ms) - scores.night.waited_ms
  Remedy { change, scores, saved_ms }
}

// Returns the first that saves at least nine tenths of what the best one saves.
fn first_near_the_best(tried: [Remedy]) -> Remedy? {
  best_ms = try tried.map(remedy => remedy.saved_ms).max()
  tried.first_where(remedy => 10 * remedy.saved_ms >= 9 * best_ms)
}
