// Finds what would shorten a night's waiting, by making one change at a time and running it again.

import json { Json }

import /fourscreens { run }
import ./changes { Change, changed, preparations, raises }
import ./jobs { Resource }
import ./report { Report }
import ./rules { makes_sense }
import ./scenario { Scenario }
import ./score { Scores, waited_ms }

pub data Advice { scores: Scores, remedies: List<Remedy> }

pub Advice is Json

// A change, the changed night's scores, and how much less waiting that night has. Without a viewer,
// only the others' waiting counts, before and after.
pub data Remedy { change: Change, scores: Scores, saved_ms: Int }

pub fn Advice.of(scenario: Scenario) -> Advice {
  claim succeeds == makes_sense(scenario)
  claim if succeeds { result.is_true(scenario) and result.is_in_order() }

  scores = scores_of(scenario)
  var remedies = preparations(scenario).map(change => try_out(change, scenario, scores))
  for resource in Resource.all {
    if try_raises(resource, scenario, scores) is some(remedy) { remedies.push(remedy) }
  }

  for viewer in scenario.viewers {
    invariant every remedy in remedies { remedy.is_true(scenario) }

    remedies.push(try_out(:without(viewer.name), scenario, scores))
  }

  remedies.retain(remedy => remedy.saved_ms > 0)
  remedies.sort_by(remedy => -remedy.saved_ms)
  Advice { scores, remedies }
}

fn scores_of(scenario: Scenario) -> Scores { Scores.of(scenario, run(scenario)) }

fn try_out(change: Change, scenario: Scenario, before: Scores) -> Remedy {
  claim if makes_sense(scenario) { succeeds }
  claim if succeeds and are_true(before, scenario) { result.is_true(scenario) }

  scores = scores_of(changed(scenario, change))
  staying = before.viewers.filter(viewer => change != :without(viewer.name))
  saved_ms = staying.sum(viewer => viewer.score.waited_ms) - scores.night.waited_ms
  Remedy { change, scores, saved_ms }
}

fn try_raises(resource: Resource, scenario: Scenario, before: Scores) -> Remedy? {
  claim if makes_sense(scenario) { succeeds }
  claim if succeeds and are_true(before, scenario) and result is some(remedy) {
    remedy.is_true(scenario)
  }

  first_near_the_best(
    raises(scenario.server, resource).map(change => try_out(change, scenario, before))
  )
}

// Returns the first that saves at least nine tenths of what the best one saves.
fn first_near_the_best(tried: [Remedy]) -> Remedy? {
  best_ms = try tried.map(remedy => remedy.saved_ms).max()
  tried.first_where(remedy => 10 * remedy.saved_ms >= 9 * best_ms)
}

// The rest of this file defines the terms that its claims use.

pub spec fn Advice.is_true(self, scenario: Scenario) -> Bool {
  are_true(@scores, scenario) and every remedy in @remedies { remedy.is_true(scenario) }
}

// Says that the night isn't refused, and that running it gives these scores.
spec fn are_true(scores: Scores, scenario: Scenario) -> Bool {
  makes_sense(scenario) and if run(scenario) returns report { scores.are_of(report, scenario) }
}

// Says that its scores are those of the changed night, and that its saving is how much less that
// night's viewers wait than they did before.
spec fn Remedy.is_true(self, scenario: Scenario) -> Bool {
  (if changed(scenario, @change) returns night { are_true(@scores, night) })
    and if run(scenario) returns before {
      @saved_ms == waited_by_those_who_stay(before, @change) - @scores.night.waited_ms
    }
}

spec fn waited_by_those_who_stay(report: Report, change: Change) -> Int {
  report.viewers.sum(seen => {
    if change is :without(name) and name == seen.name { 0 } else { waited_ms(seen) }
  })
}

// Says that each remedy saves something, and at least as much as the next.
pub spec fn Advice.is_in_order(self) -> Bool {
  (every remedy in @remedies { remedy.saved_ms > 0 })
    and every i in 1..@remedies.size { @remedies[i - 1].saved_ms >= @remedies[i].saved_ms }
}
