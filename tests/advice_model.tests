// Works out advice as a keeper would by hand, by editing the settings and reading each report. It
// shares only `run` with the library, and the two have to agree on every field.

import /fourscreens { advise, run }
import /src/advice { Advice, Remedy }
import /src/changes { Change, Preparation, Raise }
import /src/jobs { Resource }
import /src/report { Report }
import /src/scenario { Scenario }
import /src/score { Score, Scores, ViewerScore }
import ./nights { random_night }

fn score(scenario: Scenario, report: Report, names: [Text]) -> Score {
  var waited_ms = 0, stalls = 0, heights = List<Int>()  // A height for each millisecond shown.
  for i, seen in report.viewers {
    if not names.has(seen.name) { continue }
    for pause in seen.pauses {
      waited_ms += pause.duration_ms
      if pause.reason is :stall { stalls += 1 }
    }

    title = scenario.titles.filter(each => each.name == scenario.viewers[i].title)[0]
    for showing in seen.showings {
      format = title.formats.filter(each => each.name == showing.format)[0]
      heights.grow_by(showing.duration_ms, format.height)
    }
  }

  Score { waited_ms, stalls, average_height: heights.sum() / max(heights.size, 1) }
}

fn scores(scenario: Scenario) -> Scores {
  report = run(scenario)
  names = scenario.viewers.map(viewer => viewer.name)
  Scores {
    night: score(scenario, report, names),
    viewers: names.map(name => ViewerScore { name, score: score(scenario, report, [name]) }),
  }
}

// Compares the waiting of the viewers who are in both nights.
fn remedy(change: Change, before: Scenario, after: Scenario) -> Remedy {
  names = after.viewers.map(viewer => viewer.name)
  saved_ms = score(before, run(before), names).waited_ms - score(after, run(after), names).waited_ms
  Remedy { change, scores: scores(after), saved_ms }
}

// Counts the milliseconds until `amount` is done.
fn ms_to_do(amount: Int, each_ms: Int) -> Int {
  var ms = 0
  while ms * each_ms < amount { ms += 1 }
  ms
}

fn preparing(scenario: Scenario, t: Int, f: Int) -> Remedy? {
  title = scenario.titles[t]
  format = title.formats[f]
  recipe = try format.recipe
  devices = scenario.viewers.filter(each => each.title == title.name).map(each => each.device)
  if not devices.any(each => each.codecs.has(format.codec) and format.height <= each.max_height) {
    return none
  }

  source = title.formats.filter(each => each.name == recipe.from)[0]
  server = scenario.server
  var bytes = 0, takes_ms = 0
  for segment in recipe.ready_segments..format.segment_bytes.size {
    bytes += format.segment_bytes[segment]
    takes_ms += ms_to_do(1000 * source.segment_bytes[segment], server.disk_bytes_per_second)
    takes_ms += ms_to_do(recipe.cost * title.segment_ms, server.conversion_power)
    takes_ms += ms_to_do(1000 * format.segment_bytes[segment], server.disk_bytes_per_second)
  }

  if bytes == 0 { return none }

  var after = copy scenario
  if edit after.titles[t].formats[f].recipe is some(edited) {
    edited.ready_segments = format.segment_bytes.size
  }

  remedy(
    :prepare(Preparation { title: title.name, format: format.name, bytes, takes_ms }),
    scenario,
    after,
  )
}

// A made-up night is far from every limit, so none of these is skipped.
fn raising(scenario: Scenario, resource: Resource, quarters: Int) -> Remedy {
  var after = copy scenario
  server = scenario.server
  settings = [server.disk_bytes_per_second, server.conversion_power, server.upload_bytes_per_second]
  to = (settings[Int(resource)] * quarters + 3) / 4
  match resource {
    :disk => after.server.disk_bytes_per_second = to
    :conversion => after.server.conversion_power = to
    :upload => after.server.upload_bytes_per_second = to
  }

  remedy(:raise(Raise { resource, to }), scenario, after)
}

fn advice_by_hand(scenario: Scenario) -> Advice {
  var tried = List<Remedy>()
  for t, title in scenario.titles {
    for f in 0..title.formats.size { tried.push(preparing(scenario, t, f) else continue) }
  }

  for resource in [Resource.disk, Resource.conversion, Resource.upload] {
    raises = [5, 6, 8, 16].map(quarters => raising(scenario, resource, quarters))
    enough = raises.filter(one => raises.all(other => 10 * one.saved_ms >= 9 * other.saved_ms))
    tried.push(enough.first() else continue)
  }

  for i, viewer in scenario.viewers {
    var after = copy scenario
    _ = after.viewers.remove(i)
    tried.push(remedy(:without(viewer.name), scenario, after))
  }

  var remedies = List<Remedy>()
  for each in tried {
    if each.saved_ms > 0 {
      remedies.insert(remedies.count(other => other.saved_ms >= each.saved_ms), each)
    }
  }

  Advice { scores: scores(scenario), remedies }
}

test "advice agrees with trying each change by hand" (seed: u64) {
  scenario = random_night(seed)
  expect advise(scenario) == advice_by_hand(scenario)
}
