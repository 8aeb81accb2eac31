// The server plays no favorites, however small the numbers that describe it.

import /fourscreens { run }
import /src/samples { film, needing_conversion, server, viewer }
import /src/scenario { Scenario, Server, Title, Viewer }
import ./nights { random_night }

test "three conversions that each need two of four cores are equally slow" {
  title = film(needing_conversion(100, 100, cost: 2))
  names = ["ann", "bo", "cy"]
  report = run(Scenario {
    server: Server { ..server, conversion_power: 4 },
    titles: names.map(name => Title { ..title, name }),
    viewers: names.map(name => Viewer { ..viewer(name), title: name }),
  })

  // Each is read for 3 ms, converted for 1,500, written for 3, read for 3 and sent for 30.
  for seen in report.viewers {
    expect seen.pauses.map(pause => pause.duration_ms) == [1539, 539, 539, 539]
  }
}

test "the unit of conversion power makes no difference to any viewer" (seed: u64, extra: u16) {
  scenario = random_night(seed)
  factor = 2 + Int(extra)
  var scaled = copy scenario
  scaled.server.conversion_power *= factor
  for edit title in scaled.titles {
    for edit format in title.formats {
      if edit format.recipe is some(recipe) { recipe.cost *= factor }
    }
  }

  expect run(scaled).viewers == run(scenario).viewers
}

test "the order of the viewers makes no difference to any of them" (seed: u64) {
  scenario = random_night(seed)
  reversed = Scenario { ..scenario, viewers: scenario.viewers.reversed() }
  expect run(reversed).viewers.reversed() == run(scenario).viewers
}
