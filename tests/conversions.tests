import /fourscreens { run }
import /src/report { Report }
import /src/samples { at, converted, film, needing_conversion, night, server, stored, viewer }
import /src/scenario { Format, Power, Scenario, Server, Title, Viewer }

// Nobody can play the original. At a cost of 50, a conversion reads for 40 ms, converts for 500 and
// writes for 10.
fn formats(cost: Power = 50) -> List<Format> { needing_conversion(4000, 1000, cost) }

fn Report.first_pictures(self) -> List<Int> { @viewers.map(each => each.showings[0].at_ms) }

test "a segment is converted before it's read and sent" {
  report = run(night(formats(), [viewer("ann")]))
  expect report.conversions.map(each => (each.segment, each.started_ms, each.finished_ms))
    == [(0, 0, 550), (1, 660, 1210), (2, 1320, 1870), (3, 1980, 2530)]

  start = report.viewers[0].pauses[0]
  expect start.bottleneck == :conversion
  expect (start.delays.disk.ms, start.delays.conversion.ms, start.delays.upload.ms)
    == (60, 500, 100)
}

test "a viewer joins a conversion that's under way" {
  report = run(night(formats(), [viewer("ann"), viewer("bo", [at(each(0, 300), :play)])]))
  expect report.conversions.size == 4 and report.conversions[0].finished_ms == 550
  expect report.first_pictures() == [770, 770]
}

test "a later viewer finds the segments already converted" {
  report = run(night(formats(), [viewer("ann"), viewer("bo", [at(9000, :play)])]))
  expect report.conversions.size == 4 and report.first_pictures() == [660, 9110]
}

test "two titles don't share a conversion, and their viewers stall" {
  titles: List<Title> = [film(formats()), Title { ..film(formats()), name: "other" }]
  bo = Viewer { ..viewer("bo"), title: "other" }
  report = run(Scenario { ..night([], [viewer("ann"), bo]), titles })
  expect report.conversions.size == 8

  stall = report.viewers[0].pauses[1]
  expect (stall.reason, stall.bottleneck, stall.delays.conversion.most_jobs)
    == (:stall, :conversion, 2)
}

test "a conversion goes on if the viewer who started it leaves" {
  ann = viewer("ann", [at(0, :play), at(300, :stop)])
  report = run(night(formats(), [ann, viewer("bo", [at(100, :play)])]))
  expect report.conversions[0].finished_ms == 550
}

test "a conversion rests while nobody needs it, and then picks up where it was" {
  ann = viewer("ann", [at(0, :play), at(300, :stop)])
  expect run(night(formats(), [ann])).conversions.map(each => each.finished_ms) == [none]

  report = run(night(formats(), [ann, viewer("bo", [at(5000, :play)])]))
  expect (report.conversions[0].started_ms, report.conversions[0].finished_ms) == (0, 5250)
}

test "a slow conversion doesn't keep a player from a stored format" {
  both: List<Format> = [stored("hd", 1080, 4000), converted(stored("sd", 480, 1000), "hd", 500)]
  ann = run(night(both, [viewer("ann")])).viewers[0]
  expect ann.requests.map(each => each.format) == ["sd", "hd", "hd", "hd"]
}

test "a slow conversion keeps a player from a larger one" {
  (cost, second) = each((5, "hd"), (50, "sd"))
  sd = converted(stored("sd", 480, 500), "4k", cost)
  expect run(night(formats(cost) + [sd], [viewer("ann")])).viewers[0].requests[1].format == second
}

test "converting ahead overlaps with sending, and so saves a viewer from stalls" {
  (convert_ahead, stalls) = each((0, 3), (1, 0), (1000, 0))
  scenario = Scenario {
    ..night(formats(90), [viewer("ann")]),
    server: Server { ..server, convert_ahead },
  }

  report = run(scenario)
  expect report.viewers[0].pauses.count(pause => pause.reason is :stall) == stalls
  expect report.conversions.size == 4
}

test "a server converts no further ahead than it's told to" {
  convert_ahead = each(0, 1, 2)
  slow_upload = Server { ..server, upload_bytes_per_second: 100, convert_ahead }
  ann = viewer("ann", [at(0, :play), at(5000, :stop)])
  report = run(Scenario { ..night(formats(), [ann]), server: slow_upload })
  expect report.work.wasted.conversion_work == (1 + convert_ahead) * 50_000
}

test "a conversion reads the format that its recipe names" {
  listed = [stored("8k", 4320, 9000)] + formats()
  expect run(night(listed, [viewer("ann")])).conversions[0].finished_ms == 550
}
