import /fourscreens { run }
import /src/report { Request, Showing }
import /src/samples { at, night, stored, tv, viewer }
import /src/scenario { Device, Scenario, Viewer }

const hd = stored("hd", 1080, 1000)

test "a segment is read, then sent, and then shown" {
  report = run(night([stored("hd", 1080, 1000, 2)], [viewer("ann")]))
  ann = report.viewers[0]
  expect ann.requests == [
    Request {
      at_ms: 0,
      duration_ms: 110,
      segment: 0,
      format: "hd",
      has_arrived: true,
      was_shown: true,
    },
    Request {
      at_ms: 110,
      duration_ms: 110,
      segment: 1,
      format: "hd",
      has_arrived: true,
      was_shown: true,
    },
  ]

  expect ann.showings == [
    Showing { at_ms: 110, duration_ms: 1000, position_ms: 0, segment: 0, format: "hd" },
    Showing { at_ms: 1110, duration_ms: 1000, position_ms: 1000, segment: 1, format: "hd" },
  ]

  expect ann.outcome == :finished and report.ended_ms == 2110
}

test "two viewers each get half of the server" {
  report = run(night([hd], [viewer("ann"), viewer("bo")]))
  expect report.viewers.map(each => each.showings[0].at_ms) == [220, 220]
}

test "a player waits for start_ms of video, or for the whole title" {
  (start_ms, starts_at) = each((2000, 220), (2001, 330), (30_000, 440))
  ann = Viewer { ..viewer("ann"), device: Device { ..tv(), start_ms } }
  expect run(night([hd], [ann])).viewers[0].showings[0].at_ms == starts_at
}

test "a player with a full buffer waits before its next request" {
  ann = Viewer { ..viewer("ann"), device: Device { ..tv(), buffer_ms: 1500 } }
  expect run(night([hd], [ann])).viewers[0].requests.map(each => each.at_ms) == [0, 110, 611, 1611]
}

test "a player skips formats that it can't play" {
  ann = run(night([stored("4k", 2160, 10), hd], [viewer("ann")])).viewers[0]
  expect ann.requests.all(request => request.format == "hd")
}

test "until_ms cuts a run short" {
  report =
    run(Scenario { ..night([hd], [viewer("ann"), viewer("bo", [at(150, :play)])]), until_ms: 150 })
  expect report.ended_ms == 150
  expect report.viewers.map(each => each.outcome) == [:watching, :stopped]
  expect report.viewers[0].requests.map(each => each.has_arrived) == [true, false]
  expect report.viewers[0].showings.map(each => each.duration_ms) == [40]
}

test "a night with nobody watching ends at once" {
  expect run(night([hd], [])).ended_ms == 0
  expect run(night([hd], [viewer("ann", [])])).ended_ms == 0
}

test "a viewer at home shares the disk, but not the upload" {
  report = run(night([hd], [Viewer { ..viewer("ann"), is_at_home: true }, viewer("bo")]))
  expect report.viewers.map(each => each.showings[0].at_ms) == [20, 120]
  expect report.viewers.map(each => each.work.total.upload_bytes) == [0, 4000]
}
