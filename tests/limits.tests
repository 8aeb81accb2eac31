import /fourscreens { run }
import /src/samples { converted, night, stored, tv, viewer }
import /src/scenario { Device, Format, Scenario, Server, Title, Viewer }

const most = 1_000_000_000_000
const billion = 1_000_000_000

test "every number can be at either end of its range" {
  bytes = each(1, most)
  segment_ms = each(1, billion / 4)
  server = Server {
    disk_bytes_per_second: each(1, most),
    upload_bytes_per_second: each(1, most),
    conversion_power: each(1, billion),
    convert_ahead: each(0, 1 << 56),
  }

  formats: List<Format> = [
    stored("hd", 1080, bytes),
    converted(stored("sd", 1, 1), "hd", each(1, billion)),
  ]
  device = Device { ..tv(), buffer_ms: each(1, billion) }
  viewers = List.filled_by(3, i => Viewer { ..viewer("viewer {i}"), device })
  report = run(Scenario { server, titles: [Title { name: "film", segment_ms, formats }], viewers })
  expect report.ended_ms == billion or report.viewers.all(each => each.outcome is :finished)
}

test "a server that's too slow to deliver anything leaves one long pause" {
  ann = run(night([stored("hd", 1080, most)], [viewer("ann")])).viewers[0]
  expect ann.outcome == :watching and ann.showings == []
  expect ann.pauses.map(pause => (pause.duration_ms, pause.bottleneck)) == [(billion, :disk)]
}
