import /fourscreens { run }
import /src/pauses { Delay, Delays }
import /src/report { Pause }
import /src/samples { at, night, server, stored, tv, viewer }
import /src/scenario { Device, Format, Scenario, Server, Viewer }

test "a viewer who is alone only waits to start" {
  expect run(night([stored("hd", 1080, 6000)], [viewer("ann")])).viewers[0].pauses == [
    Pause {
      at_ms: 0,
      duration_ms: 660,
      position_ms: 0,
      reason: :start,
      bottleneck: :upload,
      delays: Delays {
        disk: Delay { ms: 60, most_jobs: 1 },
        upload: Delay { ms: 600, most_jobs: 1 },
      },
    },
  ]
}

test "a relative who tunes in causes stalls, which are blamed on the upload" {
  ann = run(
    night([stored("hd", 1080, 6000)], [viewer("ann"), viewer("bo", [at(660, :play)])])
  ).viewers[0]
  stall = ann.pauses[1]
  expect (stall.reason, stall.at_ms, stall.duration_ms, stall.position_ms)
    == (:stall, 1660, 320, 1000)
  expect stall.bottleneck == :upload and stall.delays.upload == Delay { ms: 1200, most_jobs: 2 }
}

test "a slow disk is blamed even if the picture froze while the segment was being sent" {
  slow_disk = Server { ..server, disk_bytes_per_second: 1000 }
  scenario = Scenario { ..night([stored("hd", 1080, 1000)], [viewer("ann")]), server: slow_disk }
  stall = run(scenario).viewers[0].pauses[1]
  expect stall.duration_ms == 100 and stall.bottleneck == :disk
  expect (stall.delays.disk.ms, stall.delays.upload.ms) == (1000, 100)
}

test "a segment that arrives just in time causes no pause" {
  (bytes, stalls) = each((9090, 0), (9091, 1))
  hd = Format { ..stored("hd", 1080, 1), segment_bytes: [1000, bytes] }
  pauses = run(night([hd], [viewer("ann")])).viewers[0].pauses
  expect pauses[1..].map(pause => pause.duration_ms) == List.filled(stalls, 1)
}

test "a pause that lasts for several segments is one pause" {
  ann = Viewer { ..viewer("ann"), device: Device { ..tv(), start_ms: 3000 } }
  pauses = run(night([stored("hd", 1080, 1000)], [ann])).viewers[0].pauses
  expect pauses.map(pause => (pause.duration_ms, pause.delays.total_ms())) == [(330, 330)]
}

test "a pause keeps the most jobs that it met, even if the others have left by its end" {
  bo = viewer("bo", [at(0, :play), at(320, :stop)])
  start = run(night([stored("hd", 1080, 6000)], [viewer("ann"), bo])).viewers[0].pauses[0]
  expect start.delays.upload == Delay { ms: 700, most_jobs: 2 }
}
