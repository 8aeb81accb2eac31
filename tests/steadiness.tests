// A player doesn't follow every change in its speed.

import /fourscreens { run }
import /src/samples { at, fast_disk, film, stored, tv, viewer }
import /src/scenario { ByteCount, Device, Scenario, Title, Viewer }

// Ann watches a long title. At 40,000 Bo takes half of the upload, for one segment of another.
fn dip_night(bo_bytes: ByteCount = 150_000) -> Scenario {
  ann = Viewer { ..viewer("ann"), device: Device { ..tv(), buffer_ms: 10_000, start_ms: 1000 } }
  Scenario {
    server: fast_disk,
    titles: [
      film([stored("hd", 1080, 6000, 150), stored("sd", 480, 1000, 150)]),
      Title { ..film([stored("hd", 1080, bo_bytes, 1)]), name: "clip" },
    ],
    viewers: [ann, Viewer { ..viewer("bo", [at(40_000, :play)]), title: "clip" }],
  }
}

// Returns Ann's switches of requested format, after the first. Each is (segment, format, when).
fn switches(scenario: Scenario) -> List<(Int, Text, Int)> {
  var requests =
    run(scenario).viewers[0].requests.map(each => (each.segment, each.format, each.at_ms))
  expect requests[..2] == [(0, "sd", 0), (1, "hd", 101)]
  requests.dedup_by(each => each.1)
  requests[2..]
}

fn has_a_stall(scenario: Scenario) -> Bool {
  run(scenario).viewers[0].pauses.any(pause => pause.reason is :stall)
}

test "a player rides out a short dip" {
  expect switches(dip_night(20_000)) == [] and not has_a_stall(dip_night(20_000))
}

test "a player steps down once a segment would leave it with less than half of its buffer" {
  expect switches(dip_night()) == [(69, "sd", 62_921), (133, "hd", 123_102)]
  expect not has_a_stall(dip_night())
}

test "exactly half of the buffer is enough" {
  var scenario = dip_night()
  scenario.viewers[0].device.buffer_ms = 10_042
  expect switches(scenario) == [(70, "sd", 64_080), (135, "hd", 125_060)]
}

test "a seek that empties the buffer leaves nothing to ride out a dip with" {
  var scenario = dip_night()
  scenario.viewers[0].actions.push(at(45_000, :seek(70_000)))
  expect switches(scenario) == [(70, "sd", 45_000), (140, "hd", 105_202)]
}

test "a player steps up with its first request once settle_ms have passed" {
  (settle_ms, up_ms) = each((1, 71_102), (60_181, 123_102), (60_182, 124_102))
  var scenario = dip_night()
  scenario.viewers[0].device.settle_ms = settle_ms
  expect switches(scenario).map(each => (each.1, each.2)) == [("sd", 62_921), ("hd", up_ms)]
}

test "stopping and starting again doesn't change the wait" {
  var scenario = dip_night()
  scenario.viewers[0].actions += [at(80_000, :stop), at(81_000, :seek(0)), at(81_000, :play)]
  expect switches(scenario) == [(69, "sd", 62_921), (52, "hd", 123_102)]
}
