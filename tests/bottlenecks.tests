// A stall's bottleneck has to be something that's worth upgrading.

import random { Rng }

import /fourscreens { run }
import /src/jobs { Resource }
import /src/report { Pause }
import /src/samples { at, needing_conversion, night, server, tv, viewer }
import /src/scenario { Device, Scenario, Server, Viewer }

// Returns the last viewer's stalls.
fn stalls(scenario: Scenario) -> List<Pause> {
  run(scenario).viewers[scenario.viewers.size - 1].pauses.filter(pause => pause.reason is :stall)
}

fn upgraded(scenario: Scenario, resource: Resource) -> Scenario {
  var better = copy scenario
  match resource {
    :disk => better.server.disk_bytes_per_second = 1_000_000_000
    :conversion => better.server.conversion_power = 1_000_000_000
    :upload => better.server.upload_bytes_per_second = 1_000_000_000
  }

  better
}

// A second of video takes 1,500 ms to convert, 900 to send, and 1 each time that it's read or
// written.
fn slow_night(take viewers: List<Viewer>, convert_ahead: Size = 0) -> Scenario {
  formats = needing_conversion(9000, 9000, cost: 150)
  Scenario {
    ..night(formats, viewers),
    server: Server { ..server, disk_bytes_per_second: 1_000_000_000, convert_ahead },
  }
}

test "a conversion that can't keep up is blamed, even if most of it overlaps with sending" {
  // What starts each conversion early is the server's setting, or a viewer who gets there first.
  at_home = Viewer { ..viewer("ann"), is_at_home: true }
  scenario = each(slow_night([viewer("bo")], convert_ahead: 1), slow_night([at_home, viewer("bo")]))

  expect stalls(upgraded(scenario, :upload)).map(stall => stall.duration_ms)
    == stalls(scenario).map(stall => stall.duration_ms)
  expect stalls(upgraded(scenario, :conversion)) == []
  expect stalls(scenario).map(stall => stall.bottleneck) == List.filled(3, Resource.conversion)
}

test "sending is hidden for no longer than the segment before took" {
  var scenario = slow_night([viewer("bo")], convert_ahead: 1)
  scenario.titles[0].formats[1].segment_bytes[1] = 30_000
  stall = stalls(scenario)[0]
  expect (stall.delays.conversion.ms, stall.delays.upload.ms, stall.delays.upload.hidden_ms)
    == (600, 3000, 901)
  expect stall.bottleneck == :upload
}

test "sending is blamed if a viewer presses play when a conversion is nearly done" {
  bo = viewer("bo", [at(1400, :play)])
  at_home = Viewer { ..viewer("ann"), is_at_home: true }
  start = run(slow_night([at_home, bo])).viewers[1].pauses[0]
  expect (start.delays.conversion.ms, start.delays.upload.ms, start.bottleneck)
    == (101, 900, :upload)
}

test "sending is blamed if a conversion was nearly done when an earlier viewer left" {
  ann = viewer("ann", [at(0, :seek(1000)), at(0, :play), at(1200, :stop)])
  stall = stalls(slow_night([ann, viewer("bo", [at(5000, :play)])]))[0]
  expect (stall.delays.conversion.ms, stall.delays.upload.ms, stall.bottleneck)
    == (301, 900, :upload)
}

test "nothing is hidden by a conversion that has rested since the player's last request" {
  formats = needing_conversion(4000, 1000, cost: 150, count: 2)

  // Bo begins the second segment's conversion, and Ann requests the first segment at 100.
  (stop_ms, stall_ms, conversion_ms, hidden_ms) =
    each((100, 560, 1440, [0, 0, 0]), (101, 559, 1439, [10, 0, 100]))
  device = Device { ..tv(), start_ms: 1000 }
  bo = Viewer { ..viewer("bo", [at(0, :seek(1000)), at(0, :play), at(stop_ms, :stop)]), device }
  ann = Viewer { ..viewer("ann", [at(100, :play)]), device }

  [stall] = stalls(night(formats, [bo, ann])) else panic("she stalls once")
  delays = Resource.all.map(resource => stall.delays.at(resource))
  expect (stall.at_ms, stall.duration_ms) == (2760, stall_ms)
  expect delays.map(delay => delay.ms) == [20, conversion_ms, 100]
  expect delays.map(delay => delay.hidden_ms) == hidden_ms
}

// Every segment is alike, and `busy_ms` says how long the disk, conversion and the upload each need
// for a second of video.
fn steady_night(edit rng: Rng, busy_ms: [Int; 3]) -> Scenario {
  [disk_ms, conversion_ms, upload_ms] = busy_ms

  // The disk's time goes on reading the source. NOTES.md has the case in which downloads crowd it.
  formats = needing_conversion(100 * disk_ms, 100, cost: conversion_ms / 10, count: 60)

  // A buffer of less than a segment would cause stalls of its own.
  start_ms = 1 + rng.below(3000)
  device = Device { ..tv(), start_ms, buffer_ms: start_ms + 1000 + rng.below(5000) }
  var viewers = List.filled_by(rng.below(3), i => {
    Viewer { ..viewer("viewer {i}"), device, is_at_home: rng.below(2) == 0 }
  })

  viewers.push(Viewer { ..viewer("last"), device })
  upload_bytes_per_second = 100_000 * viewers.count(each => not each.is_at_home) / upload_ms
  Scenario {
    ..night(formats, viewers),
    server: Server { ..server, upload_bytes_per_second, convert_ahead: rng.below(3) },
  }
}

test "if just one resource can't keep up, it's blamed for every stall" (seed: u64, slow: Resource) {
  var rng = random.new(seed)

  // Another one keeps up, but perhaps only just, and the third is fast.
  var busy_ms = [10, 10, 10]
  busy_ms[rng.below(3)] = 10 + rng.below(890)
  busy_ms[Int(slow)] = 1100 + rng.below(900)
  blamed = stalls(steady_night(edit rng, busy_ms)).map(stall => stall.bottleneck)
  expect Set.of(blamed).keys() == [slow]
}

test "if two resources can't keep up, an idle one is blamed for no stall" (
  seed: u64,
  idle: Resource,
) {
  var rng = random.new(seed)

  // The two often take about as long as each other, which is when they overlap the most.
  slow_ms = 1100 + rng.below(900)
  spread_ms = [20, 900][rng.below(2)]
  var busy_ms = [slow_ms; 3]
  for edit ms in busy_ms { ms += rng.below(spread_ms) }
  busy_ms[Int(idle)] = 10
  blamed = stalls(steady_night(edit rng, busy_ms)).map(stall => stall.bottleneck)
  expect not blamed.is_empty() and not blamed.has(idle)
}
