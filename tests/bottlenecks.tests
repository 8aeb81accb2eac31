// What stalls are blamed on, in nights where it's plain which resources can keep up. In others, the
// blame may not name what to upgrade. hidden.tests has the limits on hidden time.

import random { Rng }

import /src/jobs { Resource }
import /src/samples { needing_conversion, night, server, slow_night, tv, viewer }
import /src/scenario { Device, Scenario, Server, Viewer }
import ./reading { stalls }

fn upgraded(scenario: Scenario, resource: Resource) -> Scenario {
  var better = copy scenario
  match resource {
    :disk => better.server.disk_bytes_per_second = 1_000_000_000
    :conversion => better.server.conversion_power = 1_000_000_000
    :upload => better.server.upload_bytes_per_second = 1_000_000_000
  }

  better
}

test "a conversion that can't keep up is blamed, even if most of it overlaps with sending" {
  // What starts each conversion early is the server's setting, or a viewer who gets there first.
  at_home = Viewer { ..viewer("ann"), is_at_home: true }
  scenario = each(slow_night([viewer("bo")], convert_ahead: 1), slow_night([at_home, viewer("bo")]))

  expect stalls(upgraded(scenario, :upload)).map(stall => stall.duration_ms)
    == stalls(scenario).map(stall => stall.duration_ms)
  expect stalls(upgraded(scenario, :conversion)) == []
  expect stalls(scenario).map(stall => stall.bottleneck) == List.filled(3, Resource.conversion)
}

// Every segment is alike, and `busy_ms` says how long the disk, conversion and the upload each need
// for a second of video.
fn steady_night(edit rng: Rng, busy_ms: [Int; 3]) -> Scenario {
  [disk_ms, conversion_ms, upload_ms] = busy_ms

  // The disk's time goes on reading the source. README.md has the case where downloads crowd it.
  formats = needing_conversion(100 * disk_ms, 100, cost: conversion_ms / 10, count: 60)

  // A buffer of less than a segment would cause stalls of its own.
  start_ms = 1 + rng.below(3000)
  device = Device { ..tv(), start_ms, buffer_ms: start_ms + 1000 + rng.below(5000) }
  var viewers = List.filled_by(rng.below(3), i => {
    Viewer { ..viewer("viewer {i}"), device, is_at_home: rng.below(2) == 0 }
  })

  viewers.push(Viewer { ..viewer("last"), device })
  upload_bytes_per_second = 100_000 * viewers.count(each => not each.is_at_home) / upload_ms
  Scenario {
    ..night(formats, viewers),
    server: Server { ..server, upload_bytes_per_second, convert_ahead: rng.below(3) },
  }
}

test "if just one resource can't keep up, it's blamed for every stall" (seed: u64, slow: Resource) {
  var rng = random.new(seed)

  // Another one keeps up, but perhaps only just, and the third is fast.
  var busy_ms = [10, 10, 10]
  busy_ms[rng.below(3)] = 10 + rng.below(890)
  busy_ms[Int(slow)] = 1100 + rng.below(900)
  blamed = stalls(steady_night(edit rng, busy_ms)).map(stall => stall.bottleneck)
  expect Set.of(blamed).keys() == [slow]
}

test "if two resources can't keep up, an idle one is blamed for no stall" (
  seed: u64,
  idle: Resource,
) {
  var rng = random.new(seed)

  // The two often take about as long as each other, which is when they overlap the most.
  slow_ms = 1100 + rng.below(900)
  spread_ms = [20, 900][rng.below(2)]
  var busy_ms = [slow_ms; 3]
  for edit ms in busy_ms { ms += rng.below(spread_ms) }
  busy_ms[Int(idle)] = 10
  blamed = stalls(steady_night(edit rng, busy_ms)).map(stall => stall.bottleneck)
  expect not blamed.is_empty() and not blamed.has(idle)
}
