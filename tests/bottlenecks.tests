// A stall's bottleneck has to be something that's worth upgrading.

import /fourscreens { run }
import /src/jobs { Resource }
import /src/report { Pause }
import /src/samples { converted, night, server, stored, viewer }
import /src/scenario { Format, Scenario, Server, Viewer }

// Returns the last viewer's stalls.
fn stalls(scenario: Scenario) -> List<Pause> {
  run(scenario).viewers[scenario.viewers.size - 1].pauses.filter(pause => pause.reason is :stall)
}

fn upgraded(scenario: Scenario, resource: Resource) -> Scenario {
  var better = copy scenario
  match resource {
    :disk => better.server.disk_bytes_per_second = 1_000_000_000
    :conversion => better.server.conversion_power = 1_000_000_000
    :upload => better.server.upload_bytes_per_second = 1_000_000_000
  }

  better
}

test "a conversion that can't keep up is blamed, even if most of it overlaps with sending" {
  // A second of video takes 1,500 ms to convert and 900 to send. What starts each conversion early
  // is the server's setting, or a viewer at home who gets to the segment first.
  formats: List<Format> = [stored("4k", 2160, 9000), converted(stored("hd", 1080, 9000), "4k", 150)]
  fast_disk = Server { ..server, disk_bytes_per_second: 1_000_000_000 }
  at_home = Viewer { ..viewer("ann"), is_at_home: true }
  scenario = each(
    Scenario { ..night(formats, [viewer("bo")]), server: Server { ..fast_disk, convert_ahead: 1 } },
    Scenario { ..night(formats, [at_home, viewer("bo")]), server: fast_disk },
  )

  expect stalls(upgraded(scenario, :upload)).map(stall => stall.duration_ms)
    == stalls(scenario).map(stall => stall.duration_ms)
  expect stalls(upgraded(scenario, :conversion)) == []
  expect stalls(scenario).map(stall => stall.bottleneck) == List.filled(3, Resource.conversion)
}
