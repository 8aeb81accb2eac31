// The limits on hidden time, which is reading or sending that a pause isn't blamed on.

import /fourscreens { run }
import /src/jobs { Resource }
import /src/report { Pause }
import /src/samples { converted, film, stored, viewer }
import /src/scenario { ByteCount, Device, Format, Power, Scenario, Server, Title, Viewer }

const device = Device { codecs: ["h264"], max_height: 1080 }

// These two list the disk, conversion and the upload.
fn Pause.delays_ms(self) -> List<Int> { Resource.all.map(resource => Int(@delays.at(resource).ms)) }

fn Pause.hidden_ms(self) -> List<Int> {
  Resource.all.map(resource => Int(@delays.at(resource).hidden_ms))
}

// A segment lasts 4 s, and takes 1 ms to read or write. With an upload of 200,000 it takes 5 s to
// send, and with a power of 40 it takes 5 s to convert.
fn overloaded_night(upload_bytes_per_second: ByteCount, conversion_power: Power) -> Scenario {
  formats: List<Format> = [
    stored("4k", 2160, 1_000_000),
    converted(stored("hd", 720, 1_000_000), "4k", 50),
  ]

  Scenario {
    server: Server {
      disk_bytes_per_second: 1_000_000_000,
      upload_bytes_per_second,
      conversion_power,
      convert_ahead: 1,
    },
    titles: [Title { ..film(formats), segment_ms: 4000 }],
    viewers: [Viewer { ..viewer("ann"), device }],
  }
}

test "an idle disk isn't blamed when neither conversion nor the upload can keep up" {
  stall = run(overloaded_night(200_000, 40)).viewers[0].pauses[1]
  expect (stall.reason, stall.at_ms, stall.duration_ms) == (:stall, 14_004, 1003)
  expect stall.delays_ms() == [3, 0, 5000] and stall.hidden_ms() == [2, 0, 4000]
  expect stall.bottleneck == :upload
}

test "sending is hidden for no longer than a segment lasts" {
  (upload, power, conversion_ms, upload_ms, bottleneck) = each(
    (250_000, 40, 1000, 4000, Resource.conversion),
    (249_950, 40, 999, 4001, Resource.conversion),
    (200_000, 25, 3000, 5000, Resource.conversion),
    (200_000, 39, 129, 5000, Resource.upload),
  )

  stall = run(overloaded_night(upload, power)).viewers[0].pauses[1]
  expect stall.delays_ms() == [3, conversion_ms, upload_ms] and stall.hidden_ms() == [2, 0, 4000]
  expect (stall.reason, stall.bottleneck) == (:stall, bottleneck)
}
