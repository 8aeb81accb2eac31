// The limits on hidden time, which is reading or sending that a pause isn't blamed on.

import /fourscreens { run }
import /src/jobs { Resource }
import /src/report { Pause }
import /src/samples { at, fast_disk, film, needing_conversion, night, slow_night, tv, viewer }
import /src/scenario { Action, ByteCount, Device, Power, Scenario, Server, Title, Viewer }
import ./reading { stalls }

// It waits for the usual 4 s of video before it starts.
const usual = Device { codecs: ["h264"], max_height: 1080 }

// These two list the disk, conversion and the upload.
fn Pause.delays_ms(self) -> List<Int> { Resource.all.map(resource => Int(@delays.at(resource).ms)) }

fn Pause.hidden_ms(self) -> List<Int> {
  Resource.all.map(resource => Int(@delays.at(resource).hidden_ms))
}

// A segment lasts 4 s, and takes 1 ms to read or write. With an upload of 200,000 it takes 5 s to
// send, and with a power of 40 it takes 5 s to convert.
fn overloaded_night(upload_bytes_per_second: ByteCount, conversion_power: Power) -> Scenario {
  formats = needing_conversion(1_000_000, 1_000_000, cost: 50)

  Scenario {
    server: Server { ..fast_disk, upload_bytes_per_second, conversion_power, convert_ahead: 1 },
    titles: [Title { ..film(formats), segment_ms: 4000 }],
    viewers: [Viewer { ..viewer("ann"), device: usual }],
  }
}

test "an idle disk isn't blamed when neither conversion nor the upload can keep up" {
  stall = run(overloaded_night(200_000, 40)).viewers[0].pauses[1]
  expect (stall.reason, stall.at_ms, stall.duration_ms) == (:stall, 14_004, 1003)
  expect stall.delays_ms() == [3, 0, 5000] and stall.hidden_ms() == [2, 0, 4000]
  expect stall.bottleneck == :upload
}

test "sending is hidden for no longer than a segment lasts" {
  (upload, power, conversion_ms, upload_ms, bottleneck) = each(
    (250_000, 40, 1000, 4000, Resource.conversion),
    (249_950, 40, 999, 4001, Resource.conversion),
    (200_000, 25, 3000, 5000, Resource.conversion),
    (200_000, 39, 129, 5000, Resource.upload),
  )

  stall = run(overloaded_night(upload, power)).viewers[0].pauses[1]
  expect stall.delays_ms() == [3, conversion_ms, upload_ms] and stall.hidden_ms() == [2, 0, 4000]
  expect (stall.reason, stall.bottleneck) == (:stall, bottleneck)
}

test "sending is hidden for no longer than the segment before took" {
  var scenario = slow_night([viewer("bo")], convert_ahead: 1)
  scenario.titles[0].formats[1].segment_bytes[1] = 30_000
  stall = stalls(scenario)[0]
  expect (stall.delays.conversion.ms, stall.delays.upload.ms, stall.delays.upload.hidden_ms)
    == (600, 3000, 901)
  expect stall.bottleneck == :upload
}

test "the time that a conversion spent resting hides nothing" {
  // A segment takes 1 s to convert, and 10 s to send.
  formats = needing_conversion(1000, 100_000, cost: 25, count: 2)

  // Bo runs the second one's conversion for 100 ms, and again from 3 ms before Ann requests it.
  bo = viewer("bo", [at(0, :seek(4000)), at(0, :play), at(100, :stop), at(71_000, :play)])
  ann = viewer("ann", [at(60_000, :play)])
  scenario = Scenario {
    server: fast_disk,
    titles: [Title { ..film(formats), segment_ms: 4000 }],
    viewers: [Viewer { ..bo, device: usual, is_at_home: true }, Viewer { ..ann, device: usual }],
  }

  stall = run(scenario).viewers[1].pauses[1]
  expect (stall.reason, stall.at_ms, stall.duration_ms) == (:stall, 75_003, 6900)
  expect stall.delays_ms() == [2, 898, 10_000] and stall.hidden_ms() == [1, 0, 103]
  expect stall.bottleneck == :upload
}

test "sending is blamed if a conversion was nearly done when an earlier viewer left" {
  ann = viewer("ann", [at(0, :seek(1000)), at(0, :play), at(1200, :stop)])
  stall = stalls(slow_night([ann, viewer("bo", [at(5000, :play)])]))[0]
  expect (stall.delays.conversion.ms, stall.delays.upload.ms, stall.bottleneck)
    == (301, 900, :upload)
}

test "nothing is hidden by a conversion that has rested since the player's last request" {
  formats = needing_conversion(4000, 1000, cost: 150, count: 2)

  // Bo begins the second segment's conversion, and Ann requests the first segment at 100.
  (stop_ms, stall_ms, conversion_ms, hidden_ms) =
    each((100, 560, 1440, [0, 0, 0]), (101, 559, 1439, [10, 0, 100]))
  device = Device { ..tv(), start_ms: 1000 }
  bo = Viewer { ..viewer("bo", [at(0, :seek(1000)), at(0, :play), at(stop_ms, :stop)]), device }
  ann = Viewer { ..viewer("ann", [at(100, :play)]), device }

  [stall] = stalls(night(formats, [bo, ann])) else panic("she stalls once")
  expect (stall.at_ms, stall.duration_ms) == (2760, stall_ms)
  expect stall.delays_ms() == [20, conversion_ms, 100] and stall.hidden_ms() == hidden_ms
}

test "sending is blamed if a viewer presses play when a conversion is nearly done" {
  bo = viewer("bo", [at(1400, :play)])
  at_home = Viewer { ..viewer("ann"), is_at_home: true }
  start = run(slow_night([at_home, bo])).viewers[1].pauses[0]
  expect (start.delays.conversion.ms, start.delays.upload.ms, start.bottleneck)
    == (101, 900, :upload)
}

test "the second segment of a start may hide time" {
  ann = Viewer { ..viewer("ann"), device: Device { ..tv(), start_ms: 2000 } }
  [start] = run(slow_night([ann], convert_ahead: 1, count: 3)).viewers[0].pauses
    else panic("she waits once")
  expect (start.reason, start.at_ms, start.duration_ms) == (:start, 0, 3905)
  expect start.delays_ms() == [5, 2100, 1800] and start.hidden_ms() == [1, 0, 900]
  expect start.bottleneck == :conversion
}

// Returns Ann's pauses after her start. She requests the second of `count` segments at 2,403, when
// its conversion is under way. It's sent from 3,005 to 3,905, and she runs dry at 3,403.
fn pauses_after(presses: List<Action>, count: Size = 2) -> List<Pause> {
  ann = Viewer {
    ..viewer("ann", [at(0, :play)] + presses),
    device: Device { ..tv(), start_ms: 1000 },
  }

  copy run(slow_night([ann], convert_ahead: 1, count: count)).viewers[0].pauses[1..]
}

test "nothing is hidden after a seek to the segment that's on its way" {
  [seek] = pauses_after([at(2500, :seek(1000))]) else panic("she waits once")
  expect (seek.reason, seek.at_ms, seek.duration_ms) == (:seek, 2500, 1405)
  expect seek.delays_ms() == [2, 600, 900] and seek.hidden_ms() == [0, 0, 0]
  expect seek.bottleneck == :upload
}

test "time that was hidden before such a seek only stays hidden in a pause that had ended" {
  [stall, seek] = pauses_after([at(3500, :seek(1000))]) else panic("she waits twice")
  expect (stall.reason, stall.at_ms, stall.duration_ms) == (:stall, 3403, 97)
  expect stall.delays_ms() == [2, 600, 495] and stall.hidden_ms() == [1, 0, 495]
  expect stall.bottleneck == :conversion

  expect (seek.reason, seek.at_ms, seek.duration_ms) == (:seek, 3500, 405)
  expect seek.delays_ms() == [2, 600, 900] and seek.hidden_ms() == [0, 0, 0]
  expect seek.bottleneck == :upload
}

test "time stays hidden after a seek into the buffer, or a play that ends a hold" {
  (pauses, at_ms, duration_ms) = each(
    (pauses_after([at(2500, :seek(0))]), 3500, 405),
    (pauses_after([at(3500, :hold), at(3600, :play)]), 3600, 305),
  )

  stall = pauses.last() else panic("she stalls")
  expect (stall.reason, stall.at_ms, stall.duration_ms) == (:stall, at_ms, duration_ms)
  expect stall.delays_ms() == [2, 600, 900] and stall.hidden_ms() == [1, 0, 900]
  expect stall.bottleneck == :conversion
}

test "a seek on hold also hides nothing of its first segment, but the next hides time again" {
  presses: List<Action> = [at(2500, :hold), at(3200, :seek(1000)), at(3500, :play)]
  [seek, stall] = pauses_after(presses, count: 3) else panic("she waits twice")
  expect (seek.reason, seek.at_ms, seek.duration_ms) == (:seek, 3500, 405)
  expect seek.delays_ms() == [2, 600, 900] and seek.hidden_ms() == [0, 0, 0]
  expect seek.bottleneck == :upload

  expect (stall.reason, stall.at_ms, stall.duration_ms) == (:stall, 4905, 502)
  expect stall.delays_ms() == [2, 600, 900] and stall.hidden_ms() == [1, 0, 900]
  expect stall.bottleneck == :conversion
}

test "a play after a stop hides nothing of its first segment, but the next hides time again" {
  // The first of these pauses is the stall that she stops in.
  [_, start, stall] =
    pauses_after([at(3500, :stop), at(3500, :play)], count: 3) else panic("she waits three times")
  expect (start.reason, start.at_ms, start.duration_ms) == (:start, 3500, 901)
  expect start.delays_ms() == [1, 0, 900] and start.hidden_ms() == [0, 0, 0]
  expect start.bottleneck == :upload

  expect (stall.reason, stall.at_ms, stall.duration_ms) == (:stall, 5401, 6)
  expect stall.delays_ms() == [2, 104, 900] and stall.hidden_ms() == [1, 0, 900]
  expect stall.bottleneck == :conversion
}
