// A title so long that a run takes about a second, or else, if its time goes by the square of the
// title's length, many times a test's limit.

import /fourscreens { run }
import /src/samples { at, needing_conversion, night, viewer }
import /src/scenario { Action, Count, Format, max_ms }

const segments = 100_000

// Nobody can play the original. Converting a segment takes 60 ms, and fetching it 110.
fn formats(ready_segments: Count = 0) -> List<Format> {
  needing_conversion(4000, 1000, cost: 1, count: segments, ready_segments: ready_segments)
}

test "a server can be told to convert the whole of a long title ahead" {
  ready_segments = each(0, segments / 2)
  var scenario = night(formats(ready_segments), [viewer("ann")])
  scenario.server.convert_ahead = segments
  report = run(scenario)
  expect report.viewers[0].outcome == :finished
  expect report.conversions.size == segments - ready_segments
}

// Presses a button twice a second, and every fourth one is a seek to another part of the title.
fn restless() -> List<Action> {
  List.filled_by(segments, i => at(500 * i, match i % 4 {
    0 => :play
    1 => :hold
    2 => :play
    _ => :seek(i * 7919 % segments * 1000)
  }))
}

test "no setting makes a run's time go by the square of its length" {
  actions: List<Action> = if each(false, true) { restless() } else { [at(0, :play)] }
  var scenario = night(formats(), [viewer("ann", actions)])
  scenario.server.convert_ahead = each(0, 1 << 56)
  edit device = scenario.viewers[0].device
  (device.start_ms, device.buffer_ms) = each((1, 1), (1, max_ms), (max_ms, max_ms))
  expect run(scenario).viewers[0].outcome == :finished
}
