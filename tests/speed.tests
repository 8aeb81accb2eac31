// A title so long that a run takes about a second, or else, if its time goes by the square of the
// title's length, many times a test's limit.

import /fourscreens { run }
import /src/samples { converted, night, stored, viewer }
import /src/scenario { Format }

const segments = 100_000

// Nobody can play the original. Converting a segment takes 60 ms, and fetching it 110.
fn formats() -> List<Format> {
  [stored("4k", 2160, 4000, segments), converted(stored("hd", 1080, 1000, segments), "4k", 1)]
}

test "a server can be told to convert the whole of a long title ahead" {
  var scenario = night(formats(), [viewer("ann")])
  scenario.server.convert_ahead = segments
  report = run(scenario)
  expect report.viewers[0].outcome == :finished and report.conversions.size == segments
}
