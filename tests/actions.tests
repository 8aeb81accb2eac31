import /fourscreens { run }
import /src/report { ViewerReport }
import /src/samples { at, night, stored, viewer }
import /src/scenario { Action }
import ./reading { waits }

// Ann presses play at 0. Left alone, she'd get a segment every 110 ms, and have all 4 by 440.
fn ann_after(actions: [Action]) -> ViewerReport {
  run(night([stored("hd", 1080, 1000)], [viewer("ann", [at(0, :play)] + actions)])).viewers[0]
}

// Each is (when, position, duration).
fn ViewerReport.seen(self) -> List<(Int, Int, Int)> {
  @showings.map(each => (each.at_ms, each.position_ms, each.duration_ms))
}

fn ViewerReport.asked(self) -> List<(Int, Bool)> {
  @requests.map(each => (each.segment, each.has_arrived))
}

test "a seek within the buffer needs no pause and no new request" {
  ann = ann_after([at(500, :seek(2500))])
  expect ann.seen() == [(110, 0, 390), (500, 2500, 500), (1000, 3000, 1000)]
  expect waits(ann) == [(:start, 0, 110)] and ann.requests.size == 4
}

test "a seek to the segment that's on its way keeps that download" {
  ann = ann_after([at(250, :seek(2000))])
  expect ann.asked() == [(0, true), (1, true), (2, true), (3, true)]
  expect waits(ann) == [(:start, 0, 110), (:seek, 250, 80)]
}

test "a seek beyond it abandons the download" {
  ann = ann_after([at(150, :seek(3200))])
  expect ann.asked() == [(0, true), (1, false), (3, true)]
  expect ann.seen() == [(110, 0, 40), (260, 3200, 800)]
}

test "a seek back replays the current segment, but downloads an earlier one again" {
  expect waits(ann_after([at(1500, :seek(1000))])) == [(:start, 0, 110)]

  // The segment has only 1 ms left to show, so she then stalls for the next one.
  ann = ann_after([at(1500, :seek(999))])
  expect waits(ann) == [(:start, 0, 110), (:seek, 1500, 110), (:stall, 1611, 109)]
  expect ann.requests.size == 8
}

test "a seek to an earlier segment keeps nothing, not even the segments after its target" {
  ann = ann_after([at(1500, :seek(999))])
  expect ann.requests.map(each => each.segment) == [0, 1, 2, 3, 0, 1, 2, 3]
  expect ann.requests.map(each => each.was_shown)
    == [true, true, false, false, true, true, true, true]
}

test "a seek to the end finishes the title" {
  ann = ann_after([at(150, :seek(4000))])
  expect ann.outcome == :finished and ann.asked() == [(0, true), (1, false)]
}

test "a hold isn't a pause, and the buffer fills meanwhile" {
  ann = ann_after([at(50, :hold), at(9000, :play)])
  expect waits(ann) == [(:start, 0, 50)] and ann.seen()[0] == (9000, 0, 1000)
}

test "a viewer who never comes back is left on hold" {
  ann = ann_after([at(200, :hold)])
  expect ann.outcome == :on_hold and ann.seen() == [(110, 0, 90)] and ann.requests.size == 4
}

test "a stop empties the buffer and keeps the position" {
  expect ann_after([at(150, :stop)]).asked() == [(0, true), (1, false)]
  expect ann_after([at(150, :stop), at(200, :hold)]).outcome == :stopped

  ann = ann_after([at(1500, :stop), at(2000, :play)])
  expect waits(ann) == [(:start, 0, 110), (:start, 2000, 110)]
    and ann.seen()[2] == (2110, 1390, 610)
}

test "a finished title is only shown again after a seek and a play" {
  expect ann_after([at(5000, :play)]).showings.size == 4
  expect ann_after([at(5000, :seek(3000))]).showings.size == 4
  expect ann_after([at(5000, :seek(3000)), at(5000, :play)]).seen()[4] == (5110, 3000, 1000)
}

test "actions are taken by their time, and then in the order given" {
  expect ann_after([at(900, :play), at(200, :hold)]).outcome == :finished
  expect ann_after([at(200, :hold), at(200, :play)]).outcome == :finished
  expect ann_after([at(200, :play), at(200, :hold)]).outcome == :on_hold
}

test "a pause is split by time on hold, or by a change in its position or reason" {
  expect waits(ann_after([at(50, :hold), at(51, :play)])) == [(:start, 0, 50), (:start, 51, 59)]
  expect waits(ann_after([at(50, :seek(0))])) == [(:start, 0, 50), (:seek, 50, 60)]
  expect waits(ann_after([at(0, :seek(0)), at(50, :seek(1))])) == [(:seek, 0, 50), (:seek, 50, 60)]
}

test "a pause goes on through presses that leave its position and reason as they were" {
  expect waits(ann_after([at(50, :hold), at(50, :play)])) == [(:start, 0, 110)]
  expect waits(ann_after([at(50, :stop), at(50, :play)])) == [(:start, 0, 160)]
  expect waits(ann_after([at(0, :seek(0)), at(50, :seek(0))])) == [(:seek, 0, 110)]
}

test "of two seeks in one millisecond, the one that's listed last wins" {
  // The first one drops the segment that the second one wants, so that's downloaded again.
  expect ann_after([at(500, :seek(3000)), at(500, :seek(2000))]).seen()[1] == (610, 2000, 1000)
}
