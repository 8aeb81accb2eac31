import ./jobs { Job }

fn arrival(segment: Size) -> Download {
  Download { segment, encoding: 0, bytes: 1, requested_ms: 0, job: Job { stages: [] } }
}

fn holding(count: Size) -> Playback {
  var playback = Playback(1000)
  for segment in 0..count { playback.add(arrival(segment)) }
  playback
}

test "showing a segment drains the buffer" {
  var playback = holding(2)
  expect playback.buffered_ms() == 2000 and playback.next_segment() == 2

  playback.show(0, 400)
  expect playback.buffered_ms() == 1600 and playback.ms_left_in_segment() == 600

  playback.show(400, 600)
  playback.show(1000, 1000)
  expect playback.is_empty() and playback.buffered_ms() == 0 and playback.next_segment() == 2
}

test "a showing lasts until its segment ends or the picture stops" {
  var playback = holding(2)
  playback.show(50, 400)
  playback.show(450, 600)
  playback.show(1050, 100)
  playback.show(2000, 100)
  expect playback.showings == [
    Showing { at_ms: 50, from_ms: 0, to_ms: 1000, download: 0, follows_seek: false },
    Showing { at_ms: 1050, from_ms: 1000, to_ms: 1100, download: 1, follows_seek: false },
    Showing { at_ms: 2000, from_ms: 1100, to_ms: 1200, download: 1, follows_seek: false },
  ]
}
