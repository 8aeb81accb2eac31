import ./catalog { check_titles }
import ./jobs { Job }
import ./pauses { Delay, Delays }
import ./samples { converted, film, stored, tv }
import ./scenario { ByteCount, Format }

// A download that took a second.
fn arrival(bytes: ByteCount) -> Download {
  delays = Delays { upload: Delay { ms: 1000 } }
  Download { segment: 0, encoding: 0, bytes, requested_ms: 0, job: Job { stages: [] }, delays }
}

fn chosen(take formats: List<Format>, speeds: [ByteCount]) -> Text {
  checked = check_titles([film(formats)])[0]
  checked.encodings[pick(checked, tv(), none, 0, speeds.map(arrival))].name
}

const ladder: List<Format> = [
  stored("720p", 720, 400),
  stored("4k", 2160, 1),
  stored("1080p", 1080, 800),
  Format { ..stored("av1", 1080, 1), codec: "av1" },
  stored("480p", 480, 100),
]

test "a player starts with the smallest format that it can play, and falls back to it" {
  expect chosen(ladder, []) == "480p" and chosen(ladder, [1]) == "480p"
}

test "a player counts on 80% of its speed" {
  expect chosen(ladder, [999]) == "720p" and chosen(ladder, [1000]) == "1080p"
  expect chosen(ladder, [1_000_000_000_000]) == "1080p"
}

test "only the last three downloads count" {
  expect chosen(ladder, [3000, 1, 1]) == "1080p" and chosen(ladder, [3000, 1, 1, 1]) == "480p"
}

test "at one height, a stored format is best, and then the larger one" {
  thin = stored("thin", 720, 100)
  rich = stored("rich", 720, 200)
  expect chosen([thin, rich], [1000]) == "rich" and chosen([rich, thin], [1000]) == "rich"
  expect chosen([thin, converted(rich, "thin", 1)], [1000]) == "thin"
}

test "a tie goes to the format that's listed first" {
  expect chosen([stored("a", 720, 100), stored("b", 720, 100)], [each(1, 1000)]) == "a"
}

// A player whose last request was for `last`, and who holds `held_ms` of its 30,000, chooses again.
fn chosen_after(take formats: List<Format>, last: Size, arrived: [Download], held_ms: Int) -> Text {
  checked = check_titles([film(formats)])[0]
  checked.encodings[Chooser { last }.choose(checked, tv(), 0, arrived, held_ms, 0)].name
}

test "a dip is judged at the full speed, and a part of a millisecond counts" {
  // A segment of 1080p takes 2,000 ms at the first speed, and 2,666 2/3 at the second.
  (bytes, enough_ms, lower) =
    each((400, 17_000, "480p"), (300, 17_667, "480p"), (800, 16_000, "720p"))
  expect chosen_after(ladder, 2, [arrival(bytes)], enough_ms) == "1080p"
  expect chosen_after(ladder, 2, [arrival(bytes)], enough_ms - 1) == lower
}

test "time spent waiting for conversions only counts against riding out a converted format" {
  arrived = [Download { ..arrival(400), converting_ms: 500 }]
  sd = stored("sd", 480, 100)
  hd = stored("hd", 1080, 800)
  expect chosen_after([hd, sd], 0, arrived, 16_000) == "hd"
  expect chosen_after([converted(hd, "sd", 1), sd], 0, arrived, 16_999) == "sd"
}

test "a format is ridden out like a stored one if the next segment is ready in it" {
  arrived = [Download { ..arrival(400), converting_ms: 500 }]
  hd = converted(stored("hd", 1080, 800), "sd", 1, ready_segments: 1)
  checked = check_titles([film([hd, stored("sd", 480, 100)])])[0]
  (segment, name) = each((0, "hd"), (1, "sd"))
  expect checked.encodings[
    Chooser { last: 0 }.choose(checked, tv(), segment, arrived, 16_000, 0)
  ].name == name
}

test "a format that's ready still ranks below a stored one of its height" {
  rich = converted(stored("rich", 720, 200), "thin", 1, ready_segments: 4)
  expect chosen([rich, stored("thin", 720, 100)], [1000]) == "thin"
}

test "a player that's waiting may step down again, which restarts the wait" {
  checked = check_titles([film(ladder)])[0]
  var chooser = Chooser()
  for (now, speed, name) in [
    (0, 1, "480p"),
    (1, 1000, "1080p"),
    (2, 500, "720p"),
    (30_000, 1, "480p"),
    (89_999, 1000, "480p"),
    (90_000, 1000, "1080p"),
  ] {
    chosen_now = chooser.choose(checked, tv(), 0, [arrival(speed)], 0, now)
    expect checked.encodings[chosen_now].name == name
    chooser.record_request(chosen_now, 0, checked, now)
  }
}

test "falling back to the smallest format is a step up if that one is better" {
  checked = check_titles([film([stored("lean", 1080, 100), stored("fat", 720, 400)])])[0]
  chooser = Chooser { last: 1, stepped_down_ms: 0 }
  expect chooser.choose(checked, tv(), 0, [arrival(1)], 0, 59_999) == 1
  expect chooser.choose(checked, tv(), 0, [arrival(1)], 0, 60_000) == 0
}
