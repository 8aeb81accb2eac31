import ./catalog { check_titles }
import ./jobs { Job }
import ./pauses { Delay, Delays }
import ./samples { converted, film, stored, tv }
import ./scenario { ByteCount, Format }

// A download that took a second.
fn arrival(bytes: ByteCount) -> Download {
  delays = Delays { upload: Delay { ms: 1000 } }
  Download { segment: 0, encoding: 0, bytes, requested_ms: 0, job: Job { stages: [] }, delays }
}

fn chosen(take formats: List<Format>, speeds: [ByteCount]) -> Text {
  checked = check_titles([film(formats)])[0]
  checked.encodings[choose(checked, tv(), speeds.map(arrival))].name
}

const ladder: List<Format> = [
  stored("720p", 720, 400),
  stored("4k", 2160, 1),
  stored("1080p", 1080, 800),
  Format { ..stored("av1", 1080, 1), codec: "av1" },
  stored("480p", 480, 100),
]

test "a player starts with the smallest format that it can play, and falls back to it" {
  expect chosen(ladder, []) == "480p" and chosen(ladder, [1]) == "480p"
}

test "a player counts on 80% of its speed" {
  expect chosen(ladder, [999]) == "720p" and chosen(ladder, [1000]) == "1080p"
  expect chosen(ladder, [1_000_000_000_000]) == "1080p"
}

test "only the last three downloads count" {
  expect chosen(ladder, [3000, 1, 1]) == "1080p" and chosen(ladder, [3000, 1, 1, 1]) == "480p"
}

test "at one height, a stored format is best, and then the larger one" {
  thin = stored("thin", 720, 100)
  rich = stored("rich", 720, 200)
  expect chosen([thin, rich], [1000]) == "rich" and chosen([rich, thin], [1000]) == "rich"
  expect chosen([thin, converted(rich, "thin", 1)], [1000]) == "thin"
}

test "a tie goes to the format that's listed first" {
  expect chosen([stored("a", 720, 100), stored("b", 720, 100)], [each(1, 1000)]) == "a"
}
