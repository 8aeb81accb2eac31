import ./samples { at, converted, film, stored, tv, viewer }

fn refusal(titles: [Title], viewers: [Viewer] = []) -> Text {
  _ = check_viewers(viewers, check_titles(titles)) catch e { return e.message }
  "accepted"
}

test "names are resolved to positions" {
  formats: List<Format> = [converted(stored("sd", 480, 10), "hd", 7, 3), stored("hd", 1080, 50)]
  films = check_titles([Title { ..film(formats), name: "other" }, film(formats)])
  expect films[1].encodings.map(each => each.source)
    == [Source { encoding: 1, cost: 7, ready_segments: 3 }, none]
  expect films[1].length_ms() == 4000
  expect check_viewers([viewer("ann")], films) == [1]
}

test "a title that makes no sense is refused" {
  hd = stored("hd", 1080, 50)
  expect refusal([film([hd]), film([hd])]) == `two titles are named "film"`
  expect refusal([film([])]) == `title "film" has no formats`
  expect refusal([film([stored("hd", 1080, 50, 0)])]) == `title "film" has no segments`
  expect refusal([film([hd, hd])]) == `title "film" has two formats named "hd"`
  expect refusal([film([hd, stored("sd", 480, 10, 3)])])
    == `title "film" has formats with different numbers of segments`
}

test "a title may be as long as the longest run" {
  title = film([stored("hd", 1080, 50)])
  expect refusal([Title { ..title, segment_ms: 250_000_000 }]) == "accepted"
  expect refusal([Title { ..title, segment_ms: 250_000_001 }])
    == `title "film" is longer than 1000000000 ms`
}

test "a conversion starts from a stored format" {
  from = each("sd", "missing")
  expect refusal([film([stored("hd", 1080, 50), converted(stored("sd", 480, 10), from, 1)])])
    == "title \"film\" has no stored format \"{from}\" to convert from"
}

test "a format can't be a source, even if all of it is ready" {
  sd = converted(stored("sd", 480, 10), "hd", 1, ready_segments: 4)
  expect refusal([film([stored("hd", 1080, 50), sd, converted(stored("tiny", 240, 5), "sd", 1)])])
    == `title "film" has no stored format "sd" to convert from`
}

test "a viewer who could never watch is refused" {
  titles = [film([stored("hd", 1080, 50)])]
  ann = viewer("ann")
  expect refusal(titles, [ann, ann]) == `two viewers are named "ann"`
  expect refusal(titles, [Viewer { ..ann, title: "x" }])
    == `viewer "ann" watches "x", which isn't a title`

  for device in [Device { ..tv(), max_height: 1079 }, Device { ..tv(), codecs: ["av1"] }] {
    expect refusal(titles, [Viewer { ..ann, device }])
      == `viewer "ann" can't play any format of "film"`
  }

  expect refusal(titles, [Viewer { ..ann, device: Device { ..tv(), start_ms: 30_000 } }])
    == "accepted"
  expect refusal(titles, [Viewer { ..ann, device: Device { ..tv(), start_ms: 30_001 } }])
    == `viewer "ann" has a start_ms above its buffer_ms`
}

test "a seek past the end is refused" {
  titles = [film([stored("hd", 1080, 50)])]
  expect refusal(titles, [viewer("ann", [at(0, :seek(4000))])]) == "accepted"
  expect refusal(titles, [viewer("ann", [at(0, :seek(4001))])])
    == `viewer "ann" seeks to 4001 ms, past the end of "film"`
}
