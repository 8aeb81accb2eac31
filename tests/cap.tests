// The server's cap on the picture of viewers who are away.

import /fourscreens { run }
import /src/report { ViewerReport }
import /src/samples { converted, otters, stored }
import /src/scenario { Count, Format, Scenario, Viewer }
import ./reading { waits }

// Ann is away, and can play all three stored formats. The `extra` ones are listed after those.
fn capped(max_away_height: Count, extra: [Format] = []) -> Scenario {
  var scenario = otters()
  scenario.server.max_away_height = max_away_height
  scenario.titles[0].formats = [
    stored("hd", 1080, 600_000),
    stored("md", 720, 300_000),
    stored("sd", 480, 100_000),
  ]
  scenario.titles[0].formats.extend(extra)
  scenario
}

fn ViewerReport.formats(self) -> Text { @requests.map(each => each.format).join(" ") }

fn anns_formats(scenario: Scenario) -> Text { run(scenario).viewers[0].formats() }

test "a viewer who's away chooses among the formats that are no taller than the cap" {
  (cap, formats, upload_bytes) = each(
    (0, "sd hd hd hd", 1_900_000),
    (Int.max_value(), "sd hd hd hd", 1_900_000),
    (1080, "sd hd hd hd", 1_900_000),
    (1079, "sd md md md", 1_000_000),
    (720, "sd md md md", 1_000_000),
    (719, "sd sd sd sd", 400_000),
    (360, "sd sd sd sd", 400_000),
    (1, "sd sd sd sd", 400_000),
  )

  report = run(capped(cap))
  expect report.viewers[0].formats() == formats and report.work.total.upload_bytes == upload_bytes
  expect waits(report.viewers[0]) == [(:start, 0, 110)]
}

test "the cap doesn't apply at home" {
  var scenario = capped(480)
  scenario.viewers.push(Viewer { ..scenario.viewers[0], name: "Bo", is_at_home: true })
  expect run(scenario).viewers.map(seen => (seen.formats(), waits(seen)))
    == [("sd sd sd sd", [(:start, 0, 120)]), ("sd hd hd hd", [(:start, 0, 20)])]
}

test "the first request keeps to the cap, even if a taller format is smaller" {
  (cap, formats) = each((0, "md hd hd hd"), (480, "sd sd sd sd"), (360, "sd sd sd sd"))
  var scenario = capped(cap)
  scenario.titles[0].formats[1] = stored("md", 720, 50_000)
  expect anns_formats(scenario) == formats
}

test "a player keeps to the cap when nothing fits its speed" {
  (cap, formats) = each((0, "md md md md"), (480, "sd sd sd sd"), (360, "sd sd sd sd"))
  var scenario = capped(cap)
  scenario.titles[0].formats[1] = stored("md", 720, 50_000)
  scenario.server.upload_bytes_per_second = 1000
  expect anns_formats(scenario) == formats
}

test "a cap that leaves nothing gives one format: the shortest, the smallest, and then the first" {
  (cap, lite_bytes, formats) = each(
    (480, 80_000, "lite sd sd sd"),
    (360, 80_000, "lite lite lite lite"),
    (360, 100_000, "sd sd sd sd"),
  )
  expect anns_formats(capped(cap, [stored("lite", 480, lite_bytes)])) == formats
}

test "among the shortest formats, being stored doesn't count, and averages are rounded down" {
  lite = converted(stored("lite", 480, 80_000), "hd", 150)
  expect anns_formats(capped(360, [lite])) == "lite lite lite lite"

  var scenario = capped(360, [stored("lite", 480, 100_000)])
  scenario.titles[0].formats[2].segment_bytes[0] += 3
  expect anns_formats(scenario) == "sd sd sd sd"
}

test "a viewer who can't play the title's shortest format gets the shortest that they can play" {
  tiny = Format { ..stored("tiny", 360, 50_000), codec: "av1" }
  expect anns_formats(capped(each(240, 360), [tiny])) == "sd sd sd sd"
}

fn capped_to_a_conversion() -> Scenario {
  capped(360, [converted(stored("tiny", 360, 50_000), "hd", 150)])
}

test "a viewer keeps to the cap even if that means stalling on conversions" {
  ann = run(capped_to_a_conversion()).viewers[0]
  expect ann.formats() == "tiny tiny tiny tiny"
  expect waits(ann)
    == [(:start, 0, 1620), (:stall, 2620, 620), (:stall, 4240, 620), (:stall, 5860, 620)]
  expect ann.pauses.all(pause => pause.bottleneck is :conversion)
}

test "a format that's ready is capped like any other" {
  (cap, formats) = each((900, "sd tall tall tall"), (899, "sd md md md"))
  tall = converted(stored("tall", 900, 400_000), "hd", 150, ready_segments: 4)
  expect anns_formats(capped(cap, [tall])) == formats
}
