import /fourscreens { run }
import /src/report { QualityChange }
import /src/samples { at, night, stored, viewer }
import /src/scenario { Format }

// The title is longer than a buffer, or it would all be downloaded before the relative left.
const formats: List<Format> = [stored("hd", 1080, 6000, 60), stored("sd", 480, 1000, 60)]

test "a viewer who is alone moves up after the first segment" {
  expect run(night(formats, [viewer("ann")])).viewers[0].quality_changes
    == [QualityChange { at_ms: 1110, position_ms: 1000, from: "sd", to: "hd" }]
}

test "quality drops while a relative watches, and then recovers" {
  bo = viewer("bo", [at(2000, :play), at(6000, :stop)])
  var scenario = night(formats, [viewer("ann"), bo])

  // The usual wait would outlast the title.
  scenario.viewers[0].device.settle_ms = 5000
  expect run(scenario).viewers[0].quality_changes.map(change => change.to) == ["hd", "sd", "hd"]
}

test "a format that's downloaded and never shown isn't a change" {
  ann = run(night(formats, [viewer("ann", [at(0, :play), at(1000, :stop)])])).viewers[0]
  expect ann.requests[1].format == "hd" and ann.quality_changes == []
}

test "a change across a seek is placed where the new format begins" {
  // She has seen 390 ms of the first segment, and waits 660 ms for the one that she seeks to.
  ann = viewer("ann", [at(0, :play), at(500, :seek(30_250))])
  expect run(night(formats, [ann])).viewers[0].quality_changes
    == [QualityChange { at_ms: 1160, position_ms: 30_250, from: "sd", to: "hd" }]
}
