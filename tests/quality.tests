import /fourscreens { run }
import /src/report { QualityChange }
import /src/samples { at, night, stored, viewer }
import /src/scenario { Format }

// The title is longer than a buffer, or it would all be downloaded before the relative left.
const formats: List<Format> = [stored("hd", 1080, 6000, 60), stored("sd", 480, 1000, 60)]

test "a viewer who is alone moves up after the first segment" {
  expect run(night(formats, [viewer("ann")])).viewers[0].quality_changes
    == [QualityChange { at_ms: 1110, position_ms: 1000, from: "sd", to: "hd" }]
}

test "quality drops while a relative watches, and then recovers" {
  bo = viewer("bo", [at(2000, :play), at(6000, :stop)])
  ann = run(night(formats, [viewer("ann"), bo])).viewers[0]
  expect ann.quality_changes.map(change => change.to) == ["hd", "sd", "hd"]
}

test "a format that's downloaded and never shown isn't a change" {
  ann = run(night(formats, [viewer("ann", [at(0, :play), at(1000, :stop)])])).viewers[0]
  expect ann.requests[1].format == "hd" and ann.quality_changes == []
}
