const one_segment = """
  \{
    "server": \{"disk_bytes_per_second": 100000, "upload_bytes_per_second": 10000, "conversion_power": 1},
    "titles": [\{"name": "film", "segment_ms": 1000, "formats": [
      \{"name": "hd", "codec": "h264", "height": 1080, "segment_bytes": [1000]}
    ]}],
    "viewers": [\{"name": "ann", "title": "film", "device": \{"codecs": ["h264"], "max_height": 1080},
      "actions": [\{"at_ms": 0, "press": \{"seek": 400}}, \{"at_ms": 0, "press": "play"}]
    }]
  }
  """

test "a scenario in JSON gives a report in JSON" {
  report = json.decode<Report>(run_json(one_segment))
  expect report.ended_ms == 710 and report.viewers[0].pauses[0].bottleneck == :upload
}

test "a scenario in JSON gives advice in JSON" {
  advice = json.decode<Advice>(advise_json(one_segment))
  expect advice.scores.night.waited_ms == 110 and advice.remedies[0].saved_ms == 75
}

test "a bad setting is refused, with its place" {
  (good, bad, message) = each(
    (
      `"conversion_power": 1`,
      `"conversion_power": 0`,
      `"server.conversion_power": must be 1 to 1000000000`,
    ),
    (
      `"conversion_power"`,
      `"max_away_height": -1, "conversion_power"`,
      `"server.max_away_height": must be at least 0`,
    ),
    (`[1000]`, `[1000, -1]`, `"titles[0].formats[0].segment_bytes[1]": must be 1 to 1000000000000`),
    (
      `"codec"`,
      `"recipe": {"from": "hd", "cost": 1, "ready_segments": -1}, "codec"`,
      `"titles[0].formats[0].recipe.ready_segments": must be at least 0`,
    ),
    (
      `"max_height"`,
      `"settle_ms": -1, "max_height"`,
      `"viewers[0].device.settle_ms": must be 1 to 1000000000`,
    ),
    (
      `"max_height"`,
      `"bufer_ms": 1, "max_height"`,
      `"viewers[0].device": line 6: bufer_ms isn't allowed here. Did you mean buffer_ms?`,
    ),
  )

  expect (run_json(one_segment.replace(good, bad)) catch e { e.message }) == message
  expect (advise_json(one_segment.replace(good, bad)) catch e { e.message }) == message
}
