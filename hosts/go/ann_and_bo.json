{
  "server": {"disk_bytes_per_second": 50000000, "upload_bytes_per_second": 1000000, "conversion_power": 100},
  "titles": [
    {"name": "Otters", "segment_ms": 4000, "formats": [
      {"name": "HD", "codec": "h264", "height": 1080, "segment_bytes": [3000000, 3000000]}
    ]}
  ],
  "viewers": [
    {"name": "Ann", "title": "Otters", "device": {"codecs": ["h264"], "max_height": 1080},
      "actions": [{"at_ms": 0, "press": "play"}]},
    {"name": "Bo", "title": "Otters", "device": {"codecs": ["h264"], "max_height": 1080},
      "actions": [{"at_ms": 3060, "press": "play"}]}
  ]
}
