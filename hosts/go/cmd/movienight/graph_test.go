package main

import (
	"strings"
	"testing"
)

// The first segment arrives at 100 ms and the second at 620, and each column is 10 ms.
func TestTheGraphOfOneStall(t *testing.T) {
	got := output(t, saved(t, `{
		"server": {"disk_bytes_per_second": 1000, "upload_bytes_per_second": 1, "conversion_power": 1},
		"titles": [{"name": "film", "segment_ms": 90, "formats": [
			{"name": "hd", "codec": "h264", "height": 1080, "segment_bytes": [100, 520]}]}],
		"viewers": [{"name": "Ann", "title": "film", "is_at_home": true,
			"device": {"codecs": ["h264"], "max_height": 1080, "start_ms": 1},
			"actions": [{"at_ms": 0, "press": "play"}]}]}`))
	gap := func(columns int) string { return strings.Repeat(" ", columns) }
	for _, line := range []string{
		"Ann  " + gap(10) + "▆▆▆▆▆▆▆▆▆" + gap(43) + "▆▆▆▆▆▆▆▆▆",
		"     " + gap(19) + strings.Repeat("D", 43),
		"Ann (finished): waited 100ms to start or seek, quality changes: 0",
		"  disk stalls: 1, for 430ms",
	} {
		if !strings.Contains(got, "\n"+line+"\n") {
			t.Errorf("no line %q in\n%s", line, got)
		}
	}
}
