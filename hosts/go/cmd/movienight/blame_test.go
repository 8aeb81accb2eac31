package main

import (
	"slices"
	"strings"
	"testing"

	fs "fourscreens"
)

// A segment lasts 4 s. It takes 5 s to convert, 5 s to send, and 1 ms to read or write.
const overloadedNight = `{
	"server": {"disk_bytes_per_second": 1000000000, "upload_bytes_per_second": 200000, "conversion_power": 40, "convert_ahead": 1},
	"titles": [{"name": "T", "segment_ms": 4000, "formats": [
		{"name": "4k", "codec": "hevc", "height": 2160, "segment_bytes": [1000000, 1000000, 1000000, 1000000]},
		{"name": "hd", "codec": "h264", "height": 720, "segment_bytes": [1000000, 1000000, 1000000, 1000000],
			"recipe": {"from": "4k", "cost": 50}}]}],
	"viewers": [{"name": "Ann", "title": "T", "device": {"codecs": ["h264"], "max_height": 1080},
		"actions": [{"at_ms": 0, "press": "play"}]}]}`

func TestAnIdleDiskIsNotBlamed(t *testing.T) {
	got := output(t, saved(t, overloadedNight))
	if !strings.Contains(got, "\n  upload stalls: 3, for 3.008s\n") || strings.Contains(got, "disk stalls") {
		t.Errorf("got\n%s", got)
	}
}

func TestWhatTheSamplesStallsAreBlamedOn(t *testing.T) {
	report, err := fs.Run(sampleNight())
	if err != nil {
		t.Fatal(err)
	}
	type stalls struct{ count, ms int64 }
	for i, want := range map[int][]stalls{
		2: {{0, 0}, {263, 168_651}, {17, 5775}},
		3: {{0, 0}, {169, 142_365}, {12, 7243}},
	} {
		got := make([]stalls, len(resources))
		for _, pause := range report.Viewers[i].Pauses {
			if pause.Reason == fs.Stalled {
				blamed := &got[slices.Index(resources, pause.Bottleneck)]
				blamed.count++
				blamed.ms += pause.DurationMs
			}
		}
		if !slices.Equal(got, want) {
			t.Errorf("%s has %v for %v, want %v", report.Viewers[i].Name, got, resources, want)
		}
	}

	want := `Living room (finished): waited 1.634s to start or seek, quality changes: 14
  conversion starts: 1, for 1.634s
  conversion stalls: 310, for 2m27s
Grandma (finished): waited 961ms to start or seek, quality changes: 45
  upload starts: 1, for 961ms
  conversion stalls: 60, for 36.199s
Cousin `
	if got := summary(sampleNight(), report); !strings.HasPrefix(got, want) {
		t.Errorf("got\n%s\nwant\n%s", got, want)
	}
}
