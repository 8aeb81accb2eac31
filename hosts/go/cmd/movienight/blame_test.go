package main

import (
	"slices"
	"strings"
	"testing"

	fs "fourscreens"
)

func TestAnIdleDiskIsNotBlamed(t *testing.T) {
	got := output(t, saved(t, overloadedNight))
	if !strings.Contains(got, "\n  upload stalls: 3, for 3.008s\n") || strings.Contains(got, "disk stalls") {
		t.Errorf("got\n%s", got)
	}
}

func TestWhatTheSamplesStallsAreBlamedOn(t *testing.T) {
	report := mustRun(t, sampleNight())
	type stalls struct{ count, ms int64 }
	for i, want := range map[int][]stalls{
		2: {{0, 0}, {263, 168_651}, {17, 5775}},
		3: {{0, 0}, {169, 142_365}, {12, 7243}},
	} {
		got := make([]stalls, len(resources))
		for _, pause := range report.Viewers[i].Pauses {
			if pause.Reason == fs.Stalled {
				blamed := &got[slices.Index(resources, pause.Bottleneck)]
				blamed.count++
				blamed.ms += pause.DurationMs
			}
		}
		if !slices.Equal(got, want) {
			t.Errorf("%s has %v for %v, want %v", report.Viewers[i].Name, got, resources, want)
		}
	}

	want := `Living room (finished): waited 1.634s to start or seek, quality changes: 14
  conversion starts: 1, for 1.634s
  conversion stalls: 310, for 2m27s
Grandma (finished): waited 961ms to start or seek, quality changes: 45
  upload starts: 1, for 961ms
  conversion stalls: 60, for 36.199s
Cousin `
	if got := summary(sampleNight(), report); !strings.HasPrefix(got, want) {
		t.Errorf("got\n%s\nwant\n%s", got, want)
	}
}
