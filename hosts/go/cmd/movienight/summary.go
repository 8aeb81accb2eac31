package main

import (
	"fmt"
	"strings"

	fs "fourscreens"
)

// The summary lists pauses in these orders.
var (
	reasons   = []fs.Reason{fs.Starting, fs.Seeking, fs.Stalled}
	resources = []fs.Resource{fs.Disk, fs.Converter, fs.Upload}
)

// A cause is why a viewer had to wait, and what kept them.
type cause struct {
	reason     fs.Reason
	bottleneck fs.Resource
}

// summary counts and times each viewer's pauses by their cause, and then gives the wasted work.
func summary(scenario fs.Scenario, report fs.Report) string {
	var out strings.Builder
	for _, viewer := range report.Viewers {
		var loadingMs int64
		pauses, pausedMs := map[cause]int{}, map[cause]int64{}
		for _, pause := range viewer.Pauses {
			key := cause{pause.Reason, pause.Bottleneck}
			pauses[key]++
			pausedMs[key] += pause.DurationMs
			if pause.Reason != fs.Stalled {
				loadingMs += pause.DurationMs
			}
		}
		fmt.Fprintf(&out, "%s (%s): waited %s to start or seek, quality changes: %d\n",
			viewer.Name, viewer.Outcome, duration(loadingMs), len(viewer.QualityChanges))
		for _, reason := range reasons {
			for _, resource := range resources {
				if key := (cause{reason, resource}); pauses[key] > 0 {
					fmt.Fprintf(&out, "  %s %ss: %d, for %s\n", resource, reason, pauses[key], duration(pausedMs[key]))
				}
			}
		}
	}

	wasted := report.Work.Wasted
	fmt.Fprintf(&out, "Wasted: %s of disk traffic, %s of conversion, %s of upload\n",
		megabytes(wasted.DiskBytes),
		duration(wasted.ConversionWork/scenario.Server.ConversionPower),
		megabytes(wasted.UploadBytes))
	return out.String()
}
