package main

import (
	"fmt"
	"maps"
	"slices"
	"strings"

	fs "fourscreens"
)

const columns = 72

// graph draws two rows for each viewer: the height of the picture, and what was behind any stall.
func graph(scenario fs.Scenario, report fs.Report) string {
	columnMs := report.EndedMs/columns + 1
	nameWidth := 0
	for _, viewer := range report.Viewers {
		nameWidth = max(nameWidth, len([]rune(viewer.Name)))
	}

	var out strings.Builder
	row := func(label, cells string) {
		fmt.Fprintln(&out, strings.TrimRight(fmt.Sprintf("%-*s  %s", nameWidth, label, cells), " "))
	}
	row("", fmt.Sprintf("0s%*s", columns-2, duration(report.EndedMs)))
	for i, viewer := range report.Viewers {
		heights := formatHeights(scenario, scenario.Viewers[i].Title)
		pictures, stalls := newTimeline(columnMs), newTimeline(columnMs)
		for _, showing := range viewer.Showings {
			pictures.add(showing.AtMs, showing.DurationMs, bar(heights[showing.Format]))
		}
		for _, pause := range viewer.Pauses {
			if pause.Reason == fs.Stalled {
				stalls.add(pause.AtMs, pause.DurationMs, strings.ToUpper(string(pause.Bottleneck[:1])))
			}
		}
		row(viewer.Name, pictures.String())
		row("", stalls.String())
	}
	out.WriteString("Picture: ▂ under 720, ▄ 720, ▆ 1080, █ 2160. Stalls: D disk, C conversion, U upload.\n")
	return out.String()
}

func formatHeights(scenario fs.Scenario, titleName string) map[string]int64 {
	heights := map[string]int64{}
	for _, title := range scenario.Titles {
		if title.Name == titleName {
			for _, format := range title.Formats {
				heights[format.Name] = format.Height
			}
		}
	}
	return heights
}

func bar(height int64) string {
	switch {
	case height >= 2160:
		return "█"
	case height >= 1080:
		return "▆"
	case height >= 720:
		return "▄"
	default:
		return "▂"
	}
}

// A timeline shows, in each column, the mark that covers the most of it.
type timeline struct {
	columnMs int64
	markMs   [columns]map[string]int64
}

func newTimeline(columnMs int64) *timeline {
	line := &timeline{columnMs: columnMs}
	for i := range line.markMs {
		line.markMs[i] = map[string]int64{}
	}
	return line
}

func (line *timeline) add(atMs, durationMs int64, mark string) {
	endMs := atMs + durationMs
	for i := atMs / line.columnMs; i*line.columnMs < endMs; i++ {
		line.markMs[i][mark] += min(endMs, (i+1)*line.columnMs) - max(atMs, i*line.columnMs)
	}
}

func (line *timeline) String() string {
	var out strings.Builder
	for _, markMs := range line.markMs {
		best := " "
		for _, mark := range slices.Sorted(maps.Keys(markMs)) {
			if markMs[mark] > markMs[best] {
				best = mark
			}
		}
		out.WriteString(best)
	}
	return out.String()
}
