package main

import (
	"strings"
	"testing"
)

// The first segment arrives at 100 ms and the second at 620, and each column is 10 ms.
func TestTheGraphOfOneStall(t *testing.T) {
	got := output(t, saved(t, `{
		"server": {"disk_bytes_per_second": 1000, "upload_bytes_per_second": 1, "conversion_power": 1},
		"titles": [{"name": "film", "segment_ms": 90, "formats": [
			{"name": "hd", "codec": "h264", "height": 1080, "segment_bytes": [100, 520]}]}],
		"viewers": [{"name": "Ann", "title": "film", "is_at_home": true,
			"device": {"codecs": ["h264"], "max_height": 1080, "start_ms": 1},
			"actions": [{"at_ms": 0, "press": "play"}]}]}`))
	gap := func(columns int) string { return strings.Repeat(" ", columns) }
	for _, line := range []string{
		"Ann  " + gap(10) + "▆▆▆▆▆▆▆▆▆" + gap(43) + "▆▆▆▆▆▆▆▆▆",
		"     " + gap(19) + strings.Repeat("D", 43),
		"Ann (finished): waited 100ms to start or seek, quality changes: 0",
		"  disk stalls: 1, for 430ms",
	} {
		if !strings.Contains(got, "\n"+line+"\n") {
			t.Errorf("no line %q in\n%s", line, got)
		}
	}
}

// Returns the first viewer's rows, without her name.
func annsRows(t *testing.T, path string) (pictures, stalls string) {
	t.Helper()
	lines := strings.Split(output(t, path), "\n")
	return strings.TrimPrefix(lines[1], "Ann  "), strings.TrimPrefix(lines[2], "     ")
}

func TestAStallOnTheUploadIsDrawnWithU(t *testing.T) {
	path := saved(t, easyNight, `"play"}`, `"play"}, {"at_ms": 1500, "press": {"seek": 999}}`)
	if _, stalls := annsRows(t, path); stalls == "" || strings.Trim(stalls, " U") != "" {
		t.Errorf("got %q", stalls)
	}
}

func TestEachHeightHasItsBar(t *testing.T) {
	for height, want := range map[string]string{
		"719": "▂", "720": "▄", "1079": "▄", "1080": "▆", "2159": "▆", "2160": "█",
	} {
		pictures, _ := annsRows(t, saved(t, easyNight, `"height": 1080`, `"height": `+height))
		if pictures == "" || strings.Trim(pictures, " "+want) != "" {
			t.Errorf("%s is drawn as %q, want %s", height, pictures, want)
		}
	}
}

// Each column is 10 ms, and the picture changes at 415.
func TestAColumnThatTwoPicturesShareEquallyGoesToTheLower(t *testing.T) {
	const b = `{"name": "b", "codec": "h264", "height": 1080, "segment_bytes": [200000, 200000, 200000, 200000]}`
	pictures, _ := annsRows(t, saved(t, easyNight,
		`"height": 1080`, `"height": 480`,
		`100000]}`, `100000]}, `+b,
		`"segment_ms": 1000`, `"segment_ms": 305`,
		`"server"`, `"until_ms": 719, "server"`))
	if want := strings.Repeat(" ", 11) + strings.Repeat("▂", 31) + strings.Repeat("▆", 30); pictures != want {
		t.Errorf("got\n%s\nwant\n%s", pictures, want)
	}
}
