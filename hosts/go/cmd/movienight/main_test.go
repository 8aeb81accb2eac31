package main

import (
	"fmt"
	"slices"
	"strings"
	"testing"

	fs "fourscreens"
)

func stallsInTheLivingRoom(t *testing.T, scenario fs.Scenario) map[fs.Resource]int {
	t.Helper()
	report := mustRun(t, scenario)
	stalls := map[fs.Resource]int{}
	for _, pause := range report.Viewers[0].Pauses {
		if pause.Reason == fs.Stalled {
			stalls[pause.Bottleneck]++
		}
	}
	return stalls
}

func TestTheLivingRoomsStallsEndWithoutRelativesOrWithTwiceThePower(t *testing.T) {
	if stalls := stallsInTheLivingRoom(t, sampleNight()); len(stalls) != 1 || stalls[fs.Converter] == 0 {
		t.Errorf("with relatives: %v", stalls)
	}

	alone, upgraded := sampleNight(), sampleNight()
	alone.Viewers = alone.Viewers[:1]
	upgraded.Server.ConversionPower *= 2
	for _, scenario := range []fs.Scenario{alone, upgraded} {
		if stalls := stallsInTheLivingRoom(t, scenario); len(stalls) != 0 {
			t.Errorf("%d viewers on %+v: %v", len(scenario.Viewers), scenario.Server, stalls)
		}
	}
}

func qualityChanges(t *testing.T, settleMs int64) (counts []int) {
	t.Helper()
	scenario := sampleNight()
	for i := range scenario.Viewers {
		scenario.Viewers[i].Device.SettleMs = settleMs
	}
	report := mustRun(t, scenario)
	for _, viewer := range report.Viewers {
		counts = append(counts, len(viewer.QualityChanges))
	}
	return counts
}

func TestTheSampleNightsPicturesAreSteady(t *testing.T) {
	want := []int{14, 45, 2, 2}
	for _, settleMs := range []int64{0, minute} {
		if got := qualityChanges(t, settleMs); !slices.Equal(got, want) {
			t.Errorf("with a SettleMs of %d, got %v, want %v", settleMs, got, want)
		}
	}
	if got := qualityChanges(t, 1); got[1] <= want[1] {
		t.Errorf("with no wait, Grandma has only %d changes", got[1])
	}
}

func TestSavedSettingsGiveTheSameGraph(t *testing.T) {
	if got, want := output(t, saved(t, output(t, "-sample"))), output(t); got != want {
		t.Errorf("got\n%s\nwant\n%s", got, want)
	}
}

// The first segment arrives at 100 ms and the second at 620, and each column is 10 ms.
func TestTheGraphOfOneStall(t *testing.T) {
	got := output(t, saved(t, `{
		"server": {"disk_bytes_per_second": 1000, "upload_bytes_per_second": 1, "conversion_power": 1},
		"titles": [{"name": "film", "segment_ms": 90, "formats": [
			{"name": "hd", "codec": "h264", "height": 1080, "segment_bytes": [100, 520]}]}],
		"viewers": [{"name": "Ann", "title": "film", "is_at_home": true,
			"device": {"codecs": ["h264"], "max_height": 1080, "start_ms": 1},
			"actions": [{"at_ms": 0, "press": "play"}]}]}`))
	gap := func(columns int) string { return strings.Repeat(" ", columns) }
	for _, line := range []string{
		"Ann  " + gap(10) + "▆▆▆▆▆▆▆▆▆" + gap(43) + "▆▆▆▆▆▆▆▆▆",
		"     " + gap(19) + strings.Repeat("D", 43),
		"Ann (finished): waited 100ms to start or seek, quality changes: 0",
		"  disk stalls: 1, for 430ms",
	} {
		if !strings.Contains(got, "\n"+line+"\n") {
			t.Errorf("no line %q in\n%s", line, got)
		}
	}
}

func TestTheSummarySaysWhatKeptAStartOrASeekWaiting(t *testing.T) {
	path := saved(t, contents(t, annAndBoPath), `"play"}`, `"play"}, {"at_ms": 10000, "press": {"seek": 0}}`)
	want := `

Ann (finished): waited 8.3s to start or seek, quality changes: 0
  upload starts: 1, for 3.06s
  upload seeks: 1, for 5.24s
  upload stalls: 1, for 2.12s
Bo (finished): waited 6.12s to start or seek, quality changes: 0
  upload starts: 1, for 6.12s
  upload stalls: 1, for 1.24s
Wasted: `
	if got := output(t, path); !strings.Contains(got, want) {
		t.Errorf("got\n%s\nwant%s", got, want)
	}

	scenario, err := load(path)
	if err != nil {
		t.Fatal(err)
	}
	report := mustRun(t, scenario)
	for _, pause := range slices.Concat(report.Viewers[0].Pauses, report.Viewers[1].Pauses) {
		for _, delay := range pause.Delays {
			if delay.HiddenMs != 0 {
				t.Errorf("nothing is converted, but time is hidden in %+v", pause)
			}
		}
	}
}

func TestTheSummaryGoesByReasonAndThenByResource(t *testing.T) {
	ann := fs.ViewerReport{Name: "Ann", Outcome: fs.Finished}
	for range 2 {
		for _, resource := range []fs.Resource{fs.Upload, fs.Converter, fs.Disk} {
			for _, reason := range []fs.Reason{fs.Stalled, fs.Seeking, fs.Starting} {
				ms := int64(len(ann.Pauses)%9 + 1)
				ann.Pauses = append(ann.Pauses, fs.Pause{DurationMs: ms, Reason: reason, Bottleneck: resource})
			}
		}
	}
	want := `Ann (finished): waited 66ms to start or seek, quality changes: 0
  disk starts: 2, for 18ms
  conversion starts: 2, for 12ms
  upload starts: 2, for 6ms
  disk seeks: 2, for 16ms
  conversion seeks: 2, for 10ms
  upload seeks: 2, for 4ms
  disk stalls: 2, for 14ms
  conversion stalls: 2, for 8ms
  upload stalls: 2, for 2ms
Wasted: `
	if got := summary(sampleNight(), fs.Report{Viewers: []fs.ViewerReport{ann}}); !strings.HasPrefix(got, want) {
		t.Errorf("got\n%s\nwant\n%s", got, want)
	}
}

func TestBadSettingsAreExplained(t *testing.T) {
	for settings, message := range map[string]string{
		`{"sever": {}}`: `unknown field "sever"`,
		`{} {}`:         "there's more after the settings",
		`{}`:            "must be 1 to",
		`{"server": {`:  "unexpected EOF",
		"{\"titles\": [{\"name\": \"Am\xe9lie\"}]}": "isn't valid UTF-8",
	} {
		err := run([]string{saved(t, settings)}, new(strings.Builder))
		if err == nil || !strings.Contains(err.Error(), message) {
			t.Errorf("%s gave %v", settings, err)
		}
	}
}

func TestACrowdFinishesALongFilm(t *testing.T) {
	scenario := sampleNight()
	scenario.Titles = []fs.Title{inventTitle("Epic", 180, 1)}
	device := scenario.Viewers[0].Device
	scenario.Viewers = nil
	for i := range int64(50) {
		scenario.Viewers = append(scenario.Viewers, fs.Viewer{
			Name: fmt.Sprint("viewer ", i), Title: "Epic", Device: device,
			Actions: []fs.Action{{AtMs: i * minute, Press: fs.Play}},
		})
	}
	report := mustRun(t, scenario)
	for _, viewer := range report.Viewers {
		if viewer.Outcome != fs.Finished || len(viewer.Showings) != 2700 {
			t.Errorf("%s is %s after %d showings", viewer.Name, viewer.Outcome, len(viewer.Showings))
		}
	}
}
