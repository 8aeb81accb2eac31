package main

import (
	"slices"
	"strings"
	"testing"

	fs "fourscreens"
)

func TestTheSummarySaysWhatKeptAStartOrASeekWaiting(t *testing.T) {
	path := saved(t, contents(t, annAndBoPath), `"play"}`, `"play"}, {"at_ms": 10000, "press": {"seek": 0}}`)
	want := `

Ann (finished): waited 8.3s to start or seek, quality changes: 0
  upload starts: 1, for 3.06s
  upload seeks: 1, for 5.24s
  upload stalls: 1, for 2.12s
Bo (finished): waited 6.12s to start or seek, quality changes: 0
  upload starts: 1, for 6.12s
  upload stalls: 1, for 1.24s
Wasted: `
	if got := output(t, path); !strings.Contains(got, want) {
		t.Errorf("got\n%s\nwant%s", got, want)
	}

	scenario, err := load(path)
	if err != nil {
		t.Fatal(err)
	}
	report := mustRun(t, scenario)
	for _, pause := range slices.Concat(report.Viewers[0].Pauses, report.Viewers[1].Pauses) {
		for _, delay := range pause.Delays {
			if delay.HiddenMs != 0 {
				t.Errorf("nothing is converted, but time is hidden in %+v", pause)
			}
		}
	}
}

func TestTheSummaryGoesByReasonAndThenByResource(t *testing.T) {
	ann := fs.ViewerReport{Name: "Ann", Outcome: fs.Finished}
	for range 2 {
		for _, resource := range []fs.Resource{fs.Upload, fs.Converter, fs.Disk} {
			for _, reason := range []fs.Reason{fs.Stalled, fs.Seeking, fs.Starting} {
				ms := int64(len(ann.Pauses)%9 + 1)
				ann.Pauses = append(ann.Pauses, fs.Pause{DurationMs: ms, Reason: reason, Bottleneck: resource})
			}
		}
	}
	want := `Ann (finished): waited 66ms to start or seek, quality changes: 0
  disk starts: 2, for 18ms
  conversion starts: 2, for 12ms
  upload starts: 2, for 6ms
  disk seeks: 2, for 16ms
  conversion seeks: 2, for 10ms
  upload seeks: 2, for 4ms
  disk stalls: 2, for 14ms
  conversion stalls: 2, for 8ms
  upload stalls: 2, for 2ms
Wasted: `
	if got := summary(sampleNight(), fs.Report{Viewers: []fs.ViewerReport{ann}}); !strings.HasPrefix(got, want) {
		t.Errorf("got\n%s\nwant\n%s", got, want)
	}
}

func TestAnIdleDiskIsNotBlamed(t *testing.T) {
	got := output(t, saved(t, overloadedNight))
	if !strings.Contains(got, "\n  upload stalls: 3, for 3.008s\n") || strings.Contains(got, "disk stalls") {
		t.Errorf("got\n%s", got)
	}
}

func TestTheSummaryEndsWithTheWaste(t *testing.T) {
	for _, c := range []struct{ night, action, want string }{
		{slowNight, `{"at_ms": 3500, "press": "stop"}`, "0.0 MB of disk traffic, 1.995s of conversion, 0.0 MB of upload"},
		{easyNight, `{"at_ms": 1500, "press": {"seek": 999}}`, "0.2 MB of disk traffic, 0s of conversion, 0.2 MB of upload"},
	} {
		got := output(t, saved(t, c.night, `"play"}`, `"play"}, `+c.action))
		if !strings.HasSuffix(got, "\nWasted: "+c.want+"\n") {
			t.Errorf("got\n%s\nwant %s", got, c.want)
		}
	}
}

// Ann's only segment is so large that she waits for the whole night.
func TestATimeOfAMinuteOrMoreIsRoundedToASecond(t *testing.T) {
	for untilMs, want := range map[string]string{"59999": "59.999s", "60000": "1m0s", "60499": "1m0s", "60500": "1m1s"} {
		got := output(t, saved(t, easyNight,
			`[100000, 100000, 100000, 100000]`, `[1000000000000]`,
			`"server"`, `"until_ms": `+untilMs+`, "server"`))
		if !strings.Contains(got, "\nAnn (watching): waited "+want+" ") {
			t.Errorf("got\n%s\nwant %s", got, want)
		}
	}
}
