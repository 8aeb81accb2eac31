package main

import (
	"fmt"
	"slices"
	"strings"
	"testing"

	fs "fourscreens"
)

func TestAdviceOnASlowConversion(t *testing.T) {
	expectAdvice(t, saved(t, ottersNight), `As it is: waited 3.64s, stalls: 3, average height: 480
Prepare sd of Otters (0.4 MB, takes 6.2s): saves 3.53s, stalls: 0, average height: 480
Raise conversion_power to 400: saves 3.105s, stalls: 0, average height: 480
Raise upload_bytes_per_second to 4000000: saves 300ms, stalls: 3, average height: 480
Raise disk_bytes_per_second to 40000000: saves 176ms, stalls: 3, average height: 480
`)
}

func TestAdviceWhenNothingHelps(t *testing.T) {
	path := saved(t, ottersNight, `"cost": 150`, `"cost": 24999996`, `"until_ms": 1000000000`, `"until_ms": 5000`)
	expectAdvice(t, path, `As it is: waited 5s, stalls: 0, average height: 0
Nothing that was tried helps.
`)
}

func TestAdviceOnTheNightInTheReadme(t *testing.T) {
	expectAdvice(t, annAndBoPath, `As it is: waited 11.3s, stalls: 1, average height: 1080
Raise upload_bytes_per_second to 4000000: saves 9.68s, stalls: 0, average height: 1080
Without Ann: saves 3.06s, stalls: 0, average height: 1080
Without Bo: saves 2.12s, stalls: 0, average height: 1080
Raise disk_bytes_per_second to 200000000: saves 345ms, stalls: 1, average height: 1080
`)
}

func TestAdviceKeepsTheCap(t *testing.T) {
	expectAdvice(t, saved(t, cappedNight), `As it is: waited 3.48s, stalls: 3, average height: 360
Prepare tiny of Otters (0.2 MB, takes 6.26s): saves 3.425s, stalls: 0, average height: 360
Raise conversion_power to 400: saves 2.985s, stalls: 0, average height: 360
Raise disk_bytes_per_second to 40000000: saves 204ms, stalls: 3, average height: 360
Raise upload_bytes_per_second to 4000000: saves 148ms, stalls: 3, average height: 360
`)
}

func TestAdviceOnTheSampleNight(t *testing.T) {
	want := `As it is: waited 8m49s, stalls: 831, average height: 603
Raise conversion_power to 120: saves 8m27s, stalls: 6, average height: 724
Prepare 480p of The Long Thaw (1091.7 MB, takes 41m27s): saves 8m21s, stalls: 13, average height: 654
Prepare 480p of Otters at Large (509.6 MB, takes 18m46s): saves 6m13s, stalls: 197, average height: 604
`
	if got := output(t, "-advise"); !strings.HasPrefix(got, want) {
		t.Errorf("got\n%s\nwant\n%s", got, want)
	}

	advice := mustAdvise(t, sampleNight())
	if len(advice.Remedies) != 12 {
		t.Fatalf("got %d remedies", len(advice.Remedies))
	}
	for i, want := range map[int]string{
		5: "Without Uncle: 288603",
		9: "Raise disk_bytes_per_second to 75000000: 170270",
	} {
		remedy := advice.Remedies[i]
		if got := fmt.Sprintf("%s: %d", changeText(remedy.Change), remedy.SavedMs); got != want {
			t.Errorf("got %s, want %s", got, want)
		}
	}
}

// Returns the sample night with the change made, as a caller would make it.
func changedSample(change fs.Change) fs.Scenario {
	scenario := sampleNight()
	switch {
	case change.Prepare != nil:
		for _, title := range scenario.Titles {
			for _, format := range title.Formats {
				if title.Name == change.Prepare.Title && format.Name == change.Prepare.Format {
					format.Recipe.ReadySegments = int64(len(format.SegmentBytes))
				}
			}
		}
	case change.Raise != nil:
		*map[fs.Resource]*int64{
			fs.Disk:      &scenario.Server.DiskBytesPerSecond,
			fs.Converter: &scenario.Server.ConversionPower,
			fs.Upload:    &scenario.Server.UploadBytesPerSecond,
		}[change.Raise.Resource] = change.Raise.To
	default:
		scenario.Viewers = slices.DeleteFunc(scenario.Viewers, func(viewer fs.Viewer) bool {
			return viewer.Name == *change.Without
		})
	}
	return scenario
}

func waitsByViewer(t *testing.T, scenario fs.Scenario) map[string]int64 {
	t.Helper()
	report := mustRun(t, scenario)
	waits := map[string]int64{}
	for _, viewer := range report.Viewers {
		waits[viewer.Name] = 0
		for _, pause := range viewer.Pauses {
			waits[viewer.Name] += pause.DurationMs
		}
	}
	return waits
}

func TestFollowingTheSamplesAdviceSavesWhatItSays(t *testing.T) {
	advice := mustAdvise(t, sampleNight())
	before := waitsByViewer(t, sampleNight())
	for _, remedy := range advice.Remedies {
		var waitedMs, savedMs int64
		for name, ms := range waitsByViewer(t, changedSample(remedy.Change)) {
			waitedMs += ms
			savedMs += before[name] - ms
		}
		if waitedMs != remedy.Scores.Night.WaitedMs || savedMs != remedy.SavedMs {
			t.Errorf("%s waits %d and saves %d, unlike %+v", changeText(remedy.Change), waitedMs, savedMs, remedy)
		}
	}
}

func TestFourTimesTheSamplesDiskAddsToTheWaiting(t *testing.T) {
	faster := sampleNight()
	faster.Server.DiskBytesPerSecond *= 4
	before := waitsByViewer(t, sampleNight())
	var addedMs int64
	for name, ms := range waitsByViewer(t, faster) {
		addedMs += ms - before[name]
	}
	if addedMs <= 0 {
		t.Errorf("it saves %d ms", -addedMs)
	}
}
