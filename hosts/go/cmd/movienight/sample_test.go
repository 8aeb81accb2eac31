package main

import (
	"fmt"
	"slices"
	"strings"
	"testing"

	fs "fourscreens"
)

func stallsInTheLivingRoom(t *testing.T, scenario fs.Scenario) map[fs.Resource]int {
	t.Helper()
	report := mustRun(t, scenario)
	stalls := map[fs.Resource]int{}
	for _, pause := range report.Viewers[0].Pauses {
		if pause.Reason == fs.Stalled {
			stalls[pause.Bottleneck]++
		}
	}
	return stalls
}

func TestTheLivingRoomsStallsEndWithoutRelativesOrWithTwiceThePower(t *testing.T) {
	if stalls := stallsInTheLivingRoom(t, sampleNight()); len(stalls) != 1 || stalls[fs.Converter] == 0 {
		t.Errorf("with relatives: %v", stalls)
	}

	alone, upgraded := sampleNight(), sampleNight()
	alone.Viewers = alone.Viewers[:1]
	upgraded.Server.ConversionPower *= 2
	for _, scenario := range []fs.Scenario{alone, upgraded} {
		if stalls := stallsInTheLivingRoom(t, scenario); len(stalls) != 0 {
			t.Errorf("%d viewers on %+v: %v", len(scenario.Viewers), scenario.Server, stalls)
		}
	}
}

func TestWhatTheSamplesStallsAreBlamedOn(t *testing.T) {
	report := mustRun(t, sampleNight())
	type stalls struct{ count, ms int64 }
	for i, want := range map[int][]stalls{
		2: {{0, 0}, {263, 168_651}, {17, 5775}},
		3: {{0, 0}, {169, 142_365}, {12, 7243}},
	} {
		got := make([]stalls, len(resources))
		for _, pause := range report.Viewers[i].Pauses {
			if pause.Reason == fs.Stalled {
				blamed := &got[slices.Index(resources, pause.Bottleneck)]
				blamed.count++
				blamed.ms += pause.DurationMs
			}
		}
		if !slices.Equal(got, want) {
			t.Errorf("%s has %v for %v, want %v", report.Viewers[i].Name, got, resources, want)
		}
	}

	want := `Living room (finished): waited 1.634s to start or seek, quality changes: 14
  conversion starts: 1, for 1.634s
  conversion stalls: 310, for 2m27s
Grandma (finished): waited 961ms to start or seek, quality changes: 45
  upload starts: 1, for 961ms
  conversion stalls: 60, for 36.199s
Cousin `
	if got := summary(sampleNight(), report); !strings.HasPrefix(got, want) {
		t.Errorf("got\n%s\nwant\n%s", got, want)
	}
}

func qualityChanges(t *testing.T, settleMs int64) (counts []int) {
	t.Helper()
	scenario := sampleNight()
	for i := range scenario.Viewers {
		scenario.Viewers[i].Device.SettleMs = settleMs
	}
	report := mustRun(t, scenario)
	for _, viewer := range report.Viewers {
		counts = append(counts, len(viewer.QualityChanges))
	}
	return counts
}

func TestTheSampleNightsPicturesAreSteady(t *testing.T) {
	want := []int{14, 45, 2, 2}
	for _, settleMs := range []int64{0, minute} {
		if got := qualityChanges(t, settleMs); !slices.Equal(got, want) {
			t.Errorf("with a SettleMs of %d, got %v, want %v", settleMs, got, want)
		}
	}
	if got := qualityChanges(t, 1); got[1] <= want[1] {
		t.Errorf("with no wait, Grandma has only %d changes", got[1])
	}
}

func cappedSample(maxAwayHeight int64) fs.Scenario {
	scenario := sampleNight()
	scenario.Server.MaxAwayHeight = maxAwayHeight
	return scenario
}

func TestTheSampleHasNoCap(t *testing.T) {
	if strings.Contains(output(t, "-sample"), "max_away_height") {
		t.Error("its settings name one")
	}
}

func TestACapCutsTheSamplesUpload(t *testing.T) {
	for height, want := range map[int64]int64{0: 2_551_793_573, 480: 1_981_101_856, 240: 1_981_101_856} {
		if got := mustRun(t, cappedSample(height)).Work.Total.UploadBytes; got != want {
			t.Errorf("a cap of %d uploads %d bytes", height, got)
		}
	}
}

func TestTheCappedSamplesScores(t *testing.T) {
	for _, height := range []int64{480, 240} {
		advice := mustAdvise(t, cappedSample(height))
		var heights []int64
		for _, viewer := range advice.Scores.Viewers {
			heights = append(heights, viewer.Score.AverageHeight)
		}
		want := fs.Score{WaitedMs: 522_910, Stalls: 759, AverageHeight: 528}
		if advice.Scores.Night != want || !slices.Equal(heights, []int64{614, 480, 480, 480}) {
			t.Errorf("a cap of %d scores %+v", height, advice.Scores)
		}
	}
}

func TestACrowdFinishesALongFilm(t *testing.T) {
	scenario := sampleNight()
	scenario.Titles = []fs.Title{inventTitle("Epic", 180, 1)}
	device := scenario.Viewers[0].Device
	scenario.Viewers = nil
	for i := range int64(50) {
		scenario.Viewers = append(scenario.Viewers, fs.Viewer{
			Name: fmt.Sprint("viewer ", i), Title: "Epic", Device: device,
			Actions: []fs.Action{{AtMs: i * minute, Press: fs.Play}},
		})
	}
	report := mustRun(t, scenario)
	for _, viewer := range report.Viewers {
		if viewer.Outcome != fs.Finished || len(viewer.Showings) != 2700 {
			t.Errorf("%s is %s after %d showings", viewer.Name, viewer.Outcome, len(viewer.Showings))
		}
	}
}
