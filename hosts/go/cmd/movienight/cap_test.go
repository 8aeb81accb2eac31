package main

import (
	"slices"
	"strings"
	"testing"

	fs "fourscreens"
)

func TestAdviceKeepsTheCap(t *testing.T) {
	expectAdvice(t, saved(t, cappedNight), `As it is: waited 3.48s, stalls: 3, average height: 360
Prepare tiny of Otters (0.2 MB, takes 6.26s): saves 3.425s, stalls: 0, average height: 360
Raise conversion_power to 400: saves 2.985s, stalls: 0, average height: 360
Raise disk_bytes_per_second to 40000000: saves 204ms, stalls: 3, average height: 360
Raise upload_bytes_per_second to 4000000: saves 148ms, stalls: 3, average height: 360
`)
}

func TestANegativeCapIsExplained(t *testing.T) {
	path := saved(t, cappedNight, `"max_away_height": 360`, `"max_away_height": -1`)
	expectRefusal(t, path, `"server.max_away_height": must be at least 0`)
}

func cappedSample(maxAwayHeight int64) fs.Scenario {
	scenario := sampleNight()
	scenario.Server.MaxAwayHeight = maxAwayHeight
	return scenario
}

func TestTheSampleHasNoCap(t *testing.T) {
	if strings.Contains(output(t, "-sample"), "max_away_height") {
		t.Error("its settings name one")
	}
}

func TestACapCutsTheSamplesUpload(t *testing.T) {
	for height, want := range map[int64]int64{0: 2_551_793_573, 480: 1_981_101_856, 240: 1_981_101_856} {
		if got := mustRun(t, cappedSample(height)).Work.Total.UploadBytes; got != want {
			t.Errorf("a cap of %d uploads %d bytes", height, got)
		}
	}
}

func TestTheCappedSamplesScores(t *testing.T) {
	for _, height := range []int64{480, 240} {
		advice := mustAdvise(t, cappedSample(height))
		var heights []int64
		for _, viewer := range advice.Scores.Viewers {
			heights = append(heights, viewer.Score.AverageHeight)
		}
		want := fs.Score{WaitedMs: 522_910, Stalls: 759, AverageHeight: 528}
		if advice.Scores.Night != want || !slices.Equal(heights, []int64{614, 480, 480, 480}) {
			t.Errorf("a cap of %d scores %+v", height, advice.Scores)
		}
	}
}
