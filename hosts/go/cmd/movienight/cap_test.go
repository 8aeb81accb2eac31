package main

import (
	"fmt"
	"slices"
	"strings"
	"testing"

	fs "fourscreens"
)

// Ann is away. She can play every format of "Otters", but only the shortest has to be converted.
func cappedNight(t *testing.T, maxAwayHeight int) string {
	return saved(t, fmt.Sprintf(`{
		"server": {"disk_bytes_per_second": 10000000, "upload_bytes_per_second": 1000000, "conversion_power": 100,
			"max_away_height": %d},
		"titles": [{"name": "Otters", "segment_ms": 1000, "formats": [
			{"name": "hd", "codec": "h264", "height": 1080, "segment_bytes": [600000, 600000, 600000, 600000]},
			{"name": "md", "codec": "h264", "height": 720, "segment_bytes": [300000, 300000, 300000, 300000]},
			{"name": "sd", "codec": "h264", "height": 480, "segment_bytes": [100000, 100000, 100000, 100000]},
			{"name": "tiny", "codec": "h264", "height": 360, "segment_bytes": [50000, 50000, 50000, 50000],
				"recipe": {"from": "hd", "cost": 150}}]}],
		"viewers": [{"name": "Ann", "title": "Otters",
			"device": {"codecs": ["h264"], "max_height": 1080, "start_ms": 1000},
			"actions": [{"at_ms": 0, "press": "play"}]}]}`, maxAwayHeight))
}

func TestAdviceKeepsTheCap(t *testing.T) {
	expectAdvice(t, cappedNight(t, 360), `As it is: waited 3.48s, stalls: 3, average height: 360
Prepare tiny of Otters (0.2 MB, takes 6.26s): saves 3.425s, stalls: 0, average height: 360
Raise conversion_power to 400: saves 2.985s, stalls: 0, average height: 360
Raise disk_bytes_per_second to 40000000: saves 204ms, stalls: 3, average height: 360
Raise upload_bytes_per_second to 4000000: saves 148ms, stalls: 3, average height: 360
`)
}

func TestANegativeCapIsExplained(t *testing.T) {
	path := cappedNight(t, -1)
	for _, args := range [][]string{{path}, {"-advise", path}} {
		var out strings.Builder
		err := run(args, &out)
		if err == nil || err.Error() != `"server.max_away_height": must be at least 0` || out.Len() > 0 {
			t.Errorf("%v printed %q, and gave %v", args, out.String(), err)
		}
	}
}

func cappedSample(maxAwayHeight int64) fs.Scenario {
	scenario := sampleNight()
	scenario.Server.MaxAwayHeight = maxAwayHeight
	return scenario
}

func TestTheSampleHasNoCap(t *testing.T) {
	if strings.Contains(output(t, "-sample"), "max_away_height") {
		t.Error("its settings name one")
	}
}

func TestACapCutsTheSamplesUpload(t *testing.T) {
	for height, want := range map[int64]int64{0: 2_551_793_573, 480: 1_981_101_856, 240: 1_981_101_856} {
		report, err := fs.Run(cappedSample(height))
		if got := report.Work.Total.UploadBytes; err != nil || got != want {
			t.Errorf("a cap of %d uploads %d bytes, and gave %v", height, got, err)
		}
	}
}

func TestTheCappedSamplesScores(t *testing.T) {
	for _, height := range []int64{480, 240} {
		advice, err := fs.Advise(cappedSample(height))
		if err != nil {
			t.Fatal(err)
		}
		var heights []int64
		for _, viewer := range advice.Scores.Viewers {
			heights = append(heights, viewer.Score.AverageHeight)
		}
		want := fs.Score{WaitedMs: 522_910, Stalls: 759, AverageHeight: 528}
		if advice.Scores.Night != want || !slices.Equal(heights, []int64{614, 480, 480, 480}) {
			t.Errorf("a cap of %d scores %+v", height, advice.Scores)
		}
	}
}
