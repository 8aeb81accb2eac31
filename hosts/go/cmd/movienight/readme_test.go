package main

import (
	"strings"
	"testing"
)

func TestTheReadmesExampleRunsAsShown(t *testing.T) {
	const command = "```sh\ngo run ./cmd/movienight "
	readme := contents(t, "../../../../README.md")
	for _, want := range []string{
		"```json\n" + contents(t, annAndBoPath) + "```",
		command + "ann_and_bo.json\n```\n```text\n" + output(t, annAndBoPath) + "```",
		command + "-advise ann_and_bo.json\n```\n```text\n" + output(t, "-advise", annAndBoPath) + "```",
	} {
		if !strings.Contains(readme, want) {
			t.Errorf("README.md doesn't show\n%s", want)
		}
	}
}

func TestTheReadmesLuckySaving(t *testing.T) {
	scenario := cappedSample(480)
	const want = "\nRaise disk_bytes_per_second to 62500000: saves 4m50s,"
	if got := adviceText(mustAdvise(t, scenario)); !strings.Contains(got, want) {
		t.Errorf("got\n%s\nwant%s", got, want)
	}

	for disk, wantSeconds := range map[int64]int64{49_950_000: 248, 50_300_000: 547} {
		scenario.Server.DiskBytesPerSecond = disk
		if ms := mustAdvise(t, scenario).Scores.Night.WaitedMs; (ms+500)/1000 != wantSeconds {
			t.Errorf("a disk of %d waits %d ms, want %d s", disk, ms, wantSeconds)
		}
	}
}
