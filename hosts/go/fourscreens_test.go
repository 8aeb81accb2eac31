package fourscreens

import (
	"encoding/json"
	"errors"
	"fmt"
	"reflect"
	"sync"
	"testing"
)

// A segment of "hd" takes 550 ms to convert, and then 110 ms to read and send.
func smallNight(actions ...Action) Scenario {
	return Scenario{
		Server: Server{DiskBytesPerSecond: 100_000, UploadBytesPerSecond: 10_000, ConversionPower: 100},
		Titles: []Title{{Name: "film", SegmentMs: 1000, Formats: []Format{
			{Name: "4k", Codec: "hevc", Height: 2160, SegmentBytes: []int64{4000, 4000}},
			{Name: "hd", Codec: "h264", Height: 1080, SegmentBytes: []int64{1000, 1000}, Recipe: &Recipe{From: "4k", Cost: 50}},
		}}},
		Viewers: []Viewer{{
			Name:    "Zoë",
			Title:   "film",
			Device:  Device{Codecs: []string{"h264"}, MaxHeight: 1080, StartMs: 1},
			Actions: actions,
		}},
	}
}

func mustRun(t *testing.T, scenario Scenario) Report {
	t.Helper()
	report, err := Run(scenario)
	if err != nil {
		t.Error(err)
	}
	return report
}

func expectEqual[T any](t *testing.T, got, want T) {
	t.Helper()
	if !reflect.DeepEqual(got, want) {
		t.Errorf("got %+v\nwant %+v", got, want)
	}
}

func TestAWholeReport(t *testing.T) {
	finished := int64(550)
	expectEqual(t, mustRun(t, smallNight(Action{0, Play}, Action{800, Stop})), Report{
		EndedMs: 800,
		Viewers: []ViewerReport{{
			Name:           "Zoë",
			Outcome:        Stopped,
			Pauses:         []Pause{{0, 660, 0, Starting, Converter, map[Resource]Delay{Disk: {60, 1, 0}, Converter: {500, 1, 0}, Upload: {100, 1, 0}}}},
			QualityChanges: []QualityChange{},
			Work:           Tally{Total: Work{1000, 0, 1000}},
			Requests:       []Request{{0, 660, 0, "hd", true, true}, {660, 140, 1, "hd", false, false}},
			Showings:       []Showing{{660, 140, 0, 0, "hd"}},
		}},
		Conversions: []Conversion{{"film", "hd", 0, 0, &finished, true}, {"film", "hd", 1, 660, nil, false}},
		Work:        Tally{Total: Work{10_000, 60_000, 1000}, Wasted: Work{4000, 10_000, 0}},
	})
}

func TestOptionalSettingsReachTheLibrary(t *testing.T) {
	scenario := smallNight(Action{0, Play}, Action{0, Seek(400)})
	scenario.UntilMs = 600
	scenario.Server.ConvertAhead = 1
	scenario.Viewers[0].IsAtHome = true
	scenario.Viewers[0].Device.BufferMs = 1
	report := mustRun(t, scenario)
	expectEqual(t, report.Viewers[0].Outcome, Watching)
	expectEqual(t, report.Viewers[0].Pauses[0].Reason, Seeking)
	expectEqual(t, report.Viewers[0].Showings, []Showing{{570, 30, 400, 0, "hd"}})
	expectEqual(t, len(report.Viewers[0].Requests), 1)
}

func withReady(segments int64) Scenario {
	scenario := smallNight(Action{0, Play})
	scenario.Titles[0].Formats[1].Recipe.ReadySegments = segments
	return scenario
}

func TestAReadySegmentIsNotConverted(t *testing.T) {
	finished := int64(660)
	expectEqual(t, mustRun(t, withReady(1)).Conversions, []Conversion{{"film", "hd", 1, 110, &finished, true}})
}

// Zoë watches only the segment that isn't ready.
func TestAWholeAdvice(t *testing.T) {
	scenario := withReady(1)
	scenario.Viewers[0].Actions = []Action{{0, Seek(1000)}, {0, Play}}
	scores := func(waitedMs int64) Scores {
		score := Score{WaitedMs: waitedMs, AverageHeight: 1080}
		return Scores{score, []ViewerScore{{"Zoë", score}}}
	}
	advice, err := Advise(scenario)
	expectEqual(t, err, nil)
	expectEqual(t, advice, Advice{scores(660), []Remedy{
		{Change{Prepare: &Preparation{"film", "hd", 1000, 550}}, scores(110), 550},
		{Change{Raise: &Raise{Converter, 400}}, scores(285), 375},
		{Change{Raise: &Raise{Upload, 40_000}}, scores(585), 75},
		{Change{Raise: &Raise{Disk, 400_000}}, scores(616), 44},
	}})
}

func TestRefusals(t *testing.T) {
	unsettled := smallNight()
	unsettled.Viewers[0].Device.SettleMs = -1
	belowZero := smallNight()
	belowZero.Server.MaxAwayHeight = -1
	for message, scenario := range map[string]Scenario{
		`"viewers[0].device.settle_ms": must be 1 to 1000000000`:     unsettled,
		`"server.max_away_height": must be at least 0`:               belowZero,
		`viewer "Zoë" seeks to 2001 ms, past the end of "film"`:      smallNight(Action{0, Seek(2001)}),
		`"viewers[0].actions[0].at_ms": must be 0 to 1000000000`:     smallNight(Action{-1, Play}),
		`"server.disk_bytes_per_second": must be 1 to 1000000000000`: {},

		`"titles[0].formats[1].recipe.ready_segments": must be at least 0`:  withReady(-1),
		`title "film" has more ready_segments of "hd" than it has segments`: withReady(3),
	} {
		_, err := Run(scenario)
		var refusal *Refusal
		if !errors.As(err, &refusal) || refusal.Message != message {
			t.Errorf("got %v, want %s", err, message)
		}
		_, err = Advise(scenario)
		expectEqual[error](t, err, &Refusal{message})
	}
}

func TestSettingsSurviveBeingSaved(t *testing.T) {
	scenario := smallNight(Action{0, Play}, Action{1, Hold}, Action{2, Seek(0)}, Action{3, Seek(7)}, Action{4, Stop})
	saved, err := json.Marshal(scenario)
	expectEqual(t, err, nil)
	var loaded Scenario
	expectEqual(t, json.Unmarshal(saved, &loaded), nil)
	expectEqual(t, loaded, scenario)

	for _, bad := range []string{`"seek"`, `"rewind"`, `null`, `{}`, `{"seek": null}`, `{"seek": 1, "play": 1}`} {
		if json.Unmarshal([]byte(bad), new(Button)) == nil {
			t.Errorf("%s was read as a button", bad)
		}
	}
}

func TestCallsAtTheSameTimeDontMix(t *testing.T) {
	var calls sync.WaitGroup
	for start := range int64(16) {
		calls.Add(1)
		go func() {
			defer calls.Done()
			for range 50 {
				expectEqual(t, mustRun(t, smallNight(Action{start, Play})).EndedMs, start+2660)
				advice, err := Advise(smallNight(Action{0, Play}, Action{start + 1, Stop}))
				expectEqual(t, err, nil)
				expectEqual(t, advice.Scores.Night.WaitedMs, start+1)
			}
		}()
	}
	calls.Wait()
}

// "é" and "è" in Latin-1.
func TestCodecsThatArentUTF8AreNotConfused(t *testing.T) {
	scenario := smallNight(Action{0, Play})
	scenario.Titles[0].Formats[1].Codec = "\xe9"
	scenario.Viewers[0].Device.Codecs = []string{"\xe8"}
	if report, err := Run(scenario); err == nil {
		t.Errorf("a format that can't be played was requested: %+v", report.Viewers[0].Requests)
	}
}

// Returns a pointer to each string in value that a caller can set.
func stringsIn(value reflect.Value) (found []*string) {
	switch value.Kind() {
	case reflect.String:
		if value.CanSet() {
			found = append(found, value.Addr().Interface().(*string))
		}
	case reflect.Pointer:
		found = stringsIn(value.Elem())
	case reflect.Slice:
		for i := range value.Len() {
			found = append(found, stringsIn(value.Index(i))...)
		}
	case reflect.Struct:
		for i := range value.NumField() {
			found = append(found, stringsIn(value.Field(i))...)
		}
	}
	return found
}

func TestTextArrivesUnchangedOrIsRefused(t *testing.T) {
	for _, suffix := range []string{"\x00", "\ufffd", `\ufffd`, `<"&>`, "\u2028", "🎬"} {
		scenario := smallNight(Action{0, Play})
		for _, text := range stringsIn(reflect.ValueOf(&scenario)) {
			*text += suffix
		}
		report := mustRun(t, scenario)
		expectEqual(t, report.Viewers[0].Name, "Zoë"+suffix)
		expectEqual(t, report.Conversions[0].Title, "film"+suffix)
		expectEqual(t, report.Conversions[0].Format, "hd"+suffix)
	}

	scenario := smallNight(Action{0, Play})
	for _, text := range stringsIn(reflect.ValueOf(&scenario)) {
		valid := *text
		for _, suffix := range []string{"\xe9", "\xed\xa0\x80", "\xf0\x9f"} {
			*text = valid + suffix
			_, err := Run(scenario)
			expectEqual[error](t, err, &Refusal{fmt.Sprintf("%q isn't valid UTF-8", *text)})
			_, adviceErr := Advise(scenario)
			expectEqual(t, adviceErr, err)
		}
		*text = valid
	}
}
