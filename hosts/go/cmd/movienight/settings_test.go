package main

import (
	"encoding/json"
	"fmt"
	"path/filepath"
	"reflect"
	"regexp"
	"slices"
	"strings"
	"testing"

	fs "fourscreens"
)

func TestAKeyThatIsWrittenTwiceIsRefused(t *testing.T) {
	const bo = `{"name": "Bo", "title": "T", "is_at_home": true, "device": {"codecs": ["h264"], "max_height": 1080},
		"actions": [{"at_ms": 0, "press": "play"}]}`
	for _, c := range []struct{ old, replacement, message string }{
		{`"viewers"`, `"viewers": [` + bo + `], "viewers"`, `"viewers": viewers is written twice`},
		{`"play"}]`, `"play"}], "actions": [{"at_ms": 9, "press": "stop"}]`, `"viewers[0].actions": actions is written twice`},
		{`"cost": 50`, `"cost": 50, "cost": 50`, `"titles[0].formats[1].recipe.cost": cost is written twice`},
		{`"cost": 50`, `"cost": 50, "Cost": 5`, `"titles[0].formats[1].recipe.Cost": cost is written twice`},
		{`"play"`, `{"seek": 0, "seek": 4000}`, `"viewers[0].actions[0].press.seek": seek is written twice`},
	} {
		path := saved(t, overloadedNight, c.old, c.replacement)
		expectRefusal(t, path, path+": "+c.message)
	}
}

func TestAValueIsNotMistakenForAKey(t *testing.T) {
	if got := output(t, saved(t, overloadedNight, `"Ann"`, `"name"`)); !strings.Contains(got, "\nname (finished)") {
		t.Errorf("got\n%s", got)
	}
	output(t, saved(t, overloadedNight, `["h264"]`, `["h264", "h264", "codecs", "max_height"]`))
}

func TestAKeyThatIsWrittenOnceMayBeInCapitals(t *testing.T) {
	if got, want := output(t, saved(t, overloadedNight, `"cost"`, `"Cost"`)), output(t, saved(t, overloadedNight)); got != want {
		t.Errorf("got\n%s\nwant\n%s", got, want)
	}
}

// Returns a file that has every setting, including any that's added later. Each list has two items,
// each string is "x" and each number is 7.
func everySetting(t *testing.T) string {
	var fill func(value reflect.Value)
	fill = func(value reflect.Value) {
		switch kind := value.Kind(); {
		case value.Type() == reflect.TypeFor[fs.Button]():
			value.Set(reflect.ValueOf(fs.Seek(7)))
		case kind == reflect.Struct:
			for i := range value.NumField() {
				fill(value.Field(i))
			}
		case kind == reflect.Slice:
			value.Set(reflect.MakeSlice(value.Type(), 2, 2))
			fill(value.Index(0))
			fill(value.Index(1))
		case kind == reflect.Pointer:
			value.Set(reflect.New(value.Type().Elem()))
			fill(value.Elem())
		case kind == reflect.String:
			value.SetString("x")
		case kind == reflect.Bool:
			value.SetBool(true)
		default:
			value.SetInt(7)
		}
	}
	var scenario fs.Scenario
	fill(reflect.ValueOf(&scenario).Elem())
	settings, err := json.Marshal(scenario)
	if err != nil {
		t.Fatal(err)
	}
	if loaded, err := load(saved(t, string(settings))); err != nil || !reflect.DeepEqual(loaded, scenario) {
		t.Fatalf("%s was read as %+v, and gave %v", settings, loaded, err)
	}
	return string(settings)
}

// Returns ways to write a key that Go reads as that key. They include the long s and the Kelvin sign.
func spellings(key string) []string {
	return []string{
		key,
		strings.ToUpper(key),
		fmt.Sprintf(`\u%04x%s`, key[0], key[1:]),
		strings.NewReplacer("s", "\u017f", "k", "\u212a").Replace(key),
	}
}

func TestNoSettingCanBeGivenTwice(t *testing.T) {
	settings := everySetting(t)
	for at, char := range settings {
		if char != '{' {
			continue
		}
		var object map[string]json.RawMessage
		if err := json.NewDecoder(strings.NewReader(settings[at:])).Decode(&object); err != nil {
			t.Fatal(err)
		}
		for key, value := range object {
			for _, spelling := range spellings(key) {
				for _, first := range []string{string(value), "null"} {
					path := saved(t, fmt.Sprintf(`%s"%s":%s,%s`, settings[:at+1], spelling, first, settings[at+1:]))
					_, err := load(path)
					if message, ok := strings.CutPrefix(fmt.Sprint(err), path); !ok || !strings.Contains(message, key) {
						t.Errorf(`"%s":%.20s before "%s" gave %v`, spelling, first, key, err)
					}
				}
			}
		}
	}
}

const cantBeZero = " can't be 0. Write at least 1, or leave it out for the default"

func TestAZeroThatWouldBecomeTheDefaultIsRefused(t *testing.T) {
	for _, c := range []struct{ before, added, message string }{
		{`"max_height"`, `"settle_ms": 0`, `"viewers[0].device.settle_ms": settle_ms`},
		{`"max_height"`, `"Settle_Ms": 0`, `"viewers[0].device.Settle_Ms": settle_ms`},
		{`"max_height"`, `"start_ms": 0`, `"viewers[0].device.start_ms": start_ms`},
		{`"max_height"`, `"buffer_ms": 0`, `"viewers[0].device.buffer_ms": buffer_ms`},
		{`"server"`, `"until_ms": 0`, `"until_ms": until_ms`},
	} {
		path := saved(t, overloadedNight, c.before, c.added+", "+c.before)
		expectRefusal(t, path, path+": "+c.message+cantBeZero)
	}
}

func TestOtherSmallSettingsAreAccepted(t *testing.T) {
	for _, c := range []struct{ old, replacement string }{
		{`"max_height"`, `"settle_ms": 1, "max_height"`},
		{`"max_height"`, `"settle_ms": null, "max_height"`},
		{`"play"}`, `"play"}, {"at_ms": 0, "press": {"seek": 0}}`},
		{`"convert_ahead": 1`, `"convert_ahead": 0, "max_away_height": 0`},
		{`"cost"`, `"ready_segments": 0, "cost"`},
	} {
		output(t, saved(t, overloadedNight, c.old, c.replacement))
	}
}

// The library refuses or obeys any number that it's sent, but takes its default for one that isn't.
func TestEveryNumberIsRefusedOrSentAsItWasWritten(t *testing.T) {
	defaultsToZero := []string{"convert_ahead", "max_away_height", "ready_segments"}
	settings := everySetting(t)
	for _, match := range regexp.MustCompile(`"(\w+)":\[?(7)`).FindAllStringSubmatchIndex(settings, -1) {
		key := settings[match[2]:match[3]]
		with := func(number string) string { return settings[:match[4]] + number + settings[match[5]:] }
		for written, meant := range map[string]string{
			"0": "0", "-0": "0", "0.0": "0", "1": "1", "-1": "-1", "0.5": "0.5",
			"9007199254740993": "9007199254740993", "18446744073709551616": "18446744073709551616",
		} {
			scenario, err := load(saved(t, with(written)))
			if err != nil || meant == "0" && slices.Contains(defaultsToZero, key) {
				continue
			}
			if sent, err := json.Marshal(scenario); err != nil || string(sent) != with(meant) {
				t.Errorf(`"%s": %s was accepted, but isn't sent to the library`, key, written)
			}
		}
	}
}

func TestBadSettingsAreExplained(t *testing.T) {
	for settings, message := range map[string]string{
		`{"sever": {}}`: `unknown field "sever"`,
		`{} {}`:         "there's more after the settings",
		`{}`:            "must be 1 to",
		`{"server": {`:  "unexpected EOF",
		"{\"titles\": [{\"name\": \"Am\xe9lie\"}]}": "isn't valid UTF-8",
	} {
		err := run([]string{saved(t, settings)}, new(strings.Builder))
		if err == nil || !strings.Contains(err.Error(), message) {
			t.Errorf("%s gave %v", settings, err)
		}
	}
}

func TestAnImpossibleNumberOfReadySegmentsIsExplained(t *testing.T) {
	for ready, message := range map[string]string{
		"5":  `title "Otters" has more ready_segments of "sd" than it has segments`,
		"-1": `"titles[0].formats[1].recipe.ready_segments": must be at least 0`,
	} {
		expectRefusal(t, saved(t, ottersNight, `"cost"`, `"ready_segments": `+ready+`, "cost"`), message)
	}
}

func TestANegativeCapIsExplained(t *testing.T) {
	path := saved(t, cappedNight, `"max_away_height": 360`, `"max_away_height": -1`)
	expectRefusal(t, path, `"server.max_away_height": must be at least 0`)
}

func TestOnlyOneFaultIsNamed(t *testing.T) {
	const (
		costTwice = `"titles[0].formats[1].recipe.cost": cost is written twice`
		zero      = `"viewers[0].device.settle_ms": settle_ms` + cantBeZero
	)
	titles, viewers := strings.Index(slowNight, `"titles"`), strings.Index(slowNight, `"viewers"`)
	viewersFirst := "{" + strings.TrimSuffix(slowNight[viewers:], "}") + "," +
		slowNight[1:titles] + strings.TrimRight(slowNight[titles:viewers], ",\n\t") + "}"

	for _, c := range []struct{ night, old, replacement, message string }{
		// Of a repeated key and a 0, it's the first in the file.
		{slowNight, `"max_height"`, `"settle_ms": 0, "max_height"`, costTwice},
		{viewersFirst, `"max_height"`, `"settle_ms": 0, "max_height"`, zero},
		// A misspelled key gives way to those, even if it comes first.
		{slowNight, `"convert_ahead"`, `"convert_ahed"`, costTwice},
	} {
		path := saved(t, c.night, `"cost": 150`, `"cost": 150, "cost": 150`, c.old, c.replacement)
		expectRefusal(t, path, path+": "+c.message)
	}
}

func TestAMissingFileIsNamed(t *testing.T) {
	path := filepath.Join(t.TempDir(), "missing.json")
	expectRefusal(t, path, "open "+path+": no such file or directory")
}
