package main

import (
	"strings"
	"testing"
)

// Saves overloadedNight, with the first `old` in it replaced.
func edited(t *testing.T, old, replacement string) string {
	t.Helper()
	if !strings.Contains(overloadedNight, old) {
		t.Fatalf("the night has no %s", old)
	}
	return saved(t, strings.Replace(overloadedNight, old, replacement, 1))
}

// Expects the file to be refused, with or without -advise, by its name and with this message.
func expectRefusal(t *testing.T, path, message string) {
	t.Helper()
	for _, args := range [][]string{{path}, {"-advise", path}} {
		var out strings.Builder
		if err := run(args, &out); err == nil || err.Error() != path+": "+message || out.Len() > 0 {
			t.Errorf("%v printed %d bytes and gave %v, want %s", args, out.Len(), err, message)
		}
	}
}

func TestAKeyThatIsWrittenTwiceIsRefused(t *testing.T) {
	const bo = `{"name": "Bo", "title": "T", "is_at_home": true, "device": {"codecs": ["h264"], "max_height": 1080},
		"actions": [{"at_ms": 0, "press": "play"}]}`
	for _, c := range []struct{ old, replacement, message string }{
		{`"viewers"`, `"viewers": [` + bo + `], "viewers"`, `"viewers": viewers is written twice`},
		{`"play"}]`, `"play"}], "actions": [{"at_ms": 9, "press": "stop"}]`, `"viewers[0].actions": actions is written twice`},
		{`"cost": 50`, `"cost": 50, "cost": 50`, `"titles[0].formats[1].recipe.cost": cost is written twice`},
		{`"cost": 50`, `"cost": 50, "Cost": 5`, `"titles[0].formats[1].recipe.Cost": cost is written twice`},
		{`"play"`, `{"seek": 0, "seek": 4000}`, `"viewers[0].actions[0].press.seek": seek is written twice`},
	} {
		expectRefusal(t, edited(t, c.old, c.replacement), c.message)
	}
}

func TestAValueIsNotMistakenForAKey(t *testing.T) {
	if got := output(t, edited(t, `"Ann"`, `"name"`)); !strings.Contains(got, "\nname (finished)") {
		t.Errorf("got\n%s", got)
	}
	output(t, edited(t, `["h264"]`, `["h264", "h264", "codecs", "max_height"]`))
}

func TestAKeyThatIsWrittenOnceMayBeInCapitals(t *testing.T) {
	if got, want := output(t, edited(t, `"cost"`, `"Cost"`)), output(t, saved(t, overloadedNight)); got != want {
		t.Errorf("got\n%s\nwant\n%s", got, want)
	}
}
