package main

import (
	"os"
	"path/filepath"
	"strings"
	"testing"

	fs "fourscreens"
)

func contents(t *testing.T, path string) string {
	t.Helper()
	text, err := os.ReadFile(path)
	if err != nil {
		t.Fatal(err)
	}
	return string(text)
}

// Saves the settings in a file, and returns its path. The edits come in pairs: a piece of the
// settings, and what to put in the first place that has it.
func saved(t *testing.T, settings string, edits ...string) string {
	t.Helper()
	for i := 0; i < len(edits); i += 2 {
		if !strings.Contains(settings, edits[i]) {
			t.Fatalf("the night has no %s", edits[i])
		}
		settings = strings.Replace(settings, edits[i], edits[i+1], 1)
	}
	path := filepath.Join(t.TempDir(), "night.json")
	if err := os.WriteFile(path, []byte(settings), 0o600); err != nil {
		t.Fatal(err)
	}
	return path
}

func output(t *testing.T, args ...string) string {
	t.Helper()
	var out strings.Builder
	if err := run(args, &out); err != nil {
		t.Fatal(err)
	}
	return out.String()
}

func expectAdvice(t *testing.T, path, want string) {
	t.Helper()
	if got := output(t, "-advise", path); got != want {
		t.Errorf("got\n%s\nwant\n%s", got, want)
	}
}

// Expects the file to be refused with this message and no output, with or without -advise.
func expectRefusal(t *testing.T, path, message string) {
	t.Helper()
	for _, args := range [][]string{{path}, {"-advise", path}} {
		var out strings.Builder
		if err := run(args, &out); err == nil || err.Error() != message || out.Len() > 0 {
			t.Errorf("%v printed %d bytes and gave %v, want %s", args, out.Len(), err, message)
		}
	}
}

func mustRun(t *testing.T, scenario fs.Scenario) fs.Report {
	t.Helper()
	report, err := fs.Run(scenario)
	if err != nil {
		t.Fatal(err)
	}
	return report
}

func mustAdvise(t *testing.T, scenario fs.Scenario) fs.Advice {
	t.Helper()
	advice, err := fs.Advise(scenario)
	if err != nil {
		t.Fatal(err)
	}
	return advice
}
