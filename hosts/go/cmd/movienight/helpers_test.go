package main

import (
	"os"
	"os/exec"
	"path/filepath"
	"strings"
	"testing"

	fs "fourscreens"
)

// With this set in its environment, the tests' own program acts as movienight.
const runsMain = "MOVIENIGHT_TEST_RUNS_MAIN"

func TestMain(m *testing.M) {
	if os.Getenv(runsMain) != "" {
		main()
		return
	}
	m.Run()
}

func contents(t *testing.T, path string) string {
	t.Helper()
	text, err := os.ReadFile(path)
	if err != nil {
		t.Fatal(err)
	}
	return string(text)
}

// Saves the settings in a file, and returns its path. The edits come in pairs: a piece of the
// settings, and what to put in the first place that has it.
func saved(t *testing.T, settings string, edits ...string) string {
	t.Helper()
	for i := 0; i < len(edits); i += 2 {
		if !strings.Contains(settings, edits[i]) {
			t.Fatalf("the night has no %s", edits[i])
		}
		settings = strings.Replace(settings, edits[i], edits[i+1], 1)
	}
	path := filepath.Join(t.TempDir(), "night.json")
	if err := os.WriteFile(path, []byte(settings), 0o600); err != nil {
		t.Fatal(err)
	}
	return path
}

func output(t *testing.T, args ...string) string {
	t.Helper()
	var out strings.Builder
	if err := run(args, &out); err != nil {
		t.Fatal(err)
	}
	return out.String()
}

func expectAdvice(t *testing.T, path, want string) {
	t.Helper()
	if got := output(t, "-advise", path); got != want {
		t.Errorf("got\n%s\nwant\n%s", got, want)
	}
}

// Expects the file to be refused, with or without -advise. The command has to print this message on
// standard error and nothing on standard output, and exit with 1.
func expectRefusal(t *testing.T, path, message string) {
	t.Helper()
	for _, args := range [][]string{{path}, {"-advise", path}} {
		var stdout, stderr strings.Builder
		command := exec.Command(os.Args[0], args...)
		command.Env = append(os.Environ(), runsMain+"=1")
		command.Stdout, command.Stderr = &stdout, &stderr
		err := command.Run()
		if command.ProcessState.ExitCode() != 1 || stderr.String() != message+"\n" || stdout.Len() > 0 {
			t.Errorf("%v printed %d bytes, said %q and gave %v, want %s", args, stdout.Len(), &stderr, err, message)
		}
	}
}

func mustRun(t *testing.T, scenario fs.Scenario) fs.Report {
	t.Helper()
	report, err := fs.Run(scenario)
	if err != nil {
		t.Fatal(err)
	}
	return report
}

func mustAdvise(t *testing.T, scenario fs.Scenario) fs.Advice {
	t.Helper()
	advice, err := fs.Advise(scenario)
	if err != nil {
		t.Fatal(err)
	}
	return advice
}
