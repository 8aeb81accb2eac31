package main

import (
	"strings"
	"testing"
)

func TestSavedSettingsGiveTheSameGraph(t *testing.T) {
	if got, want := output(t, saved(t, output(t, "-sample"))), output(t); got != want {
		t.Errorf("got\n%s\nwant\n%s", got, want)
	}
}

func TestAdviseTakesAtMostAFile(t *testing.T) {
	for _, args := range [][]string{{"-advise", "-sample"}, {"-advise", "-advise"}, {"-advise", "a", "b"}, {"a", "-advise"}} {
		if err := run(args, new(strings.Builder)); err == nil || err.Error() != usage {
			t.Errorf("%v gave %v", args, err)
		}
	}
}
