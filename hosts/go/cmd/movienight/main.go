// Movienight graphs a night of viewing, and says what was behind its pauses or what would end them.
package main

import (
	"encoding/json"
	"errors"
	"fmt"
	"io"
	"os"
	"strings"

	"fourscreens"
)

const usage = `usage: movienight                   graph the sample night
       movienight -sample           print the sample's settings, to save and edit
       movienight FILE              graph the night in a settings file
       movienight -advise [FILE]    say what would shorten that night's waiting, or the sample's`

func main() {
	if err := run(os.Args[1:], os.Stdout); err != nil {
		fmt.Fprintln(os.Stderr, err)
		os.Exit(1)
	}
}

func run(args []string, out io.Writer) error {
	if len(args) == 1 && args[0] == "-sample" {
		encoder := json.NewEncoder(out)
		encoder.SetIndent("", "  ")
		return encoder.Encode(sampleNight())
	}

	command := simulate
	if len(args) > 0 && args[0] == "-advise" {
		command, args = advise, args[1:]
	}
	switch {
	case len(args) == 0:
		return command(sampleNight(), out)
	case len(args) == 1 && !strings.HasPrefix(args[0], "-"):
		scenario, err := load(args[0])
		if err != nil {
			return err
		}
		return command(scenario, out)
	default:
		return errors.New(usage)
	}
}

func simulate(scenario fourscreens.Scenario, out io.Writer) error {
	report, err := fourscreens.Run(scenario)
	if err != nil {
		return err
	}
	_, err = io.WriteString(out, graph(scenario, report)+"\n"+summary(scenario, report))
	return err
}

func advise(scenario fourscreens.Scenario, out io.Writer) error {
	advice, err := fourscreens.Advise(scenario)
	if err != nil {
		return err
	}
	_, err = io.WriteString(out, adviceText(advice))
	return err
}
