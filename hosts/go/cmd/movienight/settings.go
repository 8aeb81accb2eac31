package main

import (
	"bytes"
	"cmp"
	"encoding/json"
	"fmt"
	"io"
	"os"
	"slices"
	"strings"
	"unicode/utf8"

	fs "fourscreens"
)

// load reads a settings file. A fault that checkSettings finds is named before any from decoding.
func load(path string) (fs.Scenario, error) {
	var scenario fs.Scenario
	settings, err := os.ReadFile(path)
	if err != nil {
		return scenario, err
	}
	if !utf8.Valid(settings) {
		return scenario, fmt.Errorf("%s isn't valid UTF-8", path)
	}

	// The check runs beside the decoding, so that a large file takes no longer to read.
	checked := make(chan error)
	go func() { checked <- checkSettings(settings) }()
	decoder := json.NewDecoder(bytes.NewReader(settings))
	decoder.DisallowUnknownFields()
	decodeErr := decoder.Decode(&scenario)
	if err := cmp.Or(<-checked, decodeErr); err != nil {
		return scenario, fmt.Errorf("%s: %w", path, err)
	}
	if _, err := decoder.Token(); err != io.EOF {
		return scenario, fmt.Errorf("%s: there's more after the settings", path)
	}
	return scenario, nil
}

// A Scenario can't tell a zero in one of these from one that was left out, and takes the default.
var nonzeroSettings = []string{"buffer_ms", "start_ms", "settle_ms", "until_ms"}

// checkSettings refuses what would otherwise be run as a night that the file doesn't describe. It
// leaves every other fault, such as broken JSON, for decoding to explain.
func checkSettings(settings []byte) error {
	if !json.Valid(settings) {
		return nil
	}
	decoder := json.NewDecoder(bytes.NewReader(settings))
	decoder.UseNumber()
	return checkValue(decoder, nil, "")
}

// A place is the way to a value from the top of the file, in steps such as ".viewers" and "[0]".
type place []string

func (p place) String() string { return strings.TrimPrefix(strings.Join(p, ""), ".") }

// then returns the place one step further in. Siblings may share an array, so that each overwrites
// the last one's step. That's safe because the check finishes with one value before it starts the
// next, and keeps no place: an error turns its place into text at once.
func (p place) then(step string) place { return append(p, step) }

// checkValue reads the next value. If that has a key, `setting` is the key's usual spelling.
func checkValue(decoder *json.Decoder, at place, setting string) error {
	// Most of a large file is these plain numbers, which are slow to read one token at a time.
	if setting == "segment_bytes" {
		return decoder.Decode(new(json.RawMessage))
	}

	token, err := decoder.Token()
	switch {
	case err != nil:
		return err
	case token == json.Delim('{'):
		return checkObject(decoder, at)
	case token == json.Delim('['):
		return checkList(decoder, at)
	case slices.Contains(nonzeroSettings, setting) && isZero(token):
		return fmt.Errorf("%q: %s can't be 0. Write at least 1, or leave it out for the default", at, setting)
	}
	return nil
}

func isZero(token json.Token) bool {
	number, _ := token.(json.Number)
	value, err := number.Float64()
	return err == nil && value == 0
}

// Decoding would merge the values of a key that's repeated.
func checkObject(decoder *json.Decoder, at place) error {
	seen := map[string]bool{}
	for decoder.More() {
		token, err := decoder.Token()
		if err != nil {
			return err
		}
		key := token.(string)
		atKey := at.then("." + key)

		// Decoding ignores case, even that of a long s, which only ToUpper turns into a plain one.
		setting := strings.ToLower(strings.ToUpper(key))
		if seen[setting] {
			return fmt.Errorf("%q: %s is written twice", atKey, setting)
		}
		seen[setting] = true
		if err := checkValue(decoder, atKey, setting); err != nil {
			return err
		}
	}
	_, err := decoder.Token()
	return err
}

func checkList(decoder *json.Decoder, at place) error {
	for i := 0; decoder.More(); i++ {
		if err := checkValue(decoder, at.then(fmt.Sprintf("[%d]", i)), ""); err != nil {
			return err
		}
	}
	_, err := decoder.Token()
	return err
}
