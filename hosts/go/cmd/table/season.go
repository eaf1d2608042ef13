package main

import (
	"bytes"
	"encoding/json"
	"errors"
	"fmt"
	"io"
	"slices"
	"strings"
	"unicode/utf8"

	"tiebreak"
)

// parseSeason reads a season, and refuses whatever encoding/json would quietly guess at.
func parseSeason(data []byte) (season tiebreak.Season, err error) {
	decoder := json.NewDecoder(bytes.NewReader(data))
	// Otherwise a misspelled field would silently be no goals, or no penalty.
	decoder.DisallowUnknownFields()
	if err := decoder.Decode(&season); err != nil {
		return season, err
	}
	if _, err := decoder.Token(); err != io.EOF {
		return season, errors.New("there's more after the season")
	}
	if err := checkNothingIsLost(json.NewDecoder(bytes.NewReader(data))); err != nil {
		return season, err
	}
	return season, checkNumbersAreGiven(data)
}

// checkNothingIsLost reads one value. Decode lets a repeated field overwrite the first, and replaces
// whatever isn't UTF-8, which can make two names the same.
func checkNothingIsLost(decoder *json.Decoder) error {
	token, err := decoder.Token()
	if err != nil {
		return err
	}
	if text, ok := token.(string); ok && strings.ContainsRune(text, utf8.RuneError) {
		return fmt.Errorf("%q isn't valid UTF-8", text)
	}
	if token != json.Delim('{') && token != json.Delim('[') {
		return nil
	}

	var fields []string
	for decoder.More() {
		if token == json.Delim('{') {
			key, err := decoder.Token()
			if err != nil {
				return err
			}
			field := key.(string)
			// Decode ignores the case of a field's name.
			if slices.ContainsFunc(fields, func(seen string) bool { return strings.EqualFold(seen, field) }) {
				return fmt.Errorf("%q is given twice", field)
			}
			fields = append(fields, field)
		}
		if err := checkNothingIsLost(decoder); err != nil {
			return err
		}
	}
	_, err = decoder.Token()
	return err
}

// Decode takes a number that's missing or null for 0, so a match that's yet to be played would be a
// draw, and a lot that's yet to be drawn would win.
func checkNumbersAreGiven(data []byte) error {
	var given struct {
		entries
		AfterSplit entries
	}
	if err := json.Unmarshal(data, &given); err != nil {
		return err
	}
	if err := given.check(); err != nil {
		return err
	}
	return given.AfterSplit.check()
}

// entries has nil for each number that isn't given.
type entries struct {
	Results []struct {
		Home, Away           string
		HomeGoals, AwayGoals *int
	}
	Penalties []struct {
		Team                   string
		Points, FairPlayPoints *int
	}
	Lots []struct {
		Team   string
		Number *int
	}
}

func (given entries) check() error {
	for _, result := range given.Results {
		if result.HomeGoals == nil || result.AwayGoals == nil {
			return fmt.Errorf("%s v %s: a result needs HomeGoals and AwayGoals", result.Home, result.Away)
		}
	}
	for _, penalty := range given.Penalties {
		if penalty.Points == nil && penalty.FairPlayPoints == nil {
			return fmt.Errorf("penalty for %s: a penalty needs Points or FairPlayPoints", penalty.Team)
		}
	}
	for _, lot := range given.Lots {
		if lot.Number == nil {
			return fmt.Errorf("lot for %s: a lot needs a Number", lot.Team)
		}
	}
	return nil
}
