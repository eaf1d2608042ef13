package main

import (
	"os"
	"path/filepath"
	"strings"
	"testing"
)

const sampleRules = "../../sample/rules.txt"

func TestSample(t *testing.T) {
	want, err := os.ReadFile("../../sample/table.txt")
	if err != nil {
		t.Fatal(err)
	}
	var got strings.Builder
	if err := run(&got, sampleRules, "../../sample/season.json"); err != nil {
		t.Fatal(err)
	}
	if got.String() != string(want) {
		t.Errorf("got\n%s\nwant\n%s", got.String(), want)
	}
}

func TestBadSeasonPrintsNoTable(t *testing.T) {
	for season, want := range map[string]string{
		`{"Teams": ["A", "A"]}`: `"A" is listed twice`,
		`{"Penaltys": []}`:      `json: unknown field "Penaltys"`,
		`{"Teams": ["A"]} {}`:   "there's more after the season",
	} {
		path := filepath.Join(t.TempDir(), "season.json")
		if err := os.WriteFile(path, []byte(season), 0o600); err != nil {
			t.Fatal(err)
		}
		var out strings.Builder
		err := run(&out, sampleRules, path)
		if err == nil || err.Error() != path+": "+want || out.Len() > 0 {
			t.Errorf("got %v and %q, want %s", err, out.String(), want)
		}
	}
}

func TestSeasonIsNotGuessedAt(t *testing.T) {
	for season, want := range map[string]string{
		`{"Results": [{"Home": "A", "Away": "B"}]}`:                                    "A v B: a result needs HomeGoals and AwayGoals",
		`{"Results": [{"Home": "A", "Away": "B", "HomeGoals": 1, "AwayGoals": null}]}`: "A v B: a result needs HomeGoals and AwayGoals",

		`{"Lots": [{"Team": "A"}]}`:      "lot for A: a lot needs a Number",
		`{"Penalties": [{"Team": "A"}]}`: "penalty for A: a penalty needs Points or FairPlayPoints",

		`{"Penalties": [{"Team": "A", "Points": 6}], "Penalties": [{"Team": "B"}]}`: `"Penalties" is given twice`,

		"{\"Teams\": [\"Malm\xf6\"]}": "\"Malm\ufffd\" isn't valid UTF-8",
	} {
		if _, err := parseSeason([]byte(season)); err == nil || err.Error() != want {
			t.Errorf("%s: got %v, want %s", season, err, want)
		}
	}
}
