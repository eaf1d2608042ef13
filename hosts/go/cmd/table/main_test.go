package main

import (
	"encoding/json"
	"os"
	"path/filepath"
	"reflect"
	"regexp"
	"strings"
	"testing"

	"tiebreak"
)

const sampleRules = "../../sample/rules.txt"

func TestSample(t *testing.T) {
	for _, sample := range []string{"../../sample/", "../../sample/split-"} {
		want, err := os.ReadFile(sample + "table.txt")
		if err != nil {
			t.Fatal(err)
		}
		var got strings.Builder
		if err := run(&got, sample+"rules.txt", sample+"season.json"); err != nil {
			t.Fatal(err)
		}
		if got.String() != string(want) {
			t.Errorf("got\n%s\nwant\n%s", got.String(), want)
		}
	}
}

func TestEachDemotedTeamIsNamedOnce(t *testing.T) {
	path := filepath.Join(t.TempDir(), "season.json")
	season := `{
		"Teams": ["A", "B", "C"],
		"Results": [{"Home": "A", "Away": "B", "HomeGoals": 1, "AwayGoals": 0}],
		"Penalties": [{"Team": "A", "Points": 1}],
		"Demotions": [{"Team": "A"}, {"Team": "B"}, {"Team": "A"}]
	}`
	if err := os.WriteFile(path, []byte(season), 0o600); err != nil {
		t.Fatal(err)
	}
	var got strings.Builder
	if err := run(&got, sampleRules, path); err != nil {
		t.Fatal(err)
	}
	const want = `Pos  Team  P  W  D  L  Goals  Pts  Places
1    C     0  0  0  0  0-0    0    Champions League
2    A     1  1  0  0  1-0    2    Champions League
3    B     1  0  0  1  0-1    0    Conference League, Relegation

C is above A because A is demoted.
A is demoted.
Points deducted from A: 1.
A is above B on points: 2 to 0.
B is demoted.
`
	if got.String() != want {
		t.Errorf("got\n%s\nwant\n%s", got.String(), want)
	}
}

func TestUncertainGroupsAndNegativeHalvingAreShown(t *testing.T) {
	got := format([]tiebreak.Row{{
		Team:   "A",
		Record: tiebreak.Record{LostToHalving: -2},
		Groups: []tiebreak.Place{{Competition: "Upper"}, {Competition: "Lower"}},
	}})
	for _, want := range []string{"Upper?, Lower?", "Points that halving took from A: -2."} {
		if !strings.Contains(got, want) {
			t.Errorf("got\n%s\nwant %s", got, want)
		}
	}
}

func TestBadSeasonPrintsNoTable(t *testing.T) {
	for season, want := range map[string]string{
		`{"Teams": ["A", "A"]}`: `"A" is listed twice`,
		`{"Penaltys": []}`:      `json: unknown field "Penaltys"`,
		`{"Teams": ["A"]} {}`:   "there's more after the season",

		`{"Teams": ["A"], "Demotions": [{}]}`:                         `penalty for : "" isn't one of the season's teams`,
		`{"Teams": ["A"], "Demotions": [{"Team": "A", "Points": 3}]}`: `json: unknown field "Points"`,
	} {
		path := filepath.Join(t.TempDir(), "season.json")
		if err := os.WriteFile(path, []byte(season), 0o600); err != nil {
			t.Fatal(err)
		}
		var out strings.Builder
		err := run(&out, sampleRules, path)
		if err == nil || err.Error() != path+": "+want || out.Len() > 0 {
			t.Errorf("got %v and %q, want %s", err, out.String(), want)
		}
	}
}

func TestSeasonIsNotGuessedAt(t *testing.T) {
	for season, want := range map[string]string{
		`{"Results": [{"Home": "A", "Away": "B"}]}`:                                    "A v B: a result needs HomeGoals and AwayGoals",
		`{"Results": [{"Home": "A", "Away": "B", "HomeGoals": 1, "AwayGoals": null}]}`: "A v B: a result needs HomeGoals and AwayGoals",

		`{"Lots": [{"Team": "A"}]}`:      "lot for A: a lot needs a Number",
		`{"Penalties": [{"Team": "A"}]}`: "penalty for A: a penalty needs Points or FairPlayPoints",

		`{"Penalties": [{"Team": "A", "Points": 6}], "Penalties": [{"Team": "B"}]}`: `"Penalties" is given twice`,

		"{\"Teams\": [\"Malm\xf6\"]}": "\"Malm\ufffd\" isn't valid UTF-8",
	} {
		if _, err := parseSeason([]byte(season)); err == nil || err.Error() != want {
			t.Errorf("%s: got %v, want %s", season, err, want)
		}
	}
}

// Each number here is one that its entry can't do without.
const fullSeason = `{
	"Teams": ["A", "B"],
	"Results": [{"Home": "A", "Away": "B", "HomeGoals": 0, "AwayGoals": 0}],
	"Penalties": [{"Team": "A", "Points": 3}, {"Team": "B", "FairPlayPoints": 1}],
	"Demotions": [{"Team": "A"}],
	"Lots": [{"Team": "A", "Number": 0}],
	"Bans": [{"Team": "A", "Competition": "Europe"}],
	"CupWinners": [{"Cup": "Cup", "Team": "Malmö"}],
	"Outsiders": ["Malmö"],
	"HasSplit": true,
	"AfterSplit": {
		"Results": [{"Home": "B", "Away": "A", "HomeGoals": 0, "AwayGoals": 0}],
		"Penalties": [{"Team": "B", "Points": 3}, {"Team": "A", "FairPlayPoints": 1}],
		"Demotions": [{"Team": "B"}],
		"Lots": [{"Team": "A", "Number": 0}]
	}
}`

func TestDamageAnywhereInASeasonIsRefused(t *testing.T) {
	if _, err := parseSeason([]byte(fullSeason)); err != nil {
		t.Fatal(err)
	}
	for _, damage := range []struct {
		pattern string
		change  func(string) string
	}{
		{`, "\w+": \d+`, func(string) string { return "" }},
		{`\d+`, func(string) string { return "null" }},
		{`"\w+":`, func(key string) string { return key + "null," + key }},
		{`"\w+":`, func(key string) string { return strings.ToUpper(key) + "null," + key }},
		{`\pL"`, func(end string) string { return "\xf6" + end }},
		{`\pL"`, func(end string) string { return `\udcf6` + end }},
	} {
		for _, at := range regexp.MustCompile(damage.pattern).FindAllStringIndex(fullSeason, -1) {
			damaged := fullSeason[:at[0]] + damage.change(fullSeason[at[0]:at[1]]) + fullSeason[at[1]:]
			if !json.Valid([]byte(damaged)) {
				t.Fatalf("this isn't JSON: %s", damaged)
			}
			if _, err := parseSeason([]byte(damaged)); err == nil {
				t.Errorf("accepted %s", damaged)
			}
		}
	}
}

// Go writes an empty list as null, and both of a penalty's numbers.
func TestSeasonThatGoWroteIsReadBack(t *testing.T) {
	full, err := parseSeason([]byte(fullSeason))
	if err != nil {
		t.Fatal(err)
	}
	for _, want := range []tiebreak.Season{full, {Teams: []string{"A"}}, {}} {
		data, err := json.Marshal(want)
		if err != nil {
			t.Fatal(err)
		}
		if got, err := parseSeason(data); err != nil || !reflect.DeepEqual(got, want) {
			t.Errorf("got %v, %v for %s", got, err, data)
		}
	}
}
