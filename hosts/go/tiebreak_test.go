package tiebreak

import (
	"errors"
	"reflect"
	"runtime"
	"sync"
	"testing"
)

const byPoints = "points: win 3, draw 1, loss 0\noverall: points\n"

func mustCompile(t testing.TB, source string) *Rules {
	t.Helper()
	rules, err := Compile(source)
	if err != nil {
		t.Fatal(err)
	}
	return rules
}

func mustTable(t testing.TB, rules *Rules, season Season) []Row {
	t.Helper()
	rows, err := rules.Table(season)
	if err != nil {
		t.Fatal(err)
	}
	return rows
}

func expectEqual(t *testing.T, got, want any) {
	t.Helper()
	if !reflect.DeepEqual(got, want) {
		t.Errorf("got  %+v\nwant %+v", got, want)
	}
}

func TestRecordsAndReasonsReachGo(t *testing.T) {
	rows := mustTable(t, mustCompile(t, byPoints+"overall: fair play points"), Season{
		Teams: []string{"Örebro", "Malmö"},
		Results: []Result{
			{"Malmö", "Örebro", 4, 1}, {"Örebro", "Malmö", 0, 2}, {"Malmö", "Örebro", 5, 0},
			{"Örebro", "Malmö", 3, 3}, {"Örebro", "Malmö", 2, 1}, {"Malmö", "Örebro", 1, 1},
		},
		Penalties: []Penalty{{Team: "Malmö", Points: 6}, {Team: "Örebro", FairPlayPoints: 9}},
	})
	expectEqual(t, rows[0].Record, Record{
		Played: 6, Won: 3, Drawn: 2, Lost: 1, GoalsScored: 16, GoalsConceded: 7, Deducted: 6, Points: 5,
	})
	expectEqual(t, rows[0].Reason, &Reason{Line: 3, Measure: "fair play points", NextValue: 9})
	expectEqual(t, []any{rows[1].Position, rows[1].Team, rows[1].Tied}, []any{2, "Örebro", false})
	expectEqual(t, rows[1].Reason, (*Reason)(nil))
}

func TestHeadToHeadReasonNamesItsTeams(t *testing.T) {
	rows := mustTable(t, mustCompile(t, byPoints+"head-to-head: goals scored"), Season{
		Teams:   []string{"A", "B", "C"},
		Results: []Result{{"B", "A", 2, 1}, {"A", "C", 9, 0}},
	})
	expectEqual(t, rows[0].Reason, &Reason{
		Line: 3, Measure: "goals scored", Among: []string{"A", "B"}, Value: 2, NextValue: 1,
	})
	expectEqual(t, rows[0].Explanation, "B is above A on head-to-head goals scored: 2 to 1.")
}

func TestLots(t *testing.T) {
	season := Season{Teams: []string{"A", "B"}, Lots: []Lot{{"A", 2}, {"B", 1}}}
	rows := mustTable(t, mustCompile(t, byPoints+"overall: lots"), season)
	expectEqual(t, rows[0].Team, "B")
	expectEqual(t, rows[0].Reason, &Reason{Line: 3, Measure: "lots", Value: 1, NextValue: 2})
}

func TestPlaces(t *testing.T) {
	rules := mustCompile(t, byPoints+"top 1: Champions\nbottom 1: Relegation")
	season := Season{Teams: []string{"A", "B", "C"}, Penalties: []Penalty{{Team: "A", Points: 1}}}
	rows := mustTable(t, rules, season)
	expectEqual(t, rows[0].Qualification, []Place{{"Champions", false}})
	expectEqual(t, rows[0].Relegation, []Place(nil))
	expectEqual(t, rows[2].Relegation, []Place{{"Relegation", true}})
}

func TestPlacePassesFromABannedOutsider(t *testing.T) {
	rules := mustCompile(t, byPoints+"winner of Cup: Europe")
	season := Season{Teams: []string{"A"}, Outsiders: []string{"X"}, CupWinners: []CupWinner{{"Cup", "X"}}}
	expectEqual(t, mustTable(t, rules, season)[0].Qualification, []Place(nil))
	season.Bans = []Ban{{"X", "Europe"}}
	expectEqual(t, mustTable(t, rules, season)[0].Qualification, []Place{{"Europe", true}})
}

const splitRules = `points: win 3, draw 1, loss 0
overall: points, unrounded points, goal difference, lots
group of 2: Upper; points halved, rounded up
group of 2: Lower; points halved, rounded up`

func TestGroupsBeforeTheSplit(t *testing.T) {
	season := Season{Teams: []string{"A", "B", "C", "D"}, Results: []Result{{"A", "D", 1, 0}}}
	rows := mustTable(t, mustCompile(t, splitRules), season)
	expectEqual(t, rows[0].Groups, []Place{{"Upper", true}})
	expectEqual(t, rows[1].Groups, []Place{{"Upper", false}, {"Lower", false}})
	expectEqual(t, mustTable(t, mustCompile(t, byPoints), season)[0].Groups, []Place(nil))
}

func TestResultsAndPenaltiesAfterTheSplit(t *testing.T) {
	rows := mustTable(t, mustCompile(t, splitRules), Season{
		Teams: []string{"A", "B", "C", "D"},
		Results: []Result{
			{"A", "B", 1, 0}, {"A", "C", 2, 0}, {"A", "D", 0, 0},
			{"B", "C", 1, 0}, {"B", "D", 1, 0}, {"C", "D", 1, 0},
		},
		Penalties:  []Penalty{{"D", 4, 0}},
		HasSplit:   true,
		AfterSplit: AfterSplit{Results: []Result{{"C", "D", 1, 0}}, Penalties: []Penalty{{"A", 1, 0}}},
	})
	var got [][]any
	for _, row := range rows {
		got = append(got, []any{row.Team, row.Points, row.LostToHalving, row.Groups})
	}
	upper, lower := []Place{{"Upper", true}}, []Place{{"Lower", true}}
	expectEqual(t, got, [][]any{{"B", 3, 3, upper}, {"A", 3, 3, upper}, {"C", 5, 1, lower}, {"D", -1, -2, lower}})
	expectEqual(t, rows[0].Reason, &Reason{Line: 2, Measure: "unrounded points", Value: 6, NextValue: 5})
	expectEqual(t, rows[1].Reason, &Reason{Line: 3, Measure: "group", Value: 1, NextValue: 2})
}

func TestLotsAfterTheSplit(t *testing.T) {
	rules := mustCompile(t, splitRules)
	season := Season{
		Teams:      []string{"A", "B", "C", "D"},
		Lots:       []Lot{{"A", 1}, {"B", 2}, {"C", 3}, {"D", 4}},
		HasSplit:   true,
		AfterSplit: AfterSplit{Lots: []Lot{{"A", 2}, {"B", 1}}},
	}
	expectEqual(t, mustTable(t, rules, season)[0].Explanation, "B is above A on lots: 1 to 2.")

	season.HasSplit = false
	_, err := rules.Table(season)
	expectEqual(t, err, &SeasonError{"lot for A: it's from after the split, but the season hasn't split"})
}

func TestDemotion(t *testing.T) {
	rows := mustTable(t, mustCompile(t, byPoints), Season{
		Teams:     []string{"A", "B"},
		Results:   []Result{{"A", "B", 1, 0}},
		Penalties: []Penalty{{"A", 1, 0}},
		Demotions: []Demotion{{"A"}, {"A"}},
	})
	expectEqual(t, []any{rows[0].Team, rows[0].Demoted}, []any{"B", false})
	expectEqual(t, rows[0].Reason, &Reason{Line: 0, Measure: "demotion", Value: 0, NextValue: 1})
	expectEqual(t, []any{rows[1].Team, rows[1].Demoted}, []any{"A", true})
	expectEqual(t, rows[1].Record, Record{Played: 1, Won: 1, GoalsScored: 1, Deducted: 1, Points: 2})
}

func TestDemotionsBeforeAndAfterTheSplit(t *testing.T) {
	rules := mustCompile(t, splitRules)
	season := Season{
		Teams:      []string{"A", "B", "C", "D"},
		Lots:       []Lot{{"A", 1}, {"B", 2}, {"C", 3}, {"D", 4}},
		Demotions:  []Demotion{{"A"}},
		HasSplit:   true,
		AfterSplit: AfterSplit{Demotions: []Demotion{{"B"}}},
	}
	var got [][]any
	for _, row := range mustTable(t, rules, season) {
		got = append(got, []any{row.Team, row.Demoted, row.Groups})
	}
	upper, lower := []Place{{"Upper", true}}, []Place{{"Lower", true}}
	expectEqual(t, got, [][]any{{"C", false, upper}, {"B", true, upper}, {"D", false, lower}, {"A", true, lower}})

	season.HasSplit = false
	_, err := rules.Table(season)
	expectEqual(t, err, &SeasonError{"penalty for B: it's from after the split, but the season hasn't split"})
}

func TestOutsiderCannotBeDemoted(t *testing.T) {
	season := Season{Teams: []string{"A"}, Outsiders: []string{"E"}, Demotions: []Demotion{{"E"}}}
	_, err := mustCompile(t, byPoints).Table(season)
	expectEqual(t, err, &SeasonError{`penalty for E: "E" isn't one of the season's teams`})
}

func TestEmptySeason(t *testing.T) {
	expectEqual(t, len(mustTable(t, mustCompile(t, byPoints), Season{})), 0)
}

func TestBadRules(t *testing.T) {
	for source, want := range map[string]string{
		"":                        "the rules have no points line",
		byPoints + "luck: of old": `line 3: "luck" isn't a kind of rule`,
	} {
		_, err := Compile(source)
		var mistake *RulesError
		if !errors.As(err, &mistake) || err.Error() != want {
			t.Errorf("got %v, want %s", err, want)
		}
	}
}

func TestBadSeason(t *testing.T) {
	season := Season{Teams: []string{"A", "B"}, Results: []Result{{"A", "B", -1, 0}}}
	_, err := mustCompile(t, byPoints).Table(season)
	expectEqual(t, err, &SeasonError{"A v B: goals must be from 0 to 65535, not -1"})
	_, err = mustCompile(t, byPoints).Table(Season{Teams: []string{""}})
	expectEqual(t, err, &SeasonError{"a team has no name"})
}

func TestTextThatIsNotUTF8(t *testing.T) {
	rules := mustCompile(t, byPoints)
	_, err := rules.Table(Season{Teams: []string{"Malm\xf6"}})
	expectEqual(t, err, &SeasonError{`"Malm\xf6" isn't valid UTF-8`})
	_, err = Compile(byPoints + "# Malm\xf6")
	expectEqual(t, err, &RulesError{Message: "the rules aren't valid UTF-8"})
	expectEqual(t, mustTable(t, rules, Season{Teams: []string{"A", "B"}})[1].Tied, true)
}

func TestRulesThatWereNeverCompiled(t *testing.T) {
	if _, err := new(Rules).Table(Season{}); err == nil {
		t.Error("got a table")
	}
}

func TestGoroutinesShareRules(t *testing.T) {
	shared := mustCompile(t, byPoints+"overall: goals scored")
	var group sync.WaitGroup
	for worker := range 8 {
		group.Add(1)
		go func() {
			defer group.Done()
			for round := range 200 {
				goals := worker*1000 + round + 1
				season := Season{Teams: []string{"A", "B"}, Results: []Result{{"A", "B", 0, goals}}}
				rows, err := shared.Table(season)
				if err != nil || rows[0].Team != "B" || rows[0].GoalsScored != goals {
					t.Errorf("got %v, %v for %d goals", rows, err, goals)
				}
				// Other rules are freed while these are in use.
				if _, err := Compile(byPoints); err != nil {
					t.Error(err)
				}
				if round%50 == 0 {
					runtime.GC()
				}
			}
		}()
	}
	group.Wait()
}
