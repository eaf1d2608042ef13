package tiebreak

import (
	"fmt"
	"math/rand"
	"slices"
	"testing"
)

const nationalRules = byPoints + `
head-to-head: points, goal difference, goals scored; restart at once; after 2 meetings
overall: goal difference, goals scored
top 4: Champions League
winner of Cup: Europa League
top 1: Europa League
bottom 3: Relegation`

// roundRobin returns a season in which every team has been at home to every other.
func roundRobin(size int, goals func() int) Season {
	var season Season
	for i := range size {
		season.Teams = append(season.Teams, fmt.Sprintf("Team %04d", i))
	}
	for _, home := range season.Teams {
		for _, away := range season.Teams {
			if home != away {
				season.Results = append(season.Results, Result{home, away, goals(), goals()})
			}
		}
	}
	season.CupWinners = []CupWinner{{"Cup", season.Teams[size/2]}}
	return season
}

func randomGoals() func() int {
	random := rand.New(rand.NewSource(1))
	return func() int { return random.Intn(4) }
}

// With every match drawn, every comparison is made on the whole league, and every place is open.
func TestLargeLeagueThatIsAllTied(t *testing.T) {
	season := roundRobin(500, func() int { return 1 })
	rows := mustTable(t, mustCompile(t, nationalRules), season)
	expectEqual(t, len(rows), 500)
	for _, row := range rows {
		expectEqual(t, []int{row.Position, row.Points}, []int{1, 998})
		expectEqual(t, row.Qualification, []Place{{"Champions League", false}, {"Europa League", false}})
		expectEqual(t, row.Relegation, []Place{{"Relegation", false}})
	}
}

func TestLargeLeagueWithHalfOfItDemoted(t *testing.T) {
	season := roundRobin(500, func() int { return 1 })
	for _, team := range season.Teams[:250] {
		season.Demotions = append(season.Demotions, Demotion{team})
	}
	rows := mustTable(t, mustCompile(t, nationalRules), season)
	expectEqual(t, len(rows), 500)
	for i, row := range rows {
		expectEqual(t, []any{row.Team, row.Demoted}, []any{season.Teams[(i+250)%500], i >= 250})
		expectEqual(t, []int{row.Position, row.Points}, []int{1 + i/250*250, 998})
	}
}

// Each team has beaten just the one before it, so each restart separates a single team.
func TestLongChainOfRestarts(t *testing.T) {
	season := Season{Teams: []string{"0"}}
	for i := 1; i < 1000; i++ {
		season.Teams = append(season.Teams, fmt.Sprint(i))
		season.Results = append(season.Results, Result{fmt.Sprint(i), fmt.Sprint(i - 1), 1, 0})
	}
	rules := mustCompile(t, "points: win 3, draw 1, loss 0\nhead-to-head: wins; restart at once")
	rows := mustTable(t, rules, season)
	expectEqual(t, len(rows), 1000)
	for i, row := range rows {
		expectEqual(t, []any{row.Position, row.Team}, []any{i + 1, fmt.Sprint(999 - i)})
	}
}

// splitLeague returns a round robin that splits in half, after which each half plays another.
func splitLeague(t testing.TB, size int) (*Rules, Season) {
	rules := mustCompile(t, nationalRules+fmt.Sprintf(`
		overall: unrounded points, position at the split, lots
		group of %[1]d: Upper; points halved, rounded up
		group of %[1]d: Lower; points halved, rounded down`, size/2))
	goals := randomGoals()
	season := roundRobin(size, goals)
	for i, team := range season.Teams {
		season.Lots = append(season.Lots, Lot{team, i})
	}
	for group := range slices.Chunk(mustTable(t, rules, season), size/2) {
		for _, home := range group {
			for _, away := range group {
				if home.Team != away.Team {
					result := Result{home.Team, away.Team, goals(), goals()}
					season.AfterSplit.Results = append(season.AfterSplit.Results, result)
				}
			}
		}
	}
	season.HasSplit = true
	return rules, season
}

func TestLargeLeagueThatHasSplit(t *testing.T) {
	rules, season := splitLeague(t, 300)
	rows := mustTable(t, rules, season)
	expectEqual(t, len(rows), 300)
	for i, row := range rows {
		expectEqual(t, row.Groups, []Place{{[]string{"Upper", "Lower"}[i/150], true}})
		expectEqual(t, []int{row.Position, row.Played}, []int{i + 1, 2*299 + 2*149})
		expectEqual(t, row.Points, 3*row.Won+row.Drawn-row.LostToHalving)
	}
}

func BenchmarkSplitTable(b *testing.B) {
	for _, size := range []int{20, 1000} {
		b.Run(fmt.Sprint(size, " teams"), func(b *testing.B) {
			rules, season := splitLeague(b, size)
			for b.Loop() {
				mustTable(b, rules, season)
			}
		})
	}
}

func BenchmarkTable(b *testing.B) {
	for _, size := range []int{20, 1000} {
		b.Run(fmt.Sprint(size, " teams"), func(b *testing.B) {
			rules, season := mustCompile(b, nationalRules), roundRobin(size, randomGoals())
			for b.Loop() {
				mustTable(b, rules, season)
			}
		})
	}
}

// mixedBans returns a league that's all tied, in which half of the teams get the first line's place.
// Five more competitions follow, and the teams are banned from up to mixes different sets of those.
func mixedBans(t testing.TB, size, mixes int) (*Rules, Season) {
	source := fmt.Sprintf("%stop %d: First\n", byPoints, size/2)
	for competition := range 5 {
		source += fmt.Sprintf("top 1: Other %d\n", competition)
	}
	var season Season
	for i := range size {
		team := fmt.Sprintf("Team %04d", i)
		season.Teams = append(season.Teams, team)
		for competition := range 5 {
			if (i%mixes)>>competition&1 == 1 {
				season.Bans = append(season.Bans, Ban{team, fmt.Sprint("Other ", competition)})
			}
		}
	}
	return mustCompile(t, source), season
}

// Any team may take the first line's place, or be left for any other that it isn't banned from.
func TestTieWithADifferentMixOfBansForEachTeam(t *testing.T) {
	rules, season := mixedBans(t, 16, 16)
	for _, row := range mustTable(t, rules, season) {
		want := []Place{{"First", false}}
		for competition := range 5 {
			name := fmt.Sprint("Other ", competition)
			if !slices.Contains(season.Bans, Ban{row.Team, name}) {
				want = append(want, Place{name, false})
			}
		}
		expectEqual(t, row.Qualification, want)
	}
}

// README.md quotes these. The last takes about a minute, and over 1 GB.
func BenchmarkMixedBans(b *testing.B) {
	for _, league := range []struct{ size, mixes int }{
		{24, 4}, {100, 4}, {24, 8}, {48, 8}, {12, 12}, {16, 16}, {20, 20}, {24, 24},
	} {
		b.Run(fmt.Sprint(league.size, " teams, ", league.mixes, " mixes"), func(b *testing.B) {
			rules, season := mixedBans(b, league.size, league.mixes)
			for b.Loop() {
				mustTable(b, rules, season)
			}
		})
	}
}
