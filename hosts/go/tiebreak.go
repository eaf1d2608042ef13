// Package tiebreak ranks a league's teams by its own rules, and explains the order.
//
// Compile the rules once, and call Table whenever a score changes.
package tiebreak

import "fmt"

// Season is the state of a season. The order of its lists makes no difference to the table.
type Season struct {
	Teams     []string
	Results   []Result
	Penalties []Penalty
	Demotions []Demotion
	Lots      []Lot
	Bans      []Ban

	// A cup that isn't in CupWinners has no winner yet, and its place is held back.
	CupWinners []CupWinner
	// Outsiders are clubs from outside this league that CupWinners or Bans name.
	Outsiders []string

	// HasSplit says that the league has split into the groups of its rules. Results, Penalties,
	// Demotions and Lots are then those from before the split, which decide the groups.
	HasSplit   bool
	AfterSplit AfterSplit
}

// AfterSplit has what's from after a season's split. It has to be empty until then.
type AfterSplit struct {
	Results   []Result
	Penalties []Penalty
	Demotions []Demotion
	Lots      []Lot // Only these lots count within the groups.
}

// Result is the final score of a match, or the score so far of one that's being played.
type Result struct {
	Home, Away           string
	HomeGoals, AwayGoals int
}

// Penalty is a sanction on a team. A team's penalties add up.
type Penalty struct {
	Team           string
	Points         int // Points are taken off the team's total, so this isn't negative.
	FairPlayPoints int // FairPlayPoints are for cards, and count only where the rules rank by them.
}

// Demotion is a penalty that puts a team last, or last in its group once the season has split. The
// team keeps its record and its points. A second demotion changes nothing.
type Demotion struct{ Team string }

// Lot is where a team came in a drawing of lots, or in a play-off. A lower number is better. A season
// with a lot is refused unless the rules rank by lots.
type Lot struct {
	Team   string
	Number int
}

// Ban stops a team from qualifying for a competition. It keeps its position in the table.
type Ban struct{ Team, Competition string }

// CupWinner names the winner of a cup that the rules have a place for.
type CupWinner struct{ Cup, Team string }

// Row is one team's line in the table.
type Row struct {
	Position int // Position is one more than the number of teams above, so tied teams share it.
	Team     string
	Tied     bool
	Demoted  bool
	Record
	Reason      *Reason // Reason is nil in the last row, and if the team is tied with the next.
	Explanation string  // Explanation is a sentence about the next row, and is empty in the last.

	// Each of these has either one certain place, or every place that a tie leaves possible.
	Qualification, Relegation []Place
	// Groups has the team's group, with its name as the Competition. Until the split, it has the
	// one that the team is heading for, or every one that a tie leaves possible.
	Groups []Place
}

// Record is a team's whole season. Points is what's left once Deducted and LostToHalving have been
// taken off.
type Record struct {
	Played, Won, Drawn, Lost   int
	GoalsScored, GoalsConceded int
	Deducted, Points           int
	LostToHalving              int // LostToHalving is negative if halving raised a total that was below zero.
}

// Reason is the comparison that put a team above the next one.
//
// For "unrounded points", the values count half points. For "group", they're the two groups'
// numbers, from 1, and Line is the upper group's. For "demotion", they're 0 and 1, and Line is 0.
type Reason struct {
	Line             int      // Line is the line of the rules that asked for it.
	Measure          string   // Measure is spelled as in the rules, such as "goal difference".
	Among            []string // Among has the teams of a head-to-head table, and is nil for the whole season.
	Value, NextValue int
}

// Place is a place that a team has, or may have.
type Place struct {
	Competition string
	Certain     bool // Certain is false if the team's getting the place depends on how a tie is settled.
}

// RulesError says why rules can't be compiled.
type RulesError struct {
	Line    int // Line counts from 1, and is 0 if the mistake is in the text as a whole.
	Message string
}

func (e *RulesError) Error() string {
	if e.Line == 0 {
		return e.Message
	}
	return fmt.Sprintf("line %d: %s", e.Line, e.Message)
}

// SeasonError says which part of a Season is wrong, and how.
type SeasonError struct{ Message string }

func (e *SeasonError) Error() string { return e.Message }
