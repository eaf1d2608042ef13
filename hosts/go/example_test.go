package tiebreak_test

import (
	"fmt"
	"log"

	"tiebreak"
)

func Example() {
	rules, err := tiebreak.Compile(`
		points: win 3, draw 1, loss 0
		overall: points
		head-to-head: points, goal difference; restart after the table
		overall: goal difference
		top 1: Champions League`)
	if err != nil {
		log.Fatal(err)
	}
	rows, err := rules.Table(tiebreak.Season{
		Teams: []string{"Albion", "Borough", "City"},
		Results: []tiebreak.Result{
			{Home: "Albion", Away: "City", HomeGoals: 5, AwayGoals: 0},
			{Home: "Borough", Away: "Albion", HomeGoals: 1, AwayGoals: 0},
		},
	})
	if err != nil {
		log.Fatal(err)
	}
	fmt.Println(rows[0].Position, rows[0].Team, rows[0].Qualification)
	fmt.Println(rows[0].Explanation)
	// Output:
	// 1 Borough [{Champions League true}]
	// Borough is above Albion on head-to-head points: 3 to 0.
}
