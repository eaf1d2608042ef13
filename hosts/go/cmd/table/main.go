// Command table prints a league's table, from a file of rules and a season in JSON.
package main

import (
	"fmt"
	"io"
	"os"
	"strings"
	"text/tabwriter"

	"tiebreak"
)

func main() {
	if len(os.Args) != 3 {
		fmt.Fprintln(os.Stderr, "usage: table RULES SEASON.json")
		os.Exit(2)
	}
	if err := run(os.Stdout, os.Args[1], os.Args[2]); err != nil {
		fmt.Fprintln(os.Stderr, "table:", err)
		os.Exit(1)
	}
}

func run(out io.Writer, rulesPath, seasonPath string) error {
	source, err := os.ReadFile(rulesPath)
	if err != nil {
		return err
	}
	rules, err := tiebreak.Compile(string(source))
	if err != nil {
		return fmt.Errorf("%s: %w", rulesPath, err)
	}
	data, err := os.ReadFile(seasonPath)
	if err != nil {
		return err
	}
	season, err := parseSeason(data)
	if err != nil {
		return fmt.Errorf("%s: %w", seasonPath, err)
	}
	rows, err := rules.Table(season)
	if err != nil {
		return fmt.Errorf("%s: %w", seasonPath, err)
	}
	_, err = io.WriteString(out, format(rows))
	return err
}

func format(rows []tiebreak.Row) string {
	var text strings.Builder
	columns := tabwriter.NewWriter(&text, 0, 0, 2, ' ', 0)
	fmt.Fprint(columns, "Pos\tTeam\tP\tW\tD\tL\tGoals\tPts\t")
	hasGroups := len(rows) > 0 && len(rows[0].Groups) > 0
	if hasGroups {
		fmt.Fprint(columns, "Group\t")
	}
	fmt.Fprintln(columns, "Places")
	for _, row := range rows {
		position := fmt.Sprint(row.Position)
		if row.Tied {
			position += "="
		}
		fmt.Fprintf(columns, "%s\t%s\t%d\t%d\t%d\t%d\t%d-%d\t%d\t",
			position, row.Team, row.Played, row.Won, row.Drawn, row.Lost,
			row.GoalsScored, row.GoalsConceded, row.Points)
		if hasGroups {
			fmt.Fprintf(columns, "%s\t", formatPlaces(row.Groups))
		}
		fmt.Fprintln(columns, formatPlaces(append(row.Qualification, row.Relegation...)))
	}
	columns.Flush()

	text.WriteString("\n")
	for _, row := range rows {
		if row.Demoted {
			fmt.Fprintf(&text, "%s is demoted.\n", row.Team)
		}
		if row.Deducted > 0 {
			fmt.Fprintf(&text, "Points deducted from %s: %d.\n", row.Team, row.Deducted)
		}
		if row.LostToHalving != 0 {
			fmt.Fprintf(&text, "Points that halving took from %s: %d.\n", row.Team, row.LostToHalving)
		}
		if row.Explanation != "" {
			fmt.Fprintln(&text, row.Explanation)
		}
	}
	return text.String()
}

func formatPlaces(places []tiebreak.Place) string {
	var names []string
	for _, place := range places {
		if place.Certain {
			names = append(names, place.Competition)
		} else {
			names = append(names, place.Competition+"?")
		}
	}
	if len(names) == 0 {
		return "-"
	}
	return strings.Join(names, ", ")
}
