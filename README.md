# tiebreak

A library for Go that compiles a soccer league's ranking rules, and turns results and penalties into
a table: positions, qualification and relegation places, and the reason each team stands above the
next. It's written in Stet and called through cgo. Live feeds stay with the caller.

## Build and run it
You need Go 1.24 or later, and a C compiler.

```sh
stet release tiebreak.stet --lib c -o hosts/go/lib
cd hosts/go
go run ./cmd/table sample/rules.txt sample/season.json
go test ./...
```

That prints [a sample table](hosts/go/sample/table.txt). To use the package from your own module,
run `go mod edit -require tiebreak@v0.0.0 -replace tiebreak=PATH/hosts/go`, and import `"tiebreak"`.

```go
rules, err := tiebreak.Compile(`
	points: win 3, draw 1, loss 0
	overall: points
	head-to-head: points, goal difference; restart after the table
	overall: goal difference
	top 1: Champions League`)
if err != nil {
	log.Fatal(err)
}
rows, err := rules.Table(tiebreak.Season{
	Teams: []string{"Albion", "Borough", "City"},
	Results: []tiebreak.Result{
		{Home: "Albion", Away: "City", HomeGoals: 5, AwayGoals: 0},
		{Home: "Borough", Away: "Albion", HomeGoals: 1, AwayGoals: 0},
	},
})
if err != nil {
	log.Fatal(err)
}
fmt.Println(rows[0].Position, rows[0].Team, rows[0].Qualification)
fmt.Println(rows[0].Explanation)
// Output:
// 1 Borough [{Champions League true}]
// Borough is above Albion on head-to-head points: 3 to 0.
```

Compile once, and call `Table` with the whole season whenever a score changes. Goroutines may share
the rules. List each match that has kicked off once, with its score so far, and leave out the rest.
A `Season` also takes penalties, lots, bans and cup winners: see
[tiebreak.go](hosts/go/tiebreak.go).

A table for 20 teams and 380 matches takes about 0.4 ms, and one for 1,000 teams and a million
matches about 3.5 s.

## The rules
Each line is one rule, and `#` begins a comment.

```
points: win 3, draw 1, loss 0

# Each line is for the teams that the lines above leave tied.
overall: points
head-to-head: points, goal difference; restart after the table
overall: goal difference, goals scored, fair play points, lots

# Places go out in this order.
top 2: Champions League
winner of National Cup: Europa League
top 1: Conference League
bottom 1: Relegation
```

### Ranking
Teams that are level go through the `overall` and `head-to-head` lines in order, and each line's
measures from left to right. Those still level at the end are tied, share a position, and are listed
by name.

| Line | What it counts |
|-|-|
| `overall: MEASURES` | All of a team's matches, and its penalties |
| `head-to-head: MEASURES` | Only the matches among the teams that are tied when the line begins |

The measures are `points`, `goal difference`, `goals scored`, `goals conceded`, `wins`, `away wins`
and `away goals`. An `overall` line may also have `fair play points` and `lots`. More is better,
except for goals conceded, fair play points and lots. Lots, which can also record a play-off, are
skipped unless every team in the tie has one.

A `head-to-head` line may end with options, each after a `;`.

| Option | Meaning |
|-|-|
| `restart after the table` | If the line's measures separate some teams but not all, those still level go through it again with just their own matches, as in UEFA's rules. |
| `restart at once` | The same, but as soon as any one measure separates a team. |
| `after 2 meetings` | Skip the line unless each pair of tied teams has played at least twice. |
| `at most 2 teams` | Skip the line for a larger tie. |

### Places
Qualification places go out in the order of their lines, so put the best first. A team is eligible
for one if it has none yet, and isn't banned from that competition.

| Line | Who gets it |
|-|-|
| `top 2: NAME` | The next two eligible teams |
| `winner of CUP: NAME` | The cup's winner, or if that isn't eligible, the next team that is. It's held back until the cup has a winner. |
| `winner of CUP: NAME; never passed down` | The cup's winner or nobody, as for a title holder |
| `bottom 2: NAME` | The next two teams from the bottom, whatever they've qualified for |

If a tie decides a place, each team that could get it has it with `Certain` false. A place is
certain when the team gets it however the ties are settled, as the results stand.

### A limit on ties with many different bans
Working out uncertain places takes exponential time and memory when tied teams differ in their cups
and bans. Each tied team with a mix of its own can double the work or more, a mix that n tied teams
share can multiply it by n + 1, and separate ties can multiply each other's. Nothing caps this, and a
call can't be canceled, so limit the bans in any season that comes from someone you don't trust.

These leagues are all tied. One line has places for half of the teams, five `top 1` lines for other
competitions follow, and the teams are banned from different sets of those five. To measure them,
run `go test -bench MixedBans`.

| Tied teams | Different sets of bans | Time for one table |
|-:|-:|-:|
| 24 | 4 | 0.6 ms |
| 100 | 4 | 80 ms |
| 24 | 8 | 35 ms |
| 48 | 8 | 4 s |
| 12 | 12 | 2 ms |
| 16 | 16 | 50 ms |
| 20 | 20 | 1 to 2 s, and 90 MB |
| 24 | 24 | 40 to 70 s, and 1.2 GB |

## What's proved
For every table that the Stet library returns:
- Each team is in it once, with the points, wins and goals that its results and penalties give it.
- Each reason is true. It names a comparison from the rules, its two numbers are the teams' real
  totals, the upper team's is better, and no `overall` measure on an earlier line (lots aside)
  differs between the two.
- The numbers in a head-to-head reason count only matches among the teams that it names, and those
  include both teams.
- Neighbors with no reason between them share a position, are marked as tied, and are level on every
  `overall` measure but lots. Otherwise a team's position is its row's number.
- No team is shown in a competition that it's banned from.

Two single steps are proved too. When a tie moves on to a new line or restarts, its small table has
just the teams that are still tied. And given who has a place so far, the next place goes to the
cup's winner or the best-placed eligible team, as the table above says.

## What's only tested
- The whole order of comparisons, with restarts, options and lots, against a plain model on 3,000
  random leagues. That includes which teams stay tied, and that ranking comes to an end.
- That the order of the input changes nothing.
- The whole run of places, and which are certain, against a model that tries every way of settling
  the ties, on 2,000 random leagues.
- Reading the rules, which input is accepted or refused, the counts of matches played, drawn and
  lost, the points shown as deducted, the sentences, and all of the Go code.

Indexes and sums are checked at run time. A failed check would be an error from that one call.

## Where things are
| File | What it has |
|-|-|
| tiebreak.stet | Builds the table |
| rules.stet | Compiles the rules |
| season.stet, eligibility.stet | Check the caller's input |
| measure.stet, ranking.stet, places.stet | Total, order and award |
| totals.stet, promises.stet, proofs/ | What the claims mean, and their proofs |
| hosts/go/ | The Go package, a small caller in cmd/table, and their tests |
