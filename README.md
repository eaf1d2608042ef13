# tiebreak

A library for Go that compiles a soccer league's ranking rules, and turns results and penalties into
a table: positions, qualification and relegation places, and the reason each team stands above the
next. It's written in Stet and called through cgo. Live feeds stay with the caller.

## Build and run it
You need Go 1.24 or later, and a C compiler.

```sh
stet release tiebreak.stet --lib c -o hosts/go/lib
cd hosts/go
go run ./cmd/table sample/rules.txt sample/season.json
go test ./...
```

That prints [a sample table](hosts/go/sample/table.txt). To use the package from your own module,
run `go mod edit -require tiebreak@v0.0.0 -replace tiebreak=PATH/hosts/go`, and import `"tiebreak"`.

```go
rules, err := tiebreak.Compile(`
	points: win 3, draw 1, loss 0
	overall: points
	head-to-head: points, goal difference; restart after the table
	overall: goal difference
	top 1: Champions League`)
if err != nil {
	log.Fatal(err)
}
rows, err := rules.Table(tiebreak.Season{
	Teams: []string{"Albion", "Borough", "City"},
	Results: []tiebreak.Result{
		{Home: "Albion", Away: "City", HomeGoals: 5, AwayGoals: 0},
		{Home: "Borough", Away: "Albion", HomeGoals: 1, AwayGoals: 0},
	},
})
if err != nil {
	log.Fatal(err)
}
fmt.Println(rows[0].Position, rows[0].Team, rows[0].Qualification)
fmt.Println(rows[0].Explanation)
// Output:
// 1 Borough [{Champions League true}]
// Borough is above Albion on head-to-head points: 3 to 0.
```

Compile once, and call `Table` with the whole season whenever a score changes. Goroutines may share
the rules. List each match that has kicked off once, with its score so far, and leave out the rest.
A `Season` also takes penalties, lots, bans and cup winners: see
[tiebreak.go](hosts/go/tiebreak.go).

A table for 20 teams and 380 matches takes about 0.4 ms, and one for 1,000 teams and a million
matches about 3.5 s.

## The rules
Each line is one rule, and `#` begins a comment.

```
points: win 3, draw 1, loss 0

# Each line is for the teams that the lines above leave tied.
overall: points
head-to-head: points, goal difference; restart after the table
overall: goal difference, goals scored, fair play points, lots

# Places go out in this order.
top 2: Champions League
winner of National Cup: Europa League
top 1: Conference League
bottom 1: Relegation
```

### Ranking
Teams that are level go through the `overall` and `head-to-head` lines in order, and each line's
measures from left to right. Those still level at the end are tied, share a position, and are listed
by name.

| Line | What it counts |
|-|-|
| `overall: MEASURES` | All of a team's matches, and its penalties |
| `head-to-head: MEASURES` | Only the matches among the teams that are tied when the line begins |

The measures are `points`, `goal difference`, `goals scored`, `goals conceded`, `wins`, `away wins`
and `away goals`. An `overall` line may also have `fair play points` and `lots`. More is better,
except for goals conceded, fair play points and lots. Lots, which can also record a play-off, are
skipped unless every team in the tie has one.

A `head-to-head` line may end with options, each after a `;`.

| Option | Meaning |
|-|-|
| `restart after the table` | If the line's measures separate some teams but not all, those still level go through it again with just their own matches, as in UEFA's rules. |
| `restart at once` | The same, but as soon as any one measure separates a team. |
| `after 2 meetings` | Skip the line unless each pair of tied teams has played at least twice. |
| `at most 2 teams` | Skip the line for a larger tie. |

### Places
Qualification places go out in the order of their lines, so put the best first. A team is eligible
for one if it has none yet, and isn't banned from that competition.

| Line | Who gets it |
|-|-|
| `top 2: NAME` | The next two eligible teams |
| `winner of CUP: NAME` | The cup's winner, or if that isn't eligible, the next team that is. It's held back until the cup has a winner. |
| `winner of CUP: NAME; never passed down` | The cup's winner or nobody, as for a title holder |
| `bottom 2: NAME` | The next two teams from the bottom, whatever they've qualified for |

If a tie decides a place, each team that could get it has it with `Certain` false. A place is
certain when the team gets it however the ties are settled, as the results stand.

### A limit on ties with many different bans
Working out uncertain places takes exponential time and memory when tied teams differ in their cups
and bans. Each tied team with a mix of its own can double the work or more, a mix that n tied teams
share can multiply it by n + 1, and separate ties can multiply each other's. Nothing caps this, and
a call can't be canceled, so limit the bans in any season that comes from someone you don't trust.

These leagues are all tied. One line has places for half of the teams, five `top 1` lines for other
competitions follow, and the teams are banned from different sets of those five. To measure them,
run `go test -bench MixedBans`.

| Tied teams | Different sets of bans | Time for one table |
|-:|-:|-:|
| 24 | 4 | 0.6 ms |
| 100 | 4 | 80 ms |
| 24 | 8 | 35 ms |
| 48 | 8 | 4 s |
| 12 | 12 | 2 ms |
| 16 | 16 | 50 ms |
| 20 | 20 | 1 to 2 s, and 90 MB |
| 24 | 24 | 40 to 70 s, and 1.2 GB |

## What's proved
These hold for every call of the Stet library that doesn't fail a run-time check (see below), with
the rules as they were compiled.

**Input**
- A season is refused if it makes no sense, and otherwise it's accepted. What makes no sense is a
  blank or repeated name, a team that plays itself, a number outside 0 to 65,535, a team with two
  lots, a cup that's given twice, or a club, cup or competition that's unknown.
- Compiling the rules and making a table both come to an end, however the rules restart. That says
  nothing of [how long they take](#a-limit-on-ties-with-many-different-bans).

**Ranking**
- Each team is in the table once, with the whole record that its results and penalties give it.
- Every two teams stand in the order of the first comparison that separates them, with restarts,
  options and lots. Fewer is better for just goals conceded, fair play points and lots. A team's
  position is one more than the number of teams above it.
- Each reason names that first comparison, and its two numbers are the teams' real totals.
- A head-to-head comparison counts only the matches among the teams that were tied when its line
  began or last restarted, and its reason names just those teams.
- Two teams share a position just if no rule separates them, and are then listed by name. A team is
  marked as tied just if it shares its position.
- The order of the input changes no row's team, position, mark for a tie, record or reason.

**Places**
- Each place goes to the cup's winner or the next eligible team, as the table of places above says,
  from the top of the table and from its bottom. Where tied teams are next, it may go to any of
  them.
- A row shows just the places that its team could get in that way, and shows one as certain just if
  the team gets it whichever tied teams are chosen.
- At neither end of the table does a competition have more teams certain of it than it has places.
- No team is left with nothing while a lower team that won no cup is shown in a competition that
  both could enter. No team is shown as going down while a lower one is safe.
- No team is shown as qualifying for a competition that it's banned from.

The proofs begin at the compiled rules, and end at the rows that Stet returns. They hold the code to
procedure.stet and runs.stet, which restate this page's rules, so the tests also compare it with
plain models that share no code with them.

## What's only tested
- That the rules' text compiles to the comparisons, restarts and places that it describes, and which
  text is refused. The models' leagues all go through it: 3,000 for ranking, and 2,000 for places.
- That choosing among tied teams one place at a time gives the same places as settling each tie
  first. The model for places tries every way of settling them.
- That the order of the input changes no places, and that a row lists its places in the rules'
  order.
- The sentences that explain rows, and the wording of refusals.
- All of the Go code, including the copying of seasons and rows, and the command's reading of JSON.

Indexes and sums are checked at run time, as is that teams have lots when those are compared. A
failed check would be an error from that one call. Time and memory are only measured.

## Where things are
| File | What it has |
|-|-|
| tiebreak.stet | Builds the table |
| rules.stet | Compiles the rules |
| season.stet, eligibility.stet | Check the caller's input |
| measure.stet, ranking.stet, places.stet | Total, order and award |
| promises.stet, totals.stet | What the claims on a table mean |
| procedure.stet, runs.stet | For those claims, which comparison decides, and who may get a place |
| proved.stet | The claim about the order of the input |
| proofs/ | The proofs' lemmas |
| model.tests, place_model.tests | The plain models |
| hosts/go/ | The Go package, a small caller in cmd/table, and their tests |
