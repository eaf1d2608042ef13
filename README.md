# tiebreak

This is a Go library for a soccer league's results service. You give it the league's ranking rules
as text, and the season's results and penalties. It returns the table, with each team's position and
record, its qualification or relegation place, and the reason that it stands above the next team. It
handles head-to-head tiebreakers, places that pass down from a cup's winner, and leagues that split
into groups. It doesn't read live feeds or store anything.

The library is written in Stet, a language whose compiler proves claims about the code, and Go calls
it through cgo. The order, the reasons and the places are [proved](#whats-proved) to follow the
compiled rules. Reading the rules' text, the wording of sentences and the Go code are
[only tested](#whats-only-tested).

## Getting a table
You need Stet, Go 1.24 or later, and a C compiler. First build the library, in this folder.

```sh
stet release tiebreak.stet --lib c -o hosts/go/lib
```

Then set up your own module in another folder. Replace `PATH` with the path of this one.

```sh
go mod init service
go mod edit -require tiebreak@v0.0.0 -replace tiebreak=PATH/hosts/go
```

Save this program there as main.go.

```go
package main

import (
	"fmt"
	"log"

	"tiebreak"
)

func main() {
	rules, err := tiebreak.Compile(`
		points: win 3, draw 1, loss 0
		overall: points
		head-to-head: points, goal difference; restart after the table
		overall: goal difference
		top 1: Champions League`)
	if err != nil {
		log.Fatal(err)
	}
	rows, err := rules.Table(tiebreak.Season{
		Teams: []string{"Albion", "Borough", "City"},
		Results: []tiebreak.Result{
			{Home: "Albion", Away: "City", HomeGoals: 5, AwayGoals: 0},
			{Home: "Borough", Away: "Albion", HomeGoals: 1, AwayGoals: 0},
		},
	})
	if err != nil {
		log.Fatal(err)
	}
	for _, row := range rows {
		fmt.Printf("%d. %s, %d points %+v\n", row.Position, row.Team, row.Points, row.Qualification)
	}
	fmt.Println(rows[0].Explanation)
}
```

`go run .` prints the table, and why its first team is above the second.

```text
1. Borough, 3 points [{Competition:Champions League Certain:true}]
2. Albion, 3 points []
3. City, 0 points []
Borough is above Albion on head-to-head points: 3 to 0.
```

Compile the rules once, and call `Table` with the whole season whenever a score changes. Goroutines
may share the rules. List each match that has kicked off once, with its score so far, and leave out
the rest. A `Season` also takes penalties, [demotions](#demotions), lots, bans and cup winners,
which [tiebreak.go](hosts/go/tiebreak.go) describes. Rules or a season that make no sense are
refused, with a `*RulesError` or a `*SeasonError` that says what's wrong.

If you vendor your dependencies, run `go mod vendor` after each build of the library. The library
has Unicode's tables in it, so ship hosts/go/lib/tiebreak.licenses.txt, which the release writes,
with any program that you distribute.

To try some rules without writing Go, use the `table` command, which reads a season from JSON. In
hosts/go, this prints [a sample table](hosts/go/sample/table.txt).

```sh
go run ./cmd/table sample/rules.txt sample/season.json
```

## The rules
Each line is one rule, and `#` begins a comment.

```
points: win 3, draw 1, loss 0

# Each line is for the teams that the lines above leave tied.
overall: points
head-to-head: points, goal difference; restart after the table
overall: goal difference, goals scored, fair play points, lots

# Places go out in this order.
top 2: Champions League
winner of National Cup: Europa League
top 1: Conference League
bottom 1: Relegation
```

### Ranking
Teams that are level go through the `overall` and `head-to-head` lines in order, and each line's
measures from left to right. Those still level at the end are tied, share a position, and are listed
by name.

| Line | What it counts |
|-|-|
| `overall: MEASURES` | All of a team's matches, and its penalties |
| `head-to-head: MEASURES` | Only the matches among the teams that are tied when the line begins |

The measures are `points`, `goal difference`, `goals scored`, `goals conceded`, `wins`, `away wins`
and `away goals`. An `overall` line may also have `fair play points` and `lots`, and two more if
there are [groups](#groups). More is better, except for goals conceded, fair play points, lots and
position at the split.

Lots, which can also record a play-off, are skipped unless every team in the tie has one. Their
numbers are all compared as one draw, even if they came from several, so **remove lots when their
tie changes.**

A `head-to-head` line may end with options, each after a `;`.

| Option | Meaning |
|-|-|
| `restart after the table` | If the line's measures separate some teams but not all, those still level go through it again with just their own matches, as in UEFA's rules. |
| `restart at once` | The same, but as soon as any one measure separates a team. |
| `after 2 meetings` | Skip the line unless each pair of tied teams has played at least twice. |
| `at most 2 teams` | Skip the line for a larger tie. |

### Places
Qualification places go out in the order of their lines, so put the best first. A team is eligible
for one if it has none yet, and isn't banned from that competition. Since a team gets just one, **an
honor such as "Champion" isn't a place.** With `top 1: Champion` and then `top 2: Europe`, Europe
goes to the second and third teams.

| Line | Who gets it |
|-|-|
| `top 2: NAME` | The next two eligible teams |
| `winner of CUP: NAME` | The cup's winner, or if that isn't eligible, the next team that is. It's held back until the cup has a winner. |
| `winner of CUP: NAME; never passed down` | The cup's winner or nobody, as for a title holder |
| `bottom 2: NAME` | The next two teams from the bottom, whatever they've qualified for |

If a tie decides a place, each team that could get it has it with `Certain` false. A place is
certain when the team gets it however the ties are settled, as the season stands. A later result or
cup winner can still change it.

**Spell each competition alike throughout** the rules and the bans. Two spellings that differ only by
case or a no-break space are [refused](#slips-that-are-refused). Competitions aren't declared, so any
other two are two competitions, and a ban from one doesn't keep a team out of the other.

### Groups
A league that splits has two or more group lines, with names of their own. Each is for the next
teams from the top, and their sizes have to add up to the number of teams.

```
overall: points, unrounded points, position at the split
group of 6: Championship; points halved, rounded up
group of 6: Relegation; points halved, rounded down
group of 4: Rest
```

Until the split, each row's `Groups` has the group that its team is heading for. Where a tie crosses
a boundary, it has each possible group, with `Certain` false.

When the league splits, set the season's `HasSplit`. From then on, put new results, penalties,
demotions and lots in the lists inside `AfterSplit`, and leave the earlier ones outside it.

```go
season.HasSplit = true
season.AfterSplit.Results = []tiebreak.Result{{Home: "City", Away: "Dynamo", HomeGoals: 1}}
```

**A match that's postponed past the split goes with the earlier results,** outside `AfterSplit`. It
then counts in the table at the split, so it can change the groups.

The `table` command's JSON has the same two fields, as in
[this season](hosts/go/sample/split-season.json), with [its rules](hosts/go/sample/split-rules.txt)
and [its table](hosts/go/sample/split-table.txt).

- The table at the split is the one that the lists outside `AfterSplit` give. It decides the groups,
  and each row shows its own.
- A halved group's teams carry half of their points from that table, after its deductions. Up is
  toward the higher number, also below zero. Later results and deductions count in full. A row's
  `LostToHalving` is what halving took.
- Groups stand in the order of their lines, and positions and places run on through them. Demotions
  and then the ranking lines order each group by itself.
- Records, fair play points, meetings and head-to-head tables count the whole season, and
  head-to-head points are never halved. Only the lots in `AfterSplit` count within the groups, and a
  team may have one lot there and one outside it.
- The reason of a team that's above the next group has its own group's line, the measure `group`,
  and the two groups' numbers, from 1. No ranking line can name that measure.

These measures are for `overall` lines in rules with groups, and are skipped until the split.

| Measure | Meaning |
|-|-|
| `unrounded points` | The team's points had its half not been rounded. A reason's numbers count half points, and its sentence gives points, such as 2.5. |
| `position at the split` | The team's position in the table at the split |

A season is refused if it hasn't split and has anything in `AfterSplit`. One that has split is
refused if the rules have no groups, a tie at the split crosses a boundary, or a result in
`AfterSplit` is between teams of different groups. To settle such a tie, rank by `lots`, and give
its teams lots outside `AfterSplit`.

### Demotions
A demotion is a penalty that puts a team last, whatever its points. It needs no line in the rules.

```go
season.Demotions = []tiebreak.Demotion{{Team: "Albion"}}
```

In the `table` command's JSON, that's `"Demotions": [{"Team": "Albion"}]`.

- A demoted team stands below every team that isn't, and its row has `Demoted`. The ranking lines
  order the others among themselves, and the demoted teams among themselves.
- It keeps its record and its points, and its matches still count for its opponents.
- The reason of the team above has line 0, the measure `demotion`, and the numbers 0 and 1. No
  ranking line can name that measure.
- Places go out along the table as it then stands. A demotion isn't a ban.
- A second demotion changes nothing. Only the season's teams can be demoted, and not outsiders.

**After a split, a demoted team is last in its own group,** and still above every later group. Put a
demotion from after the split in `AfterSplit.Demotions`, where it changes nobody's group. One outside
`AfterSplit` counts in the table at the split, and so helps to decide the groups. A team that's last
in an upper group may still qualify, so to keep it out of a competition, ban it too.

### Slips that are refused
These look like good input, but would give a wrong table. A refusal of the rules gives the line, and
says what's wrong.

| Slip | Example |
|-|-|
| A competition's or a group's name has a colon. A comma is fine. | `top 1: Europe bottom 1: Down` |
| Such a name has the words "points halved" or "never passed down", in upper or lower case. | `winner of Cup: Shield, never passed down` |
| A rule's comment begins with `#` and at once a digit. A line that's only a comment is fine. | `top 1: Pot #1` |
| Two competitions' names differ only in upper and lower case, or by a no-break space for a space. The later line is refused. | `top 1: Europe`, and then `top 1: europe` |
| A season has a lot, from before the split or after it, and no ranking line has `lots`. Fair play points that no line ranks by are fine, since feeds send cards anyway. | A play-off, under just `overall: points` |
| A win is worth no more than a loss, or a draw is worth more than a win or less than a loss. | `points: win 0, draw 1, loss 3` |

**No check can catch every slip, and others pass.** For example, `group of 2: Up, points halfed`
names a group and halves nothing, and `top 1: Pot #A` gives a place in "Pot". So read the names in a
table before you publish it.

## How long a table takes
A table for 20 teams and 380 matches takes about 0.4 ms, and one for 1,000 teams and a million
matches about 3.5 s. Once a season has split, a table takes about twice as long.

### A limit on long chains of restarts
Each restart makes a new head-to-head table, so a long chain of them among very many teams is much
slower. If those 1,000 teams separate one at a time, a table can take a minute or more. With 40
teams, it takes a few milliseconds.

### A limit on ties with many different bans
Working out uncertain places takes exponential time and memory when tied teams differ in their cups
and bans. Each tied team with a mix of its own can double the work or more, a mix that n tied teams
share can multiply it by n + 1, and separate ties can multiply each other's. Nothing caps this, and
a call can't be canceled, so limit the bans in any season that comes from someone you don't trust.

These leagues are all tied. One line has places for half of the teams, five `top 1` lines for other
competitions follow, and the teams are banned from different sets of those five. To measure them,
run `go test -bench MixedBans`.

| Tied teams | Different sets of bans | Time for one table |
|-:|-:|-:|
| 24 | 4 | 0.6 ms |
| 100 | 4 | 80 ms |
| 24 | 8 | 35 ms |
| 48 | 8 | 4 s |
| 12 | 12 | 2 ms |
| 16 | 16 | 50 ms |
| 20 | 20 | 1 to 2 s, and 90 MB |
| 24 | 24 | 40 to 70 s, and 1.2 GB |

## What's proved
The proofs begin at the compiled rules, and end at the rows that the Stet library returns. That the
rules' text is read rightly, and that Go copies the season and the rows rightly, is
[only tested](#whats-only-tested). A call that fails a run-time check returns an error and no table.

The proofs take the season as it's given. They can't tell that a result was sent twice, that an
entry belonged in `AfterSplit`, or that two spellings mean one competition.

**Input**
- A season is refused if it has any of these, and otherwise it's accepted:
  - a blank or repeated name of a club, or a club, cup or competition that's unknown
  - a team that plays itself, or a number outside 0 to 65,535
  - a team with two lots from before the split, or two from after it
  - a lot, under rules that don't rank by lots
  - a cup whose winner is given twice
  - groups that don't add up to the teams, or a split or an entry in `AfterSplit` that
    [Groups](#groups) says is refused
- In any rules that compile, a win is worth more than a loss, and a draw no more than a win and no
  less than a loss. So a match never earns a team fewer points for scoring more or conceding less.
- Compiling the rules and making a table both come to an end, however the rules restart. That says
  nothing of [how long they take](#how-long-a-table-takes).

**Ranking,** before a split and after it
- Each team is in the table once, with the whole record that its results and penalties give it. Its
  points are those of its matches, less its deductions, less what halving took.
- Every two teams stand in the order of the first comparison that separates them, with restarts,
  options and lots. Groups are compared first, once the season has split, then demotions, and then
  the ranking lines.
- In a ranking line, more is better, except for goals conceded, fair play points, lots and position
  at the split.
- Each reason names that first comparison, and its two numbers are the teams' real totals.
- A head-to-head comparison counts only the matches among the teams that were tied when its line
  began or last restarted, and its reason names just those teams.
- A team's position is one more than the number of teams above it. Teams that no rule separates
  share a position, are shown as tied, and are listed by name. No other team is shown as tied.
- The order of the input changes no row's team, position, record, reason or groups, or whether it's
  shown as tied or demoted. For its places, that's only tested.

**Demotions**
- Every demoted team is shown as demoted, and no other team is.
- Until a split, a demoted team stands below every team that isn't. The team just above the demoted
  ones has the reason line 0, `demotion`, 0 and 1.
- After a split, the same holds inside each group. A demoted team is still above every later group,
  so it may escape relegation, and may even qualify.
- A team's record counts all of its matches, and deducts just the points that its penalties give,
  whoever is demoted.

**Groups**
- A row shows every group that its team could be in once its tie is settled, and no other. The group
  is certain if there's only one, and otherwise none is.
- After the split, each team is certain of the group that the table at the split gives it, has one
  of that group's positions, and stands above every team of a later group.
- Halving takes just what the group's line says from the team's points in that table.
- Nothing in `AfterSplit` changes anyone's group.

**Places,** before a split and after it
- Each place goes to the cup's winner or the next eligible team, as [Places](#places) says, from the
  top of the table and from its bottom. Where tied teams are next, it may go to any of them.
- A row shows every place that its team could get in that way, and no other. A place is certain if
  the team gets it whichever tied teams are chosen, and otherwise it isn't. A later result or cup
  winner can still change it.
- At neither end of the table does a competition have more teams certain of it than it has places.
- No team is left with nothing while a lower team that won no cup is shown in a competition that
  both could enter. No team is shown as going down while a lower one is safe.
- No team is shown as qualifying for a competition that it's banned from.

The proofs compare the code with this page's rules as they're restated in the files of
[specs/](#where-things-are). A slip there could go unnoticed, so the tests also compare the code
with plain models that share no code with those files.

## What's only tested
Tests check each of these, but no proof does.
- The rules' text compiles to the comparisons, restarts, groups and places that it describes, and
  bad text is refused, including the slips in names and comments. The models' leagues all go through
  that step: 10,000 for ranking, of which 4,000 have groups, and 6,000 for places, of which 2,000
  have split. Half of each may have demotions.
- Choosing among tied teams one place at a time gives the same places as settling each tie first.
  The model for places tries every way of settling them.
- The order of the input changes no places, and a row lists its places in the rules' order.
- The sentences that explain rows are worded rightly, and so are refusals, including which tied
  teams they name and which of several faults they report.
- The Go code works, including its copying of seasons and rows, and the command's reading of JSON.
- This page's program runs as shown. The package also builds when it's vendored, and gives the same
  tables.

Indexes and sums are checked at run time, as is that teams have lots when those are compared, and
groups after the split. A failed check would be an error from that one call. Time and memory are
only measured.

## Where things are
To check a change, run `stet prove --thorough`, and then `stet test --thorough --scripts`, which
runs Go's tests too.

| Code | What it does |
|-|-|
| tiebreak.stet | Makes a table in five steps, and has the claims on it. Start here. |
| rules.stet, slips.stet | Compile the rules, and refuse slips in their names and comments |
| season.stet | Declares a season, and a team |
| checks.stet | Makes every refusal of a season, and gathers it by team |
| measure.stet, ranking.stet | Total the teams' measures, and put the teams in order |
| rows.stet, explanations.stet | Make the rows, and write their sentences |
| groups.stet | Works out each team's group and halving |
| eligibility.stet, places.stet | Work out who can enter what, and hand out the places |
| hosts/go/ | Has the Go package, a small caller in cmd/table, and their tests |

| What the claims rest on | What it defines |
|-|-|
| specs/promises.stet | What it means for a table to be right |
| specs/validity.stet | Which seasons get a table |
| specs/stages.stet | What a table is ranked on, and each team's matches, penalties and lot in that |
| specs/totals.stet | Each team's total in each measure |
| specs/procedure.stet | Which comparison decides between two teams |
| specs/splits.stet | What a split does |
| specs/runs.stet | Who may get which place |

| Other checks | What it has |
|-|-|
| proved.stet | The claims that compare two tables, or two scores |
| proofs/ | The proofs' lemmas |
| model.tests, place_model.tests | The plain models, which tiebreak.tests and places.tests compare with the code |
| helpers.tests | What the tests share |
| demotions.tests | The tests of demotions, which have no module. Every other .tests file has its module's name. |
