# Reviews

## 2027-01-07, at 7adb792
**No bug found.**

### What was tried
All of it went through a release build, by the Go package or the `table` command.
- 200,000 random leagues of 2 to 10 teams, against a new model written in Go. They had restarts and
  their options, lots, demotions, halving below zero, cups, bans, outsiders and odd names. 52,000
  had split, and 22,000 more were rightly refused for a tie across a boundary. For 169,000, the
  places were checked against every way of settling the ties. Reversing the input changed nothing.
- Those leagues on 16 goroutines with constant garbage collection, and 16,000 of them under Go's
  race detector. 5,000 goroutines sharing one `Rules`. Memory stayed bounded over 40,000 tables and
  200,000 compilations. The package also worked from another module, set up as README.md says.
- Rules and JSON that were empty, cut short, given twice, out of range or in another encoding, and
  names that look like rules.
- 1,000 teams with a million matches (2 s), 30,000 tied teams (50 ms), `top 65535`, and 36 tied
  teams with 12 cup winners and 2 bans (13 ms).

### For the owner to decide
These follow README.md and NOTES.md, but could hurt a user. The worst is first. Unless an item says
otherwise, the teams are A, B, C and D, in that order with 7, 6, 3 and 1 points, from A 1-0 B,
A 2-0 C, A 0-0 D, B 1-0 C, B 1-0 D and C 1-0 D. A split is into two groups of 2.

1. **A team that's demoted after the split can stay up, and even qualify.** With `top 2: Europe`,
   `bottom 1: Down` and A in `AfterSplit.Demotions`, A is second and certain of Europe, and D goes
   down. The ticket on demotions puts A below every other team. NOTES.md has this as an open
   question.
2. **An entry that's left out of `AfterSplit` can change the groups with no warning.** After the
   split, a deduction of 5 points from A in `Penalties` moves A to the lower group and C to the
   upper one. A result or a demotion in the wrong list can do the same. It's refused only if, say,
   a result in `AfterSplit` now crosses the groups, so the days just after the split are the risk.
3. **A ban misses a competition that's spelled two ways.** With `top 1: Europe`, `top 1: europe` and
   A banned from `Europe`, A is certain of `europe`.
4. **A slip in the punctuation of a place or a group becomes part of its name.** The name shows it,
   but nothing is refused.
   - `group of 2: Up, points halved, rounded up`, with a comma for the `;`, halves nothing.
   - `winner of Cup: Shield, never passed down` does pass down.
   - `top 1: Europe bottom 1: Down`, on one line, relegates nobody.
   - `top 1: Pot #1` and `top 1: Pot #2` are both the competition `Pot`, since `#` begins a comment.
5. **A result that a feed sends twice counts twice.** A second B 1-0 C puts B first, with 9 points.
   Results have no id, so only the caller can tell a repeat from a second meeting.
6. **A place is `Certain` while an undecided cup may still change it.** With `top 1: CL`,
   `winner of Cup: EL`, `top 1: Conf` and no winner, B is certain of Conf, and C shows nothing. Once
   A wins the cup, B has EL and C has Conf.
7. **Some seasons take a long time, and a call can't be canceled.** No real league is near either.
   - README.md's 24 tied teams with 24 different sets of bans took 30 s.
   - README.md doesn't mention long chains of restarts. Let each pair of 1,000 teams meet twice, and
     draw every match, except that each team beats the one before it once. Then
     `head-to-head: wins; restart at once` takes 24 s, and 76 s with `; after 2 meetings`, where
     README.md gives 3.5 s for a league of that size. With 40 teams, it takes 2 ms.
8. **A team's name may hold a tab or a line break,** which breaks the `table` command's columns and
   rows. `É` written as one character and as two are different teams that look the same.

## 2027-01-07, at 14f273e
**No bug found.** This looked where the review above didn't. Its eight points are still open.

### What was tried
All of it went through a release build, by the Go package or the `table` command.
- Seven real groups with hard ties, with scores from memory: Euro 2004 C, 2012 A, 2020 B and 2024 E,
  World Cup 1994 E and 2018 H, and Champions League 2013-14 F. Each came out in its real order.
- That a season with no demotion has its old table, as fast. 30,000 random leagues of 2 to 24 teams,
  11,000 of them split, gave the same rows or refusal as 4a7a342. A table of 20 teams takes 0.1%
  more instructions.
- Twelve seasons of 18 to 36 teams, replayed goal by goal from the opening day, with many bans, two
  cups and a demotion. The slowest of the 22,434 tables took 4 ms.
- Life inside a service: Go's profiler and tracer, signals, recovered nil pointers, 30,000 threads
  that end, 64 KB stacks, 100,000 live `Rules`, 30,000 refusals, and names in read-only memory at
  the edge of a page. Running out of memory gave an error, and no crash.
- Static, PIE and unoptimized builds, and those with Go's address and pointer checks.

### For the owner to decide
None of these contradicts README.md or NOTES.md, but each could hurt a user. The worst is first.
Unless an item says otherwise, the rules rank by points, and the league is that of the review above.

1. **A match that's postponed past the split can't always be entered.** Take two groups of 2, and
   A 1-0 B, A 2-0 C, A 0-0 D, B 1-0 D and C 0-0 D, so that A and B go up. Then B 0-1 C is played.
   In `AfterSplit` it's refused, since it crosses the groups. In `Results` it moves C up and B down,
   with no warning. If `AfterSplit` already has A 1-0 B, the whole season is then refused.
2. **Lots from separate draws are compared as if they were one draw.** Rank by `points, lots`, with
   `top 1: Europe` and no results. A and B have drawn 1 and 2, and so have C and D. Deduct 3 points
   from A and from D, and "C is above B on lots: 1 to 2", certain of Europe, though the two never
   drew against each other. The caller has to remove lots when their tie changes, and README.md
   doesn't say so.
3. **An honor that a team holds beside its place can't be written, and trying moves other places.**
   With `top 1: Champion` and `top 2: Europe`, B and C have Europe, and A doesn't. With `top 1: CL`,
   `winner of Cup: EL`, `winner of Cup: Super Cup` and D as the winner, B has the Super Cup.
4. **Some unlikely rules are accepted, though NOTES.md refuses rules that make no sense.**
   `points: win 0, draw 1, loss 3` puts D first. With `top 30: Europe` and `bottom 30: Down`, all
   four teams are certain of both.
5. **Lots are ignored if the rules have no `lots`,** while a cup or a competition that the rules
   don't mention is refused. Two level teams with lots 2 and 1 stay tied.
6. **A service that vendors its modules can't build.** After README.md's `go mod edit`, run
   `go mod vendor` and `go build`. That fails with "lib/tiebreak.h: No such file or directory".
   Without vendoring, it builds.
