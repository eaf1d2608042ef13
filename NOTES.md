# Notes

## Open questions
None.

## Rules that must always hold
These hold before a season's split and after it.

1. Every team is in the table once, with the record that its results and penalties give it, whoever
   is demoted. Its points are those of its matches, less its deductions, less what halving took.
2. A head-to-head comparison counts only matches among the teams tied at that step.
3. The reason given for a team standing above the next is true, and is the first rule that
   separates them.
4. Teams that no rule separates are shown as tied, and the order of the input changes nothing.
5. A place passed down from a team that has already qualified goes to the next eligible one. Nobody
   is skipped, nobody gets two, and a banned team gets none that it's banned from.
6. A place is shown as certain only if the team gets it however the remaining ties are settled.
7. Rules or a season that make no sense, or have one of the slips that README.md lists, are refused
   with what's wrong, and never guessed at.
8. Go reads the library's rows through pointers, and never copies one. An optional that's none holds
   junk, which would crash Go's garbage collector.
9. After the split, every team stands above every team of a later group, and no result, penalty or
   lot from after the split changes anyone's group.
10. A demoted team stands below every team that isn't demoted, or after the split, below every such
    team of its own group.

## Other rules that a user would notice
Names
- Names of teams, cups, competitions and groups are matched exactly, including case. Tied teams, and
  the teams in a head-to-head reason, are listed by the bytes of their names.
- In the rules, a run of spaces counts as one. A name can't contain `#`, a competition's or a
  group's can't contain `;`, and a cup's can't contain `:`.
- `top`, `bottom` and `winner of` lines all give places in competitions. Groups and cups aren't
  competitions, so they may share a competition's name, and theirs may differ by case alone.
- "points halved" and "never passed down" are refused in a name only as whole words with just spaces
  between them, so "Checkpoints Halved" and "Points, Halved" are names.
- In looking for slips, ß counts as ss, and the Turkish İ and ı as i, but accents still count. The
  no-break spaces are U+00A0, U+2007 and U+202F, and a digit may be of any script.

The rules' text
- A line ends with LF or CR LF. Any other line break inside one is refused, even in a comment.
- Its numbers are whole numbers up to 65,535, and never negative.
- Group lines may stand anywhere among the other lines.

Seasons
- Two results between the same teams are two matches, since leagues differ in how often teams meet.
  A match in progress counts as a meeting, and a forfeit is given as its awarded score.
- A penalty is a deduction of points, fair play points for cards, a demotion, or a ban. It isn't a
  shoot-out. One that's overturned is left out of the season, and not given back.
- A team's points may go below zero.
- Teams with the same lot number stay tied.
- A banned team keeps its position, and can still qualify for another competition or be relegated.
  A ban that's listed twice counts once.
- A cup's winner from another league has to be listed as an outsider. It uses up the cup's place,
  and has no row.
- In the `table` command's JSON, a result needs both scores, a lot needs its number, and an entry
  in `Penalties` needs at least one of its two. A null counts as missing. A field that's unknown or
  repeated is refused, and so is a name that isn't UTF-8 or has the replacement character, U+FFFD.

The split
- A demotion from before the split still counts after it. Between two groups, the reason is `group`,
  even if the lower team is demoted.
- Teams that were tied at the split, inside one group, have the same `position at the split`.
- In a group that isn't halved, `unrounded points` are the team's points, counted in halves.
- If several ties at the split cross a boundary, the refusal names the teams of them all.
