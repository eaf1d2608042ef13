# Notes

## Open questions
None.

## Rules that must always hold
1. Every team is in the table once, with the record that its results and penalties give it. Its
   points are those of its matches, less its deductions, less what halving took.
2. A head-to-head comparison counts only matches among the teams tied at that step.
3. The reason given for a team standing above the next is true, and is the first rule that
   separates them.
4. Teams that no rule separates are shown as tied, and the order of the input changes nothing.
5. A place passed down from a team that has already qualified goes to the next eligible one. Nobody
   is skipped, nobody gets two, and a banned team gets none that it's banned from.
6. A place is shown as certain only if the team gets it however the remaining ties are settled.
7. Rules or results that make no sense are refused, with what's wrong, and never guessed at. Rules
   or a season with one of the slips that README.md lists never give a table.
8. Go reads the library's rows through pointers, and never copies one. An optional that's none holds
   junk, which would crash Go's garbage collector.
9. After the split, every team stands above every team of a later group, and no result, penalty or
   lot from after the split changes anyone's group. All of the rules above hold then too.
10. A demoted team stands below every team that isn't demoted, or after the split, below every such
    team of its own group. A demotion deducts no points and strikes out no match.
11. A season with no demotion has the table that it had before there were demotions, as fast.

## Other rules that a user would notice
- Names of teams, cups, competitions and groups are matched exactly, including case. In the rules, a
  run of spaces counts as one, a name can't contain `#`, a competition's or a group's can't contain
  `;`, and a cup's can't contain `:`.
- "points halved" and "never passed down" are refused in a name only as whole words with just spaces
  between them, so "Checkpoints Halved" and "Points, Halved" are names. A cup's name may have them.
- A digit of any script is refused at the start of a rule's comment.
- In looking for slips, ß counts as ss, and the Turkish İ and ı as i, since their capitals or small
  letters are those. Accents still count. The no-break spaces are U+00A0, U+2007 and U+202F.
- The names of `top`, `bottom` and `winner of` lines are all competitions', so no two may differ just
  by case or a no-break space. Two groups' or two cups' names may.
- A line of the rules ends with LF or CR LF. Any other line break inside one is refused, even in a
  comment.
- Goals, penalties, lots and the numbers in the rules are whole numbers up to 65,535, and never
  negative. A penalty that's overturned is left out of the season, and not given back.
- A penalty is a deduction of points, fair play points for cards, a demotion, or a ban. It isn't a
  shoot-out.
- A team's points may go below zero.
- Two results between the same teams are two matches, since leagues differ in how often teams meet.
  A match in progress counts as a meeting, and a forfeit is given as its awarded score.
- Teams with the same lot number stay tied.
- A banned team keeps its position, and can still qualify for another competition or be relegated.
  A ban that's listed twice counts once.
- A cup's winner from another league has to be listed as an outsider. It uses up the cup's place,
  and has no row.
- A cup or a competition that the rules don't mention is refused, as a likely misspelling.
- Tied teams, and the teams in a head-to-head reason, are listed by the bytes of their names.
- Group lines may stand anywhere among the other lines, and a group may share a competition's name.
- `group` and `demotion` are measures of reasons, but no ranking line can name them.
- A demotion from before the split counts in the table at the split, so it decides the team's group,
  and with that its halving. It still counts after the split.
- Between two groups, the reason is `group`, even if the lower team is demoted.
- Teams that were tied at the split, inside one group, have the same `position at the split`.
- In a group that isn't halved, `unrounded points` are the team's points, counted in halves.
- If several ties at the split cross a boundary, the refusal names the teams of them all.
- In the `table` command's JSON, a result needs both scores, a lot needs its number, and an entry
  in `Penalties` needs at least one of its two. A null counts as missing. A field that's unknown or
  repeated is refused, and so is a name that isn't UTF-8 or has the replacement character, U+FFFD.
