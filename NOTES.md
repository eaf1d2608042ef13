# Notes

## Open questions
- **Should one table's time or memory be capped?** Neither is, and a call can't be canceled. Ties
  among teams with many different bans take exponential work (README.md has figures), so one such
  season could use up the service's memory. The alternative is a limit that the caller sets, past
  which a valid season gets an error and no table. It's needed if bans can come from an untrusted
  source, or if many teams may each have a different set of them.
- **Should the rules declare their competitions?** They don't, so a name that's spelled two ways, if
  only by its case or a no-break space, is two competitions. A ban from one then doesn't keep a team
  out of the other. The alternative is a line that lists them, and refusing any other name.
- **What is a "step" of a head-to-head comparison?** It's taken to be one line of the rules. A line
  with several measures reads them all from one small table, of the teams that were tied when the
  line began, as UEFA's rules do. A league that wants a new small table for each measure writes a
  line for each, or asks for a restart.
- **Who gets a place that falls among tied teams?** Nobody yet. Each team that could get it is shown
  with it as uncertain, since choosing one would separate teams that no rule separates.
- **What happens to a cup's place before the cup has a winner?** It's held back, and not passed down.
- **What is a "penalty"?** A deduction of points, fair play points for cards, or a ban from a
  competition. It isn't a shoot-out.

## Rules that must always hold
1. Every team is in the table once, with the record that its results and penalties give it.
2. A head-to-head comparison counts only matches among the teams tied at that step.
3. The reason given for a team standing above the next is true, and is the first rule that
   separates them.
4. Teams that no rule separates are shown as tied, and the order of the input changes nothing.
5. A place passed down from a team that has already qualified goes to the next eligible one. Nobody
   is skipped, nobody gets two, and a banned team gets none that it's banned from.
6. A place is shown as certain only if the team gets it however the remaining ties are settled.
7. Rules or results that make no sense are refused, with what's wrong, and never guessed at.
8. Go reads the library's rows through pointers, and never copies one. An optional that's none holds
   junk, which would crash Go's garbage collector.

## Other rules that a user would notice
- Names of teams, cups and competitions are matched exactly, including case. In the rules, a run of
  spaces counts as one, a name can't contain `#`, a competition's can't contain `;`, and a cup's
  can't contain `:`.
- A line of the rules ends with LF or CR LF. Any other line break inside one is refused, even in a
  comment.
- Goals, penalties, lots and the numbers in the rules are whole numbers up to 65,535, and never
  negative. A penalty that's overturned is left out of the season, and not given back.
- A team's points may go below zero.
- Two results between the same teams are two matches, since leagues differ in how often teams meet.
  A match in progress counts as a meeting, and a forfeit is given as its awarded score.
- Teams with the same lot number stay tied.
- A banned team keeps its position, and can still qualify for another competition or be relegated.
  A ban that's listed twice counts once.
- A cup's winner from another league has to be listed as an outsider. It uses up the cup's place,
  and has no row.
- A cup or a competition that the rules don't mention is refused, as a likely misspelling.
- Tied teams, and the teams in a head-to-head reason, are listed by the bytes of their names.
- In the `table` command's JSON, a result needs both scores, a lot needs its number, and a penalty
  needs at least one of its two. A null counts as missing. A field that's unknown or repeated is
  refused, and so is a name that isn't UTF-8 or has the replacement character, U+FFFD.
