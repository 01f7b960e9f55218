# Notes

## Rules that must always hold
1. Every possible clash comes with results that lead to it. An example's results can all happen in
   the bracket, along with those that were entered.
2. The winner and the loser of one game are never treated as the same team.
3. Rest is counted in whole minutes from a game's real finish if it's given, or else from its latest
   possible finish.
4. No clash that can still happen is left out, unless it's past.
5. A clash is called certain exactly when no outcome that agrees with the results avoids it.
6. A schedule with a mistake in it is refused, and never passed as free of clashes. No `winner`,
   `standings`, `ended` or `now` line can excuse one. Mistakes include a team that no game names, a
   `now` that no game finishes after, and a game of a pool's side that doesn't say whether it counts
   toward that pool.
7. A `not pool` mark only decides whether a schedule is accepted. It never changes the report.
8. Two names that differ only in their style of quote or dash are one name.

## Other rules
These are the ones that neither SPEC.md nor README.md gives.

### Clashes
- Every listed game is played, including a replay that's only "if necessary". One winner may be used
  in two later games. A pool's open places may be taken in any order, since tie-breaks can separate
  any teams.
- Every listed coach is needed at every game of their teams, from its kickoff to its finish.
- A team that's due in two places is a rest clash. A coach is only listed if two different teams of
  theirs can be in the games.
- Two games can have several kinds of clash, and each is judged by itself. If every outcome brings
  either a rest clash or a coach clash, and neither is sure, both are listed as possible.
- A standing waits for its pool's games, and for those that the pool's own sides wait for.
- Clashes are listed by kickoff, and games that kick off together go in the order that they were
  written.

### Examples
- An example is shortened from the fewest open results that show each team's whole way to its side.
  Among equally short ways, the one that's used may change once any result is entered.
- It gives each team's last result even if the team would be in that game either way, as with two
  open places that play each other.
- It keeps at most one earlier result, and only if the team could have its last one and still miss
  the other game of a rest clash. That goes for a certain clash too.

### Results
- A `standings` line of nothing but `?` is a result like any other: it's counted, and its pool's
  sides have to be known. `?` is always an open place, even if a team has that name.
- The place in a pool of one team needs no result, so a game that uses it can have a winner.
  Examples leave that place out once any result is entered, but a game's row only shows the team if
  that pool has a `standings` line.
- Only `now` makes a clash past, and a result or a finish alone doesn't. "Past clashes" counts the
  certain and the possible, but none that the results rule out.

### Times
- Times are all on one clock, with no time zones or changes for daylight saving. The report prints
  them on the 24-hour clock.
- A duration is at most 525,600 minutes, which is a year, and a game's length is at least 1.

### Names
- Names match whatever their case and spacing. A space only counts between two digits, so `U1 12`
  isn't `U11 2`. Names that differ in a letter, an accent or a period are different, as are `Işık`
  and `IŞIK`.
- Quotes and dashes match one for one, so `A''` isn't `A"`, and `Ann--Lee` isn't `Ann—Lee`. An
  accent that's typed by itself, as in `O´Neil`, is a quote. A soft hyphen is invisible, and isn't a
  dash.
- Names have no commas or colons. Two teams, fields, coaches, pools or games can't share one, and a
  team's can't read as a result or contain "vs".

### Refusals
- A schedule is refused if it has no games, a setting with no game below it, a game that depends on
  itself, or a direction mark or hidden control character even in a comment.
- It's refused if any outcome has a team play itself or enter one pool twice, even an outcome that
  the results rule out. The message gives the team's whole way there.
- A mark of either form is refused if there's no such pool, if neither side is on the pool's line,
  or if the game has already named that pool. A game that's marked `not pool A` isn't the pool game
  that each of A's teams needs.
- One mistake is reported at a time. A game's missing marks come in the order of the pools' lines,
  each with its side and both endings. A team with no game, and then a `now` with no game left, come
  after every other mistake.
- A time from 1:00 to 6:59 that's refused is shown with am and with pm, whether its hour has one
  digit or two. A `now` that's too late is told the last finish with its own date, even if that game
  kicked off the day before.
