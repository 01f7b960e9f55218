# Notes

## Open questions
None.

## Rules that must always hold
1. Every possible clash comes with results that can all happen in the bracket, and that lead to it.
2. The winner and the loser of one game are never treated as the same team.
3. Rest is counted in whole minutes from the latest possible finish.
4. No clash that some outcome would produce is left out.
5. A clash is called certain exactly when no outcome avoids it.
6. A schedule with a mistake in it is refused, and never passed as free of clashes.
7. In a schedule that's accepted, no game of a pool's side is left out of that pool's standings
   unless the schedule says so.
8. A `not pool` mark only decides whether a schedule is accepted. It never changes the report.

## Other rules
- A pool may finish in any order, since tie-breaks can separate any teams. A pool game may be drawn,
  so nothing can depend on its winner or loser.
- Walking counts as rest. A team needs the longer of its rest and its walk, and not their sum.
- Every listed coach is needed at every game of their teams, from kickoff to the latest finish.
- A clash that always hits someone is certain, even if it isn't always the same team or coach.
- Each kind of clash is judged by itself. If every outcome brings either a rest clash or a coach
  clash, and neither is sure, both are listed as possible.
- One winner may be used in two later games.
- Coaches whose names differ in a letter, an accent or a period are two people, as are `Işık` and
  `IŞIK`.
- A clash is one kind of trouble between two games, and two games can have several kinds. Clashes
  are listed by kickoff, and games that kick off together go in the order that they were written.
- A game only has an order clash with the games that it waits for directly. For a winner or a loser
  that's the one game, and not the rounds before it. For a standing it's the pool's games, and those
  that the pool's own sides wait for.
- Exactly enough time is no clash, so games on one field may be back to back.
- "Minutes short" is how much later the second game would have to kick off.
- A team that's due in two places is a rest clash. A coach is only listed if two different teams of
  theirs can be in the games, and the clash is then certain if a listed coach is always due at both.
- Every listed game is played, including a replay that's only "if necessary".
- Times are all on one clock, with no time zones or changes for daylight saving.
- A mark of either form is refused if there's no such pool, if neither side is on the pool's line,
  or if the game has already named that pool.
- A game that's marked `not pool A` isn't the pool game that each of A's teams needs.
- A game that lacks marks for several pools is told about one at a time, in the order of the pools'
  lines. The message names the side, and gives both endings.
- A kickoff such as `9:30` is refused as ambiguous. It needs two digits for the hour, or am or pm.
- A kickoff that's refused for being from 1:00 to 6:59 is shown with am and with pm, whether its
  hour has one digit or two. The report prints every time on the 24-hour clock.
- A duration is at most 525,600 minutes, which is a year, and a game's length is at least 1.
- Names match whatever their case, spacing, invisible characters, and style of quote or dash. A
  space only counts between two digits, so `U1 12` isn't `U11 2`.
- Names have no commas or colons. Two teams, fields, coaches, pools or games can't share one, and a
  team's can't read as a result or contain "vs".
- A schedule is refused if it has no games, a setting with no game below it, a game that depends on
  itself, or an outcome in which a team plays itself or is in one pool twice. One mistake is
  reported at a time.
- `--reach` looks for no clashes, and exits with 0 for any schedule that isn't refused.
