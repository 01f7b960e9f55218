# Notes

## Open questions
None.

## Rules that must always hold
1. Every possible clash comes with results that can all happen in the bracket, and that lead to it.
2. The winner and the loser of one game are never treated as the same team.
3. Rest is counted in whole minutes from a game's real finish if it's given, or else from its latest
   possible finish.
4. No clash that can still happen is left out, unless it's past.
5. A clash is called certain exactly when no outcome that agrees with the results avoids it.
6. A schedule with a mistake in it is refused, and never passed as free of clashes.
7. In a schedule that's accepted, no game of a pool's side is left out of that pool's standings
   unless the schedule says so.
8. A `not pool` mark only decides whether a schedule is accepted. It never changes the report.
9. No example contradicts a result that was entered.
10. An accepted schedule with no `winner`, `standings`, `ended` or `now` line gets the report that
    it got before there were such lines, except that its examples are shortened.
11. A schedule that's refused without those lines is refused with them.
12. No example gives a result that it didn't give before examples were shortened.
13. Shortening changes only the examples' results. The rest of the report, `--reach`, the refusals
    and the exit code don't depend on it.
14. In a schedule that's accepted, every team is named as a side of some game.
15. In a schedule that's accepted, some game finishes after `now`, by its real or else its latest
    finish.
16. Two names that differ only in their style of quote or dash are one name.

## Other rules
- A pool's open places may be taken in any order, since tie-breaks can separate any teams. A pool
  game may be drawn, so nothing can depend on its winner or loser.
- Walking counts as rest. A team needs the longer of its rest and its walk, and not their sum.
- Every listed coach is needed at every game of their teams, from kickoff to the real or else the
  latest finish.
- A clash that always hits someone is certain, even if it isn't always the same team or coach.
- Each kind of clash is judged by itself. If every outcome brings either a rest clash or a coach
  clash, and neither is sure, both are listed as possible.
- One winner may be used in two later games.
- Coaches whose names differ in a letter, an accent or a period are two people, as are `Işık` and
  `IŞIK`.
- A clash is one kind of trouble between two games, and two games can have several kinds. Clashes
  are listed by kickoff, and games that kick off together go in the order that they were written.
- A game only has an order clash with the games that it waits for directly. For a winner or a loser
  that's the one game, and not the rounds before it. For a standing it's the pool's games, and those
  that the pool's own sides wait for.
- Exactly enough time is no clash, so games on one field may be back to back.
- "Minutes short" is how much later the second game would have to kick off.
- A team that's due in two places is a rest clash. A coach is only listed if two different teams of
  theirs can be in the games, and the clash is then certain if a listed coach is always due at both.
- Every listed game is played, including a replay that's only "if necessary".
- Times are all on one clock, with no time zones or changes for daylight saving.
- A mark of either form is refused if there's no such pool, if neither side is on the pool's line,
  or if the game has already named that pool.
- A game that's marked `not pool A` isn't the pool game that each of A's teams needs.
- A game that lacks marks for several pools is told about one at a time, in the order of the pools'
  lines. The message names the side, and gives both endings.
- A kickoff such as `9:30` is refused as ambiguous. It needs two digits for the hour, or am or pm.
- A kickoff that's refused for being from 1:00 to 6:59 is shown with am and with pm, whether its
  hour has one digit or two. The report prints every time on the 24-hour clock.
- A duration is at most 525,600 minutes, which is a year, and a game's length is at least 1.
- Names match whatever their case, spacing and invisible characters. A space only counts between two
  digits, so `U1 12` isn't `U11 2`. But a line with a direction mark or a hidden control character
  is refused, even if it's a comment.
- Quotes and dashes match one for one, so `A''` isn't `A"`, and `Ann--Lee` isn't `Ann—Lee`. An
  accent that's typed by itself, as in `O´Neil`, is a quote. A soft hyphen is invisible, and isn't a
  dash.
- Names have no commas or colons. Two teams, fields, coaches, pools or games can't share one, and a
  team's can't read as a result or contain "vs".
- A schedule is refused if it has no games, a setting with no game below it, a game that depends on
  itself, or an outcome in which a team plays itself or is in one pool twice, even one that
  the results rule out. One mistake is reported at a time.
- A team with no game, and then a `now` with no game left, are only reported if there's no other
  mistake.
- `--reach` looks for no clashes, and exits with 0 for any schedule that isn't refused.
- A result isn't inferred from a later one. The final's winner is refused until both semifinals
  have theirs.
- A `standings` line of nothing but `?` is a result like any other: it's counted, and its pool's
  sides have to be known. `?` is always an open place, even if a team has that name.
- The place in a pool of one named team is known from the start, so a game that uses it can have a
  result. Its row only shows the team if that pool has a `standings` line. Examples leave the place
  out once any result is entered.
- "Past clashes" counts the certain and the possible, but none that the results rule out.
- A game is only over by its time. A result doesn't make its clashes past, and nor does `ended`
  without `now`.
- The refusal of `now` gives the last finish with its own date, even if that game kicked off the day
  before.
- An example is shortened from the fewest open results that show each team's whole way to its side.
- Among equally short ways, the one that's used may change once any result is entered.
- An example gives the last result of each team's way, even if the team would be in that game either
  way, as with two open places that play each other.
- If a team could have its last result and still miss the other game of a rest clash, the example
  also gives the result that puts it in that game, and no other. That happens when the team has two
  ways to a game, as it does from a pool, or when one winner is used in two later games. It goes for
  a certain clash too.
- The refusal of a team that could be in a game or a pool twice gives its whole way there.
