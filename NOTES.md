# Notes

## Open questions
SPEC.md is silent on these. Each has the answer that the program uses today.

- **Do "brackets" include pool play?** Yes. A pool may finish in any order, since tie-breaks can
  separate any teams. A pool game may be drawn, so nothing can depend on its winner or loser.
- **Does walking count as rest?** Yes. A team needs the longer of its rest and its walk, and not
  their sum.
- **Can an assistant cover for a coach?** No. Every listed coach is needed at every game of their
  teams, from kickoff to the latest finish.
- **Is a clash certain if it always happens, but not always to the same team or coach?** Yes, since
  one of the two games has to move either way.

## Rules that must always hold
1. Every possible clash comes with results that can all happen in the bracket, and that lead to it.
2. The winner and the loser of one game are never treated as the same team.
3. Rest is counted in whole minutes from the latest possible finish.
4. No clash that some outcome would produce is left out.
5. A clash is called certain exactly when no outcome avoids it.
6. A schedule with a mistake in it is refused, and never passed as free of clashes.
