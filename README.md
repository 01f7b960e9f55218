# Tournament Clashes in Waiting

Checks a youth soccer schedule whose later games depend on results. It finds the coach, field and
rest clashes that some outcome would produce, separates the certain from the possible, and gives a
short set of results that leads to each.

    stet release -o out/clashes                  # builds it
    out/clashes examples/spring-cup.txt          # reports the clashes; - reads standard input
    out/clashes --all examples/spring-cup.txt    # lists everyone a clash could affect, not just 3
    out/clashes --reach examples/spring-cup.txt  # lists the teams that can reach each game

This is one of the possible clashes in [that report](examples/spring-cup.out):

    Coach: P2 and U10 Bronze, 45 minutes short
      P2          Sat 2027-05-01 10:45-11:45  River  Owls vs Eagles
      U10 Bronze  Sat 2027-05-01 11:15-12:15  South  loser of SF1 vs loser of SF2
      U10 Bronze starts 30 minutes before P2's latest finish, and the walk takes 15 minutes.
      For example:
      - Bob Ruiz with Owls and Wolves, if Wolves lose SF2

It exits with 0 for no clashes, 1 for any clash, 2 for bad input and 3 if the report was lost.

## What clashes
A game's *latest finish* is its kickoff, plus its length, plus all its extra time.

| Clash | When |
|-|-|
| Field | A game kicks off before the latest finish of an earlier one on its field. |
| Rest | From one game's latest finish to another's kickoff, a team has less than its rest, or less than the walk. |
| Coach | Between the games of two of their teams, a coach has less than the walk. |
| Order | A game kicks off before the latest finish of a game that decides who plays in it. |

## Writing a schedule
Start from [examples/spring-cup.txt](examples/spring-cup.txt). Durations are whole minutes.

| Line | Meaning |
|-|-|
| `# Under 10s` | A comment, on a line of its own. |
| `fields: North, South` | Some fields. There may be several such lines. |
| `walk North, South: 5` | The walk between two fields, either way. Every two fields need one. |
| `walk: 15` | The walk between any two fields that have none of their own. |
| `teams: Lions, Tigers, Bears` | Some teams. There may be several such lines. |
| `coach Ann Lee: Lions, Bears` | A coach, and all their teams. A team may have any number of coaches. |
| `pool A: Lions, Tigers, Bears` | Sides that are ranked together. Each team that it names needs a pool game. |
| `day: 2027-05-01` | The day of the games below. A one-day tournament can leave it out. |
| `length: 50` | How long the games below take, including half-time. |
| `extra: 15` | The most that stoppages, extra time and penalties can add to the games below. |
| `rest: 45` | The rest that a team needs after the games below. |
| `game F: 1:30pm, North, 1st in A vs 2nd in A` | A game's name, kickoff (`13:30` works too), field and sides. |
| `game A1: 09:00, North, Lions vs Bears, pool A` | A game that counts toward a pool. A crossover names both pools. |

`length`, `extra` and `rest` have to be set above the first game. They and `day` last until they're
set again. The other lines can be in any order.

A side is a team, `winner of GAME`, `loser of GAME`, or a standing such as `2nd in POOL`. For the
best runner-up, write `pool Wild: 2nd in A, 2nd in B, 2nd in C`, and then use `1st in Wild`.

## How sure it is
**Proved**
- The time between two games is counted in whole minutes from the first one's latest finish. It's
  judged too short exactly when it's less than what's needed, and games that pass never overlap.
- Results that pass the consistency check can all happen in one outcome of the bracket, and put
  each team where they say it goes, whatever else happens.
- In any outcome, a game between different teams has a winner that isn't its loser.
- No outcome of the bracket puts a team in a game that it's listed as unable to reach.

**Checked on every run:** the results for each clash go through that consistency check, and have to
bring the clash's teams to both games. If they don't, the program stops with a panic.

**Only tested**
- That no clash is missed or invented, that each gets the right rest and walk, that certain is told
  from possible, and that a bracket in which a team could play itself is refused. These are
  compared with playing out every outcome of small random schedules.
- Reading the schedule, choosing the fewest results, and wording the report.
- Speed. 3,500 games in pools and finals, or a knockout of 1,024 teams, take about a second or less.
  It's slowest when many games at once are open to the same teams: one table of 32 teams that then
  play off for every place takes about 7 seconds, and one of 64 takes far longer.
