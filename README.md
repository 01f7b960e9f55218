# Tournament Clashes in Waiting

Checks a youth soccer schedule whose later games depend on results. It finds the coach, field and
rest clashes that some outcome would produce, separates the certain from the possible, and gives a
short set of results that leads to each.

    stet release -o out/clashes                  # builds it
    out/clashes examples/spring-cup.txt          # reports the clashes; - reads standard input
    out/clashes --all examples/spring-cup.txt    # lists everyone a clash could affect, not just 3
    out/clashes --reach examples/spring-cup.txt  # lists the teams that can reach each game

This is one of the possible clashes in [that report](examples/spring-cup.out):

    Coach: P2 and U10 Bronze, 45 minutes short
      P2          Sat 2027-05-01 10:45-11:45  River  Owls vs Eagles
      U10 Bronze  Sat 2027-05-01 11:15-12:15  South  loser of SF1 vs loser of SF2
      U10 Bronze starts 30 minutes before P2's latest finish, and the walk takes 15 minutes.
      For example:
      - Bob Ruiz with Owls and Wolves, if Wolves lose SF2

It exits with 0 for no clashes, 1 for any clash that isn't past, 2 for bad input and 3 if the report
was lost. A closed pipe, as with `| head`, ends it with 141.

## What clashes
A game's *latest finish* is its kickoff, plus its length, plus all its extra time. Once its real
finish is given, that takes its place.

| Clash | When |
|-|-|
| Field | A game kicks off before the latest finish of an earlier one on its field. |
| Rest | From one game's latest finish to another's kickoff, a team has less than its rest, or less than the walk. |
| Coach | Between the games of two of their teams, a coach has less than the walk. |
| Order | A game kicks off before the latest finish of a game whose result it needs directly, or that counts toward a standing that it needs. |

## Reading an example
An example gives each team's last result, which may be a win, a loss or a place in a pool. If Lions
win SF1, it goes without saying that they won their quarterfinal:

    - Ann Lee with Lions and Hawks, if Lions win SF1 and Hawks lose SF2

A rest clash needs one team in both games, and its last result doesn't always say that much. In a
double elimination, Lions can win the final without playing in the losers' game. So for a clash
between that game and the replay, the result that puts them in it stays too:

    - Lions, if Lions lose Upper and Lions win Final

The teams and coaches that need the fewest results come first, counting those that go without saying.

## Writing a schedule
Start from [examples/spring-cup.txt](examples/spring-cup.txt). Durations are whole minutes.

| Line | Meaning |
|-|-|
| `# Under 10s` | A comment, on a line of its own. |
| `fields: North, South` | Some fields. There may be several such lines. |
| `walk North, South: 5` | The walk between two fields, either way. Every two fields need one. |
| `walk: 15` | The walk between any two fields that have none of their own. |
| `teams: Lions, Tigers, Bears` | Some teams. There may be several such lines. Each team needs a game that names it. |
| `coach Ann Lee: Lions, Bears` | A coach, and all their teams, once each. A team may have any number of coaches. |
| `pool A: Lions, Tigers, Bears` | Sides that are ranked together. Each team that it names needs a pool game. |
| `day: 2027-05-01` | The day of the games below. A one-day tournament can leave it out. |
| `length: 50` | How long the games below take, including half-time. |
| `extra: 15` | The most that stoppages, extra time and penalties can add to the games below. |
| `rest: 45` | The rest that a team needs after the games below. |
| `game F: 1:30pm, North, 1st in A vs 2nd in A` | A game's name, kickoff (`13:30` works too), field and sides. |
| `game A1: 09:00, North, Lions vs Bears, pool A` | A game that counts toward a pool. A crossover names both pools. |
| `game X: 16:00, North, Lions vs Bears, not pool A` | A game of a pool's side that doesn't count toward it, such as a friendly. |

If either side of a game is on a pool's line, the game has to say whether it counts toward that
pool, with `, pool A` or `, not pool A`. It needs one mark for each such pool, in any order. That
goes for any kind of side, so `winner of S1` needs a mark if a pool's line says `winner of S1`. A
final between `1st in A` and `2nd in A` needs none for A. A standing only waits for the games that
count, and only a game that counts toward no pool has a winner and a loser.

In any name, a quotation mark, an apostrophe or a prime matches any other, single or double, and so
does a dash, a hyphen or a minus. `Ann-Lee` and `Ann Lee` are still different names. A line with a
direction mark or a hidden control character is refused, though other invisible characters in a name
are ignored.

Put all of a coach's teams on one line. A misspelled coach can't be noticed: `Ann Lee` and
`Anne Lee` are taken for two people, and the clashes between their teams would be missed.

A kickoff from `01:00` to `06:59` needs am or pm, so that an afternoon game isn't read as the night.
`12:00am` to `12:59am` are refused, so write `12:15pm` for the day or `00:15` for the night. Both
rules go for `ended` and `now` too.

`length`, `extra` and `rest` have to be set above the first game. They and `day` last until they're
set again. The other lines can be in any order.

A side is a team, `winner of GAME`, `loser of GAME`, or a standing such as `2nd in POOL`. For the
best runner-up, write `pool Wild: 2nd in A, 2nd in B, 2nd in C`, and then use `1st in Wild`.

## While it's played
Add these lines as things happen, anywhere in the schedule and in any order.

| Line | Meaning |
|-|-|
| `winner SF1: Lions` | Who won a game that counts toward no pool, and so who lost. |
| `standings A: Lions, ?, ?, Bears` | Each of a pool's places, best first. `?` is one that's still open. |
| `ended SF1: 10:25` | When a game really finished, later on the day of its kickoff. |
| `now: 2027-05-02 11:30` | The time. If the games have no days, it's `now: 11:30`. |

Only the outcomes that agree with the results count, in `--reach` too. A result is refused until all
the sides of its game or pool are *known*, which is when just one team is left for each. So three
places of four settle the fourth. To change a line, edit it, since a second one is refused.

A finish at or after midnight can't be entered. `ended Late: 00:20` is refused for a game at 23:30,
so leave that line out, and the game keeps its latest finish.

A clash is *past* if both its games finish at or before `now`. Those are counted, and not listed.
If every game finishes at or before `now`, there's nothing left to check, so that line is refused.
Results and finishes aren't checked against `now`, so you can enter one to see what it would do.

Halfway through the Spring Cup, [these lines](examples/spring-cup-midday.txt) have been added:

    now: 2027-05-01 12:25
    winner SF1: Lions
    winner SF2: Bears
    ended P2: 12:00
    standings U12: ?, ?, Owls

P2's late finish has caused a new clash, and the one above is past. Bob Ruiz's teams are out of both
finals, and Ann Lee is now sure to be needed at both:

    CERTAIN CLASHES (in every outcome)

    Rest: P2 and P3, 15 minutes short
      P2  Sat 2027-05-01 10:45-12:00  River  Owls vs Eagles
      P3  Sat 2027-05-01 12:30-13:30  River  Eagles vs Hawks
      P3 starts 30 minutes after P2's finish, and rest takes 45 minutes.
      - Eagles, whatever the results

    Rest: P3 and U12 Final, 15 minutes short
      P3         Sat 2027-05-01 12:30-13:30  River  Eagles vs Hawks
      U12 Final  Sat 2027-05-01 14:00-15:20  River  1st in U12 vs 2nd in U12
      U12 Final starts 30 minutes after P3's latest finish, and rest takes 45 minutes.
      For example:
      - Hawks, if Hawks finish 1st in U12
      - Eagles, if Eagles finish 1st in U12

    Coach: U12 Final and U10 Final, 5 minutes short
      U12 Final  Sat 2027-05-01 14:00-15:20  River  1st in U12 vs 2nd in U12
      U10 Final  Sat 2027-05-01 15:30-16:30  North  Lions (winner of SF1) vs Bears (winner of SF2)
      U10 Final starts 10 minutes after U12 Final's latest finish, and the walk takes 15 minutes.
      For example:
      - Ann Lee with Hawks and Lions, if Hawks finish 1st in U12

    Clashes left in 8 games: 3 certain, 0 possible.
    Results entered: 3. Past clashes: 1.

## How sure it is
Finding the clashes is proved, for schedules of any size and every run that finishes. Reading the
schedule and printing the report are only tested. An *outcome* here is a way for the tournament to go
that agrees with every result that was entered, and it's proved that there always is one. The exact
definitions are in [src/clash_rules.stet](src/clash_rules.stet),
[src/all_clear.stet](src/all_clear.stet) and [src/progress.stet](src/progress.stet).

**Proved**
- If no clash is found, then in every outcome each game kicks off with its field free, its teams
  rested, time for its teams and coaches to have walked there, and the games that it waits for over.
  That's what "No clashes, whatever the results" means. It says nothing about two games that have
  both finished by `now`.
- No clash that some outcome would produce is left out unless it's past, and nor is a team or a
  coach that it could affect. No past clash is listed.
- A clash is called certain exactly when no outcome avoids it, though it may not always hit the same
  team or coach. For a coach clash, that's when every outcome has one of its listed coaches due at
  both games, even if with the same team.
- Time is counted in whole minutes from the latest finish. The minutes short are at least 1, and are
  exactly how much later the second game would have to kick off for that rest, walk, field or
  result. Putting a real finish in place of the right game's latest one is only tested.
- In a schedule that's accepted, no outcome has a team play itself or enter one pool twice, and the
  winner of a game is never its loser. That goes for the outcomes that the results rule out too.
- In a schedule that's accepted, a game with a side on a pool's line is among that pool's games,
  unless it's marked `not pool` for it. The side has to be written as the pool has it: a game that
  says `Lions` is missed by a pool that says `winner of S1`, even if Lions won S1. Making the
  standings wait for the pool's games is only tested.
- In a schedule that's accepted, every team is named as a side of some game, and some game finishes
  after `now`, if that's given.
- The teams that can reach a game are exactly those that some outcome puts in it. A side that's
  taken as known has that team in every outcome.
- An example's results, as shortened, can all happen in one outcome, and then the clash happens to
  the team or coach that's named, whatever else does. So no example contradicts a result that was
  entered. Every possible clash has such results. This rests on the check below.
- Shortening an example adds no result, and keeps the last one that it lists for each team. That
  they're listed in the order of the rounds, and that the others are dropped, is only tested.

**Checked on every run:** before they're shortened, the results for each rest or coach clash have to
be consistent with what's left of the bracket, and bring one team to both games, or two different
teams of the coach. If they don't, the program stops with a panic. So no clash is ever invented, and
the proofs above rely on that, but it's only tested that the panic never comes.

**Only tested**
- Reading the schedule's bracket, pool marks, times, walks, coaches and results. That includes
  matching names, working out which games each game waits for, deciding which results to accept, and
  refusing other mistakes.
- That an example's results are all still open and come from a shortest way to the games, that an
  earlier result only stays where it's needed, and that clashes, examples and their results are
  listed once each and in order.
- The wording of the report and of `--reach`, with its known sides and counts, and the exit code.
- To test all of the above, the command is compared with playing out every outcome of small random
  schedules. They have pools, crossovers, wild cards, pools fed by results and a second day, and the
  printed results are read back and tried. They're also tried with random results, real finishes
  and times. Each mark is left out in turn, which has to be refused.
- That a schedule without the lines for a tournament under way keeps its report, apart from the
  shorter examples. That's tested by examples.
- That a kickoff from 01:00 to 06:59 needs am or pm and that 12:00am to 12:59am are refused, for
  every minute of the day. That quotes match quotes and dashes match dashes, for every character.
  That no list may name one thing twice, and what's said of a team with no game or a `now` that's
  too late, on random schedules. Other mistakes are tested by examples.
- That it finishes, and how fast. 3,500 games in pools and finals, a knockout of 1,024 teams, or 64
  seeded teams that play off for every place take about three seconds or less, with results or
  without. So does that playoff if one coach has all its teams but one.

## What it can't notice
- `07:30` is the morning, and `00:15` is the start of its `day`. A game after midnight needs a new
  `day` above it.
- A wrong date in `day` can't be noticed, and nor can a wrong `now` that's before the last finish.
- Nor can a game that's left out, if its teams have others.

## What's still slow
Nothing is printed until the whole report is ready.
- 128 or more teams whose pools feed one overall ranking. With a knockout and two teams to each
  coach, 128 take about 10 seconds, and 256 about two minutes.
- One coach with all but two or a few of 64 or more teams. That can take 10 seconds in a playoff for
  every place, and minutes on a ladder. With 32 teams it takes about a second or less.
- Three or more coaches who each have half or more of one division. That can take minutes with 32
  teams.
