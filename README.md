# Tournament Clashes in Waiting

This command checks a youth soccer schedule whose later games depend on results. A schedule can look
fine until the winner of one game turns out to share a coach with a team that's playing elsewhere.
The command finds the coach, field and rest clashes that some outcome would produce. It separates
the certain ones from the possible ones, and gives a short set of results that leads to each.

## Checking a schedule
Here is a whole schedule, which is in [examples/first-cup.txt](examples/first-cup.txt). Each game
takes 50 minutes and may run 10 over, and a team needs 45 minutes of rest after it.

    fields: North, South
    walk: 10
    teams: Lions, Tigers, Bears, Hawks, Owls
    coach Ann Lee: Lions, Hawks
    length: 50
    extra: 10
    rest: 45
    game Semi: 09:00, North, Lions vs Tigers
    game Final: 10:30, North, winner of Semi vs Bears
    game Friendly: 11:15, South, Hawks vs Owls

Build the program once, and then give it the file:

    stet release -o out/clashes
    out/clashes examples/first-cup.txt

It prints this report:

    CERTAIN CLASHES (in every outcome)

    Rest: Semi and Final, 15 minutes short
      Semi   09:00-10:00  North  Lions vs Tigers
      Final  10:30-11:30  North  winner of Semi vs Bears
      Final starts 30 minutes after Semi's latest finish, and rest takes 45 minutes.
      For example:
      - Lions, if Lions win Semi
      - Tigers, if Tigers win Semi

    POSSIBLE CLASHES (in some outcomes)

    Coach: Final and Friendly, 25 minutes short
      Final     10:30-11:30  North  winner of Semi vs Bears
      Friendly  11:15-12:15  South  Hawks vs Owls
      Friendly starts 15 minutes before Final's latest finish, and the walk takes 10 minutes.
      For example:
      - Ann Lee with Lions and Hawks, if Lions win Semi

    Clashes in 3 games: 1 certain, 1 possible.

Whoever wins the semifinal is short of rest, so that clash is *certain*. Ann Lee is only needed in
two places if Lions win, so hers is *possible*. "Minutes short" is how much later the second game
would have to kick off.

A clash lists up to three of the teams or coaches that it could affect, and `--all` lists them all.
With `--reach`, the command lists the teams that can reach each game, and looks for no clashes. To
read the schedule from standard input, give `-` as the file.

The command exits with 1 if it lists a clash, and with 0 if it doesn't. It exits with 2 for bad
input, and with 3 if the report couldn't be written. A closed pipe, as with `| head`, ends it with
141.

## What clashes
A game's *latest finish* is its kickoff, plus its length, plus all its extra time. Once its real
finish is given, that takes its place. Exactly enough time is no clash.

| Clash | When |
|-|-|
| Field | A game kicks off before the latest finish of an earlier one on its field. |
| Rest | From one game's latest finish to another's kickoff, a team has less than its rest, or less than the walk. |
| Coach | Between the games of two of their teams, a coach has less than the walk. |
| Order | A game kicks off before the latest finish of a game whose result it needs directly, or that counts toward a standing that it needs. |

## Reading an example
An example gives each team's last result, which may be a win, a loss or a place in a pool. If Lions
win SF1, it goes without saying that they won their quarterfinal:

    - Ann Lee with Lions and Hawks, if Lions win SF1 and Hawks lose SF2

A rest clash needs one team in both games, and its last result doesn't always say that much. In a
double elimination, Lions can win the final without playing in the losers' game. So for a clash
between that game and the replay, the result that puts them in it stays too:

    - Lions, if Lions lose Upper and Lions win Final

The teams and coaches that need the fewest results come first, counting those that go without
saying.

## Writing a schedule
[The Spring Cup](examples/spring-cup.txt) is a larger schedule to start from, with a pool and two
age groups, and [this is its report](examples/spring-cup.out). Durations are whole minutes.

| Line | Meaning |
|-|-|
| `# Under 10s` | A comment, on a line of its own. |
| `fields: North, South` | Some fields. There may be several such lines. |
| `walk North, South: 5` | The walk between two fields, either way. Every two fields need one. |
| `walk: 15` | The walk between any two fields that have none of their own. |
| `teams: Lions, Tigers, Bears` | Some teams. There may be several such lines. Each team needs a game that names it. |
| `coach Ann Lee: Lions, Bears` | A coach, and all their teams, once each. A team may have any number of coaches. |
| `pool A: Lions, Tigers, Bears` | Sides that are ranked together. Each team that it names needs a pool game. |
| `day: 2027-05-01` | The day of the games below. A one-day tournament can leave it out. |
| `length: 50` | How long the games below take, including half-time. |
| `extra: 15` | The most that stoppages, extra time and penalties can add to the games below. |
| `rest: 45` | The rest that a team needs after the games below. |
| `game F: 1:30pm, North, 1st in A vs 2nd in A` | A game's name, kickoff (`13:30` works too), field and sides. |
| `game A1: 09:00, North, Lions vs Bears, pool A` | A game that counts toward a pool. A crossover names both pools. |
| `game X: 16:00, North, Lions vs Bears, not pool A` | A game of a pool's side that doesn't count toward it, such as a friendly. |

If either side of a game is on a pool's line, the game has to say whether it counts toward that
pool, with `, pool A` or `, not pool A`. It needs one mark for each such pool, in any order. That
goes for any kind of side, so `winner of S1` needs a mark if a pool's line says `winner of S1`. A
final between `1st in A` and `2nd in A` needs none for A. A standing only waits for the games that
count, and only a game that counts toward no pool has a winner and a loser.

In any name, a quotation mark, an apostrophe or a prime matches any other, single or double, and so
does a dash, a hyphen or a minus. `Ann-Lee` and `Ann Lee` are still different names. A line with a
direction mark or a hidden control character is refused, though other invisible characters in a name
are ignored.

Put all of a coach's teams on one line. A misspelled coach can't be noticed: `Ann Lee` and
`Anne Lee` are taken for two people, and the clashes between their teams would be missed.

A kickoff needs two digits for its hour, or else am or pm, so `9:30` is refused. From `01:00` to
`06:59` it always needs am or pm, so that an afternoon game isn't read as the night. `12:00am` to
`12:59am` are refused, so write `12:15pm` for the day or `00:15` for the night. These rules go for
`ended` and `now` too.

`length`, `extra` and `rest` have to be set above the first game. They and `day` last until they're
set again. The other lines can be in any order.

A side is a team, `winner of GAME`, `loser of GAME`, or a standing such as `2nd in POOL`. For the
best runner-up, write `pool Wild: 2nd in A, 2nd in B, 2nd in C`, and then use `1st in Wild`.

## While it's played
Add these lines as things happen, anywhere in the schedule and in any order.

| Line | Meaning |
|-|-|
| `winner SF1: Lions` | Who won a game that counts toward no pool, and so who lost. |
| `standings A: Lions, ?, ?, Bears` | Each of a pool's places, best first. `?` is one that's still open. |
| `ended SF1: 10:25` | When a game really finished, later on the day of its kickoff. |
| `now: 2027-05-02 11:30` | The time. If the games have no days, it's `now: 11:30`. |

Only the outcomes that agree with the results count, in `--reach` too. A result is refused until all
the sides of its game or pool are *known*, which is when just one team is left for each. So three
places of four settle the fourth. To change a line, edit it, since a second one is refused.

A finish at or after midnight can't be entered. `ended Late: 00:20` is refused for a game at 23:30,
so leave that line out, and the game keeps its latest finish.

A clash is *past* if both its games finish at or before `now`. Those are counted, and not listed.
If every game finishes at or before `now`, there's nothing left to check, so that line is refused.
Results and finishes aren't checked against `now`, so you can enter one to see what it would do.

Halfway through the Spring Cup, the organizer has added
[these lines](examples/spring-cup-midday.txt):

    now: 2027-05-01 12:25
    winner SF1: Lions
    winner SF2: Bears
    ended P2: 12:00
    standings U12: ?, ?, Owls

They aren't a schedule by themselves, so this command joins them to the rest:

    cat examples/spring-cup.txt examples/spring-cup-midday.txt | out/clashes -

P2's late finish has caused a new clash, and the one between P2 and U10 Bronze is past. Bob Ruiz's
teams are out of both finals, and Ann Lee is now sure to be needed at both:

    CERTAIN CLASHES (in every outcome)

    Rest: P2 and P3, 15 minutes short
      P2  Sat 2027-05-01 10:45-12:00  River  Owls vs Eagles
      P3  Sat 2027-05-01 12:30-13:30  River  Eagles vs Hawks
      P3 starts 30 minutes after P2's finish, and rest takes 45 minutes.
      - Eagles, whatever the results

    Rest: P3 and U12 Final, 15 minutes short
      P3         Sat 2027-05-01 12:30-13:30  River  Eagles vs Hawks
      U12 Final  Sat 2027-05-01 14:00-15:20  River  1st in U12 vs 2nd in U12
      U12 Final starts 30 minutes after P3's latest finish, and rest takes 45 minutes.
      For example:
      - Hawks, if Hawks finish 1st in U12
      - Eagles, if Eagles finish 1st in U12

    Coach: U12 Final and U10 Final, 5 minutes short
      U12 Final  Sat 2027-05-01 14:00-15:20  River  1st in U12 vs 2nd in U12
      U10 Final  Sat 2027-05-01 15:30-16:30  North  Lions (winner of SF1) vs Bears (winner of SF2)
      U10 Final starts 10 minutes after U12 Final's latest finish, and the walk takes 15 minutes.
      For example:
      - Ann Lee with Hawks and Lions, if Hawks finish 1st in U12

    Clashes left in 8 games: 3 certain, 0 possible.
    Results entered: 3. Past clashes: 1.

## How sure it is
Finding the clashes is proved, for schedules of any size and every run that finishes. Reading the
schedule and printing the report are only tested. An *outcome* is a way for the tournament to go
that agrees with the results that were entered, and it's proved that there always is one. The exact
definitions are in [src/clash_rules.stet](src/clash_rules.stet),
[src/all_clear.stet](src/all_clear.stet) and [src/progress.stet](src/progress.stet).

**These are proved.**
- "No clashes" means that in every outcome, each game kicks off with its field free, its teams
  rested, time for everyone to have walked there, and the games that it waits for over. It says
  nothing about two games that have both finished by `now`.
- The clashes that are found are exactly those that some outcome produces and that aren't past. Each
  has every team or coach that it could affect, and the right number of minutes short.
- A clash is called certain exactly when no outcome avoids it, though it may not always hit the same
  team or coach. A listed coach who's due at both games counts as hit, even if it's with one team.
- Every possible clash has an example. An example's results can all happen in one outcome, and then
  the clash hits the team or coach that it names, whatever else happens.
- The teams that can reach a game are exactly those that some outcome puts in it. A side that's
  taken as known has its team in every outcome.
- In a schedule that's accepted, no team can play itself, enter a pool twice, or both win and lose a
  game. Every team is named in some game, and if there's a `now`, some game finishes after it. A
  game with a side on a pool's line is one of that pool's games, unless it's marked `not pool`.

**One thing is checked on every run.** The results behind each example have to fit the bracket and
lead to the clash, or the program stops with a panic. The proofs rely on that check.

**These are only tested.**
- The schedule is read correctly, and its other mistakes are refused. That includes matching names,
  reading times, deciding which results to accept, giving each real finish to its game, and working
  out which games each game or standing waits for.
- Examples are as short as this page says, and give only results that are still open.
- The report and `--reach` have the right wording, order and counts, and the exit code is right.
- The check above never fails, and the program finishes in good time.

The tests compare the command with playing out every outcome of small random schedules, both before
and during the tournament. They also try every minute of the day, every quote and dash, and some
large schedules. To run the proofs and the tests, use `stet prove` and `stet test --scripts`.

## What it can't notice
- `07:30` is the morning, and `00:15` is the start of its `day`. A game after midnight needs a new
  `day` above it.
- A wrong date in `day` can't be noticed, and nor can a wrong `now` that's before the last finish.
- A game that's left out can't be noticed, if its teams have others.
- A pool only knows its sides as its line writes them. If it says `winner of S1`, it misses a game
  that says `Lions`, even if Lions won S1.

## What's still slow
Most schedules are quick. It takes about three seconds or less to check 3,500 games in pools and
finals, a knockout of 1,024 teams, or 64 seeded teams that play off for every place, with results or
without. So does that playoff if one coach has all its teams but one.

These three kinds are slow, and nothing is printed until the whole report is ready.
- A division is slow if it has 128 or more teams whose pools feed one overall ranking. With a
  knockout and two teams to each coach, 128 take about 10 seconds, and 256 about two minutes.
- One coach with all but two or a few of 64 or more teams can take 10 seconds in a playoff for every
  place, and minutes on a ladder. With 32 teams it takes about a second or less.
- Three or more coaches who each have half or more of one division can take minutes with 32 teams.
