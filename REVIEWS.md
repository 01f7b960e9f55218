# Reviews

## 2027-01-08, at 6f0bee9
Tried, with no wrong answer:
- 10,000 random schedules against a separate model that plays out every outcome. They had pools fed
  by results, reused winners, two days, results, finishes and `now`. The clashes, their certainty,
  the minutes, `--reach` and every printed example were right.
- The same schedules on the build from before "Shorter examples". Only the examples' results changed.
- The given cases, odd names, encodings and line ends, the limits on dates and minutes, a schedule
  given twice, a link, a full disk, and the report piped back in.
- About 400 playoffs of 16 to 128 teams, with several kinds of seeding and coaching.

### Bugs
**1. A 96-game schedule gets no answer in nine minutes if one coach has all its teams but one.**
That could be a club's director, with one guest team. This prints it: 32 teams in one table, who
then play off for every place.

```python
n, coached = 32, 31
print("walk: 5\nlength: 40\nextra: 10\nrest: 10")
teams = [f"T{i}" for i in range(n)]
print("teams:", ", ".join(teams), "\npool P:", ", ".join(teams))
print("coach Director:", ", ".join(teams[-coached:]))
for i in range(n // 2):
    print(f"fields: F{i}\ngame P{i}: 08:00, F{i}, T{2 * i} vs T{2 * i + 1}, pool P")
ending = {1: "st", 2: "nd", 3: "rd", 21: "st", 22: "nd", 23: "rd", 31: "st", 32: "nd"}
groups = [[f"{i}{ending.get(i, 'th')} in P" for i in range(1, n + 1)]]
for hour in range(9, 14):
    field, later = 0, []
    for sides in groups:
        names = [f"G{hour}-{field + i}" for i in range(len(sides) // 2)]
        for i, name in enumerate(names):
            print(f"game {name}: {hour:02}:00, F{field + i}, {sides[i]} vs {sides[-1 - i]}")
        field += len(names)
        later += [[f"{side} of {name}" for name in names] for side in ("winner", "loser")]
    groups = later
```

- Right: `Clashes in 96 games: 720 certain, 0 possible.`, in seconds. Every game has one of the
  director's teams, and each of the six rounds has 120 pairs of games. README.md gave 15 seconds for
  its slowest case, a coach with nearly every team.
- Seen: nothing was printed, and I stopped it after 540 seconds. With `coached` at 32, 30, 28 or 24
  it takes 0.2 seconds or less. With 15 of 16 teams, a like schedule takes 6 seconds. A plain
  knockout of 32, seeded from pools of four by one overall ranking, takes 42.

**2. Some styles of quote or dash make two people of one coach, and their clash is missed.** (Minor.)

    fields: N, S
    walk: 10
    teams: A, B, C, D
    length: 40
    extra: 10
    rest: 30
    game X: 09:00, N, A vs B
    game Y: 09:00, S, C vs D
    coach Robert "Bo" Lee: A
    coach Robert 'Bo' Lee: C

- Right: refused as a second line for one coach, as it is with `“Bo”`. NOTES.md says that names
  match whatever their "style of quote or dash".
- Seen: `No clashes in 2 games, whatever the results.`, and exit code 0. The same goes for `«Bo»`,
  for `O'Neil` and `O′Neil` (U+2032), and for `Ann-Lee` and `Ann−Lee` (U+2212).

### For the owner to decide
These look deliberate, but could hurt. I saw each one.
1. **A pool's game can be missed if it names its teams another way.** Take `pool P: winner of X,
   winner of Y`, where A and C have won. `game Z: 15:00, N, A vs C` needs no mark, and is refused if
   it has `, pool P`. So a game for `1st in P` at 12:00 gets "No clashes".
2. **A pool game that's left out isn't noticed,** as long as each team has one. A pool of three with
   only two games gets "No clashes".
3. **A slip in `now` hides every clash.** With 2028 for 2027, or pm for am, the report is "No clashes
   left" and the exit code is 0. The only sign is the count of past clashes.
4. **`12:15am` for a quarter past noon is accepted,** and the game's clashes are missed. So is `00:15`
   for a game after midnight, which is read as the morning before if no new `day` is set.
5. **A coach who's spelled two ways is two people,** with no warning, as with `Ann-Lee` and `Ann Lee`.
6. **A report can say "0 certain" when every outcome has a clash between the same two games,** if it's
   a rest clash in some outcomes and a coach clash in the others.
7. **A rest example may give two results for one team,** though the ticket asks for one (the open
   question in NOTES.md). In the random schedules it never gave more than two, and the example was
   always false without the earlier one.

## 2027-01-08, at 15186c3
The code is the same as above, so those findings stand. I looked where that review didn't.

Tried, with no wrong answer and no panic:
- 1,000 tournaments of 8 to 32 teams, each checked at five points from the first result to the last.
  They had double eliminations, plates, Swiss rounds and second pool stages, and ran over midnight,
  New Year and a leap day. A separate model sampled outcomes, and matched the whole list of clashes
  once all results were in. It also checked their order, the dates and times in the rows, and the
  minutes in the sentence under them.
- The same schedules with no results, on the build from before there were results (5fc9a69). Only
  the examples were shorter, as rule 10 in NOTES.md says.
- 60,000 damaged copies of the given cases, huge numbers, odd arguments and closed streams.
- The speed of about 2,300 tournaments of 16 to 256 teams, with byes, long rests and many coaches.
  A week of 6,360 games in 20 divisions takes under two seconds.

### Bugs
**3. Entering one result can turn a check of 0.1 seconds into nearly six minutes.** This looks like
another way into bug 1, but from a schedule that's fast before the tournament starts. Run bug 1's
script with `coached` at 30, and add the line that this prints, which puts a guest team last:

```python
print("standings P: " + "?, " * 31 + "T0")
```

- Right: `Clashes left in 96 games: 395 certain, 310 possible.`, in seconds. Without the line it
  takes 0.1, and the line only rules outcomes out.
- Seen: that answer, after 346 seconds with nothing printed, while one other check was running.

**4. A name with an invisible direction mark is refused.** (Minor.) Such marks come along with names
that are pasted from a phone's contacts, or from Hebrew or Arabic text.

```python
print("fields: N\nlength: 40\nextra: 10\nrest: 30")
print("teams: Lions\u200e, Bears\ngame X: 09:00, N, Lions vs Bears")
```

- Right: `No clashes in 1 game, whatever the results.`, as with U+200B. NOTES.md says that names match
  whatever their "invisible characters", and neither it nor README.md gives an exception.
- Seen: `line 5: this line has a hidden control character`, and exit code 2. The same goes for U+200F
  and U+202C, and for a mark in a comment. It doesn't say which character, or where on the line.

### For the owner to decide
I saw each of these too.

8. **A team with no game isn't noticed,** unless it's in a pool. If Ann coaches `Lions 2` and `C`, and
   the one game of Lions 2 says `Lions 1` by mistake, her clash gets "No clashes". That's much like
   the third of the "Three slips". A file that's lost its last games passes in the same way.
9. **`07:30` for an evening game is read as the morning.** With `7:00pm` and `07:30` on one field,
   the report is "No clashes". Only 01:00 to 06:59 needs am or pm.
10. **A wrong year in one `day` line hides clashes.** Games at 09:00 on one field on 2027-05-01 and
    2026-05-01 get "No clashes", and that report shows no dates.
11. **A pool that's fed by results needs no games at all.** That's meant for wild cards, but a second
    pool stage whose games were all left out gets "No clashes" too.
12. **A game may be named `East vs West`, but its winner can only be a second side.**
    `winner of East vs West vs C` is refused with `there's no game named "East"`.
13. **A very large division is slow with ordinary coaches too,** if its pools feed one overall ranking.
    With pools of four, a knockout of every team and two teams to each coach, 64 teams take 0.8
    seconds, 128 take 10 and 256 take 105. README.md only warns of a coach with nearly every team.
