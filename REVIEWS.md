# Reviews

## 2027-01-08, at 6f0bee9
Tried, with no wrong answer:
- 10,000 random schedules against a separate model that plays out every outcome. They had pools fed
  by results, reused winners, two days, results, finishes and `now`. The clashes, their certainty,
  the minutes, `--reach` and every printed example were right.
- The same schedules on the build from before "Shorter examples". Only the examples' results changed.
- The given cases, odd names, encodings and line ends, the limits on dates and minutes, a schedule
  given twice, a link, a full disk, and the report piped back in.
- About 400 playoffs of 16 to 128 teams, with several kinds of seeding and coaching.

### Bugs
**1. A 96-game schedule gets no answer in nine minutes if one coach has all its teams but one.**
That could be a club's director, with one guest team. This prints it: 32 teams in one table, who
then play off for every place.

```python
n, coached = 32, 31
print("walk: 5\nlength: 40\nextra: 10\nrest: 10")
teams = [f"T{i}" for i in range(n)]
print("teams:", ", ".join(teams), "\npool P:", ", ".join(teams))
print("coach Director:", ", ".join(teams[-coached:]))
for i in range(n // 2):
    print(f"fields: F{i}\ngame P{i}: 08:00, F{i}, T{2 * i} vs T{2 * i + 1}, pool P")
ending = {1: "st", 2: "nd", 3: "rd", 21: "st", 22: "nd", 23: "rd", 31: "st", 32: "nd"}
groups = [[f"{i}{ending.get(i, 'th')} in P" for i in range(1, n + 1)]]
for hour in range(9, 14):
    field, later = 0, []
    for sides in groups:
        names = [f"G{hour}-{field + i}" for i in range(len(sides) // 2)]
        for i, name in enumerate(names):
            print(f"game {name}: {hour:02}:00, F{field + i}, {sides[i]} vs {sides[-1 - i]}")
        field += len(names)
        later += [[f"{side} of {name}" for name in names] for side in ("winner", "loser")]
    groups = later
```

- Right: `Clashes in 96 games: 720 certain, 0 possible.`, in seconds. Every game has one of the
  director's teams, and each of the six rounds has 120 pairs of games. README.md gave 15 seconds for
  its slowest case, a coach with nearly every team.
- Seen: nothing was printed, and I stopped it after 540 seconds. With `coached` at 32, 30, 28 or 24
  it takes 0.2 seconds or less. With 15 of 16 teams, a like schedule takes 6 seconds. A plain
  knockout of 32, seeded from pools of four by one overall ranking, takes 42.

**2. Some styles of quote or dash make two people of one coach, and their clash is missed.** (Minor.)

    fields: N, S
    walk: 10
    teams: A, B, C, D
    length: 40
    extra: 10
    rest: 30
    game X: 09:00, N, A vs B
    game Y: 09:00, S, C vs D
    coach Robert "Bo" Lee: A
    coach Robert 'Bo' Lee: C

- Right: refused as a second line for one coach, as it is with `“Bo”`. NOTES.md says that names
  match whatever their "style of quote or dash".
- Seen: `No clashes in 2 games, whatever the results.`, and exit code 0. The same goes for `«Bo»`,
  for `O'Neil` and `O′Neil` (U+2032), and for `Ann-Lee` and `Ann−Lee` (U+2212).

### For the owner to decide
These look deliberate, but could hurt. I saw each one.
1. **A pool's game can be missed if it names its teams another way.** Take `pool P: winner of X,
   winner of Y`, where A and C have won. `game Z: 15:00, N, A vs C` needs no mark, and is refused if
   it has `, pool P`. So a game for `1st in P` at 12:00 gets "No clashes".
2. **A pool game that's left out isn't noticed,** as long as each team has one. A pool of three with
   only two games gets "No clashes".
3. **A slip in `now` hides every clash.** With 2028 for 2027, or pm for am, the report is "No clashes
   left" and the exit code is 0. The only sign is the count of past clashes.
4. **`12:15am` for a quarter past noon is accepted,** and the game's clashes are missed. So is `00:15`
   for a game after midnight, which is read as the morning before if no new `day` is set.
5. **A coach who's spelled two ways is two people,** with no warning, as with `Ann-Lee` and `Ann Lee`.
6. **A report can say "0 certain" when every outcome has a clash between the same two games,** if it's
   a rest clash in some outcomes and a coach clash in the others.
7. **A rest example may give two results for one team,** though the ticket asks for one (the open
   question in NOTES.md). In the random schedules it never gave more than two, and the example was
   always false without the earlier one.
