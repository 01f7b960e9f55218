#!/bin/sh
# Runs the built program on playoffs in which every game is open to every team.
set -eu

# Prints a schedule for 64 teams, who are ranked in one table and then play off for every place.
schedule() {
  awk '
    function ordinal(n) {
      if (int(n / 10) == 1 || n % 10 == 0 || n % 10 > 3) return n "th"
      return n substr("stndrd", 2 * (n % 10) - 1, 2)
    }

    # Each round takes an hour, and its games have a field each. Returns the name of the game.
    function game(round, sides,    field) {
      field = ++games_in[round]
      printf "game G%d-%d: %02d:00, F%d, %s\n", round, field, 8 + round, field, sides
      return "G" round "-" field
    }

    # The best of these seeds meets the worst, and so on. Winners and losers then do the same.
    function play_for_places(round, from, count,    i, last, names) {
      if (count == 1) return
      last = from + count - 1
      for (i = 0; i < count / 2; i++) names[i] = game(round, seed[from + i] " vs " seed[last - i])
      for (i = 0; i < count / 2; i++) {
        seed[from + i] = "winner of " names[i]
        seed[from + count / 2 + i] = "loser of " names[i]
      }

      play_for_places(round + 1, from, count / 2)
      play_for_places(round + 1, from + count / 2, count / 2)
    }

    # Ranks these seeds against each other.
    function rank(name, from, count,    i, members) {
      for (i = 0; i < count; i++) {
        members = members (i ? ", " : "") seed[from + i]
        seed[from + i] = ordinal(i + 1) " in " name
      }

      print "pool " name ": " members
    }

    BEGIN {
      print "walk: 5\nlength: 40\nextra: 10\nrest: 10"
      for (t = 0; t < 64; t++) print "teams: " (seed[t] = "T" t)
      for (t = 0; t < 64; t += 2) print "fields: F" (t / 2 + 1)
      for (t = 0; t < 64; t += 2) game(0, "T" t " vs T" (t + 1) ", pool P0")
      rank("P0", 0, 64)
      play_for_places(1, 0, 64)
    }'
}

# It takes about a second at most, so this limit on CPU time leaves room for a slow machine.
schedule > cup
summary=$(ulimit -t 15; "$PROGRAM" cup | tail -n 1)
if [ "$summary" != 'No clashes in 224 games, whatever the results.' ]; then
  echo "a table of 64 ran out of time or gave the wrong summary: '$summary'"
  exit 1
fi
