#!/bin/sh
# Runs the built program on 32 teams that play off for every place, nearly all with one coach. No
# side is sure to have a team of theirs, so a search that tries every route takes minutes.
set -eu
. "$(dirname "$0")/helpers.sh"

# Prints the schedule, given how many teams the coach doesn't have, and which games are played at
# the same time: those of each round, or just those for the first eight places.
schedule() {
  awk -v guests="$1" -v together="$2" '
    function ordinal(n) {
      if (int(n / 10) == 1 || n % 10 == 0 || n % 10 > 3) return n "th"
      return n substr("stndrd", 2 * (n % 10) - 1, 2)
    }

    function series(prefix, from, count,    text) {
      for (text = prefix from; ++from < count;) text = text ", " prefix from
      return text
    }

    # Each round has 16 games, numbered from 0. Returns the name of the game.
    function game(round, number, sides,    name, minute, field) {
      name = round ? "R" round "-" (number + 1) : "P" number
      if (together == "rounds") { minute = 60 * round; field = number }
      else if (round < 5) minute = 6 * (16 * round + number)
      else if (number >= 4) minute = 6 * (76 + number)
      else { minute = 6 * 92; field = number }
      printf "game %s: %02d:%02d, F%d, %s\n", name, 8 + int(minute / 60), minute % 60, field, sides
      return name
    }

    BEGIN {
      print "fields: " series("F", 0, together == "rounds" ? 16 : 4)
      if (together == "rounds") print "walk: 5\nlength: 40\nextra: 10\nrest: 10"
      else print "walk: 1\nlength: 5\nextra: 0\nrest: 0"
      print "teams: " series("T", 0, 32) "\npool P: " series("T", 0, 32)
      print "coach Director: " series("T", guests, 32)
      for (t = 0; t < 32; t += 2) game(0, t / 2, "T" t " vs T" (t + 1) ", pool P")
      for (t = 0; t < 32; t++) seed[t] = ordinal(t + 1) " in P"

      # In each group the best seed meets the worst, and so on. Winners and losers then do the same.
      for (count = 32; count > 1; count /= 2) {
        round++
        for (from = 0; from < 32; from += count) {
          for (i = 0; i < count / 2; i++) {
            name[i] = game(round, from / 2 + i, seed[from + i] " vs " seed[from + count - 1 - i])
          }

          for (i = 0; i < count / 2; i++) {
            seed[from + i] = "winner of " name[i]
            seed[from + count / 2 + i] = "loser of " name[i]
          }
        }
      }
    }'
}

# Each takes under a second.
cpu_seconds=10

schedule 1 rounds > one-guest
expect_summary 1 one-guest 'Clashes in 96 games: 720 certain, 0 possible.'

schedule 2 rounds > guest-is-last
awk 'BEGIN { printf "standings P: "; for (i = 1; i < 32; i++) printf "?, "; print "T0" }' \
  >> guest-is-last
expect_summary 1 guest-is-last 'Clashes left in 96 games: 395 certain, 310 possible.
Results entered: 1. Past clashes: 0.'

schedule 1 finals > four-finals
expect_summary 1 four-finals 'Clashes in 96 games: 6 certain, 0 possible.'
diff - out <<END
CERTAIN CLASHES (in every outcome)

Coach: R5-1 and R5-2, 6 minutes short
  R5-1  17:12-17:17  F0  winner of R4-1 vs winner of R4-2
  R5-2  17:12-17:17  F1  loser of R4-1 vs loser of R4-2
  R5-2 starts 5 minutes before R5-1's latest finish, and the walk takes 1 minute.
  For example:
  - Director with T1 and T2, if T2 lose R4-1 and T1 win R4-1

Coach: R5-1 and R5-3, 6 minutes short
  R5-1  17:12-17:17  F0  winner of R4-1 vs winner of R4-2
  R5-3  17:12-17:17  F2  winner of R4-3 vs winner of R4-4
  R5-3 starts 5 minutes before R5-1's latest finish, and the walk takes 1 minute.
  For example:
  - Director with T1 and T2, if T1 win R4-1 and T2 win R4-3

Coach: R5-1 and R5-4, 6 minutes short
  R5-1  17:12-17:17  F0  winner of R4-1 vs winner of R4-2
  R5-4  17:12-17:17  F3  loser of R4-3 vs loser of R4-4
  R5-4 starts 5 minutes before R5-1's latest finish, and the walk takes 1 minute.
  For example:
  - Director with T1 and T2, if T1 win R4-1 and T2 lose R4-3

Coach: R5-2 and R5-3, 6 minutes short
  R5-2  17:12-17:17  F1  loser of R4-1 vs loser of R4-2
  R5-3  17:12-17:17  F2  winner of R4-3 vs winner of R4-4
  R5-3 starts 5 minutes before R5-2's latest finish, and the walk takes 1 minute.
  For example:
  - Director with T1 and T2, if T1 lose R4-1 and T2 win R4-3

Coach: R5-2 and R5-4, 6 minutes short
  R5-2  17:12-17:17  F1  loser of R4-1 vs loser of R4-2
  R5-4  17:12-17:17  F3  loser of R4-3 vs loser of R4-4
  R5-4 starts 5 minutes before R5-2's latest finish, and the walk takes 1 minute.
  For example:
  - Director with T1 and T2, if T1 lose R4-1 and T2 lose R4-3

Coach: R5-3 and R5-4, 6 minutes short
  R5-3  17:12-17:17  F2  winner of R4-3 vs winner of R4-4
  R5-4  17:12-17:17  F3  loser of R4-3 vs loser of R4-4
  R5-4 starts 5 minutes before R5-3's latest finish, and the walk takes 1 minute.
  For example:
  - Director with T1 and T2, if T2 lose R4-3 and T1 win R4-3

Clashes in 96 games: 6 certain, 0 possible.
END
