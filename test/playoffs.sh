#!/bin/sh
# Runs the built program on playoffs in which many games are open to the same teams. There the lists
# of who can reach each game don't narrow a search, so one that tries every route takes minutes.
set -eu
. "$(dirname "$0")/helpers.sh"

# Prints a schedule for 64 teams, given its seeding, its playoff, the rest and how many coaches.
schedule() {
  awk -v seeding="$1" -v playoff="$2" -v rest="$3" -v coaches="$4" '
    function ordinal(n) {
      if (int(n / 10) == 1 || n % 10 == 0 || n % 10 > 3) return n "th"
      return n substr("stndrd", 2 * (n % 10) - 1, 2)
    }

    # Each round takes an hour, and its games have a field each. Returns the name of the game.
    function game(round, sides,    field) {
      field = ++games_in[round]
      printf "game G%d-%d: %02d:00, F%d, %s\n", round, field, 8 + round, field, sides
      return "G" round "-" field
    }

    # The best of these seeds meets the worst, and so on. Winners and losers then do the same.
    function play_for_places(round, from, count,    i, last, names) {
      if (count == 1) return
      last = from + count - 1
      for (i = 0; i < count / 2; i++) names[i] = game(round, seed[from + i] " vs " seed[last - i])
      for (i = 0; i < count / 2; i++) {
        seed[from + i] = "winner of " names[i]
        seed[from + count / 2 + i] = "loser of " names[i]
      }

      play_for_places(round + 1, from, count / 2)
      play_for_places(round + 1, from + count / 2, count / 2)
    }

    # Neighbors meet, and then each winner moves up a field and each loser moves down one.
    function play_ladder(rounds,    round, i, name) {
      for (round = 1; round <= rounds; round++) {
        for (i = 0; i < 32; i++) name[i] = game(round, seed[2 * i] " vs " seed[2 * i + 1])
        for (i = 0; i < 32; i++) {
          seed[i == 0 ? 0 : 2 * i - 1] = "winner of " name[i]
          seed[i == 31 ? 63 : 2 * i + 2] = "loser of " name[i]
        }
      }
    }

    # Ranks these seeds against each other.
    function rank(name, from, count,    i, members) {
      for (i = 0; i < count; i++) {
        members = members (i ? ", " : "") seed[from + i]
        seed[from + i] = ordinal(i + 1) " in " name
      }

      print "pool " name ": " members
    }

    BEGIN {
      print "walk: 5\nlength: 40\nextra: 10\nrest: " rest
      for (t = 0; t < 64; t++) print "teams: " (seed[t] = "T" t)
      for (t = 0; t < 64; t += 2) print "fields: F" (t / 2 + 1)
      for (c = 0; c < coaches; c++) print "coach C" c ": T" (3 * c) ", T" (63 - c)

      size = seeding == "table" ? 64 : 4
      for (t = 0; t < 64; t += 2) game(0, "T" t " vs T" (t + 1) ", pool P" int(t / size))
      for (t = 0; t < 64; t += size) rank("P" (t / size), t, size)

      # After pools of four, the winners are the first 16 seeds, the runners-up the next, and so on.
      # The lower tiers, or all of them, are then ranked as wild cards, or else all 64 are together.
      if (size == 4) for (t = 0; t < 64; t++) seed[t] = ordinal(int(t / 16) + 1) " in P" (t % 16)
      if (seeding == "lower") for (t = 32; t < 64; t += 16) rank("W" t, t, 16)
      if (seeding == "tiers") for (t = 0; t < 64; t += 16) rank("W" t, t, 16)
      if (seeding == "overall") rank("W", 0, 64)

      if (playoff == "places") play_for_places(1, 0, 64)
      if (playoff == "ladder") play_ladder(6)
    }'
}

# Has a director coach every team but the first few.
schedule_with_director() {
  schedule "$1" "$2" 10 0
  echo "coach Director: $(awk -v t="$3" 'BEGIN { while (t < 63) printf "T%d, ", t++ }')T63"
}

# Some pools have their winners, who are then a round ahead of the other teams of their coaches.
# Every team is ranked again with all the others, so it can still reach every game.
schedule overall places 11 16 > partway
for pool in 0 1 2 3 4 5 6 7; do echo "standings P$pool: T$((4 * pool)), ?, ?, ?" >> partway; done
expect_summary 1 partway 'Clashes left in 224 games: 336 certain, 4,000 possible.
Results entered: 8. Past clashes: 0.'

for seeding in table overall tiers lower; do
  for playoff in places ladder; do
    cup=$seeding-$playoff
    schedule $seeding $playoff 10 0 > $cup
    expect_summary 0 $cup 'No clashes in 224 games, whatever the results.'

    # With one other team, the director is due at all 32 games of each round (7 * 496).
    schedule_with_director $seeding $playoff 1 > $cup-director
    expect_summary 1 $cup-director 'Clashes in 224 games: 3,472 certain, 0 possible.'

    # Now every team is a minute short of rest, and 16 coaches have two teams each. That's certain
    # to hurt 5 * 64 times between rounds of the playoff, and each coach in the opening round. It
    # may hurt between any opening game and any of the next round (32 * 32), and between any two
    # games of a round (6 * 496). But a ladder keeps the pools' own seeds out of some games.
    possible=4,000
    if [ "$seeding $playoff" = 'lower ladder' ]; then possible=3,378; fi
    schedule $seeding $playoff 11 16 > $cup-tight
    expect_summary 1 $cup-tight "Clashes in 224 games: 336 certain, $possible possible."
  done
done

# Two other teams meet in the opening round, which leaves 465 clashes there, and T0 finishes last.
# Later, a clash can only be avoided if T0 can reach one of its games. From a table that's 1, 2, 4,
# 8, 16 and then 32 games of each round, and from an overall ranking it's all of them.
schedule_with_director table places 2 > table-last
awk 'BEGIN { printf "standings P0: "; for (i = 1; i < 64; i++) printf "?, "; print "T0" }' \
  >> table-last
expect_summary 1 table-last 'Clashes left in 224 games: 2,139 certain, 1,302 possible.
Results entered: 1. Past clashes: 0.'

schedule_with_director overall places 2 > overall-last
echo 'standings P0: ?, ?, ?, T0' >> overall-last
expect_summary 1 overall-last 'Clashes left in 224 games: 465 certain, 2,976 possible.
Results entered: 1. Past clashes: 0.'
