#!/bin/sh
# Runs the built program on tournaments with far too many outcomes to play out.
set -eu
. "$(dirname "$0")/helpers.sh"

# 500 divisions of four teams each play a pool on their own field, and then all the finals kick off
# together. Each pair of divisions shares a coach, whose pool games are an hour apart.
awk 'BEGIN {
  print "walk: 10\nlength: 40\nextra: 10\nrest: 60"
  split("a b c d a c b d a d b c", side, " ")
  for (d = 0; d < 500; d++) {
    teams = "a" d ", b" d ", c" d ", d" d
    print "fields: F" d "\nteams: " teams "\npool P" d ": " teams
    if (d % 2) print "coach C" d ": a" d ", a" (d - 1)
    for (g = 0; g < 6; g++) {
      hour = 6 + 2 * g + d % 2
      printf "game G%d-%d: %02d:00%s, F%d, ", d, g, hour, (hour < 7 ? "am" : ""), d
      print side[2 * g + 1] d " vs " side[2 * g + 2] d ", pool P" d
    }
    print "game Final" d ": 20:00, F" d ", 1st in P" d " vs 2nd in P" d
  }
}' > divisions
expect_summary 1 divisions 'Clashes in 3,500 games: 0 certain, 250 possible.'

# A coach's first team reaches its final in every other pair of divisions, and is last in the rest.
# The second team wins its pool in half of each, and may finish anywhere but last in the others.
awk '{ print } END {
  for (d = 0; d < 500; d += 2) {
    print "standings P" d ": " (d % 4 ? "?, ?, ?, a" d : "?, a" d ", ?, ?")
    print "standings P" (d + 1) ": " (d % 8 < 4 ? "a" (d + 1) ", ?, ?, ?" : "?, ?, ?, b" (d + 1))
  }
}' divisions > divisions-played
expect_summary 1 divisions-played 'Clashes left in 3,500 games: 63 certain, 62 possible.
Results entered: 500. Past clashes: 0.'

# A knockout of 1,024 teams, in which every winner but the last gets a minute too little rest.
awk 'BEGIN {
  print "walk: 5\nlength: 40\nextra: 10\nrest: 11"
  for (t = 1024; t < 2048; t++) print "teams: T" t
  hour = 20
  for (first = 1; first < 1024; first *= 2) {
    from = first == 512 ? "T" : "winner of G"
    for (g = first; g < 2 * first; g++) {
      print "fields: F" g
      print "game G" g ": " hour ":00, F" g ", " from (2 * g) " vs " from (2 * g + 1)
    }
    hour--
  }
}' > knockout
expect_summary 1 knockout 'Clashes in 1,023 games: 1,022 certain, 0 possible.'

# The first three rounds have results, and the third ended a minute early, which leaves enough rest.
awk '{ print } END {
  print "now: 14:00"
  for (g = 128; g < 1024; g++) {
    for (t = g; t < 1024; t *= 2) {}
    print "winner G" g ": T" t
    if (g < 256) print "ended G" g ": 13:49"
  }
}' knockout > knockout-played
expect_summary 1 knockout-played 'Clashes left in 1,023 games: 126 certain, 0 possible.
Results entered: 896. Past clashes: 768.'
