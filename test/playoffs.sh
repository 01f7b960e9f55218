#!/bin/sh
# Runs the built program on playoffs of 64 teams, in which many games are open to the same teams.
# The lists of who can reach each game don't narrow a search, so trying every route takes minutes.
set -eu
. "$(dirname "$0")/helpers.sh"

# Some pools have their winners, who are then a round ahead of the other teams of their coaches.
# Every team is ranked again with all the others, so it can still reach every game.
playoff seeding=overall rest=11 coaches=16 standings=winners > partway
expect_summary 1 partway 'Clashes left in 224 games: 336 certain, 4,000 possible.
Results entered: 8. Past clashes: 0.'

for seeding in table overall tiers lower; do
  for form in places ladder; do
    cup=$seeding-$form
    playoff seeding=$seeding playoff=$form > $cup
    expect_summary 0 $cup 'No clashes in 224 games, whatever the results.'

    # With one other team, the director is due at all 32 games of each round (7 * 496).
    playoff seeding=$seeding playoff=$form guests=1 > $cup-director
    expect_summary 1 $cup-director 'Clashes in 224 games: 3,472 certain, 0 possible.'

    # Now every team is a minute short of rest, and 16 coaches have two teams each. That's certain
    # to hurt 5 * 64 times between rounds of the playoff, and each coach in the opening round. It
    # may hurt between any opening game and any of the next round (32 * 32), and between any two
    # games of a round (6 * 496). But a ladder keeps the pools' own seeds out of some games.
    possible=4,000
    if [ $cup = lower-ladder ]; then possible=3,378; fi
    playoff seeding=$seeding playoff=$form rest=11 coaches=16 > $cup-tight
    expect_summary 1 $cup-tight "Clashes in 224 games: 336 certain, $possible possible."
  done
done

# Two other teams meet in the opening round, which leaves 465 clashes there, and T0 finishes last.
# Later, a clash can only be avoided if T0 can reach one of its games. From a table that's 1, 2, 4,
# 8, 16 and then 32 games of each round, and from an overall ranking it's all of them.
playoff seeding=table guests=2 standings=last > table-last
expect_summary 1 table-last 'Clashes left in 224 games: 2,139 certain, 1,302 possible.
Results entered: 1. Past clashes: 0.'

playoff seeding=overall guests=2 standings=last > overall-last
expect_summary 1 overall-last 'Clashes left in 224 games: 465 certain, 2,976 possible.
Results entered: 1. Past clashes: 0.'
