#!/bin/sh
# Runs the built program on 32 teams that play off for every place, nearly all with one coach. No
# side is sure to have a team of theirs, so a search that tries every route takes minutes.
set -eu
. "$(dirname "$0")/helpers.sh"

# Each takes under a second.
cpu_seconds=10

playoff teams=32 guests=1 > one-guest
expect_summary 1 one-guest 'Clashes in 96 games: 720 certain, 0 possible.'

playoff teams=32 guests=2 standings=last > guest-is-last
expect_summary 1 guest-is-last 'Clashes left in 96 games: 395 certain, 310 possible.
Results entered: 1. Past clashes: 0.'

playoff teams=32 guests=1 together=finals rest=0 > four-finals
expect_summary 1 four-finals 'Clashes in 96 games: 6 certain, 0 possible.'
diff - out <<END
CERTAIN CLASHES (in every outcome)

Coach: R5-1 and R5-2, 6 minutes short
  R5-1  17:12-17:17  F0  winner of R4-1 vs winner of R4-2
  R5-2  17:12-17:17  F1  loser of R4-1 vs loser of R4-2
  R5-2 starts 5 minutes before R5-1's latest finish, and the walk takes 1 minute.
  For example:
  - Director with T1 and T2, if T2 lose R4-1 and T1 win R4-1

Coach: R5-1 and R5-3, 6 minutes short
  R5-1  17:12-17:17  F0  winner of R4-1 vs winner of R4-2
  R5-3  17:12-17:17  F2  winner of R4-3 vs winner of R4-4
  R5-3 starts 5 minutes before R5-1's latest finish, and the walk takes 1 minute.
  For example:
  - Director with T1 and T2, if T1 win R4-1 and T2 win R4-3

Coach: R5-1 and R5-4, 6 minutes short
  R5-1  17:12-17:17  F0  winner of R4-1 vs winner of R4-2
  R5-4  17:12-17:17  F3  loser of R4-3 vs loser of R4-4
  R5-4 starts 5 minutes before R5-1's latest finish, and the walk takes 1 minute.
  For example:
  - Director with T1 and T2, if T1 win R4-1 and T2 lose R4-3

Coach: R5-2 and R5-3, 6 minutes short
  R5-2  17:12-17:17  F1  loser of R4-1 vs loser of R4-2
  R5-3  17:12-17:17  F2  winner of R4-3 vs winner of R4-4
  R5-3 starts 5 minutes before R5-2's latest finish, and the walk takes 1 minute.
  For example:
  - Director with T1 and T2, if T1 lose R4-1 and T2 win R4-3

Coach: R5-2 and R5-4, 6 minutes short
  R5-2  17:12-17:17  F1  loser of R4-1 vs loser of R4-2
  R5-4  17:12-17:17  F3  loser of R4-3 vs loser of R4-4
  R5-4 starts 5 minutes before R5-2's latest finish, and the walk takes 1 minute.
  For example:
  - Director with T1 and T2, if T1 lose R4-1 and T2 lose R4-3

Coach: R5-3 and R5-4, 6 minutes short
  R5-3  17:12-17:17  F2  winner of R4-3 vs winner of R4-4
  R5-4  17:12-17:17  F3  loser of R4-3 vs loser of R4-4
  R5-4 starts 5 minutes before R5-3's latest finish, and the walk takes 1 minute.
  For example:
  - Director with T1 and T2, if T2 lose R4-3 and T1 win R4-3

Clashes in 96 games: 6 certain, 0 possible.
END
