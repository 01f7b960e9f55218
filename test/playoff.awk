# Prints the schedule of an opening round in pools, and then a playoff. The teams are T0, T1 and so
# on. Its settings are given as NAME=VALUE, and these are their defaults.
BEGIN {
  teams = 64           # A power of two. It has to be 64 unless the seeding is "table".
  seeding = "table"    # That's one pool. "lower", "tiers" and "overall" have pools of four.
  playoff = "places"   # That's a playoff for every place. A "ladder" has six rounds.
  together = "rounds"  # What kicks off at once. "finals" are the games for the first eight places.
  rest = 10            # There are 10 minutes between rounds, and 1 between games that take turns.
  coaches = 0          # The number of coaches who have two teams each.
  guests = 0           # If it's set, a director coaches all but this many of the first teams.
  standings = ""       # "last" puts T0 last in its pool. "winners" gives eight pools a winner.
}

function ordinal(n) {
  if (int(n / 10) == 1 || n % 10 == 0 || n % 10 > 3) return n "th"
  return n substr("stndrd", 2 * (n % 10) - 1, 2)
}

function series(prefix, from, count,    text) {
  for (text = prefix from; ++from < count;) text = text ", " prefix from
  return text
}

# Prints the next game of a round, counted from 0, and returns its name. Either each round takes an
# hour on fields side by side, or the games take turns on one field and end with the four finals.
function game(round, sides,    number, name, minute, field) {
  number = games_in[round]++
  name = "R" round "-" (number + 1)
  if (together == "rounds") {
    minute = 60 * round
    field = number
  } else if (2 ^ round == teams && number < 4) {
    minute = 6 * ((round + 1) * teams / 2 - 4)  # This is after every other game's turn.
    field = number
  } else {
    minute = 6 * turns++
  }

  printf "game %s: %02d:%02d, F%d, %s\n", name, 8 + int(minute / 60), minute % 60, field, sides
  return name
}

# In each group the best seed meets the worst, and so on. Winners and losers then do the same.
function play_for_places(    round, count, from, i, name) {
  for (count = teams; count > 1; count /= 2) {
    round++
    for (from = 0; from < teams; from += count) {
      for (i = 0; i < count / 2; i++) {
        name[i] = game(round, seed[from + i] " vs " seed[from + count - 1 - i])
      }

      for (i = 0; i < count / 2; i++) {
        seed[from + i] = "winner of " name[i]
        seed[from + count / 2 + i] = "loser of " name[i]
      }
    }
  }
}

# Neighbors meet, and then each winner moves up a field and each loser moves down one.
function play_ladder(    round, i, name) {
  for (round = 1; round <= 6; round++) {
    for (i = 0; i < teams / 2; i++) name[i] = game(round, seed[2 * i] " vs " seed[2 * i + 1])
    for (i = 0; i < teams / 2; i++) {
      seed[i == 0 ? 0 : 2 * i - 1] = "winner of " name[i]
      seed[i == teams / 2 - 1 ? teams - 1 : 2 * i + 2] = "loser of " name[i]
    }
  }
}

# Ranks these seeds against each other.
function rank(name, from, count,    i, members) {
  for (i = 0; i < count; i++) {
    members = members (i ? ", " : "") seed[from + i]
    seed[from + i] = ordinal(i + 1) " in " name
  }

  print "pool " name ": " members
}

function play_pools(size,    t) {
  for (t = 0; t < teams; t++) seed[t] = "T" t
  for (t = 0; t < teams; t += 2) game(0, "T" t " vs T" (t + 1) ", pool P" int(t / size))
  for (t = 0; t < teams; t += size) rank("P" (t / size), t, size)

  # After pools of four, the winners are the first 16 seeds, the runners-up the next, and so on.
  # The lower tiers, or all of them, are then ranked as wild cards, or else all 64 are together.
  if (size == 4) for (t = 0; t < 64; t++) seed[t] = ordinal(int(t / 16) + 1) " in P" (t % 16)
  if (seeding == "lower") for (t = 32; t < 64; t += 16) rank("W" t, t, 16)
  if (seeding == "tiers") for (t = 0; t < 64; t += 16) rank("W" t, t, 16)
  if (seeding == "overall") rank("W", 0, 64)
}

function enter_standings(size,    i, open) {
  for (i = 1; i < size; i++) open = open (i > 1 ? ", ?" : "?")
  if (standings == "last") print "standings P0: " open ", T0"
  if (standings == "winners") {
    for (i = 0; i < 8; i++) print "standings P" i ": T" (size * i) ", " open
  }
}

END {
  print "fields: " series("F", 0, together == "rounds" ? teams / 2 : 4)
  print (together == "rounds" ? "walk: 5\nlength: 40\nextra: 10" : "walk: 1\nlength: 5\nextra: 0")
  print "rest: " rest "\nteams: " series("T", 0, teams)
  for (c = 0; c < coaches; c++) print "coach C" c ": T" (3 * c) ", T" (teams - 1 - c)
  if (guests) print "coach Director: " series("T", guests, teams)

  pool_size = seeding == "table" ? teams : 4
  play_pools(pool_size)
  if (playoff == "places") play_for_places()
  if (playoff == "ladder") play_ladder()
  enter_standings(pool_size)
}
