// The marks that say whether a game counts toward a pool.
import server/scenarios
import ./helpers { expect_refusal, expect_report, report_of, two_fields }

// The final is on line 10, and the next game goes on line 11.
const pool_of_three = two_fields(length: 50, extra: 0, rest: 30) + """
  teams: Lions, Tigers, Bears
  pool A: Lions, Tigers, Bears
  game A1: 09:00, North, Lions vs Tigers, pool A
  game A2: 10:30, North, Tigers vs Bears, pool A
  game Final: 12:00, North, 1st in A vs 2nd in A

  """

test "a final only waits for a later game if it counts toward the pool" with scenarios {
  input = pool_of_three + "game A3: 14:00, North, Bears vs Lions"
  expect report_of(input + ", pool A").contains("Order: A3 and Final")
  expect_report(
    input + ", not pool A",
    "No clashes in 4 games, whatever the results.\n",
    exit_code: 0,
  )
  expect_refusal(input + ", pool A, not pool A", "line 11: this game names pool A twice")
}

test "a pool game whose mark was forgotten is refused" with scenarios {
  expect_refusal(
    pool_of_three + "game A3: 14:00, North, Bears vs Lions",
    `line 11: pool A has Bears, so end this game with ", pool A" if it counts toward that pool, `
      + `or ", not pool A" if it doesn't`,
  )
}

test "a crossover that names one of its pools is refused" with scenarios {
  input = two_fields(length: 50, extra: 0, rest: 30) + """
    teams: Lions, Tigers, Bears, Wolves
    pool A: Lions, Tigers
    pool B: Bears, Wolves
    game A1: 09:00, North, Lions vs Tigers, pool A
    game B1: 09:00, South, Bears vs Wolves, pool B
    game B Final: 10:30, South, 1st in B vs 2nd in B
    game X1: 12:00, North, Lions vs Bears, pool A
    """

  expect_refusal(
    input,
    `line 12: pool B has Bears, so end this game with ", pool B" if it counts toward that pool, `
      + `or ", not pool B" if it doesn't`,
  )
}

test "an unmarked game is refused if its pool's sides come from results" with scenarios {
  input = two_fields(length: 50, extra: 0, rest: 30) + """
    teams: Lions, Tigers, Bears, Wolves, Hawks
    game S1: 09:00, North, Lions vs Tigers
    game S2: 09:00, South, Bears vs Wolves
    pool Gold: winner of S1, winner of S2
    game F: 11:00, North, 1st in Gold vs Hawks
    game G1: 14:00, North, winner of S1 vs winner of S2
    """

  expect_refusal(
    input,
    `line 11: pool Gold has winner of S1, so end this game with ", pool Gold" if it counts `
      + `toward that pool, or ", not pool Gold" if it doesn't`,
  )
}

test "a friendly between two pools has a winner" with scenarios {
  input = two_fields(length: 50, extra: 0, rest: 30) + """
    teams: Lions, Tigers, Bears, Wolves, Hawks
    pool A: Lions, Tigers
    pool B: Bears, Wolves
    game A1: 07:00, North, Lions vs Tigers, pool A
    game B1: 6:30am, South, Bears vs Wolves, pool B
    game Friendly: 12:00, North, Lions vs Bears, Not Pool B, not pool A
    game Show: 13:00, North, winner of Friendly vs Hawks
    """

  printed = """
    CERTAIN CLASHES (in every outcome)

    Rest: Friendly and Show, 20 minutes short
      Friendly  12:00-12:50  North  Lions vs Bears
      Show      13:00-13:50  North  winner of Friendly vs Hawks
      Show starts 10 minutes after Friendly's latest finish, and rest takes 30 minutes.
      For example:
      - Lions, if Lions win Friendly
      - Bears, if Bears win Friendly

    Clashes in 4 games: 1 certain, 0 possible.

    """

  expect_report(input, printed)
}
