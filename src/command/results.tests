// What entering a winner or standings does to the report.
import server/scenarios
import ./helpers { expect_refusal, expect_report, report_of, two_fields, with_first_game }

// The next line is line 13.
const semifinals = two_fields(length: 50, extra: 10, rest: 30) + """
  teams: Lions, Tigers, Bears, Wolves, Hawks, Owls
  coach Ann Lee: Lions, Hawks
  coach Bob Ruiz: Wolves, Owls
  game SF1: 09:00, North, Lions vs Tigers
  game SF2: 09:00, South, Bears vs Wolves
  game Final: 11:00, North, winner of SF1 vs winner of SF2
  game Friendly: 11:30, South, Hawks vs Owls

  """

test "a result can make a possible clash certain" with scenarios {
  input = semifinals + "winner SF1: Lions"
  printed = """
    CERTAIN CLASHES (in every outcome)

    Coach: Final and Friendly, 40 minutes short
      Final     11:00-12:00  North  Lions (winner of SF1) vs winner of SF2
      Friendly  11:30-12:30  South  Hawks vs Owls
      Friendly starts 30 minutes before Final's latest finish, and the walk takes 10 minutes.
      For example:
      - Ann Lee with Lions and Hawks, whatever the results
      - Bob Ruiz with Wolves and Owls, if Wolves win SF2

    Clashes left in 4 games: 1 certain, 0 possible.
    Results entered: 1. Past clashes: 0.

    """

  expect_report(input, printed)
}

test "results can rule every clash out, wherever they're written" with scenarios {
  expect_report(
    "winner SF2: Bears\n{semifinals}winner SF1: Tigers",
    "No clashes left in 4 games, whatever the results.\n"
      + "Results entered: 2. Past clashes: 0.\n",
    exit_code: 0,
  )
}

test "a winner has to be one of two known sides" with scenarios {
  expect_refusal(
    semifinals + "winner SF1: Lions\nwinner Final: Lions",
    "line 14: game Final can't have a result until winner of SF2 is known",
  )
  expect_refusal(
    semifinals + "winner SF1: Lions\nwinner SF2: Bears\nwinner Final: Tigers",
    "line 15: Tigers aren't in game Final",
  )
}

test "the teams that the standings leave out share the open places" with scenarios {
  input = two_fields(length: 50, extra: 0, rest: 30) + """
    teams: Lions, Tigers, Bears, Wolves
    pool A: Lions, Tigers, Bears, Wolves
    game A1: 08:00, North, Lions vs Tigers, pool A
    game A2: 08:00, South, Bears vs Wolves, pool A
    game A3: 09:30, North, Lions vs Bears, pool A
    game A4: 11:00, North, Tigers vs Wolves, pool A
    game Final: 12:00, North, 1st in A vs 2nd in A
    game Bronze: 12:10, South, 3rd in A vs 4th in A
    standings A: Lions, ?, ?, Wolves
    """

  printed = """
    CERTAIN CLASHES (in every outcome)

    Rest: A4 and Bronze, 10 minutes short
      A4      11:00-11:50  North  Tigers vs Wolves
      Bronze  12:10-13:00  South  3rd in A vs Wolves (4th in A)
      Bronze starts 20 minutes after A4's latest finish, and rest takes 30 minutes.
      For example:
      - Wolves, whatever the results
      - Tigers, if Tigers finish 3rd in A

    POSSIBLE CLASHES (in some outcomes)

    Rest: A4 and Final, 20 minutes short
      A4     11:00-11:50  North  Tigers vs Wolves
      Final  12:00-12:50  North  Lions (1st in A) vs 2nd in A
      Final starts 10 minutes after A4's latest finish, and rest takes 30 minutes.
      For example:
      - Tigers, if Tigers finish 2nd in A

    Clashes left in 6 games: 1 certain, 1 possible.
    Results entered: 1. Past clashes: 0.

    """

  expect_report(input, printed)
}

test "the place in a pool of one team is open until any result is entered" with scenarios {
  input = two_fields(length: 50, extra: 0, rest: 30) + """
    teams: Lions, Tigers, Bears, Wolves
    pool A: Lions
    pool B: Tigers
    game X: 09:00, North, Lions vs Tigers, pool A, pool B
    game Cup: 10:00, North, 1st in A vs Bears
    game Plate: 10:10, South, 1st in B vs Wolves

    """

  before = """
    CERTAIN CLASHES (in every outcome)

    Rest: X and Cup, 20 minutes short
      X    09:00-09:50  North  Lions vs Tigers
      Cup  10:00-10:50  North  1st in A vs Bears
      Cup starts 10 minutes after X's latest finish, and rest takes 30 minutes.
      For example:
      - Lions, if Lions finish 1st in A

    Rest: X and Plate, 10 minutes short
      X      09:00-09:50  North  Lions vs Tigers
      Plate  10:10-11:00  South  1st in B vs Wolves
      Plate starts 20 minutes after X's latest finish, and rest takes 30 minutes.
      For example:
      - Tigers, if Tigers finish 1st in B

    Clashes in 3 games: 2 certain, 0 possible.

    """

  after = """
    CERTAIN CLASHES (in every outcome)

    Rest: X and Cup, 20 minutes short
      X    09:00-09:50  North  Lions vs Tigers
      Cup  10:00-10:50  North  Lions (1st in A) vs Bears
      Cup starts 10 minutes after X's latest finish, and rest takes 30 minutes.
      - Lions, whatever the results

    Rest: X and Plate, 10 minutes short
      X      09:00-09:50  North  Lions vs Tigers
      Plate  10:10-11:00  South  1st in B vs Wolves
      Plate starts 20 minutes after X's latest finish, and rest takes 30 minutes.
      - Tigers, whatever the results

    Clashes left in 3 games: 2 certain, 0 possible.
    Results entered: 1. Past clashes: 0.

    """

  expect_report(input, before)
  expect_report(input + "standings A: Lions\n", after)
}

test "only its own standings change the row of a pool of one team" with scenarios {
  input = with_first_game("A, B, C, D, E") + """
    pool P: C
    game G2: 09:00, South, C vs D, pool P
    game G3: 10:15, South, 1st in P vs E

    """

  for (more, row, example) in [
    ("", "1st in P vs E", "C, if C finish 1st in P"),
    ("now: 08:00", "1st in P vs E", "C, if C finish 1st in P"),
    ("winner G3: C", "1st in P vs E", "C, whatever the results"),
    ("standings P: C", "C (1st in P) vs E", "C, whatever the results"),
  ] {
    printed = report_of(input + more)
    expect printed.contains("South  {row}\n") and printed.contains("  - {example}\n")
  }
}
