// Kickoffs, real finishes and the time now.
import server/scenarios
import ./helpers {
  expect_refusal, expect_report, one_field, report_of, two_fields, with_first_game,
}

const nothing_left = "every game is over by then, so there's nothing to check: the last finish is"

test "an afternoon kickoff without its pm is refused" with scenarios {
  input = two_fields(length: 50, extra: 0, rest: 30) + """
    teams: Lions, Tigers, Bears, Wolves
    game A: 13:30, North, Bears vs Wolves
    game B: 01:30, North, Lions vs Tigers
    """

  expect_refusal(input, `line 8: "01:30" could be night or day, so write 01:30am or 01:30pm`)
  expect report_of(input.replace("01:30", "01:30pm")).contains("Field: A and B")
  expect report_of(input.replace("01:30", "01:30am"), "--reach -").starts_with("B  01:30-02:20 ")
}

test "12:15am is refused, wherever it's written" with scenarios {
  input = two_fields(length: 40, extra: 10, rest: 30) + """
    teams: Lions, Tigers, Bears, Hawks
    game G1: 12:00pm, North, Lions vs Tigers
    game G2: 12:15am, North, Bears vs Hawks
    """

  message = `"12:15am" could be night or day, so write 00:15 or 12:15pm`
  expect_refusal(input, "line 8: {message}")
  expect report_of(input.replace("12:15am", "12:15pm")).contains("Field: G1 and G2")

  at_night = input.replace("12:15am", "00:15")
  expect report_of(at_night, "--reach -").starts_with("G2  00:15-01:05 ")
  for line in ["ended G1: 12:15am", "now: 12:15am", "now: 2027-05-01 12:15am"] {
    expect_refusal("{at_night}\n{line}", "line 9: {message}")
  }
}

test "a real finish replaces the latest one, earlier or later" with scenarios {
  input = two_fields(length: 50, extra: 15, rest: 45) + """
    teams: Lions, Tigers, Bears, Wolves, Hawks, Owls
    game SF1: 09:00, North, Lions vs Tigers
    game SF2: 09:00, South, Bears vs Wolves
    game Friendly: 10:05, South, Hawks vs Owls
    game Final: 10:35, North, winner of SF1 vs winner of SF2
    ended SF1: 09:50
    ended SF2: 10:12
    """

  printed = """
    CERTAIN CLASHES (in every outcome)

    Field: SF2 and Friendly, 7 minutes short
      SF2       09:00-10:12  South  Bears vs Wolves
      Friendly  10:05-11:10  South  Hawks vs Owls
      Friendly starts 7 minutes before SF2's finish, and needs its field.

    Rest: SF2 and Final, 22 minutes short
      SF2    09:00-10:12  South  Bears vs Wolves
      Final  10:35-11:40  North  winner of SF1 vs winner of SF2
      Final starts 23 minutes after SF2's finish, and rest takes 45 minutes.
      For example:
      - Bears, if Bears win SF2
      - Wolves, if Wolves win SF2

    Clashes left in 4 games: 2 certain, 0 possible.
    Results entered: 0. Past clashes: 0.

    """

  expect_report(input, printed)
  expect_refusal(input + "\nended sf1: 09:55", "line 13: game SF1 already has a finish")
}

test "a finish after midnight is refused" with scenarios {
  input = one_field(length: 40, extra: 10, rest: 30) + """
    teams: Lions, Tigers
    game Late: 23:30, North, Lions vs Tigers
    ended Late: 00:20
    """

  expect_refusal(input, "line 7: game Late has to end after its kickoff, and on the same day")
}

test "a clash is past once both its games have finished" with scenarios {
  input = one_field(length: 50, extra: 0, rest: 30) + """
    teams: Lions, Tigers, Bears, Wolves
    day: 2027-05-01
    game G1: 15:00, North, Lions vs Tigers
    game G2: 15:30, North, Bears vs Wolves
    day: 2027-05-02
    game G3: 09:00, North, Lions vs Bears
    game G4: 10:00, North, Lions vs Wolves
    game G5: 10:51, North, Wolves vs Tigers
    now: 2027-05-02 10:50
    """

  printed = """
    CERTAIN CLASHES (in every outcome)

    Rest: G4 and G5, 29 minutes short
      G4  Sun 2027-05-02 10:00-10:50  North  Lions vs Wolves
      G5  Sun 2027-05-02 10:51-11:41  North  Wolves vs Tigers
      G5 starts 1 minute after G4's latest finish, and rest takes 30 minutes.
      - Wolves, whatever the results

    Clashes left in 5 games: 1 certain, 0 possible.
    Results entered: 0. Past clashes: 2.

    """

  expect_report(input, printed)
  later = input.replace("10:50", "11:41") + "\ngame G6: 15:00, North, Lions vs Tigers"
  expect_report(
    later,
    "No clashes left in 6 games, whatever the results.\n"
      + "Results entered: 0. Past clashes: 3.\n",
    exit_code: 0,
  )

  expect_refusal(input + "\nnow: 2027-05-02 10:50", "line 14: line 13 already gives the time now")
}

test "a time now that leaves nothing to check is refused" with scenarios {
  games = """
    teams: Lions, Tigers, Bears, Hawks
    game G1: 10:00, North, Lions vs Tigers
    game G2: 10:15, North, Bears vs Hawks

    """

  opening = two_fields(length: 40, extra: 10, rest: 30)
  dated = "{opening}day: 2027-05-01\n{games}"
  expect_refusal("{opening}now: 9:00pm\n{games}", "line 6: {nothing_left} 11:05")
  expect report_of("{opening}now: 9:00am\n{games}").contains("Field: G1 and G2")
  expect_refusal("{dated}now: 2028-05-01 09:00", "line 10: {nothing_left} Sat 2027-05-01 11:05")
  expect_refusal(
    "{dated}ended G2: 10:55\nnow: 2027-05-01 10:55",
    "line 11: {nothing_left} Sat 2027-05-01 10:55",
  )
}

test "a last finish after midnight is given with its own date" with scenarios {
  input = one_field(length: 40, extra: 10, rest: 30) + """
    teams: Lions, Tigers
    day: 2027-05-01
    game Late: 23:30, North, Lions vs Tigers
    now: 2027-05-02 00:20
    """

  expect_refusal(input, "line 8: {nothing_left} Sun 2027-05-02 00:20")
}

test "a stray date is reported before a team with no game, and a late time after" with scenarios {
  input = with_first_game("A, B, C")
  expect_refusal(
    input + "now: 2027-05-01 11:30",
    `line 8: the games have no days, so this takes no date, as in "now: 11:30"`,
  )
  expect_refusal(input + "now: 11:30", "line 6: C have no game")
}

test "a minute before the last finish, there's still something to check" with scenarios {
  input = two_fields(length: 40, extra: 10, rest: 30) + """
    teams: Lions, Tigers, Bears, Hawks
    day: 2027-05-01
    game G1: 23:45, North, Lions vs Tigers
    day: 2027-05-02
    game G2: 00:15, North, Bears vs Hawks
    now: 2027-05-02 1:04am
    """

  printed = """
    CERTAIN CLASHES (in every outcome)

    Field: G1 and G2, 20 minutes short
      G1  Sat 2027-05-01 23:45-00:35 (+1 day)  North  Lions vs Tigers
      G2  Sun 2027-05-02 00:15-01:05           North  Bears vs Hawks
      G2 starts 20 minutes before G1's latest finish, and needs its field.

    Clashes left in 2 games: 1 certain, 0 possible.
    Results entered: 0. Past clashes: 0.

    """

  expect_report(input, printed)
}
