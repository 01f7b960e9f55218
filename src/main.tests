// These tests run the real main on a simulated machine.
import random
import tasks
import server/scenarios { CommandResult, start_command }
import ./command/helpers {
  expect_refusal, expect_report, one_field, report_of, run, spring_cup, two_fields, with_first_game,
  with_tool,
}
import ./cup_model { random_cup }
import ./tournament_model

const spring_cup_report: [u8] = embed "../examples/spring-cup.out"
const midday_lines: [u8] = embed "../examples/spring-cup-midday.txt"
const midday_report: [u8] = embed "../examples/spring-cup-midday.out"

test "the example's clashes are reported, with exit code 1" with scenarios {
  expect run("cup") == CommandResult { exit_code: 1, stdout: spring_cup_report.utf8_lossy() }
}

test "halfway through the example, the clashes that are left are reported" with scenarios {
  expect_report(spring_cup.utf8_lossy() + midday_lines.utf8_lossy(), midday_report.utf8_lossy())
}

test "a schedule with no clashes exits with 0" with scenarios {
  expect_report(
    with_first_game("A, B"),
    "No clashes in 1 game, whatever the results.\n",
    exit_code: 0,
  )
}

test "bad input exits with 2, and gets no report" with scenarios {
  expect run("x")
    == CommandResult { exit_code: 2, stderr: "clashes: \"x\": no such file or folder\n" }
  expect_refusal(with_first_game("A, B") + "coach Ann: Z", `line 8: there's no team named "Z"`)
  expect run("").exit_code == 2
}

test "clashes that need no results say so" with scenarios {
  input = with_first_game("A, B, C, D")
    + "game G2: 23:30, North, A vs B\ngame G3: 23:45, North, C vs D\ncoach Ann: A, C"
  printed = """
    CERTAIN CLASHES (in every outcome)

    Field: G2 and G3, 45 minutes short
      G2  23:30-00:30 (+1 day)  North  A vs B
      G3  23:45-00:45 (+1 day)  North  C vs D
      G3 starts 45 minutes before G2's latest finish, and needs its field.

    Coach: G2 and G3, 45 minutes short
      G2  23:30-00:30 (+1 day)  North  A vs B
      G3  23:45-00:45 (+1 day)  North  C vs D
      G3 starts 45 minutes before G2's latest finish, and nobody can be at both.
      - Ann with A and C, whatever the results

    Clashes in 3 games: 2 certain, 0 possible.

    """

  expect_report(input, printed)
}

test "three cases are listed, or all of them with --all" with scenarios {
  input = with_first_game("A, B, C, D, E") + """
    game G2: 09:00, South, C vs D
    game G3: 11:00, North, winner of G1 vs winner of G2
    game G4: 12:00, North, loser of G3 vs E
    """

  usual = report_of(input)
  expect usual.contains("G4 starts at G3's latest finish, and rest takes 30 minutes.")
  expect usual.contains("  - C, if C lose G3\n  - and 1 more, which --all lists\n")
  full = report_of(input, "--all -")
  expect full == usual.replace("and 1 more, which --all lists", "D, if D lose G3")
}

test "--reach lists the teams that can reach each game" with scenarios {
  input = with_first_game("A, B, C, D") + """
    game Final: 13:00, North, loser of G2 vs D
    game G2: 10:00, South, C vs winner of G1
    """

  listing = """
    G1     09:00-10:00  North  A vs B
    G2     10:00-11:00  South  C vs winner of G1
      winner of G1: A, B
    Final  13:00-14:00  North  loser of G2 vs D
      loser of G2: A, B, C

    """

  expect_report(input, listing, "--reach -", exit_code: 0)
  expect run("--reach --all cup").exit_code == 2
}

// The final is on line 10, and the next game goes on line 11.
const pool_of_three = two_fields(length: 50, extra: 0, rest: 30) + """
  teams: Lions, Tigers, Bears
  pool A: Lions, Tigers, Bears
  game A1: 09:00, North, Lions vs Tigers, pool A
  game A2: 10:30, North, Tigers vs Bears, pool A
  game Final: 12:00, North, 1st in A vs 2nd in A

  """

test "a final only waits for a later game if it counts toward the pool" with scenarios {
  input = pool_of_three + "game A3: 14:00, North, Bears vs Lions"
  expect report_of(input + ", pool A").contains("Order: A3 and Final")
  expect_report(
    input + ", not pool A",
    "No clashes in 4 games, whatever the results.\n",
    exit_code: 0,
  )
  expect_refusal(input + ", pool A, not pool A", "line 11: this game names pool A twice")
}

test "a pool game whose mark was forgotten is refused" with scenarios {
  expect_refusal(
    pool_of_three + "game A3: 14:00, North, Bears vs Lions",
    `line 11: pool A has Bears, so end this game with ", pool A" if it counts toward that pool, `
      + `or ", not pool A" if it doesn't`,
  )
}

test "a crossover that names one of its pools is refused" with scenarios {
  input = two_fields(length: 50, extra: 0, rest: 30) + """
    teams: Lions, Tigers, Bears, Wolves
    pool A: Lions, Tigers
    pool B: Bears, Wolves
    game A1: 09:00, North, Lions vs Tigers, pool A
    game B1: 09:00, South, Bears vs Wolves, pool B
    game B Final: 10:30, South, 1st in B vs 2nd in B
    game X1: 12:00, North, Lions vs Bears, pool A
    """

  expect_refusal(
    input,
    `line 12: pool B has Bears, so end this game with ", pool B" if it counts toward that pool, `
      + `or ", not pool B" if it doesn't`,
  )
}

test "an unmarked game is refused if its pool's sides come from results" with scenarios {
  input = two_fields(length: 50, extra: 0, rest: 30) + """
    teams: Lions, Tigers, Bears, Wolves, Hawks
    game S1: 09:00, North, Lions vs Tigers
    game S2: 09:00, South, Bears vs Wolves
    pool Gold: winner of S1, winner of S2
    game F: 11:00, North, 1st in Gold vs Hawks
    game G1: 14:00, North, winner of S1 vs winner of S2
    """

  expect_refusal(
    input,
    `line 11: pool Gold has winner of S1, so end this game with ", pool Gold" if it counts `
      + `toward that pool, or ", not pool Gold" if it doesn't`,
  )
}

test "a friendly between two pools has a winner" with scenarios {
  input = two_fields(length: 50, extra: 0, rest: 30) + """
    teams: Lions, Tigers, Bears, Wolves, Hawks
    pool A: Lions, Tigers
    pool B: Bears, Wolves
    game A1: 07:00, North, Lions vs Tigers, pool A
    game B1: 6:30am, South, Bears vs Wolves, pool B
    game Friendly: 12:00, North, Lions vs Bears, Not Pool B, not pool A
    game Show: 13:00, North, winner of Friendly vs Hawks
    """

  printed = """
    CERTAIN CLASHES (in every outcome)

    Rest: Friendly and Show, 20 minutes short
      Friendly  12:00-12:50  North  Lions vs Bears
      Show      13:00-13:50  North  winner of Friendly vs Hawks
      Show starts 10 minutes after Friendly's latest finish, and rest takes 30 minutes.
      For example:
      - Lions, if Lions win Friendly
      - Bears, if Bears win Friendly

    Clashes in 4 games: 1 certain, 0 possible.

    """

  expect_report(input, printed)
}

test "an afternoon kickoff without its pm is refused" with scenarios {
  input = two_fields(length: 50, extra: 0, rest: 30) + """
    teams: Lions, Tigers, Bears, Wolves
    game A: 13:30, North, Bears vs Wolves
    game B: 01:30, North, Lions vs Tigers
    """

  expect_refusal(input, `line 8: "01:30" could be night or day, so write 01:30am or 01:30pm`)
  expect report_of(input.replace("01:30", "01:30pm")).contains("Field: A and B")
  expect report_of(input.replace("01:30", "01:30am"), "--reach -").starts_with("B  01:30-02:20 ")
}

test "a coach's line that names a team twice is refused" with scenarios {
  input = two_fields(length: 50, extra: 0, rest: 30) + """
    teams: Lions 1, Lions 2, Bears, Wolves
    coach Ann Lee: Lions 1, lions 1
    game A: 09:00, North, Lions 1 vs Bears
    game B: 09:00, South, Lions 2 vs Wolves
    """

  expect_refusal(input, "line 7: coach Ann Lee has Lions 1 twice")
  mended = input.replace("lions 1", "lions 2")
  expect report_of(mended).contains("Coach: A and B")
}

test "a team with no game is refused" with scenarios {
  input = two_fields(length: 40, extra: 10, rest: 30) + """
    teams: Lions 1, Lions 2, Tigers, Bears, Hawks, Owls
    coach Ann Lee: Lions 2, Bears
    game G1: 09:00, North, Lions 1 vs Tigers
    game G2: 09:00, South, Bears vs Hawks
    game G3: 13:00, North, Lions 1 vs Owls
    """

  expect_refusal(input, "line 6: Lions 2 have no game")
  mended = input.replace("Lions 1 vs Tigers", "Lions 2 vs Tigers")
  expect report_of(mended).contains("Coach: G1 and G2")

  // These say more about what's wrong.
  expect_refusal(mended.replace("2 vs", "3 vs"), `line 8: there's no team named "Lions 3"`)
  expect_refusal(
    input + "\npool A: Lions 2",
    `line 11: Lions 2 have no game that ends with ", pool A"`,
  )
}

test "12:15am is refused, wherever it's written" with scenarios {
  input = two_fields(length: 40, extra: 10, rest: 30) + """
    teams: Lions, Tigers, Bears, Hawks
    game G1: 12:00pm, North, Lions vs Tigers
    game G2: 12:15am, North, Bears vs Hawks
    """

  message = `"12:15am" could be night or day, so write 00:15 or 12:15pm`
  expect_refusal(input, "line 8: {message}")
  expect report_of(input.replace("12:15am", "12:15pm")).contains("Field: G1 and G2")

  at_night = input.replace("12:15am", "00:15")
  expect report_of(at_night, "--reach -").starts_with("G2  00:15-01:05 ")
  for line in ["ended G1: 12:15am", "now: 12:15am", "now: 2027-05-01 12:15am"] {
    expect_refusal("{at_night}\n{line}", "line 9: {message}")
  }
}

test "a style of quote or dash doesn't make two people of one coach" with scenarios {
  (one, other) = each(
    (`Robert "Bo" Lee`, "Robert 'Bo' Lee"),
    (`Robert "Bo" Lee`, "Robert «Bo» Lee"),
    ("O'Neil", "O\u{2032}Neil"),
    ("O'Neil", "O\u{2bb}Neil"),
    ("Ann-Lee", "Ann\u{2212}Lee"),
  )

  input = two_fields(length: 40, extra: 10, rest: 30) + """
    teams: Lions, Tigers, Bears, Hawks
    coach {one}: Lions
    coach {other}: Bears
    game G1: 09:00, North, Lions vs Tigers
    game G2: 09:00, South, Bears vs Hawks
    """

  expect_refusal(input, "line 8: line 7 already has a coach named \"{other}\"")
}

test "a team is found with any style of quote or dash, and printed as it's listed" with scenarios {
  input = two_fields(length: 40, extra: 10, rest: 30) + """
    teams: O'Neil FC, Tigers, Red-Sox, Hawks "B"
    coach Ann Lee: O\u{2032}Neil FC, Red\u{2212}Sox
    game G1: 09:00, North, O\u{2bb}Neil FC vs Tigers
    game G2: 09:00, South, Red-Sox vs Hawks «B»
    """

  printed = """
    CERTAIN CLASHES (in every outcome)

    Coach: G1 and G2, 60 minutes short
      G1  09:00-09:50  North  O'Neil FC vs Tigers
      G2  09:00-09:50  South  Red-Sox vs Hawks "B"
      G2 starts 50 minutes before G1's latest finish, and the walk takes 10 minutes.
      - Ann Lee with O'Neil FC and Red-Sox, whatever the results

    Clashes in 2 games: 1 certain, 0 possible.

    """

  expect_report(input, printed)
}

test "a real finish replaces the latest one, earlier or later" with scenarios {
  input = two_fields(length: 50, extra: 15, rest: 45) + """
    teams: Lions, Tigers, Bears, Wolves, Hawks, Owls
    game SF1: 09:00, North, Lions vs Tigers
    game SF2: 09:00, South, Bears vs Wolves
    game Friendly: 10:05, South, Hawks vs Owls
    game Final: 10:35, North, winner of SF1 vs winner of SF2
    ended SF1: 09:50
    ended SF2: 10:12
    """

  printed = """
    CERTAIN CLASHES (in every outcome)

    Field: SF2 and Friendly, 7 minutes short
      SF2       09:00-10:12  South  Bears vs Wolves
      Friendly  10:05-11:10  South  Hawks vs Owls
      Friendly starts 7 minutes before SF2's finish, and needs its field.

    Rest: SF2 and Final, 22 minutes short
      SF2    09:00-10:12  South  Bears vs Wolves
      Final  10:35-11:40  North  winner of SF1 vs winner of SF2
      Final starts 23 minutes after SF2's finish, and rest takes 45 minutes.
      For example:
      - Bears, if Bears win SF2
      - Wolves, if Wolves win SF2

    Clashes left in 4 games: 2 certain, 0 possible.
    Results entered: 0. Past clashes: 0.

    """

  expect_report(input, printed)
  expect_refusal(input + "\nended sf1: 09:55", "line 13: game SF1 already has a finish")
}

test "a clash is past once both its games have finished" with scenarios {
  input = one_field(length: 50, extra: 0, rest: 30) + """
    teams: Lions, Tigers, Bears, Wolves
    day: 2027-05-01
    game G1: 15:00, North, Lions vs Tigers
    game G2: 15:30, North, Bears vs Wolves
    day: 2027-05-02
    game G3: 09:00, North, Lions vs Bears
    game G4: 10:00, North, Lions vs Wolves
    game G5: 10:51, North, Wolves vs Tigers
    now: 2027-05-02 10:50
    """

  printed = """
    CERTAIN CLASHES (in every outcome)

    Rest: G4 and G5, 29 minutes short
      G4  Sun 2027-05-02 10:00-10:50  North  Lions vs Wolves
      G5  Sun 2027-05-02 10:51-11:41  North  Wolves vs Tigers
      G5 starts 1 minute after G4's latest finish, and rest takes 30 minutes.
      - Wolves, whatever the results

    Clashes left in 5 games: 1 certain, 0 possible.
    Results entered: 0. Past clashes: 2.

    """

  expect_report(input, printed)
  later = input.replace("10:50", "11:41") + "\ngame G6: 15:00, North, Lions vs Tigers"
  expect_report(
    later,
    "No clashes left in 6 games, whatever the results.\n"
      + "Results entered: 0. Past clashes: 3.\n",
    exit_code: 0,
  )

  expect_refusal(input + "\nnow: 2027-05-02 10:50", "line 14: line 13 already gives the time now")
}

test "a time now that leaves nothing to check is refused" with scenarios {
  games = """
    teams: Lions, Tigers, Bears, Hawks
    game G1: 10:00, North, Lions vs Tigers
    game G2: 10:15, North, Bears vs Hawks

    """

  opening = two_fields(length: 40, extra: 10, rest: 30)
  dated = "{opening}day: 2027-05-01\n{games}"
  message = "every game is over by then, so there's nothing to check: the last finish is"
  expect_refusal("{opening}now: 9:00pm\n{games}", "line 6: {message} 11:05")
  expect report_of("{opening}now: 9:00am\n{games}").contains("Field: G1 and G2")
  expect_refusal("{dated}now: 2028-05-01 09:00", "line 10: {message} Sat 2027-05-01 11:05")
  expect_refusal(
    "{dated}ended G2: 10:55\nnow: 2027-05-01 10:55",
    "line 11: {message} Sat 2027-05-01 10:55",
  )
}

test "a minute before the last finish, there's still something to check" with scenarios {
  input = two_fields(length: 40, extra: 10, rest: 30) + """
    teams: Lions, Tigers, Bears, Hawks
    day: 2027-05-01
    game G1: 23:45, North, Lions vs Tigers
    day: 2027-05-02
    game G2: 00:15, North, Bears vs Hawks
    now: 2027-05-02 1:04am
    """

  printed = """
    CERTAIN CLASHES (in every outcome)

    Field: G1 and G2, 20 minutes short
      G1  Sat 2027-05-01 23:45-00:35 (+1 day)  North  Lions vs Tigers
      G2  Sun 2027-05-02 00:15-01:05           North  Bears vs Hawks
      G2 starts 20 minutes before G1's latest finish, and needs its field.

    Clashes left in 2 games: 1 certain, 0 possible.
    Results entered: 0. Past clashes: 0.

    """

  expect_report(input, printed)
}

// The next line is line 13.
const semifinals = two_fields(length: 50, extra: 10, rest: 30) + """
  teams: Lions, Tigers, Bears, Wolves, Hawks, Owls
  coach Ann Lee: Lions, Hawks
  coach Bob Ruiz: Wolves, Owls
  game SF1: 09:00, North, Lions vs Tigers
  game SF2: 09:00, South, Bears vs Wolves
  game Final: 11:00, North, winner of SF1 vs winner of SF2
  game Friendly: 11:30, South, Hawks vs Owls

  """

test "a result can make a possible clash certain" with scenarios {
  input = semifinals + "winner SF1: Lions"
  printed = """
    CERTAIN CLASHES (in every outcome)

    Coach: Final and Friendly, 40 minutes short
      Final     11:00-12:00  North  Lions (winner of SF1) vs winner of SF2
      Friendly  11:30-12:30  South  Hawks vs Owls
      Friendly starts 30 minutes before Final's latest finish, and the walk takes 10 minutes.
      For example:
      - Ann Lee with Lions and Hawks, whatever the results
      - Bob Ruiz with Wolves and Owls, if Wolves win SF2

    Clashes left in 4 games: 1 certain, 0 possible.
    Results entered: 1. Past clashes: 0.

    """

  expect_report(input, printed)
}

test "results can rule every clash out, wherever they're written" with scenarios {
  expect_report(
    "winner SF2: Bears\n{semifinals}winner SF1: Tigers",
    "No clashes left in 4 games, whatever the results.\n"
      + "Results entered: 2. Past clashes: 0.\n",
    exit_code: 0,
  )
}

test "a winner has to be one of two known sides" with scenarios {
  expect_refusal(
    semifinals + "winner SF1: Lions\nwinner Final: Lions",
    "line 14: game Final can't have a result until winner of SF2 is known",
  )
  expect_refusal(
    semifinals + "winner SF1: Lions\nwinner SF2: Bears\nwinner Final: Tigers",
    "line 15: Tigers aren't in game Final",
  )
}

test "the teams that the standings leave out share the open places" with scenarios {
  input = two_fields(length: 50, extra: 0, rest: 30) + """
    teams: Lions, Tigers, Bears, Wolves
    pool A: Lions, Tigers, Bears, Wolves
    game A1: 08:00, North, Lions vs Tigers, pool A
    game A2: 08:00, South, Bears vs Wolves, pool A
    game A3: 09:30, North, Lions vs Bears, pool A
    game A4: 11:00, North, Tigers vs Wolves, pool A
    game Final: 12:00, North, 1st in A vs 2nd in A
    game Bronze: 12:10, South, 3rd in A vs 4th in A
    standings A: Lions, ?, ?, Wolves
    """

  printed = """
    CERTAIN CLASHES (in every outcome)

    Rest: A4 and Bronze, 10 minutes short
      A4      11:00-11:50  North  Tigers vs Wolves
      Bronze  12:10-13:00  South  3rd in A vs Wolves (4th in A)
      Bronze starts 20 minutes after A4's latest finish, and rest takes 30 minutes.
      For example:
      - Wolves, whatever the results
      - Tigers, if Tigers finish 3rd in A

    POSSIBLE CLASHES (in some outcomes)

    Rest: A4 and Final, 20 minutes short
      A4     11:00-11:50  North  Tigers vs Wolves
      Final  12:00-12:50  North  Lions (1st in A) vs 2nd in A
      Final starts 10 minutes after A4's latest finish, and rest takes 30 minutes.
      For example:
      - Tigers, if Tigers finish 2nd in A

    Clashes left in 6 games: 1 certain, 1 possible.
    Results entered: 1. Past clashes: 0.

    """

  expect_report(input, printed)
}

test "--reach shows a known side in its row, and gives it no line" with scenarios {
  input = "winner Semi: Lions\n" + one_field(length: 50, extra: 0, rest: 30) + """
    teams: Lions, Tigers, Bears, Hawks, Owls
    pool A: Lions, Tigers, Bears
    game A1: 08:00, North, Lions vs Tigers, pool A
    game A2: 09:30, North, Tigers vs Bears, pool A
    game Semi: 11:00, North, 2nd in A vs 3rd in A
    game Other: 12:00, North, Hawks vs Owls
    game Bronze: 14:00, North, loser of Semi vs loser of Other
    game Final: 15:00, North, 1st in A vs winner of Semi
    standings A: Bears, ?, Tigers
    """

  printed = """
    A1      08:00-08:50  North  Lions vs Tigers
    A2      09:30-10:20  North  Tigers vs Bears
    Semi    11:00-11:50  North  Lions (2nd in A) vs Tigers (3rd in A)
    Other   12:00-12:50  North  Hawks vs Owls
    Bronze  14:00-14:50  North  Tigers (loser of Semi) vs loser of Other
      loser of Other: Hawks, Owls
    Final   15:00-15:50  North  Bears (1st in A) vs Lions (winner of Semi)

    """

  expect_report(input, printed, "--reach -", exit_code: 0)
}

test "only its own standings change the row of a pool of one team" with scenarios {
  input = with_first_game("A, B, C, D, E") + """
    pool P: C
    game G2: 09:00, South, C vs D, pool P
    game G3: 10:15, South, 1st in P vs E

    """

  for (more, row, example) in [
    ("", "1st in P vs E", "C, if C finish 1st in P"),
    ("now: 08:00", "1st in P vs E", "C, if C finish 1st in P"),
    ("winner G3: C", "1st in P vs E", "C, whatever the results"),
    ("standings P: C", "C (1st in P) vs E", "C, whatever the results"),
  ] {
    printed = report_of(input + more)
    expect printed.contains("South  {row}\n") and printed.contains("  - {example}\n")
  }
}

test "the place in a pool of one team is open until any result is entered" with scenarios {
  input = two_fields(length: 50, extra: 0, rest: 30) + """
    teams: Lions, Tigers, Bears, Wolves
    pool A: Lions
    pool B: Tigers
    game X: 09:00, North, Lions vs Tigers, pool A, pool B
    game Cup: 10:00, North, 1st in A vs Bears
    game Plate: 10:10, South, 1st in B vs Wolves

    """

  before = """
    CERTAIN CLASHES (in every outcome)

    Rest: X and Cup, 20 minutes short
      X    09:00-09:50  North  Lions vs Tigers
      Cup  10:00-10:50  North  1st in A vs Bears
      Cup starts 10 minutes after X's latest finish, and rest takes 30 minutes.
      For example:
      - Lions, if Lions finish 1st in A

    Rest: X and Plate, 10 minutes short
      X      09:00-09:50  North  Lions vs Tigers
      Plate  10:10-11:00  South  1st in B vs Wolves
      Plate starts 20 minutes after X's latest finish, and rest takes 30 minutes.
      For example:
      - Tigers, if Tigers finish 1st in B

    Clashes in 3 games: 2 certain, 0 possible.

    """

  after = """
    CERTAIN CLASHES (in every outcome)

    Rest: X and Cup, 20 minutes short
      X    09:00-09:50  North  Lions vs Tigers
      Cup  10:00-10:50  North  Lions (1st in A) vs Bears
      Cup starts 10 minutes after X's latest finish, and rest takes 30 minutes.
      - Lions, whatever the results

    Rest: X and Plate, 10 minutes short
      X      09:00-09:50  North  Lions vs Tigers
      Plate  10:10-11:00  South  1st in B vs Wolves
      Plate starts 20 minutes after X's latest finish, and rest takes 30 minutes.
      - Tigers, whatever the results

    Clashes left in 3 games: 2 certain, 0 possible.
    Results entered: 1. Past clashes: 0.

    """

  expect_report(input, before)
  expect_report(input + "standings A: Lions\n", after)
}

test "any result can change the choice among equally short examples" with scenarios {
  input = two_fields(length: 50, extra: 10, rest: 30) + """
    teams: Lions, Tigers, Bears, Wolves, Hawks, Owls
    coach Ann Lee: Lions, Bears
    game G1: 09:00, North, Lions vs Tigers
    game Friendly: 09:00, South, Hawks vs Owls
    game G2: 11:30, North, loser of G1 vs Bears
    game G3: 11:00, South, Wolves vs winner of G2

    """

  opening_lines = """
    CERTAIN CLASHES (in every outcome)

    Rest: G3 and G2, 60 minutes short
      G3  11:00-12:00  South  Wolves vs winner of G2
      G2  11:30-12:30  North  loser of G1 vs Bears
      G2 starts 30 minutes before G3's latest finish, and rest takes 30 minutes.
      For example:
      - Bears, if Bears win G2
      - Lions, if Lions win G2
      - Tigers, if Tigers win G2

    Order: G2 and G3, 90 minutes short
      G2  11:30-12:30  North  loser of G1 vs Bears
      G3  11:00-12:00  South  Wolves vs winner of G2
      G3 starts 90 minutes before G2's latest finish, and needs its result.

    POSSIBLE CLASHES (in some outcomes)

    Coach: G3 and G2, 40 minutes short
      G3  11:00-12:00  South  Wolves vs winner of G2
      G2  11:30-12:30  North  loser of G1 vs Bears
      G2 starts 30 minutes before G3's latest finish, and the walk takes 10 minutes.
      For example:

    """

  before = """
      - Ann Lee with Lions and Bears, if Lions win G2

    Clashes in 4 games: 2 certain, 1 possible.

    """

  after = """
      - Ann Lee with Bears and Lions, if Lions lose G1 and Bears win G2

    Clashes left in 4 games: 2 certain, 1 possible.
    Results entered: 1. Past clashes: 0.

    """

  expect_report(input, opening_lines + before)
  expect_report(input + "winner Friendly: Hawks\n", opening_lines + after)
}

// "Ann with C and A, if A lose G1 and C win G2" is as short, and the close estimate would pick it.
test "a time or a finish doesn't change the choice among equally short examples" with scenarios {
  input = with_first_game("A, B, C, D") + """
    coach Ann: A, C
    game G2: 11:30, North, loser of G1 vs C
    game G3: 11:00, South, D vs winner of G2

    """

  printed = report_of(input + each("", "now: 08:00", "ended G1: 09:55"))
  expect printed.contains("  - Ann with A and C, if A win G2\n")
}

const cup_and_plate = two_fields(length: 40, extra: 10, rest: 30) + """
  teams: Lions, Tigers, Bears, Wolves, Hawks, Owls, Eagles, Crows
  coach Ann Lee: Lions, Hawks
  game QF1: 08:00, North, Lions vs Tigers
  game SF1: 10:00, North, winner of QF1 vs Bears
  game Cup: 13:00, North, winner of SF1 vs Wolves
  game QF2: 09:00, South, Hawks vs Owls
  game SF2: 11:00, South, winner of QF2 vs Eagles
  game Plate: 13:00, South, loser of SF2 vs Crows

  """

test "an example gives only the last result of each of a coach's teams" with scenarios {
  printed = """
    POSSIBLE CLASHES (in some outcomes)

    Coach: Cup and Plate, 60 minutes short
      Cup    13:00-13:50  North  winner of SF1 vs Wolves
      Plate  13:00-13:50  South  loser of SF2 vs Crows
      Plate starts 50 minutes before Cup's latest finish, and the walk takes 10 minutes.
      For example:
      - Ann Lee with Lions and Hawks, if Lions win SF1 and Hawks lose SF2

    Clashes in 6 games: 0 certain, 1 possible.

    """

  expect_report(cup_and_plate, printed)
}

test "a team that's already in its game still has no result" with scenarios {
  printed = """
    POSSIBLE CLASHES (in some outcomes)

    Coach: Cup and Plate, 60 minutes short
      Cup    13:00-13:50  North  Lions (winner of SF1) vs Wolves
      Plate  13:00-13:50  South  loser of SF2 vs Crows
      Plate starts 50 minutes before Cup's latest finish, and the walk takes 10 minutes.
      For example:
      - Ann Lee with Lions and Hawks, if Hawks lose SF2

    Clashes left in 6 games: 0 certain, 1 possible.
    Results entered: 2. Past clashes: 0.

    """

  expect_report(cup_and_plate + "winner QF1: Lions\nwinner SF1: Lions\n", printed)
}

test "a rest example gives only its team's last result" with scenarios {
  input = two_fields(length: 40, extra: 10, rest: 30) + """
    teams: Lions, Tigers, Bears, Wolves, Hawks
    game QF1: 08:00, North, Lions vs Tigers
    game QF2: 08:00, South, Bears vs Wolves
    game SF: 10:00, North, winner of QF1 vs winner of QF2
    game Final: 11:00, North, winner of SF vs Hawks
    """

  printed = """
    CERTAIN CLASHES (in every outcome)

    Rest: SF and Final, 20 minutes short
      SF     10:00-10:50  North  winner of QF1 vs winner of QF2
      Final  11:00-11:50  North  winner of SF vs Hawks
      Final starts 10 minutes after SF's latest finish, and rest takes 30 minutes.
      For example:
      - Lions, if Lions win SF
      - Tigers, if Tigers win SF
      - Bears, if Bears win SF
      - and 1 more, which --all lists

    Clashes in 4 games: 1 certain, 0 possible.

    """

  expect_report(input, printed)
}

test "examples are in order of their whole ways" with scenarios {
  input = one_field(length: 40, extra: 10, rest: 30) + """
    teams: Lions, Tigers, Bears, Wolves, Hawks
    game R1: 08:00, North, Lions vs Tigers
    game QF: 09:30, North, winner of R1 vs Bears
    game SF: 11:00, North, winner of QF vs Wolves
    game Bronze: 12:00, North, loser of SF vs Hawks
    """

  printed = """
    CERTAIN CLASHES (in every outcome)

    Rest: SF and Bronze, 20 minutes short
      SF      11:00-11:50  North  winner of QF vs Wolves
      Bronze  12:00-12:50  North  loser of SF vs Hawks
      Bronze starts 10 minutes after SF's latest finish, and rest takes 30 minutes.
      For example:
      - Wolves, if Wolves lose SF
      - Bears, if Bears lose SF
      - Lions, if Lions lose SF
      - Tigers, if Tigers lose SF

    Clashes in 4 games: 1 certain, 0 possible.

    """

  expect_report(input, printed, "--all -")
}

test "a team's last result may be a place in a pool" with scenarios {
  input = two_fields(length: 40, extra: 10, rest: 30) + """
    teams: Lions, Tigers, Bears, Wolves, Hawks, Owls, Eagles
    coach Ann Lee: Lions, Hawks
    pool A: Lions, Tigers
    pool B: Bears, Wolves
    pool Wild: 2nd in A, 2nd in B
    game A1: 09:00, North, Lions vs Tigers, pool A
    game B1: 09:00, South, Bears vs Wolves, pool B
    game Playoff: 11:00, North, 1st in Wild vs Eagles
    game Friendly: 11:30, South, Hawks vs Owls
    """

  printed = """
    POSSIBLE CLASHES (in some outcomes)

    Coach: Playoff and Friendly, 30 minutes short
      Playoff   11:00-11:50  North  1st in Wild vs Eagles
      Friendly  11:30-12:20  South  Hawks vs Owls
      Friendly starts 20 minutes before Playoff's latest finish, and the walk takes 10 minutes.
      For example:
      - Ann Lee with Lions and Hawks, if Lions finish 1st in Wild

    Clashes in 4 games: 0 certain, 1 possible.

    """

  expect_report(input, printed)
}

test "an example is shortened if its team is named in the later game" with scenarios {
  input = one_field(length: 40, extra: 10, rest: 30) + """
    teams: Lions, Tigers, Bears, Wolves, Hawks
    game QF: 08:00, North, Lions vs Tigers
    game SF: 09:30, North, winner of QF vs Bears
    game Final: 11:00, North, winner of SF vs Wolves
    game Friendly: 12:00, North, Lions vs Hawks
    game Show: 13:00, North, Hawks vs Bears
    """

  printed = """
    CERTAIN CLASHES (in every outcome)

    Rest: Friendly and Show, 20 minutes short
      Friendly  12:00-12:50  North  Lions vs Hawks
      Show      13:00-13:50  North  Hawks vs Bears
      Show starts 10 minutes after Friendly's latest finish, and rest takes 30 minutes.
      - Hawks, whatever the results

    POSSIBLE CLASHES (in some outcomes)

    Rest: Final and Friendly, 20 minutes short
      Final     11:00-11:50  North  winner of SF vs Wolves
      Friendly  12:00-12:50  North  Lions vs Hawks
      Friendly starts 10 minutes after Final's latest finish, and rest takes 30 minutes.
      For example:
      - Lions, if Lions win SF

    Clashes in 5 games: 1 certain, 1 possible.

    """

  expect_report(input, printed)
}

test "a finish after midnight is refused" with scenarios {
  input = one_field(length: 40, extra: 10, rest: 30) + """
    teams: Lions, Tigers
    game Late: 23:30, North, Lions vs Tigers
    ended Late: 00:20
    """

  expect_refusal(input, "line 7: game Late has to end after its kickoff, and on the same day")
}

test "an earlier result stays if the team could have its last one and miss a game" with scenarios {
  input = with_first_game("A, B, C, D, E") + """
    game Upper: 11:00, North, winner of G1 vs C
    rest: 200
    game Lower: 13:00, North, loser of Upper vs D
    rest: 0
    game Final: 15:00, North, winner of Upper vs winner of Lower
    game Replay: 17:00, North, winner of Final vs E
    """

  expect report_of(input, "--all -").contains("""
      Replay starts 180 minutes after Lower's latest finish, and rest takes 200 minutes.
      For example:
      - D, if D win Final
      - C, if C lose Upper and C win Final
      - A, if A lose Upper and A win Final
      - B, if B lose Upper and B win Final

    """)
}

test "a team that goes on to two games at once keeps a result from each" with scenarios {
  input = with_first_game("A, B, C, D, E, F") + """
    game Cup: 11:00, North, winner of G1 vs C
    game Shield: 13:00, North, winner of G1 vs D
    game Cup Final: 15:00, North, winner of Cup vs E
    game Shield Final: 15:00, South, winner of Shield vs F
    """

  printed = report_of(input + each("", "\nwinner G1: A"))
  expect printed.contains("  - A, if A win Cup and A win Shield\n")
}

test "a refusal still gives a team's whole way" with scenarios {
  input = with_first_game("A, B, C") + """
    game G2: 11:00, North, winner of G1 vs C
    game G3: 13:00, North, winner of G2 vs A
    """

  expect_refusal(input, "line 9: A would be in game G3 twice, if A win G1 and A win G2")
}

test "what's printed is what playing out every outcome finds" (seed: u64) with scenarios {
  set_time_limit(120s)
  var rng = random.new(seed)
  (cup, invalid) = random_cup(edit rng)
  checked = run("--all -", cup.text())
  count = tournament_model.check_report(cup, checked.stdout)
  expect checked.exit_code == if count == 0 { 0 } else { 1 }
  tournament_model.check_reach(cup, report_of(cup.text(), "--reach -"))
  for text in invalid {
    refusal = run("-", text)
    expect refusal.exit_code == 2 and refusal.stdout == "" and refusal.stderr.contains(" twice, ")
  }
}

test "partway through, what's printed is what the outcomes that are left have" (seed: u64)
    with scenarios {
  set_time_limit(120s)
  var rng = random.new(seed)
  (planned, _) = random_cup(edit rng)
  (cup, input) = planned.under_way(edit rng)
  checked = run("--all -", input)
  count = tournament_model.check_report(cup, checked.stdout)
  expect checked.exit_code == if count == 0 { 0 } else { 1 }
  tournament_model.check_reach(cup, report_of(input, "--reach -"))
}

test "damaged input is refused or checked, with no panic or hang" (position: u16, new_byte: u8?) {
  var input = concat([each(midday_lines[..0], midday_lines), spring_cup])
  index = Int(position) % input.size
  if new_byte is some(byte) { input[index] = byte } else { input.truncate(index) }
  _ = tasks.isolated(limits: tasks.Limits { cpu: :total(5s), memory: 1 << 28 }, () => {
    plan = schedule.parse(input) catch mistake { return mistake.message.size }
    report.of_clashes(plan, clashes.find_left(plan), lists_all_cases: true).size
  })
}

test "a reader that goes away ends the tool with 141" with scenarios {
  with_tool(() => {
    process = start_command("cup")
    process.close_output()
    expect process.wait_for_exit(1m) == 141
  })
}
