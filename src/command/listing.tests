// How the report lists clashes, and --reach lists teams.
import server/scenarios
import ./helpers { expect_report, one_field, report_of, run, two_fields, with_first_game }

test "clashes that need no results say so" with scenarios {
  input = with_first_game("A, B, C, D")
    + "game G2: 23:30, North, A vs B\ngame G3: 23:45, North, C vs D\ncoach Ann: A, C"
  printed = """
    CERTAIN CLASHES (in every outcome)

    Field: G2 and G3, 45 minutes short
      G2  23:30-00:30 (+1 day)  North  A vs B
      G3  23:45-00:45 (+1 day)  North  C vs D
      G3 starts 45 minutes before G2's latest finish, and needs its field.

    Coach: G2 and G3, 45 minutes short
      G2  23:30-00:30 (+1 day)  North  A vs B
      G3  23:45-00:45 (+1 day)  North  C vs D
      G3 starts 45 minutes before G2's latest finish, and nobody can be at both.
      - Ann with A and C, whatever the results

    Clashes in 3 games: 2 certain, 0 possible.

    """

  expect_report(input, printed)
}

test "a clash is certain if its coach has too many teams to miss either game" with scenarios {
  input = two_fields(length: 50, extra: 0, rest: 30, walk: 0) + """
    teams: Lions, Tigers, Bears, Guests
    coach Ann Lee: Lions, Tigers, Bears
    game SF1: 08:00, North, Lions vs Guests
    game SF2: 09:00, North, Tigers vs Bears
    game Final: 11:00, North, winner of SF1 vs winner of SF2
    game Bronze: 11:00, South, loser of SF1 vs loser of SF2
    """

  printed = """
    CERTAIN CLASHES (in every outcome)

    Coach: Final and Bronze, 50 minutes short
      Final   11:00-11:50  North  winner of SF1 vs winner of SF2
      Bronze  11:00-11:50  South  loser of SF1 vs loser of SF2
      Bronze starts 50 minutes before Final's latest finish, and nobody can be at both.
      For example:
      - Ann Lee with Lions and Tigers, if Lions win SF1 and Tigers lose SF2

    Clashes in 4 games: 1 certain, 0 possible.

    """

  expect_report(input, printed)
}

test "three cases are listed, or all of them with --all" with scenarios {
  input = with_first_game("A, B, C, D, E") + """
    game G2: 09:00, South, C vs D
    game G3: 11:00, North, winner of G1 vs winner of G2
    game G4: 12:00, North, loser of G3 vs E
    """

  usual = report_of(input)
  expect usual.contains("G4 starts at G3's latest finish, and rest takes 30 minutes.")
  expect usual.contains("  - C, if C lose G3\n  - and 1 more, which --all lists\n")
  full = report_of(input, "--all -")
  expect full == usual.replace("and 1 more, which --all lists", "D, if D lose G3")
}

test "--reach lists the teams that can reach each game" with scenarios {
  input = with_first_game("A, B, C, D") + """
    game Final: 13:00, North, loser of G2 vs D
    game G2: 10:00, South, C vs winner of G1
    """

  listing = """
    G1     09:00-10:00  North  A vs B
    G2     10:00-11:00  South  C vs winner of G1
      winner of G1: A, B
    Final  13:00-14:00  North  loser of G2 vs D
      loser of G2: A, B, C

    """

  expect_report(input, listing, "--reach -", exit_code: 0)
  expect run("--reach --all cup").exit_code == 2
}

test "--reach shows a known side in its row, and gives it no line" with scenarios {
  input = "winner Semi: Lions\n" + one_field(length: 50, extra: 0, rest: 30) + """
    teams: Lions, Tigers, Bears, Hawks, Owls
    pool A: Lions, Tigers, Bears
    game A1: 08:00, North, Lions vs Tigers, pool A
    game A2: 09:30, North, Tigers vs Bears, pool A
    game Semi: 11:00, North, 2nd in A vs 3rd in A
    game Other: 12:00, North, Hawks vs Owls
    game Bronze: 14:00, North, loser of Semi vs loser of Other
    game Final: 15:00, North, 1st in A vs winner of Semi
    standings A: Bears, ?, Tigers
    """

  printed = """
    A1      08:00-08:50  North  Lions vs Tigers
    A2      09:30-10:20  North  Tigers vs Bears
    Semi    11:00-11:50  North  Lions (2nd in A) vs Tigers (3rd in A)
    Other   12:00-12:50  North  Hawks vs Owls
    Bronze  14:00-14:50  North  Tigers (loser of Semi) vs loser of Other
      loser of Other: Hawks, Owls
    Final   15:00-15:50  North  Bears (1st in A) vs Lions (winner of Semi)

    """

  expect_report(input, printed, "--reach -", exit_code: 0)
}
