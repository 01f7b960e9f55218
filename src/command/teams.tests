// Naming teams and coaches, and the mistakes that would hide their clashes.
import server/scenarios
import ./helpers {
  expect_refusal, expect_report, one_field, report_of, two_fields, with_first_game,
}

test "a team with no game is refused" with scenarios {
  input = two_fields(length: 40, extra: 10, rest: 30) + """
    teams: Lions 1, Lions 2, Tigers, Bears, Hawks, Owls
    coach Ann Lee: Lions 2, Bears
    game G1: 09:00, North, Lions 1 vs Tigers
    game G2: 09:00, South, Bears vs Hawks
    game G3: 13:00, North, Lions 1 vs Owls
    """

  expect_refusal(input, "line 6: Lions 2 have no game")
  mended = input.replace("Lions 1 vs Tigers", "Lions 2 vs Tigers")
  expect report_of(mended).contains("Coach: G1 and G2")

  // These say more about what's wrong.
  expect_refusal(mended.replace("2 vs", "3 vs"), `line 8: there's no team named "Lions 3"`)
  expect_refusal(
    input + "\npool A: Lions 2",
    `line 11: Lions 2 have no game that ends with ", pool A"`,
  )
}

test "a refusal still gives a team's whole way" with scenarios {
  input = with_first_game("A, B, C") + """
    game G2: 11:00, North, winner of G1 vs C
    game G3: 13:00, North, winner of G2 vs A
    """

  expect_refusal(input, "line 9: A would be in game G3 twice, if A win G1 and A win G2")
}

test "a team that could play itself is refused, though the results rule that out" with scenarios {
  input = one_field(length: 40, extra: 10, rest: 30) + """
    teams: Lions, Tigers, Bears
    game Semi: 09:00, North, Lions vs Tigers
    game Final: 11:00, North, winner of Semi vs Bears
    game Show: 13:00, North, winner of Final vs Lions
    winner Semi: Tigers
    """

  expect_refusal(
    input,
    "line 8: Lions would be in game Show twice, if Lions win Semi and Lions win Final",
  )
}

test "a coach's line that names a team twice is refused" with scenarios {
  input = two_fields(length: 50, extra: 0, rest: 30) + """
    teams: Lions 1, Lions 2, Bears, Wolves
    coach Ann Lee: Lions 1, lions 1
    game A: 09:00, North, Lions 1 vs Bears
    game B: 09:00, South, Lions 2 vs Wolves
    """

  expect_refusal(input, "line 7: coach Ann Lee has Lions 1 twice")
  mended = input.replace("lions 1", "lions 2")
  expect report_of(mended).contains("Coach: A and B")
}

test "a style of quote or dash doesn't make two people of one coach" with scenarios {
  (one, other) = each(
    (`Robert "Bo" Lee`, "Robert 'Bo' Lee"),
    (`Robert "Bo" Lee`, "Robert «Bo» Lee"),
    ("O'Neil", "O\u{2032}Neil"),
    ("O'Neil", "O\u{2bb}Neil"),
    ("Ann-Lee", "Ann\u{2212}Lee"),
  )

  input = two_fields(length: 40, extra: 10, rest: 30) + """
    teams: Lions, Tigers, Bears, Hawks
    coach {one}: Lions
    coach {other}: Bears
    game G1: 09:00, North, Lions vs Tigers
    game G2: 09:00, South, Bears vs Hawks
    """

  expect_refusal(input, "line 8: line 7 already has a coach named \"{other}\"")
}

test "a team is found with any style of quote or dash, and printed as it's listed" with scenarios {
  input = two_fields(length: 40, extra: 10, rest: 30) + """
    teams: O'Neil FC, Tigers, Red-Sox, Hawks "B"
    coach Ann Lee: O\u{2032}Neil FC, Red\u{2212}Sox
    game G1: 09:00, North, O\u{2bb}Neil FC vs Tigers
    game G2: 09:00, South, Red-Sox vs Hawks «B»
    """

  printed = """
    CERTAIN CLASHES (in every outcome)

    Coach: G1 and G2, 60 minutes short
      G1  09:00-09:50  North  O'Neil FC vs Tigers
      G2  09:00-09:50  South  Red-Sox vs Hawks "B"
      G2 starts 50 minutes before G1's latest finish, and the walk takes 10 minutes.
      - Ann Lee with O'Neil FC and Red-Sox, whatever the results

    Clashes in 2 games: 1 certain, 0 possible.

    """

  expect_report(input, printed)
}
