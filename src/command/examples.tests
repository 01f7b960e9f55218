// Which results a clash's examples give, and in what order.
import server/scenarios
import ./helpers { expect_report, one_field, report_of, two_fields, with_first_game }

const cup_and_plate = two_fields(length: 40, extra: 10, rest: 30) + """
  teams: Lions, Tigers, Bears, Wolves, Hawks, Owls, Eagles, Crows
  coach Ann Lee: Lions, Hawks
  game QF1: 08:00, North, Lions vs Tigers
  game SF1: 10:00, North, winner of QF1 vs Bears
  game Cup: 13:00, North, winner of SF1 vs Wolves
  game QF2: 09:00, South, Hawks vs Owls
  game SF2: 11:00, South, winner of QF2 vs Eagles
  game Plate: 13:00, South, loser of SF2 vs Crows

  """

test "an example gives only the last result of each of a coach's teams" with scenarios {
  printed = """
    POSSIBLE CLASHES (in some outcomes)

    Coach: Cup and Plate, 60 minutes short
      Cup    13:00-13:50  North  winner of SF1 vs Wolves
      Plate  13:00-13:50  South  loser of SF2 vs Crows
      Plate starts 50 minutes before Cup's latest finish, and the walk takes 10 minutes.
      For example:
      - Ann Lee with Lions and Hawks, if Lions win SF1 and Hawks lose SF2

    Clashes in 6 games: 0 certain, 1 possible.

    """

  expect_report(cup_and_plate, printed)
}

test "a team that's already in its game still has no result" with scenarios {
  printed = """
    POSSIBLE CLASHES (in some outcomes)

    Coach: Cup and Plate, 60 minutes short
      Cup    13:00-13:50  North  Lions (winner of SF1) vs Wolves
      Plate  13:00-13:50  South  loser of SF2 vs Crows
      Plate starts 50 minutes before Cup's latest finish, and the walk takes 10 minutes.
      For example:
      - Ann Lee with Lions and Hawks, if Hawks lose SF2

    Clashes left in 6 games: 0 certain, 1 possible.
    Results entered: 2. Past clashes: 0.

    """

  expect_report(cup_and_plate + "winner QF1: Lions\nwinner SF1: Lions\n", printed)
}

test "a rest example gives only its team's last result" with scenarios {
  input = two_fields(length: 40, extra: 10, rest: 30) + """
    teams: Lions, Tigers, Bears, Wolves, Hawks
    game QF1: 08:00, North, Lions vs Tigers
    game QF2: 08:00, South, Bears vs Wolves
    game SF: 10:00, North, winner of QF1 vs winner of QF2
    game Final: 11:00, North, winner of SF vs Hawks
    """

  printed = """
    CERTAIN CLASHES (in every outcome)

    Rest: SF and Final, 20 minutes short
      SF     10:00-10:50  North  winner of QF1 vs winner of QF2
      Final  11:00-11:50  North  winner of SF vs Hawks
      Final starts 10 minutes after SF's latest finish, and rest takes 30 minutes.
      For example:
      - Lions, if Lions win SF
      - Tigers, if Tigers win SF
      - Bears, if Bears win SF
      - and 1 more, which --all lists

    Clashes in 4 games: 1 certain, 0 possible.

    """

  expect_report(input, printed)
}

test "a team's last result may be a place in a pool" with scenarios {
  input = two_fields(length: 40, extra: 10, rest: 30) + """
    teams: Lions, Tigers, Bears, Wolves, Hawks, Owls, Eagles
    coach Ann Lee: Lions, Hawks
    pool A: Lions, Tigers
    pool B: Bears, Wolves
    pool Wild: 2nd in A, 2nd in B
    game A1: 09:00, North, Lions vs Tigers, pool A
    game B1: 09:00, South, Bears vs Wolves, pool B
    game Playoff: 11:00, North, 1st in Wild vs Eagles
    game Friendly: 11:30, South, Hawks vs Owls
    """

  printed = """
    POSSIBLE CLASHES (in some outcomes)

    Coach: Playoff and Friendly, 30 minutes short
      Playoff   11:00-11:50  North  1st in Wild vs Eagles
      Friendly  11:30-12:20  South  Hawks vs Owls
      Friendly starts 20 minutes before Playoff's latest finish, and the walk takes 10 minutes.
      For example:
      - Ann Lee with Lions and Hawks, if Lions finish 1st in Wild

    Clashes in 4 games: 0 certain, 1 possible.

    """

  expect_report(input, printed)
}

test "an example is shortened if its team is named in the later game" with scenarios {
  input = one_field(length: 40, extra: 10, rest: 30) + """
    teams: Lions, Tigers, Bears, Wolves, Hawks
    game QF: 08:00, North, Lions vs Tigers
    game SF: 09:30, North, winner of QF vs Bears
    game Final: 11:00, North, winner of SF vs Wolves
    game Friendly: 12:00, North, Lions vs Hawks
    game Show: 13:00, North, Hawks vs Bears
    """

  printed = """
    CERTAIN CLASHES (in every outcome)

    Rest: Friendly and Show, 20 minutes short
      Friendly  12:00-12:50  North  Lions vs Hawks
      Show      13:00-13:50  North  Hawks vs Bears
      Show starts 10 minutes after Friendly's latest finish, and rest takes 30 minutes.
      - Hawks, whatever the results

    POSSIBLE CLASHES (in some outcomes)

    Rest: Final and Friendly, 20 minutes short
      Final     11:00-11:50  North  winner of SF vs Wolves
      Friendly  12:00-12:50  North  Lions vs Hawks
      Friendly starts 10 minutes after Final's latest finish, and rest takes 30 minutes.
      For example:
      - Lions, if Lions win SF

    Clashes in 5 games: 1 certain, 1 possible.

    """

  expect_report(input, printed)
}

test "an earlier result stays if the team could have its last one and miss a game" with scenarios {
  input = with_first_game("A, B, C, D, E") + """
    game Upper: 11:00, North, winner of G1 vs C
    rest: 200
    game Lower: 13:00, North, loser of Upper vs D
    rest: 0
    game Final: 15:00, North, winner of Upper vs winner of Lower
    game Replay: 17:00, North, winner of Final vs E
    """

  expect report_of(input, "--all -").contains("""
      Replay starts 180 minutes after Lower's latest finish, and rest takes 200 minutes.
      For example:
      - D, if D win Final
      - C, if C lose Upper and C win Final
      - A, if A lose Upper and A win Final
      - B, if B lose Upper and B win Final

    """)
}

test "in a double elimination, only a team with a second way keeps a loss" with scenarios {
  input = one_field(length: 50, extra: 0, rest: 0) + """
    teams: Lions, Tigers, Bears
    game Upper: 09:00, North, Lions vs Tigers
    rest: 90
    game Lower: 10:00, North, loser of Upper vs Bears
    rest: 0
    game Final: 11:00, North, winner of Upper vs winner of Lower
    game Replay: 12:00, North, winner of Final vs loser of Final
    """

  printed = """
    CERTAIN CLASHES (in every outcome)

    Rest: Lower and Final, 80 minutes short
      Lower  10:00-10:50  North  loser of Upper vs Bears
      Final  11:00-11:50  North  winner of Upper vs winner of Lower
      Final starts 10 minutes after Lower's latest finish, and rest takes 90 minutes.
      For example:
      - Bears, if Bears win Lower
      - Lions, if Lions win Lower
      - Tigers, if Tigers win Lower

    Rest: Lower and Replay, 20 minutes short
      Lower   10:00-10:50  North  loser of Upper vs Bears
      Replay  12:00-12:50  North  winner of Final vs loser of Final
      Replay starts 70 minutes after Lower's latest finish, and rest takes 90 minutes.
      For example:
      - Bears, if Bears win Final
      - Lions, if Lions lose Upper and Lions win Final
      - Tigers, if Tigers lose Upper and Tigers win Final

    Clashes in 4 games: 2 certain, 0 possible.

    """

  expect_report(input, printed)
}

test "a team that goes on to two games at once keeps a result from each" with scenarios {
  input = with_first_game("A, B, C, D, E, F") + """
    game Cup: 11:00, North, winner of G1 vs C
    game Shield: 13:00, North, winner of G1 vs D
    game Cup Final: 15:00, North, winner of Cup vs E
    game Shield Final: 15:00, South, winner of Shield vs F
    """

  printed = report_of(input + each("", "\nwinner G1: A"))
  expect printed.contains("  - A, if A win Cup and A win Shield\n")
}

test "examples are in order of their whole ways" with scenarios {
  input = one_field(length: 40, extra: 10, rest: 30) + """
    teams: Lions, Tigers, Bears, Wolves, Hawks
    game R1: 08:00, North, Lions vs Tigers
    game QF: 09:30, North, winner of R1 vs Bears
    game SF: 11:00, North, winner of QF vs Wolves
    game Bronze: 12:00, North, loser of SF vs Hawks
    """

  printed = """
    CERTAIN CLASHES (in every outcome)

    Rest: SF and Bronze, 20 minutes short
      SF      11:00-11:50  North  winner of QF vs Wolves
      Bronze  12:00-12:50  North  loser of SF vs Hawks
      Bronze starts 10 minutes after SF's latest finish, and rest takes 30 minutes.
      For example:
      - Wolves, if Wolves lose SF
      - Bears, if Bears lose SF
      - Lions, if Lions lose SF
      - Tigers, if Tigers lose SF

    Clashes in 4 games: 1 certain, 0 possible.

    """

  expect_report(input, printed, "--all -")
}

test "any result can change the choice among equally short examples" with scenarios {
  input = two_fields(length: 50, extra: 10, rest: 30) + """
    teams: Lions, Tigers, Bears, Wolves, Hawks, Owls
    coach Ann Lee: Lions, Bears
    game G1: 09:00, North, Lions vs Tigers
    game Friendly: 09:00, South, Hawks vs Owls
    game G2: 11:30, North, loser of G1 vs Bears
    game G3: 11:00, South, Wolves vs winner of G2

    """

  in_common = """
    CERTAIN CLASHES (in every outcome)

    Rest: G3 and G2, 60 minutes short
      G3  11:00-12:00  South  Wolves vs winner of G2
      G2  11:30-12:30  North  loser of G1 vs Bears
      G2 starts 30 minutes before G3's latest finish, and rest takes 30 minutes.
      For example:
      - Bears, if Bears win G2
      - Lions, if Lions win G2
      - Tigers, if Tigers win G2

    Order: G2 and G3, 90 minutes short
      G2  11:30-12:30  North  loser of G1 vs Bears
      G3  11:00-12:00  South  Wolves vs winner of G2
      G3 starts 90 minutes before G2's latest finish, and needs its result.

    POSSIBLE CLASHES (in some outcomes)

    Coach: G3 and G2, 40 minutes short
      G3  11:00-12:00  South  Wolves vs winner of G2
      G2  11:30-12:30  North  loser of G1 vs Bears
      G2 starts 30 minutes before G3's latest finish, and the walk takes 10 minutes.
      For example:

    """

  before = """
      - Ann Lee with Lions and Bears, if Lions win G2

    Clashes in 4 games: 2 certain, 1 possible.

    """

  after = """
      - Ann Lee with Bears and Lions, if Lions lose G1 and Bears win G2

    Clashes left in 4 games: 2 certain, 1 possible.
    Results entered: 1. Past clashes: 0.

    """

  expect_report(input, in_common + before)
  expect_report(input + "winner Friendly: Hawks\n", in_common + after)
}

// "Ann with C and A, if A lose G1 and C win G2" is as short, and the close estimate would pick it.
test "a time or a finish doesn't change the choice among equally short examples" with scenarios {
  input = with_first_game("A, B, C, D") + """
    coach Ann: A, C
    game G2: 11:30, North, loser of G1 vs C
    game G3: 11:00, South, D vs winner of G2

    """

  printed = report_of(input + each("", "now: 08:00", "ended G1: 09:55"))
  expect printed.contains("  - Ann with A and C, if A win G2\n")
}
