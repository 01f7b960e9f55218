const opening = """
  fields: North
  teams: Lions, Tigers, Bears
  length: 50
  extra: 0
  rest: 30
  game G1: 10:00, North, Lions vs Tigers

  """

fn refusal(more: Str) -> Text {
  _ = parse(opening + more) catch e { return "{e.line else 0}: {e.message}" }
  "accepted"
}

test "games are put in order of kickoff, and coaches get their teams" {
  plan = parse(opening + "game G0: 08:00, north, Bears vs Lions\ncoach Ann: bears, LIONS")
  expect plan.games.map(game => game.name) == ["G0", "G1"]
  expect plan.sides(plan.games[0]) == [:team(2), :team(0)]
  expect plan.coaches[0].teams.list() == [0, 2]
}

test "a team that could meet itself is refused, with the results that lead there" {
  expect refusal("game G2: 12:00, North, Bears vs Bears")
    == "7: Bears would be in game G2 twice, whatever the results"
  expect refusal("game G2: 12:00, North, loser of G1 vs Tigers")
    == "7: Tigers would be in game G2 twice, if Tigers lose G1"
  expect refusal("pool P: winner of G1, loser of G1, winner of G1")
    == "7: Lions would be in pool P twice, if Lions win G1"
}

test "the winner of a game may play its loser" {
  expect refusal("game G2: 12:00, North, winner of G1 vs loser of G1") == "accepted"
}

test "coaches and fields are checked" {
  expect refusal("coach Ann: Lions, Tigres") == `7: there's no team named "Tigres"`
  expect refusal("coach Ann: Lions\ncoach Ann: Bears")
    == `8: line 7 already has a coach named "Ann"`
  expect refusal("game G2: 12:00, Nort, Bears vs Lions") == `7: there's no field named "Nort"`
}

test "one coach can't have two lines, with the name typed in two ways" {
  (one, other) = each(
    ("Ann Lee", "Ann Lee\u{200b}"),
    ("Pat O'Brien", "Pat O\u{2019}Brien"),
    ("J. R. Diaz", "J.R. Diaz"),
  )

  expect refusal("coach {one}: Lions\ncoach {other}: Bears")
    == "8: line 7 already has a coach named \"{other}\""
}
