import ./refusals { refusal_by }

// The given lines start at line 5.
fn draw_of(lines: [Str]) -> Draw {
  Draw(draft.parse("length: 50\nextra: 0\nrest: 0\nteams: A, B, C, D\n" + lines.join("\n")))
}

fn refusal(lines: [Str]) -> Text {
  refusal_by(() => { _ = draw_of(lines) })
}

fn awaited_by(cup: Draw, game: Size) -> List<Text> {
  stages = cup.details[cup.game_stages[game]].awaited.list()
  stages.map(stage => cup.details[stage].name.text).sorted()
}

test "a game may be listed before the game that feeds it" {
  cup = draw_of(["game Final: 12:00, N, C vs loser of Semi", "game Semi: 09:00, N, A vs B"])
  expect cup.game_stages == [1, 0]
  expect cup.bracket.stages[1].entrants == [:team(2), :place(Place { stage: 0, rank: loser })]
  expect awaited_by(cup, 0) == ["Semi"] and awaited_by(cup, 1).is_empty()
}

test "a wild card waits for the games of every pool that it's chosen from" {
  cup = draw_of([
    "pool East: A, B",
    "pool West: C, D",
    "pool Wild: 2nd in East, 2nd in West",
    "game E1: 09:00, N, A vs B, pool East",
    "game W1: 10:00, N, C vs D, pool West",
    "game Semi: 12:00, N, 1st in East vs 1st in Wild",
  ])

  expect awaited_by(cup, 2) == ["E1", "W1"]
}

test "a side has to exist" {
  expect refusal(["game G: 09:00, N, A vs E"]) == `5: there's no team named "E"`
  expect refusal(["game G: 09:00, N, A vs winner of H"]) == `5: there's no game named "H"`
  expect refusal(["game G: 09:00, N, A vs 1st in P"]) == `5: there's no pool named "P"`
  expect refusal(["pool P: B, C", "game G: 09:00, N, A vs 3rd in P"])
    == "6: pool P has only 2 teams"
}

test "a game can't depend on itself" {
  expect refusal(["game G: 09:00, N, A vs winner of G"]) == "5: game G depends on game G"
  expect refusal(["game G: 09:00, N, A vs winner of H", "game H: 09:00, N, B vs loser of G"])
    == "5: game G depends on game H, which depends on game G"
  expect refusal(["pool P: A", "game G: 09:00, N, A vs 1st in P, pool P"])
    == "6: game G depends on pool P, which depends on game G"
}

test "a pool's games have to be marked, and may cross over to another pool" {
  expect refusal(["pool P: A, B", "game G: 09:00, N, A vs B"]).starts_with("6: pool P has A, so ")
  expect refusal(["pool P: A, B", "game G: 09:00, N, C vs D"])
    == `5: A have no game that ends with ", pool P"`
  expect refusal(["pool P: A, B", "game G: 09:00, N, C vs D, pool P"])
    == "6: neither side of this game is in pool P"
  expect refusal(["pool P: A", "pool Q: B", "game G: 09:00, N, A vs B, pool P, pool Q"])
    == "accepted"
}

test "nothing can depend on the winner or the loser of a pool game" {
  next = "game H: 12:00, N, 1st in P vs {each("winner", "loser")} of G"
  expect refusal(["pool P: A, B", "game G: 09:00, N, A vs B, pool P", next])
    == "7: G is a pool game, so it may have no winner or loser"
}

test "a game that's marked as not counting isn't waited for, and has a winner and a loser" {
  cup = draw_of([
    "pool P: A, B",
    "game G: 09:00, N, A vs B, pool P",
    "game Friendly: 10:00, N, A vs C, not pool P",
    "game Final: 12:00, N, 1st in P vs D",
    "game Replay: 12:00, N, winner of Friendly vs loser of Friendly",
  ])

  expect awaited_by(cup, 2) == ["G"] and awaited_by(cup, 3) == ["Friendly"]
}

test "a game may count toward one side's pool and not the other's, and is then a pool game" {
  lines = [
    "pool P: A",
    "pool Q: B",
    "game G: 09:00, N, B vs C, pool Q",
    "game X: 10:00, N, A vs B, {each("pool P, not pool Q", "not pool Q, pool P")}",
    "game After P: 12:00, N, 1st in P vs D",
    "game After Q: 12:00, N, 1st in Q vs C",
  ].join("\n")

  cup = draw_of([lines])
  expect awaited_by(cup, 2) == ["X"] and awaited_by(cup, 3) == ["G"]
  expect refusal([lines, "game H: 14:00, N, winner of X vs D"])
    == "11: X is a pool game, so it may have no winner or loser"
}

test "a game that doesn't count isn't the pool game that a team needs" {
  expect refusal(["pool P: A, B", "game G: 09:00, N, A vs B, not pool P"])
    == `5: A have no game that ends with ", pool P"`
}

test "a mark of either form names a pool of one of the sides, and only once" {
  form = each("pool", "not pool")
  expect refusal(["game G: 09:00, N, A vs B, {form} P"]) == `5: there's no pool named "P"`
  expect refusal(["pool P: A, B", "game G: 09:00, N, C vs D, {form} P"])
    == "6: neither side of this game is in pool P"
  expect refusal([
    "pool P: A, B",
    "game G: 09:00, N, A vs B, {form} P, {each("pool", "not pool")} p",
  ]) == "6: this game names pool P twice"
}

test "a side needs a mark for each pool whose line it's on, however it's typed, and for no other" {
  pools = "pool P: A, B\npool Wild: 2nd in P, C\npool Plate: 2nd in P\n"
    + "game G1: 09:00, N, A vs B, pool P\ngame G2: 10:00, N, C vs D, pool Wild"
  game = "game H: 12:00, N, 1st in P vs 2ND IN p"
  expect refusal([pools, game]).starts_with("10: pool Wild has 2nd in p, so ")
  expect refusal([pools, "{game}, not pool Wild"]).starts_with("10: pool Plate has 2nd in p, so ")
  expect refusal([pools, "{game}, pool Plate, not pool Wild"]) == "accepted"
}
