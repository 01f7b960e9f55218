// G1 may last until 10:00.
const opening = """
  fields: North, South, Far
  walk North, South: 10
  walk: 40
  teams: Lions, Tigers
  length: 50
  extra: 10
  rest: 30
  game G1: 09:00, North, Lions vs Tigers

  """

// Hawks, Owls and Bears take part if the lines name them.
fn clashes_with(lines: [Str]) -> List<Text> {
  more = lines.join("\n")
  others = ["Hawks", "Owls", "Bears"].filter(team => more.contains(team))
  plan = schedule.parse(opening + others.map(team => "teams: {team}\n").join("") + more)
  find_all(plan).map(clash => {
    chance = if clash.is_certain { "certain" } else { "possible" }
    games = "{plan.games[clash.first].name} {plan.games[clash.second].name}"
    "{chance} {clash.kind.name} {games}{clash.cases.map(case => " {case.who}").join("")}"
  })
}

test "a field is taken until the latest finish" {
  expect clashes_with(["game G2: 09:59, North, Hawks vs Owls"]) == ["certain field G1 G2"]
  expect clashes_with(["game G2: 10:00, North, Hawks vs Owls"]).is_empty()
  expect clashes_with(["game G2: 09:00, South, Hawks vs Owls"]).is_empty()
}

test "rest is counted to the minute, and is certain to be short for whoever wins" {
  expect clashes_with(["game G2: 10:29, South, winner of G1 vs Owls"])
    == ["certain rest G1 G2 Lions Tigers"]
  expect clashes_with(["game G2: 10:30, South, winner of G1 vs Owls"]).is_empty()
}

test "a team needs time to walk, if that's longer than its rest" {
  expect clashes_with(["game G2: 10:39, Far, Lions vs Owls"]) == ["certain rest G1 G2 Lions"]
  expect clashes_with(["game G2: 10:40, Far, Lions vs Owls"]).is_empty()
}

test "the earlier game sets the rest" {
  expect clashes_with(["rest: 90", "game G2: 10:30, North, Lions vs Owls"]).is_empty()
  expect clashes_with(["rest: 90", "game G0: 07:00, North, Lions vs Owls"])
    == ["certain rest G0 G1 Lions"]
}

test "a winner may turn out to share a coach with a team that's playing elsewhere" {
  final = "coach Ann: Lions, Hawks\ngame G2: 11:00, North, winner of G1 vs Bears"
  expect clashes_with([final, "game G3: 12:09, South, Hawks vs Owls"])
    == ["possible coach G2 G3 Ann"]
  expect clashes_with([final, "game G3: 12:10, South, Hawks vs Owls"]).is_empty()
  expect clashes_with([final, "game G3: 12:09, South, Hawks vs Owls", "coach Bob: Tigers, Owls"])
    == ["certain coach G2 G3 Ann Bob"]
}

test "a winner and a loser can play at once, unless they share a coach" {
  upper = "game G2: 11:00, North, winner of G1 vs Hawks"
  lower = "game G3: 11:00, South, loser of G1 vs Owls"
  expect clashes_with([upper, lower, "coach Ann: Lions"]).is_empty()
  expect clashes_with([upper, lower, "coach Ann: Lions, Tigers"]) == ["certain coach G2 G3 Ann"]
}

test "a team in two places is a rest clash, and not its coach's too" {
  expect clashes_with(["coach Ann: Lions", "game G2: 09:00, South, Lions vs Owls"])
    == ["certain rest G1 G2 Lions"]
}

test "a game can't be played before the game that feeds it" {
  expect clashes_with(["game G0: 06:00am, North, winner of G1 vs Owls"]) == ["certain order G1 G0"]
}

test "a game that's two rounds too early has an order clash with the round before it" {
  expect clashes_with([
    "game G2: 12:00, North, winner of G1 vs Owls",
    "game G3: 06:00am, North, winner of G2 vs Bears",
  ]) == ["certain order G2 G3"]
}

test "a standing isn't known until the pool's last game is over" {
  expect clashes_with([
    "pool A: Hawks, Owls, Bears",
    "game A1: 09:00, South, Hawks vs Owls, pool A",
    "game A2: 12:00, South, Hawks vs Bears, pool A",
    "game Final: 12:59, North, 1st in A vs Lions",
  ]) == ["certain order A2 Final", "possible rest A2 Final Hawks Bears"]
}

test "rest is counted across midnight" {
  days = "day: 2027-12-31\n{opening}teams: Hawks, Owls\n"
    + "game G2: 23:30, North, Hawks vs Owls\nday: 2028-01-01\n"
  expect find_all(schedule.parse("{days}game G3: 00:59, North, Hawks vs Lions")).size == 1
  expect find_all(schedule.parse("{days}game G3: 01:00am, North, Hawks vs Lions")).is_empty()
  expect find_all(schedule.parse("{days}game G3: 09:00, North, Hawks vs Lions")).is_empty()
}
