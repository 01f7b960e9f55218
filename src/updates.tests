import random
import ./cup_model { latest_finish, random_cup, teams }
import ./refusals { refusal_of }
import ./schedule

// The lines that a test adds start at line 12.
const opening = """
  fields: North
  teams: Lions, Tigers, Bears, Hawks, Owls
  pool A: Lions, Tigers, Bears
  length: 50
  extra: 10
  rest: 30
  game A1: 08:00, North, Lions vs Tigers, pool A
  game A2: 10:00, North, Tigers vs Bears, pool A
  game Semi: 12:00, North, 2nd in A vs Hawks
  game Final: 14:00, North, 1st in A vs winner of Semi
  game Late: 23:30, North, Hawks vs Owls

  """

fn refusal(more: Str) -> Text { refusal_of(opening + more) }

test "a finish comes after the kickoff, on its day" {
  expect refusal(each("ended A1: 08:01", "Ended final: 2:01 pm", "ended Late: 23:59")) == "accepted"
  (game, time) = each(("A1", "08:00"), ("Final", "2:50am"), ("Late", "00:20"))
  expect refusal("ended {game}: {time}")
    == "12: game {game} has to end after its kickoff, and on the same day"
}

test "a finish has a game, and is written as a kickoff is" {
  expect refusal("ended A: 09:00") == `12: there's no game named "A"`
  expect refusal("ended Final: 02:50").starts_with(`12: "02:50" could be night or day`)
  expect refusal("ended A1: 9:00").starts_with("12: expected a time")
}

test "a game has one finish" {
  expect refusal("ended A1: 09:00\nended a 1: 09:00") == "13: game A1 already has a finish"
}

test "the time now has a date exactly when the games have days" {
  dated = "day: 2027-05-01\n{opening}"
  time = each("13:30", "1:30pm", "1:30 PM")
  expect schedule.parse("{opening}Now: {time}").now == 13 * 60 + 30
  second_day = "day: 2027-05-02\ngame Last: 18:00, North, Hawks vs Owls\n"
  plan = schedule.parse("{dated}{second_day}now: 2027-05-02 {time}")
  expect plan.now == plan.games[0].period.kickoff + (24 + 5) * 60 + 30
  expect refusal("now: 2027-05-02 {time}").starts_with("12: the games have no days")
  expect refusal_of("now: {time}\n{dated}").starts_with("1: the games have days")
}

test "the time now is written as a kickoff is" {
  expect refusal("now: 01:30").starts_with(`12: "01:30" could be night or day`)
  expect refusal(each("now: 9:30", "now:", "now: 2027-05-02")).starts_with("12: expected a time")
  expect refusal("now: 2027-02-29 11:30").starts_with("12: expected a date")
}

test "the time now is accepted exactly when some game finishes after it" (seed: u64) {
  set_time_limit(120s)
  var rng = random.new(seed)
  (planned, _) = random_cup(edit rng)
  (cup, text) = planned.under_way(edit rng)
  others = text.lines().filter(line => not line.starts_with("now:")).join("\n")
  for game in cup.games {
    for now in latest_finish(game) - 1..=latest_finish(game) + 1 {
      said = refusal_of("{cup.now_line(now)}\n{others}")
      if now < cup.last_finish() {
        expect said == "accepted"
      } else {
        expect said.starts_with("1: ")
        expect said.ends_with("the last finish is {cup.as_reported(cup.last_finish())}")
      }
    }
  }
}

test "a setting with only updates below it is still refused" {
  expect refusal("rest: 5\n{each("now: 11:30", "ended A1: 09:00", "standings A: ?, ?, ?")}")
    == "12: a setting applies to the games below it, and there are none"
}

test "a result names a game or a pool, and teams, however they're typed" {
  expect refusal("WINNER semi: hawks\nStandings a: ?, LIONS, ?") == "accepted"
  expect refusal("winner A: Lions") == `12: there's no game named "A"`
  expect refusal("standings Late: Hawks, Owls") == `12: there's no pool named "Late"`
  expect refusal(each("winner Late: Loins", "standings A: ?, Loins, ?"))
    == `12: there's no team named "Loins"`
  expect refusal("winner Late: ?") == `12: there's no team named "?"`
  expect refusal(each("winner Late:", "standings A: Lions, , ?")) == "12: a name is missing"
}

test "a pool game has no winner" {
  expect refusal("winner A1: Lions") == "12: A1 is a pool game, so it may have no winner or loser"
}

test "standings have one entry for each place, and each of the pool's teams at most once" {
  (entries, count) = each(("Lions, Bears", 2), ("Lions, ?, ?, ?", 4))
  expect refusal("standings A: {entries}")
    == "12: pool A has 3 places, and this line has {count}, so give each place a team or a ?"
  expect refusal("standings A: Lions, Owls, ?") == "12: Owls aren't in pool A"
  expect refusal("standings A: Lions, ?, lions") == "12: these standings have Lions twice"
}

test "a game or a pool has one result, even if the second agrees" {
  expect refusal("winner Late: Owls\nwinner late: Owls")
    == "13: line 12 already has a result for game Late"
  expect refusal("standings A: ?, ?, ?\nstandings A: Lions, ?, ?")
    == "13: line 12 already has a result for pool A"
  expect refusal("game A: 18:00, North, Hawks vs Owls\nwinner A: Owls\nstandings A: ?, ?, ?")
    == "accepted"
}

test "a result waits for all its sides, even if it names none of them" {
  expect refusal("winner Semi: Hawks\nstandings A: Lions, ?, ?")
    == "12: game Semi can't have a result until 2nd in A is known"
  expect refusal("pool B: loser of Late, 3rd in A\nwinner Late: Owls\nstandings B: ?, ?")
    == "14: pool B can't have a result until 3rd in A is known"
}

test "results don't excuse a mistake, and marks go by the sides as they're written" {
  expect refusal("game X: 18:00, North, winner of Late vs Owls\nwinner Late: Hawks")
    == "12: Owls would be in game X twice, if Owls win Late"
  expect refusal("game X: 18:00, North, 1st in A vs Owls, not pool A\nstandings A: Lions, ?, ?")
    == "12: neither side of this game is in pool A"
}

test "a winner is accepted exactly when both sides are known, and it's one of them" (seed: u64) {
  set_time_limit(120s)
  var rng = random.new(seed)
  (planned, _) = random_cup(edit rng)
  (cup, text) = planned.under_way(edit rng)
  for game in cup.games {
    if not game.pools.is_empty() or text.contains("winner {game.name}:") { continue }
    for team in teams {
      said = refusal_of("winner {game.name}: {team}\n{text}")
      if game.sides.first_where(side => cup.known(side) is none) is some(side) {
        expect said == "1: game {game.name} can't have a result until {side} is known"
      } else if game.sides.any(side => cup.known(side) == team) {
        expect said == "accepted"
      } else {
        expect said == "1: {team} aren't in game {game.name}"
      }
    }
  }
}
