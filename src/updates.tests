import ./schedule

// The lines that a test adds start at line 12.
const opening = """
  fields: North
  teams: Lions, Tigers, Bears, Hawks, Owls
  pool A: Lions, Tigers, Bears
  length: 50
  extra: 10
  rest: 30
  game A1: 08:00, North, Lions vs Tigers, pool A
  game A2: 10:00, North, Tigers vs Bears, pool A
  game Semi: 12:00, North, 2nd in A vs Hawks
  game Final: 14:00, North, 1st in A vs winner of Semi
  game Late: 23:30, North, Hawks vs Owls

  """

fn refusal(more: Str) -> Text { refusal_of(opening + more) }

fn refusal_of(text: Str) -> Text {
  _ = schedule.parse(text) catch e { return "{e.line else 0}: {e.message}" }
  "accepted"
}

test "a finish comes after the kickoff, on its day" {
  expect refusal(each("ended A1: 08:01", "Ended final: 2:01 pm", "ended Late: 23:59")) == "accepted"
  (game, time) = each(("A1", "08:00"), ("Final", "2:50am"), ("Late", "00:20"))
  expect refusal("ended {game}: {time}")
    == "12: game {game} has to end after its kickoff, and on the same day"
}

test "a finish has a game, and is written as a kickoff is" {
  expect refusal("ended A: 09:00") == `12: there's no game named "A"`
  expect refusal("ended Final: 02:50").starts_with(`12: "02:50" could be night or day`)
  expect refusal("ended A1: 9:00").starts_with("12: expected a time")
}

test "a game has one finish" {
  expect refusal("ended A1: 09:00\nended a 1: 09:00") == "13: game A1 already has a finish"
}

test "the time now has a date exactly when the games have days" {
  dated = "day: 2027-05-01\n{opening}"
  time = each("13:30", "1:30pm", "1:30 PM")
  expect schedule.parse("{opening}Now: {time}").now == 13 * 60 + 30
  plan = schedule.parse("{dated}now: 2027-05-02 {time}")
  expect plan.now == plan.games[0].period.kickoff + (24 + 5) * 60 + 30
  expect refusal("now: 2027-05-02 {time}").starts_with("12: the games have no days")
  expect refusal_of("now: {time}\n{dated}").starts_with("1: the games have days")
}

test "the time now is written as a kickoff is" {
  expect refusal("now: 01:30").starts_with(`12: "01:30" could be night or day`)
  expect refusal(each("now: 9:30", "now:", "now: 2027-05-02")).starts_with("12: expected a time")
  expect refusal("now: 2027-02-29 11:30").starts_with("12: expected a date")
}

test "a setting with only updates below it is still refused" {
  expect refusal("rest: 5\n{each("now: 11:30", "ended A1: 09:00")}")
    == "12: a setting applies to the games below it, and there are none"
}
