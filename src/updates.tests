import ./schedule

// The lines that a test adds start at line 12.
const opening = """
  fields: North
  teams: Lions, Tigers, Bears, Hawks, Owls
  pool A: Lions, Tigers, Bears
  length: 50
  extra: 10
  rest: 30
  game A1: 08:00, North, Lions vs Tigers, pool A
  game A2: 10:00, North, Tigers vs Bears, pool A
  game Semi: 12:00, North, 2nd in A vs Hawks
  game Final: 14:00, North, 1st in A vs winner of Semi
  game Late: 23:30, North, Hawks vs Owls

  """

fn refusal(more: Str) -> Text { refusal_of(opening + more) }

fn refusal_of(text: Str) -> Text {
  _ = schedule.parse(text) catch e { return "{e.line else 0}: {e.message}" }
  "accepted"
}

test "a finish comes after the kickoff, on its day" {
  expect refusal(each("ended A1: 08:01", "Ended final: 2:01 pm", "ended Late: 23:59")) == "accepted"
  (game, time) = each(("A1", "08:00"), ("Final", "2:50am"), ("Late", "00:20"))
  expect refusal("ended {game}: {time}")
    == "12: game {game} has to end after its kickoff, and on the same day"
}

test "a finish has a game, and is written as a kickoff is" {
  expect refusal("ended A: 09:00") == `12: there's no game named "A"`
  expect refusal("ended Final: 02:50").starts_with(`12: "02:50" could be night or day`)
  expect refusal("ended A1: 9:00").starts_with("12: expected a time")
}

test "a game has one finish" {
  expect refusal("ended A1: 09:00\nended a 1: 09:00") == "13: game A1 already has a finish"
}
