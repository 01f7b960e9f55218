const semifinal = Period { kickoff: 540, length: 50, extra: 15 }

fn game_at(kickoff: Time) -> Period { Period { kickoff, length: 50 } }

test "the gap starts after extra time" {
  expect gap(semifinal, game_at(650)) == 45
  expect gap(semifinal, game_at(600)) == -5
}

test "exactly enough time passes, and a minute less doesn't" {
  expect not is_too_tight(semifinal, game_at(650), 45)
  expect is_too_tight(semifinal, game_at(649), 45)
}

test "games may be back to back, but not kick off together" {
  expect not is_too_tight(semifinal, game_at(605), 0)
  expect is_too_tight(semifinal, game_at(540), 0)
}

test "a real finish is on the day of the kickoff, even before 1970" {
  midnight = each(-3, 0, 20_000) * minutes_per_day
  game = Period { ..semifinal, kickoff: midnight + 540 }
  expect game.ended_at(541)?.latest_finish() == midnight + 541
  expect game.ended_at(540) is none
}
