import random
import ./bracket { loser, winner }
import ./bracket_model { all_outcomes, bracket_of, place, random_valid_bracket, team_count }

test "a final only ensures an earlier game for a team that has no way around it" {
  losers_game = [place(0, loser), :team(2)]
  cup = bracket_of([[:team(0), :team(1)], losers_game, [place(0, winner), place(1, winner)]])
  expect slots_that_ensure(cup, losers_game, 2).has(place(2, winner))
  expect not slots_that_ensure(cup, losers_game, 0).has(place(2, winner))
}

test "a slot ensures a game exactly when no outcome has the team in just the slot" (seed: u64) {
  var rng = random.new(seed)
  (cup, slots) = random_valid_bracket(edit rng)
  outcomes = all_outcomes(cup)
  sides = rng.sample(slots, 2)
  for team in 0..team_count {
    ensuring = slots_that_ensure(cup, sides, team)
    for slot in slots {
      matching = outcomes.filter(outcome => outcome.team_in(slot) == team)
      if matching.is_empty() { continue }
      expect ensuring.has(slot)
        == matching.all(outcome => sides.any(side => outcome.team_in(side) == team))
    }
  }
}
