import random
import ./bracket_model { all_outcomes, bracket_of, place, random_bracket }

test "a team with a bye reaches the final, but not the game before it" {
  cup = bracket_of([[:team(0), :team(1)], [place(0, winner), :team(2)]])
  expect cup.teams_in(place(0, loser)).list() == [0, 1]
  expect cup.teams_in(place(1, winner)).list() == [0, 1, 2]
}

test "a slot's teams are exactly those that some outcome puts there" (seed: u64) {
  var rng = random.new(seed)
  (cup, slots) = random_bracket(edit rng)
  outcomes = all_outcomes(cup)
  for slot in slots {
    seen = Set.of(outcomes.map(outcome => outcome.team_in(slot)))
    expect cup.teams_in(slot).list() == seen.keys().sorted()
  }
}
