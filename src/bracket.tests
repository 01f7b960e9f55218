import random
import ./bracket_model { all_outcomes, bracket_of, place, random_bracket }

test "a team with a bye reaches the final, but not the game before it" {
  cup = bracket_of([[:team(0), :team(1)], [place(0, winner), :team(2)]])
  expect cup.teams_in(place(0, loser)).list() == [0, 1]
  expect cup.teams_in(place(1, winner)).list() == [0, 1, 2]
}

test "a slot's teams are exactly those that some outcome puts there" (seed: u64) {
  var rng = random.new(seed)
  (cup, slots) = random_bracket(edit rng)
  outcomes = all_outcomes(cup)
  for slot in slots {
    seen = Set.of(outcomes.map(outcome => outcome.team_in(slot)))
    expect cup.teams_in(slot).list() == seen.keys().sorted()
  }
}

// The proof only shows that slots which are called apart really are. Speed depends on the converse.
test "two slots are apart exactly when no outcome puts one team in both" (seed: u64) {
  var rng = random.new(seed)
  (cup, slots) = random_bracket(edit rng)
  outcomes = all_outcomes(cup)
  for one in slots {
    for other in slots {
      expect cup.are_apart(one, other)
        == outcomes.all(outcome => outcome.team_in(one) != outcome.team_in(other))
    }
  }
}

test "a team with two routes to a slot needs the results of the shorter" {
  cup = bracket_of([
    [:team(0), :team(1)],
    [place(0, loser), :team(2)],
    [place(1, winner), place(0, winner)],
  ])

  expect cup.results_to_fill(:team(0), 0) == 0
  expect cup.results_to_fill(place(1, winner), 2) == 1
  expect cup.results_to_fill(place(1, winner), 0) == 2
  expect cup.results_to_fill(place(2, winner), 0) == 2
}
