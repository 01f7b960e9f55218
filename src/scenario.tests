import random
import ./bracket { loser, winner }
import ./bracket_model { Outcome, all_outcomes, bracket_of, place, random_bracket, team_count }

fn everyone() -> BitSet { BitSet.new().complement(team_count) }

test "the winner and the loser of a game are never the same team" {
  cup = bracket_of([[:team(0), :team(1)]])
  expect find(cup, [place(0, winner)], [place(0, loser)], :same_team(everyone())) is none
  expect find(cup, [place(0, winner)], [place(0, loser)], :two_teams(everyone())) is not none
}

test "a game has only one winner" {
  cup = bracket_of([[:team(0), :team(1)]])
  expect find(cup, [place(0, winner)], [place(0, winner)], :two_teams(everyone())) is none
}

test "no team comes out of both halves of a double elimination" {
  cup = bracket_of([
    [:team(0), :team(1)],
    [:team(2), :team(3)],
    [place(0, winner), place(1, winner)],
    [place(0, loser), place(1, loser)],
    [place(2, loser), place(3, winner)],
  ])

  expect find(cup, [place(2, winner)], [place(4, winner)], :same_team(everyone())) is none
}

test "the scenario with the fewest results is chosen" {
  cup = bracket_of([[:team(0), :team(1)], [place(0, winner), :team(2)]])
  found = find(cup, [place(1, winner)], [:team(3)], :two_teams(everyone()))
  expect found is some(Scenario { first: 2, second: 3, results: [_], way_length: 1 })
}

fn meets(outcome: Outcome, first: [Slot], second: [Slot], teams: [Team], is_same: Bool) -> Bool {
  here = first.map(slot => outcome.team_in(slot)).filter(team => teams.has(team))
  there = second.map(slot => outcome.team_in(slot)).filter(team => teams.has(team))
  here.any(one => there.any(other => (one == other) == is_same))
}

test "a scenario is found exactly when some outcome meets the goal" (seed: u64, is_same: Bool) {
  var rng = random.new(seed)
  (cup, slots) = random_bracket(edit rng)
  outcomes = all_outcomes(cup)
  for _ in 0..10 {
    first = rng.sample(slots, rng.between(1, 2))
    second = rng.sample(slots, rng.between(1, 2))
    teams = rng.sample(everyone().list(), rng.between(1, team_count))
    goal: Goal = if is_same { :same_team(BitSet.of(teams)) } else { :two_teams(BitSet.of(teams)) }
    answer = find(cup, first, second, goal)
    expect (answer is not none) == outcomes.any(one => meets(one, first, second, teams, is_same))

    found = answer else continue
    expect teams.has(found.first) and teams.has(found.second)
    expect (found.first == found.second) == is_same
    matching = outcomes.filter(outcome => {
      found.results.all(finish => outcome.team_in(:place(finish.place)) == finish.team)
    })

    expect not matching.is_empty()
    for outcome in matching {
      expect first.any(slot => outcome.team_in(slot) == found.first)
      expect second.any(slot => outcome.team_in(slot) == found.second)
    }
  }
}

// An estimate that's too high would let the search settle for more results than it needs.
test "the estimate of the results left is never too high" (seed: u64, is_same: Bool) {
  var rng = random.new(seed)
  (cup, slots) = random_bracket(edit rng)
  teams = BitSet.of(rng.sample(everyone().list(), rng.between(1, team_count)))
  goal: Goal = if is_same { :same_team(teams) } else { :two_teams(teams) }
  for here in slots {
    for there in slots {
      found = find(cup, [here], [there], goal) else continue
      for estimate in Estimate.all {
        expect goal.results_left(cup, Trace([here], [there]), estimate) <= found.results.size
      }

      expect find(cup, [here], [there], goal, :close)?.results.size == found.results.size
    }
  }
}
