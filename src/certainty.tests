import random
import ./bracket { loser, winner }
import ./bracket_model { all_outcomes, bracket_of, place, random_bracket, team_count }

test "a clash that falls on one coach or another is certain" {
  cup = bracket_of([[:team(0), :team(1)]])
  ann = BitSet.of([0, 2])
  bob = BitSet.of([1, 3])
  expect is_certain(cup, [place(0, winner)], [:team(2), :team(3)], [ann, bob])
  expect not is_certain(cup, [place(0, winner)], [:team(2), :team(3)], [ann])
}

test "a team is certain to be in a rematch, though on neither side for sure" {
  cup = bracket_of([[:team(0), :team(1)]])
  expect is_certain(cup, [place(0, winner), place(0, loser)], [:team(2)], [BitSet.of([0, 2])])
}

test "a coach with two teams in a pool of three is certain to have one in the top two" {
  cup = bracket_of([[:team(0), :team(1), :team(2)]])
  expect is_certain(cup, [place(0, 0), place(0, 1)], [:team(3)], [BitSet.of([0, 1, 3])])
  expect not is_certain(cup, [place(0, 0)], [:team(3)], [BitSet.of([0, 1, 3])])
}

test "a clash is certain exactly when every outcome has it" (seed: u64) {
  var rng = random.new(seed)
  (cup, slots) = random_bracket(edit rng)
  outcomes = all_outcomes(cup)
  teams = BitSet.new().complement(team_count).list()
  largest_group = each(3, team_count)
  for _ in 0..10 {
    first = rng.sample(slots, 2)
    second = rng.sample(slots, 2)
    groups = List.filled_by(rng.below(5), _ => rng.sample(teams, rng.between(1, largest_group)))
    always_clashes = outcomes.all(outcome => groups.any(group => {
      first.any(slot => group.has(outcome.team_in(slot)))
        and second.any(slot => group.has(outcome.team_in(slot)))
    }))

    expect is_certain(cup, first, second, groups.map(group => BitSet.of(group))) == always_clashes
  }
}
