import ./bracket { loser, winner }
import ./bracket_model { bracket_of, place }

// Teams 0 and 1 play, and the winner meets team 2.
fn cup() -> Bracket {
  bracket_of([[:team(0), :team(1)], [place(0, winner), :team(2)]])
}

fn finish_of(team: Team, stage: Size, entrant: Size, rank: Size) -> Finish {
  Finish { place: Place { stage, rank }, entrant, team }
}

test "a team's whole path is consistent" {
  path = [finish_of(1, 0, 1, winner), finish_of(1, 1, 0, loser)]
  expect are_consistent(cup(), path) and are_consistent(cup(), [])
  expect puts_in(path, place(1, loser), 1)
  expect not puts_in(path, place(1, winner), 1) and not puts_in(path, place(1, loser), 0)
}

test "a team can't finish a game that it didn't reach" {
  expect not are_consistent(cup(), [finish_of(1, 1, 0, winner)])
  expect not are_consistent(cup(), [finish_of(1, 0, 1, loser), finish_of(1, 1, 0, winner)])
  expect not are_consistent(cup(), [finish_of(2, 0, 0, winner)])
}

test "a game has one winner, who isn't its loser" {
  expect are_consistent(cup(), [finish_of(0, 0, 0, winner), finish_of(1, 0, 1, loser)])
  expect not are_consistent(cup(), [finish_of(0, 0, 0, winner), finish_of(1, 0, 1, winner)])
  expect not are_consistent(cup(), [finish_of(0, 0, 0, winner), finish_of(0, 0, 0, loser)])
}

test "a result needs a stage, an entrant and a rank that exist" {
  stray = each(finish_of(0, 2, 0, winner), finish_of(0, 0, 2, winner), finish_of(0, 0, 0, 2))
  expect not are_consistent(cup(), [stray])
}
