// Leaves the results that go without saying out of a scenario.
import ./bracket {
  Bracket, Place, Slot, Stage, Team, fills, is_outcome, may_fill, no_team_is_ever_overlooked,
  plays_in,
}
import ./results { Finish, come_true }
import ./scenario { Scenario }

part proofs/shortening

// The scenario's results can happen, and then its teams are in the two games, whatever else does.
pub spec fn is_sound(stages: [Stage], first: [Slot], second: [Slot], found: Scenario) -> Bool {
  (any outcome: [[Int]] {
    is_outcome(stages, outcome) and come_true(stages, found.results, outcome)
  })
    and every outcome: [[Int]] {
      if is_outcome(stages, outcome) and come_true(stages, found.results, outcome) {
        plays_in(stages, outcome, first, found.first)
          and plays_in(stages, outcome, second, found.second)
      }
    }
}

// No later result is about the same team.
spec fn is_last(finishes: [Finish], at: Int) -> Bool {
  finishes.get(at) is some(finish)
    and every later in at + 1..finishes.size { finishes[later].team != finish.team }
}

// Keeps each team's last result. If a team could have that result and still miss one of its games,
// the result that puts it in that game stays too.
pub fn shorten(bracket: Bracket, first: [Slot], second: [Slot], found: Scenario) -> Scenario {
  proved require scenario.gives_whole_way(bracket.stages, first, second, found)
  claim result.first == found.first and result.second == found.second
  claim result.way_length == found.way_length
  claim is_sound(bracket.stages, first, second, result)
  claim every finish in result.results { found.results.has(finish) }
  claim every at, finish in found.results {
    if is_last(found.results, at) { result.results.has(finish) }
  }

  kept = found.results.filter(finish => {
    last = found.results.last_where(each => each.team == finish.team) else panic("it's one of them")
    finish == last
      or (finish.team == found.first and is_needed(bracket, first, finish, last))
      or (finish.team == found.second and is_needed(bracket, second, finish, last))
  })

  proof consistent_results_come_true(bracket, found.results)
  Scenario { ..found, results: kept }
}

// Says whether the result puts its team on one of the sides, and the team's last result might not.
fn is_needed(bracket: Bracket, sides: [Slot], finish: Finish, last: Finish) -> Bool {
  claim if sides.has(:place(finish.place)) and not result {
    ensures(bracket.stages, :place(last.place), sides, finish.team)
  }

  if not sides.has(:place(finish.place)) { return false }

  // Usually the last result is from that very game, which is quicker to see.
  bracket.stages[last.place.stage].entrants != sides
    and not slots_that_ensure(bracket, sides, finish.team).has(:place(last.place))
}

// Returns the slots that the team can't fill without also being on one of these sides, whether
// that game comes earlier, later or in another branch.
fn slots_that_ensure(bracket: Bracket, sides: [Slot], team: Team) -> Set<Slot> {
  claim every slot in result { ensures(bracket.stages, slot, sides, team) }

  var ensuring = Set.of(sides)

  // Entering a stage is enough if every way out of it is.
  for index, stage in reverse bracket.stages {
    if not stage.teams.has(team) { continue }
    if every rank in 0..stage.entrants.size { ensuring.has(:place(Place { stage: index, rank })) } {
      proof entrants_ensure(bracket, index, sides, team)
      ensuring.extend(stage.entrants)
    }
  }

  // A place in a stage is enough if each of the team's ways into it is.
  for index, stage in bracket.stages {
    invariant every slot in ensuring { ensures(bracket.stages, slot, sides, team) }

    if not stage.teams.has(team) { continue }
    if stage.entrants.all(slot => ensuring.has(slot) or not bracket.is_open_to(slot, team)) {
      proof places_ensure(bracket, index, sides, team)
      for rank in 0..stage.entrants.size { ensuring.add(:place(Place { stage: index, rank })) }
    }
  }

  ensuring
}
