// Checks a set of results against the bracket, independently of the search that found it.
import ./bracket {
  Bracket, Place, Slot, Stage, Team, as_entered, with_result, fills, is_defined, is_order,
  is_outcome,
}

part proofs/results

// One result: a team enters a stage as the entrant with this index, and finishes in this place.
pub data Finish { place: Place, entrant: Size, team: Team }

// Says whether the team is in the slot from the start, or gets there by one of the results.
pub fn puts_in(results: [Finish], slot: Slot, team: Team) -> Bool {
  claim result == is_put_in(results, slot, team)

  match slot {
    :team(named) => named == team
    :place(place) => results.any(finish => finish.place == place and finish.team == team)
  }
}

// Says whether each result's team reaches its stage by the other results, and no two results
// contradict each other.
pub fn are_consistent(bracket: Bracket, results: [Finish]) -> Bool {
  claim result == fit_bracket(bracket.stages, results)

  results.all(finish => is_entered(bracket, results, finish))
    and results.all(one => results.all(other => are_compatible(one, other)))
}

fn is_entered(bracket: Bracket, results: [Finish], finish: Finish) -> Bool {
  claim result == has_entered(bracket.stages, results, finish)

  stage = bracket.stages.get(finish.place.stage) else return false
  source = stage.entrants.get(finish.entrant) else return false
  finish.place.rank < stage.entrants.size and puts_in(results, source, finish.team)
}

fn are_compatible(one: Finish, other: Finish) -> Bool {
  one.place.stage != other.place.stage
    or (one.place.rank == other.place.rank) == (one.entrant == other.entrant)
}

pub spec fn is_put_in(results: [Finish], slot: Slot, team: Team) -> Bool {
  :place(place) = slot else return slot == :team(team)
  any finish in results { finish.place == place and finish.team == team }
}

spec fn has_entered(stages: [Stage], results: [Finish], finish: Finish) -> Bool {
  is_defined(stages, :place(finish.place), stages.size)
    and finish.entrant < stages[finish.place.stage].entrants.size
    and is_put_in(results, stages[finish.place.stage].entrants[finish.entrant], finish.team)
}

pub spec fn fit_bracket(stages: [Stage], results: [Finish]) -> Bool {
  (every finish in results { has_entered(stages, results, finish) }) and every one in results {
    every other in results { are_compatible(one, other) }
  }
}

// All the results happen in this outcome.
pub spec fn happen_in(results: [Finish], outcome: [[Int]]) -> Bool {
  every finish in results {
    finish.place.stage < outcome.size
      and finish.place.rank < outcome[finish.place.stage].size
      and outcome[finish.place.stage][finish.place.rank] == finish.entrant
  }
}

// The outcome puts the team of each of these results in its place.
pub spec fn come_true(stages: [Stage], finishes: [Finish], outcome: [[Int]]) -> Bool {
  every finish in finishes { fills(stages, outcome, :place(finish.place), finish.team) }
}

// Consistent results can all happen in one outcome of the whole tournament.
pub proof fn consistent_results_can_happen(bracket: Bracket, results: [Finish]) {
  require fit_bracket(bracket.stages, results)

  claim any outcome: [[Int]] {
    is_outcome(bracket.stages, outcome) and happen_in(results, outcome)
  }

  outcome_has_results(bracket.stages, results, results.size)
}

// Whatever else happens, consistent results put each team where they say they do.
pub proof fn consistent_results_decide(
  bracket: Bracket,
  results: [Finish],
  outcome: [[Int]],
  slot: Slot,
  team: Team,
) {
  require fit_bracket(bracket.stages, results) and happen_in(results, outcome)
  require is_put_in(results, slot, team)
  decreases match slot {
    :team(_) => 0
    :place(place) => place.stage + 1
  }

  claim fills(bracket.stages, outcome, slot, team)

  :place(place) = slot else return
  at = results.find_where(finish => finish.place == place and finish.team == team) else return
  source = bracket.stages[place.stage].entrants[results[at].entrant]
  consistent_results_decide(bracket, results, outcome, source, team)
}
