// Why the results that are kept still bring each team to its game.
part of shortening

// Every outcome that puts the team in the slot also puts it on one of the sides.
spec fn ensures(stages: [Stage], slot: Slot, sides: [Slot], team: Team) -> Bool {
  every outcome: [[Int]] {
    if is_outcome(stages, outcome) and fills(stages, outcome, slot, team) {
      plays_in(stages, outcome, sides, team)
    }
  }
}

// Every entrant of a stage finishes in one of its places.
proof fn entrant_gets_place(bracket: Bracket, outcome: [[Int]], stage: Size, at: Int, team: Team) {
  require is_outcome(bracket.stages, outcome) and stage < bracket.stages.size
  require 0 <= at < bracket.stages[stage].entrants.size
  require fills(bracket.stages, outcome, bracket.stages[stage].entrants[at], team)

  claim any rank in 0..bracket.stages[stage].entrants.size {
    fills(bracket.stages, outcome, :place(Place { stage, rank }), team)
  }

  pigeonhole_in_range(outcome[stage], entrant => entrant, 0, outcome[stage].size)
  prove outcome[stage].has(at)
  rank = outcome[stage].find(at) else return
  prove fills(bracket.stages, outcome, :place(Place { stage, rank }), team)
}

proof fn entrants_ensure(bracket: Bracket, stage: Size, sides: [Slot], team: Team) {
  require stage < bracket.stages.size
  require every rank in 0..bracket.stages[stage].entrants.size {
    ensures(bracket.stages, :place(Place { stage, rank }), sides, team)
  }

  claim every slot in bracket.stages[stage].entrants { ensures(bracket.stages, slot, sides, team) }

  prove every at, slot in bracket.stages[stage].entrants {
    every outcome: [[Int]] {
      if is_outcome(bracket.stages, outcome) and fills(bracket.stages, outcome, slot, team) {
        plays_in(bracket.stages, outcome, sides, team)
      }
    }
  } by {
    entrant_gets_place(bracket, outcome, stage, at, team)
  }
}

proof fn places_ensure(bracket: Bracket, stage: Size, sides: [Slot], team: Team) {
  require stage < bracket.stages.size
  require every slot in bracket.stages[stage].entrants {
    ensures(bracket.stages, slot, sides, team) or not may_fill(bracket.stages, slot, team)
  }

  claim every rank: Size {
    ensures(bracket.stages, :place(Place { stage, rank }), sides, team)
  }

  no_team_is_ever_overlooked(bracket)
}

proof fn consistent_results_come_true(played: Bracket, finishes: [Finish]) {
  require results.fit_bracket(played.stages, finishes)

  claim any outcome: [[Int]] {
    is_outcome(played.stages, outcome) and come_true(played.stages, finishes, outcome)
  }

  results.consistent_results_can_happen(played, finishes)
  prove every outcome: [[Int]] {
    every finish in finishes {
      if results.happen_in(finishes, outcome) {
        fills(played.stages, outcome, :place(finish.place), finish.team)
      }
    }
  } by {
    results.consistent_results_decide(played, finishes, outcome, :place(finish.place), finish.team)
  }
}
