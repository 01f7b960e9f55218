// Builds outcomes for proofs that one exists, and shows what a change to an outcome leaves alone.
part of bracket

// The outcome in which every stage finishes in the order that it was entered.
pub spec fn as_entered(stages: [Stage]) -> [[Int]] {
  claim is_outcome(stages, result)

  stages.map(stage => range_list(0, stage.entrants.size))
}

// Gives the place to the entrant, whose old place goes to the one that it displaces.
pub spec fn with_result(outcome: [[Int]], place: Place, entrant: Int) -> [[Int]] {
  order = outcome.get(place.stage) else return outcome
  outcome.with_item_at(place.stage, with_entrant_at(order, place.rank, entrant))
}

spec fn with_entrant_at(order: [Int], rank: Int, entrant: Int) -> [Int] {
  claim result.size == order.size
  claim if 0 <= rank < order.size {
    every at in 0..order.size { result[at] == swapped(order[at], order[rank], entrant) }
  }

  displaced = order.get(rank) else return order
  order.map(each => swapped(each, displaced, entrant))
}

spec fn swapped(value: Int, a: Int, b: Int) -> Int {
  if value == a { b } else if value == b { a } else { value }
}

// The number of stages up to and including the one that decides the slot.
pub spec fn depth(slot: Slot) -> Int {
  if slot is :place(place) { place.stage + 1 } else { 0 }
}

proof fn later_stages_change_nothing(
  stages: [Stage],
  one: [[Int]],
  other: [[Int]],
  slot: Slot,
  team: Team,
) {
  require depth(slot) <= one.size == other.size
  require every stage in 0..depth(slot) { one[stage] == other[stage] }
  require fills(stages, one, slot, team)
  decreases depth(slot)

  claim fills(stages, other, slot, team)

  :place(place) = slot else return
  source = stages[place.stage].entrants[one[place.stage][place.rank]]
  later_stages_change_nothing(stages, one, other, source, team)
}

// An outcome that takes the team to the slot, if it's listed for it.
spec fn outcome_with_path(stages: [Stage], slot: Slot, team: Team) -> [[Int]] {
  decreases depth(slot)

  :place(place) = slot else return as_entered(stages)
  stage = stages.get(place.stage) else return as_entered(stages)
  entrant = stage.entrants.find_where(each => may_fill(stages, each, team)) else return []
  if depth(stage.entrants[entrant]) > place.stage { return [] }
  with_result(outcome_with_path(stages, stage.entrants[entrant], team), place, entrant)
}

proof fn path_is_followed(bracket: Bracket, slot: Slot, team: Team) {
  require is_defined(bracket.stages, slot, bracket.stages.size)
  require may_fill(bracket.stages, slot, team)
  decreases depth(slot)

  claim is_outcome(bracket.stages, outcome_with_path(bracket.stages, slot, team))
  claim fills(bracket.stages, outcome_with_path(bracket.stages, slot, team), slot, team)

  :place(place) = slot else return
  stages = bracket.stages
  entrants = stages[place.stage].entrants
  entrant = entrants.find_where(each => may_fill(stages, each, team)) else return
  path_is_followed(bracket, entrants[entrant], team)
  before = outcome_with_path(stages, entrants[entrant], team)
  after = with_result(before, place, entrant)
  later_stages_change_nothing(stages, before, after, entrants[entrant], team)
}

// This is `no_team_is_overlooked`, for every outcome, slot and team at once.
pub proof fn no_team_is_ever_overlooked(bracket: Bracket) {
  claim every outcome: [[Int]] {
    every slot: Slot {
      every team: Team {
        if fills(bracket.stages, outcome, slot, team) { may_fill(bracket.stages, slot, team) }
      }
    }
  } by {
    no_team_is_overlooked(bracket, outcome, slot, team)
  }
}

// Any team that an outcome puts in the stage is one of the stage's `teams`.
pub proof fn players_are_listed(bracket: Bracket, index: Size) {
  require index < bracket.stages.size

  claim every outcome: [[Int]] {
    every team: Team {
      if plays_in(bracket.stages, outcome, bracket.stages[index].entrants, team) {
        bracket.stages[index].teams.has(team)
      }
    }
  }

  no_team_is_ever_overlooked(bracket)
}

// An outcome puts some team in every slot.
pub proof fn slot_is_filled(bracket: Bracket, outcome: [[Int]], slot: Slot) {
  require is_outcome(bracket.stages, outcome)
    and is_defined(bracket.stages, slot, bracket.stages.size)
  decreases depth(slot)

  claim any team: Team {
    fills(bracket.stages, outcome, slot, team) and may_fill(bracket.stages, slot, team)
  }

  :place(place) = slot else {
    prove if slot is :team(team) { fills(bracket.stages, outcome, slot, team) }
    return
  }

  source = bracket.stages[place.stage].entrants[outcome[place.stage][place.rank]]
  slot_is_filled(bracket, outcome, source)
}

pub proof fn slot_has_one_team(stages: [Stage], outcome: [[Int]], slot: Slot, a: Team, b: Team) {
  require fills(stages, outcome, slot, a) and fills(stages, outcome, slot, b)
  decreases depth(slot)

  claim a == b

  :place(place) = slot else return
  source = stages[place.stage].entrants[outcome[place.stage][place.rank]]
  slot_has_one_team(stages, outcome, source, a, b)
}

spec fn is_ruled_out(stages: [Stage], entrants: [Slot], place: Place) -> Bool {
  place.stage < stages.size
    and every slot in entrants { are_never_same(stages, slot, :place(place)) }
}

// What the stage says about which slots have different teams is true in every outcome.
spec fn is_rightly_noted(stages: [Stage], stage: Stage) -> Bool {
  opaque
  (not stage.has_distinct_entrants or always_differ(stages, stage.entrants))
    and every place in stage.ruled_out { is_ruled_out(stages, stage.entrants, place) }
}

proof fn added_stage_changes_nothing(
  stages: [Stage],
  added: Stage,
  outcome: [[Int]],
  slot: Slot,
  team: Team,
) {
  require depth(slot) <= stages.size <= outcome.size
  require fills(stages + [added], outcome, slot, team)
  decreases depth(slot)

  claim fills(stages, outcome[..stages.size], slot, team)

  :place(place) = slot else return
  source = stages[place.stage].entrants[outcome[place.stage][place.rank]]
  added_stage_changes_nothing(stages, added, outcome, source, team)
}

proof fn slots_stay_apart(stages: [Stage], added: Stage, one: Slot, other: Slot) {
  require depth(one) <= stages.size and depth(other) <= stages.size
  require are_never_same(stages, one, other)

  claim are_never_same(stages + [added], one, other)

  prove every outcome: [[Int]] {
    every team: Team {
      not (is_outcome(stages + [added], outcome)
        and fills(stages + [added], outcome, one, team)
        and fills(stages + [added], outcome, other, team))
    }
  } by {
    if is_outcome(stages + [added], outcome)
        and fills(stages + [added], outcome, one, team)
        and fills(stages + [added], outcome, other, team) {
      // Then the team was already in both slots, in this outcome without its last stage.
      added_stage_changes_nothing(stages, added, outcome, one, team)
      added_stage_changes_nothing(stages, added, outcome, other, team)
    }
  }
}

proof fn note_stays_right(stages: [Stage], added: Stage, stage: Stage) {
  require every slot in stage.entrants { depth(slot) <= stages.size }
  require is_rightly_noted(stages, stage)

  claim is_rightly_noted(stages + [added], stage)

  prove every one: Slot {
    every other: Slot {
      if depth(one) <= stages.size
          and depth(other) <= stages.size
          and are_never_same(stages, one, other) {
        are_never_same(stages + [added], one, other)
      }
    }
  } by {
    slots_stay_apart(stages, added, one, other)
  }
}

proof fn notes_stay_right(bracket: Bracket, added: Stage) {
  require are_defined(bracket.stages, added.entrants) and is_rightly_noted(bracket.stages, added)

  claim every stage in bracket.stages + [added] {
    is_rightly_noted(bracket.stages + [added], stage)
  } by {
    note_stays_right(bracket.stages, added, stage)
  }
}

// A place goes to one of its stage's entrants.
proof fn ruled_out_stays_apart(bracket: Bracket, early: Place, late: Place) {
  claim if late.stage < bracket.stages.size and bracket.stages[late.stage].ruled_out.has(early) {
    are_never_same(bracket.stages, :place(early), :place(late))
      and are_never_same(bracket.stages, :place(late), :place(early))
  }
}

proof fn other_teams_stay_apart(bracket: Bracket, one: Slot, other: Slot) {
  claim are_never_same(bracket.stages, one, other) or any team: Team {
    may_fill(bracket.stages, one, team) and may_fill(bracket.stages, other, team)
  }

  no_team_is_ever_overlooked(bracket)
}
