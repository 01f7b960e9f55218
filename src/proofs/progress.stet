// Why the remaining bracket can stand for the whole one. Each of its outcomes pairs with an outcome
// of the whole that agrees with the results, and the other way around, and paired outcomes put the
// same team in every slot.
part of progress

spec fn has_no_repeats(items: [Size]) -> Bool {
  every a in 0..items.size {
    every b in 0..items.size {
      if a != b { items[a] != items[b] }
    }
  }
}

// The list has each number below `size` once.
spec fn is_shuffle(items: [Size], size: Int) -> Bool {
  items.size == size
    and has_no_repeats(items)
    and every item: Size { items.has(item) == (item < size) }
}

spec fn slot_left(states: [StageState], slot: Slot) -> Slot {
  :place(place) = slot else return slot
  state = states.get(place.stage) else return slot
  if state.open_ranks.find(place.rank) is some(rank) and Size.of(rank) is some(open_rank) {
    return :place(Place { stage: place.stage, rank: open_rank })
  }

  entrant = state.order.get(place.rank) else return slot
  state.sides.get(entrant) else slot
}

spec fn are_left_of(played: Progress, slots: [Slot], left: [Slot]) -> Bool {
  are_defined(played.whole.stages, slots)
    and left.size == slots.size
    and every at, slot in slots { left[at] == slot_left(played.states, slot) }
}

// A place is settled exactly as the ranking says, or else because it's the only one left.
spec fn matches_ranking(state: StageState, ranking: [Team?]) -> Bool {
  every rank: Size {
    if (ranking.get(rank) else none) is some(team) {
      rank < state.order.size
        and not state.open_ranks.has(rank)
        and state.sides.get(state.order[rank]) == some(:team(team))
    } else {
      rank >= state.order.size or state.open_ranks.has(rank) or every other in 0..state.order.size {
        other == rank or (ranking.get(other) else none) is not none
      }
    }
  }
}

spec fn ranking_of(entered: Map<Size, Ranking>, stage: Size) -> [Team?] {
  if entered.get(stage) is some(ranking) { ranking } else { [] }
}

// The state with this index is what the results leave of that stage.
spec fn is_state_of(
  stages: [Stage],
  entered: Map<Size, Ranking>,
  states: [StageState],
  index: Size,
) -> Bool {
  opaque
  stage = stages.get(index) else return false
  state = states.get(index) else return false
  state.sides.size == stage.entrants.size
    and (every at, slot in stage.entrants { state.sides[at] == slot_left(states, slot) })
    and matches_ranking(state, ranking_of(entered, index))
}

// The states are what the results leave of the first few stages.
spec fn are_states_so_far(
  stages: [Stage],
  entered: Map<Size, Ranking>,
  states: [StageState],
) -> Bool {
  every index: Size {
    if index < states.size { is_state_of(stages, entered, states, index) }
  }
}

// Each remaining stage is entered by the sides that have no place yet.
spec fn ranks_the_unplaced(remaining: [Stage], states: [StageState]) -> Bool {
  remaining.size == states.size and every index, state in states {
    remaining[index].entrants.size == state.open_ranks.size and every at, rank in state.open_ranks {
      remaining[index].entrants[at] == state.sides[state.order[rank]]
    }
  }
}

proof fn one_more_state_is_right(
  whole: Bracket,
  entered: Map<Size, Ranking>,
  states: [StageState],
  added: StageState,
) {
  require are_states_so_far(whole.stages, entered, states) and states.size < whole.stages.size
  require added.sides.size == whole.stages[states.size].entrants.size
  require every at, slot in whole.stages[states.size].entrants {
    added.sides[at] == slot_left(states, slot)
  }

  require matches_ranking(added, ranking_of(entered, states.size))

  claim are_states_so_far(whole.stages, entered, states + [added])
}

// `order` gives the settled places to their entrants, and the open ones as `left` does.
spec fn orders_pair(state: StageState, order: [Int], left: [Int]) -> Bool {
  is_order(order, state.sides.size)
    and is_order(left, state.open_ranks.size)
    and keeps_settled(state, order)
    and every at, rank in state.open_ranks {
      order[rank] == state.order[state.open_ranks[left[at]]]
    }
}

spec fn keeps_settled(state: StageState, order: [Int]) -> Bool {
  order.size == state.order.size
    and every rank, entrant in state.order { state.open_ranks.has(rank) or order[rank] == entrant }
}

spec fn outcomes_pair(played: Progress, outcome: [[Int]], left: [[Int]]) -> Bool {
  is_outcome(played.whole.stages, outcome)
    and is_outcome(played.remaining.stages, left)
    and every stage, state in played.states { orders_pair(state, outcome[stage], left[stage]) }
}

proof fn pair_has_same_team(
  played: Progress,
  outcome: [[Int]],
  left: [[Int]],
  slot: Slot,
  team: Team,
) {
  require outcomes_pair(played, outcome, left)
  require is_defined(played.whole.stages, slot, played.whole.stages.size)
  decreases depth(slot)

  claim fills(played.whole.stages, outcome, slot, team)
    == fills(played.remaining.stages, left, slot_left(played.states, slot), team)

  :place(place) = slot else return
  prove is_state_of(played.whole.stages, played.entered, played.states, place.stage)
  source = played.whole.stages[place.stage].entrants[outcome[place.stage][place.rank]]
  pair_has_same_team(played, outcome, left, source, team)

  // An open place goes to the same entrant in both outcomes, and a settled one is its entrant.
  if played.states[place.stage].open_ranks.find(place.rank) is some(at) {
    prove played.remaining.stages[place.stage].entrants[left[place.stage][at]]
      == slot_left(played.states, source)
  } else {
    prove slot_left(played.states, slot) == slot_left(played.states, source)
  }
}

proof fn pair_has_same_teams(
  played: Progress,
  outcome: [[Int]],
  left: [[Int]],
  slots: [Slot],
  slots_left: [Slot],
) {
  require outcomes_pair(played, outcome, left) and are_left_of(played, slots, slots_left)

  claim every team: Team {
    plays_in(played.whole.stages, outcome, slots, team)
      == plays_in(played.remaining.stages, left, slots_left, team)
  }

  prove every at, slot in slots {
    every team: Team {
      fills(played.whole.stages, outcome, slot, team)
        == fills(played.remaining.stages, left, slots_left[at], team)
    }
  } by {
    pair_has_same_team(played, outcome, left, slot, team)
  }
}

// The entrant that takes the rank if the open places go as in `left`.
spec fn entrant_given(state: StageState, left: [Int], rank: Int) -> Int {
  at = state.open_ranks.find_where(each => each == rank) else return state.order.get(rank) else -1
  open_rank = state.open_ranks.get(left.get(at) else -1) else return -1
  state.order.get(open_rank) else -1
}

spec fn whole_order(state: StageState, left: [Int]) -> [Int] {
  range_list(0, state.sides.size).map(rank => entrant_given(state, left, rank))
}

proof fn whole_order_pairs(state: StageState, left: [Int]) {
  require is_order(left, state.open_ranks.size)

  claim orders_pair(state, whole_order(state, left), left)
}

spec fn whole_outcome(played: Progress, left: [[Int]]) -> [[Int]] {
  opaque
  range_list(0, played.states.size)
    .map(stage => whole_order(played.states[stage], left.get(stage) else []))
}

// Each outcome of the remaining bracket pairs with one that agrees with the results.
proof fn whole_outcome_pairs(played: Progress, left: [[Int]]) {
  require is_outcome(played.remaining.stages, left)

  claim outcomes_pair(played, whole_outcome(played, left), left)
  claim allows(played, whole_outcome(played, left))

  outcome = whole_outcome(played, left)
  sizes_match(played)
  prove every stage, state in played.states { orders_pair(state, outcome[stage], left[stage]) } by {
    whole_order_pairs(state, left[stage])
  }

  prove every place: Place {
    if entered_at(played.entered, place.stage, place.rank) is some(team) {
      fills(played.whole.stages, outcome, :place(place), team)
    }
  } by {
    if entered_at(played.entered, place.stage, place.rank) is some(team) {
      pair_has_same_team(played, outcome, left, :place(place), team)
    }
  }
}

proof fn sizes_match(played: Progress) {
  claim every stage, state in played.states {
    state.sides.size == played.whole.stages[stage].entrants.size
      and state.open_ranks.size == played.remaining.stages[stage].entrants.size
  }
}

// The entrant of the remaining stage that stands for this entrant of the whole one.
spec fn entrant_left(state: StageState, entrant: Int) -> Int {
  state.open_ranks.find_where(rank => (state.order.get(rank) else -1) == entrant) else -1
}

spec fn order_left(state: StageState, order: [Int]) -> [Int] {
  state.open_ranks.map(rank => entrant_left(state, order.get(rank) else -1))
}

proof fn order_left_pairs(state: StageState, order: [Int]) {
  require is_order(order, state.sides.size) and keeps_settled(state, order)

  claim orders_pair(state, order, order_left(state, order))

  left = order_left(state, order)
  prove every at, rank in state.open_ranks {
    0 <= left[at] < state.open_ranks.size and order[rank] == state.order[state.open_ranks[left[at]]]
  } by {
    // The entrant's rank in the state's own order is open too, or it would have two places.
    prove state.order.has(order[rank])
  }
}

// In an outcome that agrees with the results, a settled place has the entrant and the team that its
// stage's state says.
proof fn place_stays_settled(played: Progress, outcome: [[Int]], place: Place, team: Team) {
  require allows(played, outcome)
  require is_defined(played.whole.stages, :place(place), played.whole.stages.size)
  require slot_left(played.states, :place(place)) == :team(team)
  decreases (place.stage, Int(entered_at(played.entered, place.stage, place.rank) is none))

  claim fills(played.whole.stages, outcome, :place(place), team)
  claim played.states[place.stage].order.get(place.rank) is some(entrant)
    and outcome[place.stage][place.rank] == entrant

  stages = played.whole.stages
  prove is_state_of(stages, played.entered, played.states, place.stage)
  state = played.states[place.stage]
  entrants = stages[place.stage].entrants
  expected = state.order[place.rank]
  actual = outcome[place.stage][place.rank]
  prove slot_left(played.states, entrants[expected]) == :team(team)
  if entrants[expected] is :place(source) { place_stays_settled(played, outcome, source, team) }
  prove fills(stages, outcome, entrants[expected], team)

  if entered_at(played.entered, place.stage, place.rank) is not none {
    // No other entrant can be the same team.
    prove fills(stages, outcome, :place(place), team)
    entrant_is_unique(stages, outcome, place.stage, expected, actual, team)
  } else {
    // Every other entrant has a place of its own.
    prove state.order.has(actual)
    own = Place { stage: place.stage, rank: state.order.find(actual) else 0 }
    if own.rank != place.rank {
      prove entered_at(played.entered, own.stage, own.rank) is not none
      if entered_at(played.entered, own.stage, own.rank) is some(other) {
        place_stays_settled(played, outcome, own, other)
      }
    }
  }
}

proof fn entrant_is_unique(
  stages: [Stage],
  outcome: [[Int]],
  stage: Int,
  a: Int,
  b: Int,
  team: Team,
) {
  require entrants_differ(stages) and is_outcome(stages, outcome) and 0 <= stage < stages.size
  require 0 <= a < stages[stage].entrants.size and 0 <= b < stages[stage].entrants.size
  require fills(stages, outcome, stages[stage].entrants[a], team)
  require fills(stages, outcome, stages[stage].entrants[b], team)

  claim a == b
}

spec fn outcome_left(played: Progress, outcome: [[Int]]) -> [[Int]] {
  opaque
  range_list(0, played.states.size)
    .map(stage => order_left(played.states[stage], outcome.get(stage) else []))
}

// Each outcome that agrees with the results pairs with one of the remaining bracket.
proof fn outcome_left_pairs(played: Progress, outcome: [[Int]]) {
  require allows(played, outcome)

  claim outcomes_pair(played, outcome, outcome_left(played, outcome))

  left = outcome_left(played, outcome)
  prove every stage, state in played.states { orders_pair(state, outcome[stage], left[stage]) } by {
    prove every rank, entrant in state.order {
      state.open_ranks.has(rank) or outcome[stage][rank] == entrant
    } by {
      if not state.open_ranks.has(rank) and state.sides[entrant] is :team(team) {
        place_stays_settled(played, outcome, Place { stage, rank }, team)
      }
    }

    order_left_pairs(state, outcome[stage])
  }
}

// The results that were entered never contradict each other.
pub proof fn some_outcome_is_allowed(played: Progress) {
  claim any outcome: [[Int]] { allows(played, outcome) }

  whole_outcome_pairs(played, as_entered(played.remaining.stages))
}

proof fn known_slot_has_its_team(played: Progress, slot: Slot) {
  claim every outcome: [[Int]] {
    if allows(played, outcome) and slot_left(played.states, slot) is :team(team) {
      fills(played.whole.stages, outcome, slot, team)
    }
  } by {
    if allows(played, outcome)
        and slot is :place(place)
        and slot_left(played.states, slot) is :team(team) {
      place_stays_settled(played, outcome, place, team)
    }
  }
}

proof fn same_teams_reach(played: Progress, slot: Slot) {
  require is_defined(played.whole.stages, slot, played.whole.stages.size)

  spec here = slot_left(played.states, slot)
  claim every team: Team {
    bracket.may_fill(played.remaining.stages, here, team) == can_fill(played, slot, team)
  } by {
    if bracket.may_fill(played.remaining.stages, here, team) {
      bracket.every_listed_team_can_reach(played.remaining, here, team)
      prove every left: [[Int]] {
        if is_outcome(played.remaining.stages, left)
            and fills(played.remaining.stages, left, here, team) {
          can_fill(played, slot, team)
        }
      } by {
        whole_outcome_pairs(played, left)
        pair_has_same_team(played, whole_outcome(played, left), left, slot, team)
      }
    }

    prove every outcome: [[Int]] {
      if allows(played, outcome) and fills(played.whole.stages, outcome, slot, team) {
        bracket.may_fill(played.remaining.stages, here, team)
      }
    } by {
      outcome_left_pairs(played, outcome)
      bracket.no_team_is_overlooked(played.remaining, outcome_left(played, outcome), here, team)
    }
  }
}

// The two outcomes put the same teams on these sides.
spec fn are_alike(
  played: Progress,
  outcome: [[Int]],
  left: [[Int]],
  slots: [Slot],
  slots_left: [Slot],
) -> Bool {
  every team: Team {
    plays_in(played.whole.stages, outcome, slots, team)
      == plays_in(played.remaining.stages, left, slots_left, team)
  }
}

proof fn same_games_are_played(
  played: Progress,
  first: [Slot],
  second: [Slot],
  here: [Slot],
  there: [Slot],
) {
  require are_left_of(played, first, here) and are_left_of(played, second, there)

  claim every outcome: [[Int]] {
    if allows(played, outcome) {
      is_outcome(played.remaining.stages, outcome_left(played, outcome))
        and are_alike(played, outcome, outcome_left(played, outcome), first, here)
        and are_alike(played, outcome, outcome_left(played, outcome), second, there)
    }
  } by {
    outcome_left_pairs(played, outcome)
  }

  claim every left: [[Int]] {
    if is_outcome(played.remaining.stages, left) {
      allows(played, whole_outcome(played, left))
        and are_alike(played, whole_outcome(played, left), left, first, here)
        and are_alike(played, whole_outcome(played, left), left, second, there)
    }
  } by {
    whole_outcome_pairs(played, left)
  }
}

proof fn same_goals_are_met(
  played: Progress,
  first: [Slot],
  second: [Slot],
  here: [Slot],
  there: [Slot],
  goal: Goal,
) {
  require are_left_of(played, first, here) and are_left_of(played, second, there)

  claim can_meet(played, first, second, goal)
    == scenario.can_meet(played.remaining.stages, here, there, goal)

  same_games_are_played(played, first, second, here, there)
}

proof fn same_groups_are_joined(
  played: Progress,
  first: [Slot],
  second: [Slot],
  here: [Slot],
  there: [Slot],
  groups: [BitSet],
) {
  require are_left_of(played, first, here) and are_left_of(played, second, there)

  claim always_joins(played, first, second, groups)
    == certainty.always_joins(played.remaining.stages, here, there, groups)

  same_games_are_played(played, first, second, here, there)
}

// `finish` is the result of the whole bracket that `left` stands for.
spec fn is_renumbered(played: Progress, left: Finish, finish: Finish) -> Bool {
  finish.team == left.team
    and is_defined(played.whole.stages, :place(finish.place), played.whole.stages.size)
    and slot_left(played.states, :place(finish.place)) == :place(left.place)
}

spec fn are_renumbered(played: Progress, left: [Finish], finishes: [Finish]) -> Bool {
  finishes.size == left.size
    and every at, finish in finishes { is_renumbered(played, left[at], finish) }
}

proof fn same_results_come_true(
  played: Progress,
  outcome: [[Int]],
  left: [[Int]],
  finishes_left: [Finish],
  finishes: [Finish],
) {
  require outcomes_pair(played, outcome, left) and are_renumbered(played, finishes_left, finishes)

  claim come_true(played.whole.stages, finishes, outcome)
    == come_true(played.remaining.stages, finishes_left, left)

  prove every at, finish in finishes {
    fills(played.whole.stages, outcome, :place(finish.place), finish.team) == fills(
      played.remaining.stages,
      left,
      :place(finishes_left[at].place),
      finishes_left[at].team,
    )
  } by {
    pair_has_same_team(played, outcome, left, :place(finish.place), finish.team)
  }
}

proof fn renumbered_is_sound(
  played: Progress,
  first: [Slot],
  second: [Slot],
  here: [Slot],
  there: [Slot],
  found_left: Scenario,
  found: Scenario,
) {
  require are_left_of(played, first, here) and are_left_of(played, second, there)
  require shortening.is_sound(played.remaining.stages, here, there, found_left)
  require found.first == found_left.first and found.second == found_left.second
  require are_renumbered(played, found_left.results, found.results)

  claim is_sound(played, first, second, found)

  stages = played.whole.stages
  prove every left: [[Int]] {
    if is_outcome(played.remaining.stages, left)
        and come_true(played.remaining.stages, found_left.results, left) {
      allows(played, whole_outcome(played, left))
        and come_true(stages, found.results, whole_outcome(played, left))
    }
  } by {
    whole_outcome_pairs(played, left)
  }

  prove every outcome: [[Int]] {
    if allows(played, outcome) and come_true(stages, found.results, outcome) {
      plays_in(stages, outcome, first, found.first)
        and plays_in(stages, outcome, second, found.second)
    }
  } by {
    left = outcome_left(played, outcome)
    outcome_left_pairs(played, outcome)

    // The results come true in what's left of the outcome too.
    same_results_come_true(played, outcome, left, found_left.results, found.results)

    // The first game has the same teams in the two outcomes.
    pair_has_same_teams(played, outcome, left, first, here)

    // So does the second.
    pair_has_same_teams(played, outcome, left, second, there)
  }
}
