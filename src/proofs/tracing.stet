// What a trace means, and why a search through traces overlooks no outcome. Each outcome that
// places none of a trace's entrants twice takes one of its steps, which keeps the same teams and
// leaves less to trace.
part of tracing

pub spec fn follows(path: Trace, slot: Slot) -> Bool {
  path.first.has(slot) or path.second.has(slot)
}

pub spec fn is_start(path: Trace, first: [Slot], second: [Slot]) -> Bool {
  path.first == first and path.second == second and path.placed.is_empty()
}

pub spec fn has_only_teams(path: Trace) -> Bool {
  every slot: Slot {
    if follows(path, slot) { slot is :team(_) }
  }
}

spec fn is_deciding(path: Trace, stage: Int) -> Bool {
  any place: Place { follows(path, :place(place)) and place.stage == stage }
}

pub spec fn is_placed(path: Trace, stage: Int, index: Int) -> Bool {
  any entrant in path.placed { entrant.stage == stage and entrant.index == index }
}

pub spec fn is_latest(path: Trace, place: Place) -> Bool {
  follows(path, :place(place)) and every slot: Slot {
    if follows(path, slot) { depth(slot) <= place.stage + 1 }
  }
}

spec fn is_replaced(before: [Slot], place: Place, source: Slot, after: [Slot]) -> Bool {
  after.size == before.size and every at in 0..before.size {
    after[at] == if before[at] == :place(place) { source } else { before[at] }
  }
}

// The step gives one of the trace's latest places to an entrant that has none yet.
pub spec fn is_step(stages: [Stage], path: Trace, step: Step) -> Bool {
  stage = stages.get(step.place.stage) else return false
  source = stage.entrants.get(step.entrant) else return false
  chosen = Entrant { stage: step.place.stage, index: step.entrant }
  is_latest(path, step.place)
    and not path.placed.has(chosen)
    and is_replaced(path.first, step.place, source, step.rest.first)
    and is_replaced(path.second, step.place, source, step.rest.second)
    and every entrant: Entrant {
      step.rest.placed.has(entrant)
        == ((path.placed.has(entrant) or entrant == chosen)
          and is_deciding(step.rest, entrant.stage))
    }
}

// There's a step for each wanted entrant that could take one of the latest places.
pub spec fn are_all_steps(
  stages: [Stage],
  path: Trace,
  steps: [Step],
  is_wanted: fn(Slot) -> Bool,
) -> Bool {
  (every step in steps { is_step(stages, path, step) })
    and (has_only_teams(path) or any place: Place {
      is_latest(path, place)
        and place.stage < stages.size
        and every index, source in stages[place.stage].entrants {
          if is_wanted(source) and not is_placed(path, place.stage, index) {
            any step in steps { step.place == place and step.entrant == index }
          }
        }
    })
}

// The trace's slots exist, and none of them is later than the stage that's being decided.
pub spec fn is_valid(stages: [Stage], path: Trace) -> Bool {
  are_defined(stages, path.first)
    and are_defined(stages, path.second)
    and every entrant in path.placed {
      every slot: Slot {
        if follows(path, slot) { depth(slot) <= entrant.stage + 1 }
      }
    }
}

pub spec fn entrant_in(outcome: [[Int]], place: Place) -> Int {
  order = outcome.get(place.stage) else return -1
  order.get(place.rank) else -1
}

// The outcome gives none of the trace's places to an entrant that already has one.
pub spec fn places_none_twice(path: Trace, outcome: [[Int]]) -> Bool {
  every place: Place {
    if follows(path, :place(place)) { not is_placed(path, place.stage, entrant_in(outcome, place)) }
  }
}

// In this outcome, the two traces bring the same teams to each game.
pub spec fn have_same_teams(stages: [Stage], outcome: [[Int]], one: Trace, other: Trace) -> Bool {
  every team: Team {
    plays_in(stages, outcome, one.first, team) == plays_in(stages, outcome, other.first, team)
      and plays_in(stages, outcome, one.second, team)
        == plays_in(stages, outcome, other.second, team)
  }
}

pub spec fn work_left(path: Trace) -> Int {
  claim result >= 0

  path.first.sum(slot => depth(slot)) + path.second.sum(slot => depth(slot))
}

proof fn replacing_leaves_less(before: [Slot], place: Place, source: Slot, after: [Slot]) {
  require is_replaced(before, place, source, after) and depth(source) <= place.stage
  decreases before.size

  claim after.sum(slot => depth(slot)) + Int(before.has(:place(place)))
    <= before.sum(slot => depth(slot))

  if before.is_empty() { return }
  replacing_leaves_less(before[..before.size - 1], place, source, after[..before.size - 1])
}

pub proof fn step_makes_progress(bracket: Bracket, path: Trace, step: Step) {
  require is_valid(bracket.stages, path) and is_step(bracket.stages, path, step)

  claim is_valid(bracket.stages, step.rest) and work_left(step.rest) < work_left(path)

  source = bracket.stages[step.place.stage].entrants[step.entrant]
  replacing_leaves_less(path.first, step.place, source, step.rest.first)
  replacing_leaves_less(path.second, step.place, source, step.rest.second)
}

pub proof fn step_keeps_teams(bracket: Bracket, outcome: [[Int]], path: Trace, step: Step) {
  require is_step(bracket.stages, path, step) and entrant_in(outcome, step.place) == step.entrant

  claim have_same_teams(bracket.stages, outcome, path, step.rest)
}

pub proof fn step_places_none_twice(bracket: Bracket, outcome: [[Int]], path: Trace, step: Step) {
  require is_outcome(bracket.stages, outcome) and is_valid(bracket.stages, path)
  require is_step(bracket.stages, path, step) and entrant_in(outcome, step.place) == step.entrant
  require places_none_twice(path, outcome)

  claim places_none_twice(step.rest, outcome)
}

// `rest` follows some of the trace's slots, and remembers the choices that those depend on.
pub spec fn is_part_of(path: Trace, rest: Trace) -> Bool {
  (every slot in rest.first { path.first.has(slot) })
    and (every slot in rest.second { path.second.has(slot) })
    and work_left(rest) <= work_left(path)
    and every entrant: Entrant {
      rest.placed.has(entrant) == (path.placed.has(entrant) and is_deciding(rest, entrant.stage))
    }
}

pub proof fn part_places_none_twice(stages: [Stage], outcome: [[Int]], path: Trace, rest: Trace) {
  require is_part_of(path, rest) and is_valid(stages, path) and places_none_twice(path, outcome)

  claim is_valid(stages, rest) and places_none_twice(rest, outcome)
}

// The trace has finished with the stage, or has given the entrant a place in it.
spec fn is_decided(path: Trace, stage: Int, index: Int) -> Bool {
  is_placed(path, stage, index) or every slot: Slot {
    if follows(path, slot) { depth(slot) <= stage }
  }
}

// `choices` is an outcome with all the results that were chosen on the way to the trace. This says
// that `outcome` has them too, whatever it does with the rest.
pub spec fn keeps_choices(path: Trace, choices: [[Int]], outcome: [[Int]]) -> Bool {
  every place: Place {
    if entrant_in(choices, place) >= 0
        and is_decided(path, place.stage, entrant_in(choices, place)) {
      entrant_in(outcome, place) == entrant_in(choices, place)
    }
  }
}

pub proof fn part_keeps_choices(
  stages: [Stage],
  choices: [[Int]],
  outcome: [[Int]],
  path: Trace,
  rest: Trace,
) {
  require is_part_of(path, rest)
    and is_valid(stages, path)
    and keeps_choices(rest, choices, outcome)

  claim keeps_choices(path, choices, outcome)
}

// Any step can be added to the results that were chosen before it, without undoing one.
pub proof fn step_can_be_chosen(bracket: Bracket, choices: [[Int]], path: Trace, step: Step) {
  require is_outcome(bracket.stages, choices) and places_none_twice(path, choices)
  require is_valid(bracket.stages, path) and is_step(bracket.stages, path, step)

  spec after = with_result(choices, step.place, step.entrant)
  claim is_outcome(bracket.stages, after) and places_none_twice(step.rest, after)
  claim every outcome: [[Int]] {
    if keeps_choices(step.rest, after, outcome) {
      keeps_choices(path, choices, outcome) and entrant_in(outcome, step.place) == step.entrant
    }
  }

  step_places_none_twice(bracket, after, path, step)
  step_makes_progress(bracket, path, step)
  prove is_decided(step.rest, step.place.stage, step.entrant)

  prove every place: Place {
    if is_decided(path, place.stage, entrant_in(choices, place)) {
      is_decided(step.rest, place.stage, entrant_in(choices, place))
    }
  }
}
