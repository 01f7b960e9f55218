// Why the search finds a scenario exactly when some outcome meets the goal. If a trace leads to the
// goal, the search goes on to one that has less left to trace, and that can't go on forever.
part of scenario

// The goal is met by teams that are listed as able to reach the slots, and the slots can have the
// same team, or different ones, as it asks.
spec fn may_meet(stages: [Stage], here: Slot, there: Slot, goal: Goal) -> Bool {
  (if goal is :same_team(_) { not are_never_same(stages, here, there) } else { here != there })
    and any a: Team {
      any b: Team {
        may_fill(stages, here, a) and may_fill(stages, there, b) and is_met_by(goal, a, b)
      }
    }
}

// The trace follows one slot of each game, and in this outcome their teams meet the goal.
spec fn leads_to(stages: [Stage], outcome: [[Int]], path: Trace, goal: Goal) -> Bool {
  opaque
  is_outcome(stages, outcome)
    and path.first.size == 1
    and path.second.size == 1
    and tracing.is_valid(stages, path)
    and tracing.places_none_twice(path, outcome)
    and meets(stages, outcome, path.first, path.second, goal)
}

spec fn is_closer(stages: [Stage], outcome: [[Int]], goal: Goal, path: Trace, next: Trace) -> Bool {
  leads_to(stages, outcome, next, goal) and tracing.work_left(next) < tracing.work_left(path)
}

// In each outcome in which the trace leads to the goal, one of the steps comes closer to it.
spec fn come_closer(stages: [Stage], goal: Goal, path: Trace, steps: [Step]) -> Bool {
  every outcome: [[Int]] {
    if leads_to(stages, outcome, path, goal) and not tracing.has_only_teams(path) {
      any step in steps { is_closer(stages, outcome, goal, path, step.rest) }
    }
  }
}

spec fn is_explored(stages: [Stage], goal: Goal, path: Trace, visits: [Visit]) -> Bool {
  every outcome: [[Int]] {
    if leads_to(stages, outcome, path, goal) {
      any visit in visits {
        is_closer(stages, outcome, goal, path, visit.left_to_trace())
      }
    }
  }
}

spec fn is_visited(visits: [Visit], path: Trace) -> Bool {
  any visit in visits { visit.left_to_trace() == path }
}

spec fn has_lead(leads: [Lead], visit: Int) -> Bool {
  any lead in leads { lead.visit == visit }
}

spec fn is_pending_or_seen(visits: [Visit], leads: [Lead], seen: Set<Trace>) -> Bool {
  every at, visit in visits { has_lead(leads, at) or seen.has(visit.left_to_trace()) }
}

spec fn has_starts(
  stages: [Stage],
  first: [Slot],
  second: [Slot],
  goal: Goal,
  visits: [Visit],
) -> Bool {
  every here in first {
    every there in second {
      if may_meet(stages, here, there, goal) {
        any visit in visits { tracing.is_start(visit.left_to_trace(), [here], [there]) }
      }
    }
  }
}

// The entrant that takes the place in this outcome exists, and the goal doesn't exclude it.
spec fn is_worth_trying(stages: [Stage], outcome: [[Int]], goal: Goal, place: Place) -> Bool {
  stage = stages.get(place.stage) else return false
  source = stage.entrants.get(tracing.entrant_in(outcome, place)) else return false
  not goal.excludes(source)
}

proof fn entrant_is_wanted(
  bracket: Bracket,
  outcome: [[Int]],
  goal: Goal,
  path: Trace,
  place: Place,
) {
  require leads_to(bracket.stages, outcome, path, goal) and tracing.is_latest(path, place)

  claim is_worth_trying(bracket.stages, outcome, goal, place)
  claim not tracing.is_placed(path, place.stage, tracing.entrant_in(outcome, place))
}

proof fn met_goal_is_in_reach(
  bracket: Bracket,
  outcome: [[Int]],
  here: Slot,
  there: Slot,
  goal: Goal,
) {
  require is_outcome(bracket.stages, outcome)
    and meets(bracket.stages, outcome, [here], [there], goal)

  claim may_meet(bracket.stages, here, there, goal)

  no_team_is_ever_overlooked(bracket)

  prove every a: Team {
    every b: Team {
      if fills(bracket.stages, outcome, here, a) and fills(bracket.stages, outcome, here, b) {
        a == b
      }
    }
  } by {
    slot_has_one_team(bracket.stages, outcome, here, a, b)
  }
}

proof fn step_comes_closer(
  bracket: Bracket,
  outcome: [[Int]],
  goal: Goal,
  path: Trace,
  step: Step,
) {
  require leads_to(bracket.stages, outcome, path, goal)
    and tracing.is_step(bracket.stages, path, step)
  require step.entrant == tracing.entrant_in(outcome, step.place)

  claim is_closer(bracket.stages, outcome, goal, path, step.rest)
  claim step.rest.first.size == 1 and step.rest.second.size == 1
  claim may_meet(bracket.stages, step.rest.first[0], step.rest.second[0], goal)

  // The goal is still met, since the step brings the same teams to both games.
  tracing.step_keeps_teams(bracket, outcome, path, step)
  tracing.step_makes_progress(bracket, path, step)
  tracing.step_places_none_twice(bracket, outcome, path, step)
  met_goal_is_in_reach(bracket, outcome, step.rest.first[0], step.rest.second[0], goal)
}

proof fn some_step_comes_closer(
  bracket: Bracket,
  goal: Goal,
  path: Trace,
  wanted: [Step],
  kept: [Step],
) {
  require tracing.are_all_steps(bracket.stages, path, wanted, source => not goal.excludes(source))
  require every step in wanted {
    if step.rest.first is [here]
        and step.rest.second is [there]
        and may_meet(bracket.stages, here, there, goal) {
      kept.has(step)
    }
  }

  claim come_closer(bracket.stages, goal, path, kept)

  stages = bracket.stages
  prove every outcome: [[Int]] {
    if leads_to(stages, outcome, path, goal) and not tracing.has_only_teams(path) {
      any step in kept { is_closer(stages, outcome, goal, path, step.rest) }
    }
  } by {
    prove every place: Place {
      if tracing.is_latest(path, place) {
        is_worth_trying(stages, outcome, goal, place)
          and not tracing.is_placed(path, place.stage, tracing.entrant_in(outcome, place))
      }
    } by {
      entrant_is_wanted(bracket, outcome, goal, path, place)
    }

    prove every step in wanted {
      if step.entrant == tracing.entrant_in(outcome, step.place) {
        is_closer(stages, outcome, goal, path, step.rest) and kept.has(step)
      }
    } by {
      step_comes_closer(bracket, outcome, goal, path, step)
    }
  }
}

proof fn no_visit_leads_to_goal(
  stages: [Stage],
  outcome: [[Int]],
  goal: Goal,
  visits: [Visit],
  path: Trace,
) {
  require every visit in visits { is_explored(stages, goal, visit.left_to_trace(), visits) }
  require is_visited(visits, path)
  decreases tracing.work_left(path)

  claim not leads_to(stages, outcome, path, goal)

  prove every next: Trace {
    if is_visited(visits, next) and tracing.work_left(next) < tracing.work_left(path) {
      not leads_to(stages, outcome, next, goal)
    }
  } by {
    no_visit_leads_to_goal(stages, outcome, goal, visits, next)
  }
}

proof fn nothing_is_missed(
  bracket: Bracket,
  first: [Slot],
  second: [Slot],
  goal: Goal,
  visits: [Visit],
) {
  require has_starts(bracket.stages, first, second, goal, visits)
  require every visit in visits {
    is_explored(bracket.stages, goal, visit.left_to_trace(), visits)
  }

  claim not can_meet(bracket.stages, first, second, goal)

  stages = bracket.stages
  prove every outcome: [[Int]] {
    if is_outcome(stages, outcome) { not meets(stages, outcome, first, second, goal) }
  } by {
    prove every visit in visits { not leads_to(stages, outcome, visit.left_to_trace(), goal) } by {
      no_visit_leads_to_goal(stages, outcome, goal, visits, visit.left_to_trace())
    }

    prove every here in first {
      every there in second { not meets(stages, outcome, [here], [there], goal) }
    } by {
      if meets(stages, outcome, [here], [there], goal) {
        met_goal_is_in_reach(bracket, outcome, here, there, goal)
      }
    }
  }
}

proof fn whole_way_can_happen(
  bracket: Bracket,
  first: [Slot],
  second: [Slot],
  goal: Goal,
  found: Scenario,
) {
  require gives_whole_way(bracket.stages, first, second, found)
    and is_met_by(goal, found.first, found.second)

  claim can_meet(bracket.stages, first, second, goal)

  results.consistent_results_can_happen(bracket, found.results)
  prove every outcome: [[Int]] {
    if results.happen_in(found.results, outcome) {
      plays_in(bracket.stages, outcome, first, found.first)
        and plays_in(bracket.stages, outcome, second, found.second)
    }
  } by {
    prove every slot: Slot {
      every team: Team {
        if is_put_in(found.results, slot, team) { fills(bracket.stages, outcome, slot, team) }
      }
    } by {
      results.consistent_results_decide(bracket, found.results, outcome, slot, team)
    }
  }
}
