// Why the search is right about a clash being certain. If an outcome avoids the clash, the search
// always has a trace that it avoids, with less and less left to trace, so it can't run out. And the
// results that it chooses on the way to any trace can all happen, so a way out is a real one.
part of certainty

spec fn are_linked(links: Links, a: Team, b: Team) -> Bool {
  links.partners.get(a) is some(linked) and linked.has(b)
}

spec fn stands_for(links: Links, groups: [BitSet]) -> Bool {
  every a: Team {
    every b: Team { are_linked(links, a, b) == share_group(groups, a, b) }
  }
}

spec fn may_link(stages: [Stage], links: Links, here: Slot, there: Slot) -> Bool {
  any a: Team {
    any b: Team {
      may_fill(stages, here, a) and may_fill(stages, there, b) and are_linked(links, a, b)
    }
  }
}

spec fn must_link(stages: [Stage], links: Links, here: Slot, there: Slot) -> Bool {
  every a: Team {
    if may_fill(stages, here, a) {
      links.partners.has(a) and every b: Team {
        if may_fill(stages, there, b) and (here != there or a == b) { are_linked(links, a, b) }
      }
    }
  }
}

spec fn is_at_risk(stages: [Stage], links: Links, path: Trace) -> Bool {
  any here in path.first {
    any there in path.second { may_link(stages, links, here, there) }
  }
}

// `rest` has every two slots of the trace that may cause the clash, and no slots if there are none.
spec fn is_narrowed(stages: [Stage], links: Links, path: Trace, rest: Trace) -> Bool {
  tracing.is_part_of(path, rest)
    and (rest.first.is_empty() or is_at_risk(stages, links, rest))
    and every here in path.first {
      every there in path.second {
        if may_link(stages, links, here, there) { rest.first.has(here) and rest.second.has(there) }
      }
    }
}

spec fn has_clash(stages: [Stage], outcome: [[Int]], links: Links, path: Trace) -> Bool {
  any a: Team {
    any b: Team {
      plays_in(stages, outcome, path.first, a)
        and plays_in(stages, outcome, path.second, b)
        and are_linked(links, a, b)
    }
  }
}

// The outcome is still open to the trace, and its slots don't clash in it.
spec fn escapes(stages: [Stage], outcome: [[Int]], links: Links, path: Trace) -> Bool {
  opaque
  is_outcome(stages, outcome)
    and tracing.is_valid(stages, path)
    and tracing.places_none_twice(path, outcome)
    and not has_clash(stages, outcome, links, path)
}

// The search has come to a trace that the outcome escapes, with less than `limit` left to trace.
spec fn is_pursued(
  stages: [Stage],
  outcome: [[Int]],
  links: Links,
  limit: Int,
  pending: [Trace],
  seen: Set<Trace>,
) -> Bool {
  any path: Trace {
    (pending.has(path) or seen.has(path))
      and escapes(stages, outcome, links, path)
      and tracing.work_left(path) < limit
  }
}

spec fn misses_nothing(
  stages: [Stage],
  links: Links,
  start: Trace,
  pending: [Trace],
  seen: Set<Trace>,
) -> Bool {
  opaque
  every outcome: [[Int]] {
    (not escapes(stages, outcome, links, start)
        or is_pursued(stages, outcome, links, tracing.work_left(start) + 1, pending, seen))
      and every path in seen {
        if escapes(stages, outcome, links, path) {
          is_pursued(stages, outcome, links, tracing.work_left(path), pending, seen)
        }
      }
  }
}

// Each outcome that escapes the trace also escapes one of these, which has less left to trace.
spec fn are_ways_out(stages: [Stage], links: Links, path: Trace, ways: [Trace]) -> Bool {
  every outcome: [[Int]] {
    if is_at_risk(stages, links, path) and escapes(stages, outcome, links, path) {
      any next in ways {
        escapes(stages, outcome, links, next) and tracing.work_left(next) < tracing.work_left(path)
      }
    }
  }
}

spec fn has_sure_link(stages: [Stage], links: Links, path: Trace) -> Bool {
  any here in path.first {
    any there in path.second { must_link(stages, links, here, there) }
  }
}

// The sides have one of the teams in every outcome.
spec fn always_has_one_of(stages: [Stage], sides: [Slot], teams: BitSet) -> Bool {
  every outcome: [[Int]] {
    if is_outcome(stages, outcome) and are_defined(stages, sides) {
      any team: Team { plays_in(stages, outcome, sides, team) and teams.has(team) }
    }
  }
}

// If the team can reach the first game, every outcome gives the second a team that's linked to it.
spec fn always_meets_partner(stages: [Stage], links: Links, path: Trace, team: Team) -> Bool {
  linked = links.partners.get(team) else return false
  (every slot in path.first { not may_fill(stages, slot, team) })
    or always_has_one_of(stages, path.second, linked)
}

spec fn always_clashes(stages: [Stage], links: Links, path: Trace) -> Bool {
  every outcome: [[Int]] { not escapes(stages, outcome, links, path) }
}

proof fn sure_link_brings_clash(bracket: Bracket, links: Links, path: Trace) {
  claim if has_sure_link(bracket.stages, links, path) {
    always_clashes(bracket.stages, links, path)
  }

  every_slot_is_filled(bracket)
}

proof fn every_slot_is_filled(bracket: Bracket) {
  claim every outcome: [[Int]] {
    every slot: Slot {
      if is_outcome(bracket.stages, outcome)
          and is_defined(bracket.stages, slot, bracket.stages.size) {
        any team: Team {
          fills(bracket.stages, outcome, slot, team) and may_fill(bracket.stages, slot, team)
        }
      }
    }
  } by {
    slot_is_filled(bracket, outcome, slot)
  }
}

proof fn two_teams_take_two_sides(
  bracket: Bracket,
  one: Slot,
  other: Slot,
  teams: BitSet,
  others: [Team],
) {
  require every team: Team {
    if (may_fill(bracket.stages, one, team) or may_fill(bracket.stages, other, team))
        and not teams.has(team) {
      others.has(team)
    }
  }

  claim if others.size < 2 and are_never_same(bracket.stages, one, other) {
    always_has_one_of(bracket.stages, [one, other], teams)
  }

  every_slot_is_filled(bracket)
}

proof fn sure_partners_bring_clash(bracket: Bracket, links: Links, path: Trace, teams: BitSet) {
  require every team: Team {
    if teams.has(team) { always_meets_partner(bracket.stages, links, path, team) }
  }

  claim if always_has_one_of(bracket.stages, path.first, teams) {
    always_clashes(bracket.stages, links, path)
  }

  no_team_is_ever_overlooked(bracket)
}

proof fn some_step_escapes(bracket: Bracket, links: Links, path: Trace, steps: [Step]) {
  require not has_sure_link(bracket.stages, links, path)
  require tracing.are_all_steps(bracket.stages, path, steps, _ => true)

  claim are_ways_out(bracket.stages, links, path, steps.map(step => step.rest))

  stages = bracket.stages
  if not is_at_risk(stages, links, path) { return }
  prove every outcome: [[Int]] {
    if escapes(stages, outcome, links, path) {
      any step in steps {
        escapes(stages, outcome, links, step.rest)
          and tracing.work_left(step.rest) < tracing.work_left(path)
      }
    }
  } by {
    prove every place: Place {
      if tracing.is_latest(path, place) {
        place.stage < stages.size
          and 0 <= tracing.entrant_in(outcome, place) < stages[place.stage].entrants.size
          and not tracing.is_placed(path, place.stage, tracing.entrant_in(outcome, place))
      }
    }

    prove every step in steps {
      if step.entrant == tracing.entrant_in(outcome, step.place) {
        escapes(stages, outcome, links, step.rest)
          and tracing.work_left(step.rest) < tracing.work_left(path)
      }
    } by {
      step_still_escapes(bracket, outcome, links, path, step)
    }
  }
}

proof fn step_still_escapes(
  bracket: Bracket,
  outcome: [[Int]],
  links: Links,
  path: Trace,
  step: Step,
) {
  require escapes(bracket.stages, outcome, links, path)
    and tracing.is_step(bracket.stages, path, step)
  require step.entrant == tracing.entrant_in(outcome, step.place)

  claim escapes(bracket.stages, outcome, links, step.rest)
  claim tracing.work_left(step.rest) < tracing.work_left(path)

  tracing.step_makes_progress(bracket, path, step)
  tracing.step_keeps_teams(bracket, outcome, path, step)
  tracing.step_places_none_twice(bracket, outcome, path, step)
}

proof fn part_still_escapes(
  stages: [Stage],
  outcome: [[Int]],
  links: Links,
  path: Trace,
  rest: Trace,
) {
  require escapes(stages, outcome, links, path) and tracing.is_part_of(path, rest)

  claim escapes(stages, outcome, links, rest)

  tracing.part_places_none_twice(stages, outcome, path, rest)
}

// One turn of the search takes the last pending trace, and marks a part of it as seen.
proof fn search_goes_on(
  stages: [Stage],
  links: Links,
  start: Trace,
  was_pending: [Trace],
  was_seen: Set<Trace>,
  current: Trace,
  pending: [Trace],
  seen: Set<Trace>,
) {
  require misses_nothing(stages, links, start, was_pending, was_seen)
  require was_pending.size > 0 and was_pending[..was_pending.size - 1].is_prefix_of(pending)
  require tracing.is_part_of(was_pending[was_pending.size - 1], current)
  require every path: Trace { seen.has(path) == (was_seen.has(path) or path == current) }
  require was_seen.has(current) or every outcome: [[Int]] {
    if escapes(stages, outcome, links, current) {
      any next in pending {
        escapes(stages, outcome, links, next)
          and tracing.work_left(next) < tracing.work_left(current)
      }
    }
  }

  claim misses_nothing(stages, links, start, pending, seen)

  taken = was_pending[was_pending.size - 1]
  prove every outcome: [[Int]] {
    if escapes(stages, outcome, links, taken) { escapes(stages, outcome, links, current) }
  } by {
    part_still_escapes(stages, outcome, links, taken, current)
  }

  prove every path: Trace {
    if was_pending.has(path) { pending.has(path) or path == taken }
  }
}

proof fn pursuit_ends(
  stages: [Stage],
  outcome: [[Int]],
  links: Links,
  start: Trace,
  seen: Set<Trace>,
  path: Trace,
) {
  require is_outcome(stages, outcome)
    and misses_nothing(stages, links, start, [], seen)
    and seen.has(path)
  decreases tracing.work_left(path)

  claim not escapes(stages, outcome, links, path)

  prove every next: Trace {
    if seen.has(next) and tracing.work_left(next) < tracing.work_left(path) {
      not escapes(stages, outcome, links, next)
    }
  } by {
    pursuit_ends(stages, outcome, links, start, seen, next)
  }
}

proof fn nothing_escapes(
  stages: [Stage],
  groups: [BitSet],
  links: Links,
  start: Trace,
  seen: Set<Trace>,
) {
  require stands_for(links, groups) and misses_nothing(stages, links, start, [], seen)
  require tracing.is_start(start, start.first, start.second)
  require are_defined(stages, start.first) and are_defined(stages, start.second)

  claim always_joins(stages, start.first, start.second, groups)

  prove every outcome: [[Int]] {
    if is_outcome(stages, outcome) { has_clash(stages, outcome, links, start) }
  } by {
    prove every path in seen { not escapes(stages, outcome, links, path) } by {
      pursuit_ends(stages, outcome, links, start, seen, path)
    }
  }
}

spec fn is_next(stages: [Stage], path: Trace, next: Trace) -> Bool {
  any step: Step { tracing.is_step(stages, path, step) and step.rest == next }
}

// Given the results in `choices` that led to the trace, a clash can only come from its slots.
spec fn is_reached_by(
  stages: [Stage],
  links: Links,
  start: Trace,
  path: Trace,
  choices: [[Int]],
) -> Bool {
  is_outcome(stages, choices)
    and tracing.is_valid(stages, path)
    and tracing.places_none_twice(path, choices)
    and every outcome: [[Int]] {
      if tracing.keeps_choices(path, choices, outcome)
          and has_clash(stages, outcome, links, start) {
        has_clash(stages, outcome, links, path)
      }
    }
}

spec fn is_reachable(stages: [Stage], links: Links, start: Trace, path: Trace) -> Bool {
  opaque
  any choices: [[Int]] { is_reached_by(stages, links, start, path, choices) }
}

proof fn start_is_reachable(bracket: Bracket, links: Links, start: Trace) {
  require tracing.is_start(start, start.first, start.second)
  require are_defined(bracket.stages, start.first) and are_defined(bracket.stages, start.second)

  claim is_reachable(bracket.stages, links, start, start)

  prove is_reached_by(bracket.stages, links, start, start, as_entered(bracket.stages))
}

proof fn narrowing_keeps_clash(
  bracket: Bracket,
  outcome: [[Int]],
  links: Links,
  path: Trace,
  rest: Trace,
) {
  require is_narrowed(bracket.stages, links, path, rest)
    and has_clash(bracket.stages, outcome, links, path)

  claim has_clash(bracket.stages, outcome, links, rest)

  no_team_is_ever_overlooked(bracket)
}

proof fn narrowed_is_reachable(
  bracket: Bracket,
  links: Links,
  start: Trace,
  path: Trace,
  rest: Trace,
) {
  require is_reachable(bracket.stages, links, start, path)
    and is_narrowed(bracket.stages, links, path, rest)

  claim is_reachable(bracket.stages, links, start, rest)

  stages = bracket.stages
  prove every choices: [[Int]] {
    if is_reached_by(stages, links, start, path, choices) {
      is_reached_by(stages, links, start, rest, choices)
    }
  } by {
    tracing.part_places_none_twice(stages, choices, path, rest)
    prove every outcome: [[Int]] {
      if tracing.keeps_choices(rest, choices, outcome)
          and has_clash(stages, outcome, links, start) {
        has_clash(stages, outcome, links, rest)
      }
    } by {
      tracing.part_keeps_choices(stages, choices, outcome, path, rest)
      narrowing_keeps_clash(bracket, outcome, links, path, rest)
    }
  }
}

proof fn step_is_reachable(
  bracket: Bracket,
  links: Links,
  start: Trace,
  path: Trace,
  choices: [[Int]],
  step: Step,
) {
  require is_reached_by(bracket.stages, links, start, path, choices)
    and tracing.is_step(bracket.stages, path, step)

  claim is_reachable(bracket.stages, links, start, step.rest)

  stages = bracket.stages
  after = with_result(choices, step.place, step.entrant)
  tracing.step_makes_progress(bracket, path, step)
  tracing.step_can_be_chosen(bracket, choices, path, step)
  prove every outcome: [[Int]] {
    if tracing.keeps_choices(step.rest, after, outcome)
        and has_clash(stages, outcome, links, start) {
      has_clash(stages, outcome, links, step.rest)
    }
  }
}

proof fn steps_are_reachable(bracket: Bracket, links: Links, start: Trace, path: Trace) {
  require is_reachable(bracket.stages, links, start, path)

  claim every next: Trace {
    if is_next(bracket.stages, path, next) { is_reachable(bracket.stages, links, start, next) }
  }

  prove every choices: [[Int]] {
    every step: Step {
      if is_reached_by(bracket.stages, links, start, path, choices)
          and tracing.is_step(bracket.stages, path, step) {
        is_reachable(bracket.stages, links, start, step.rest)
      }
    }
  } by {
    step_is_reachable(bracket, links, start, path, choices, step)
  }
}

proof fn some_outcome_avoids(
  stages: [Stage],
  groups: [BitSet],
  links: Links,
  start: Trace,
  path: Trace,
) {
  require stands_for(links, groups)
    and is_reachable(stages, links, start, path)
    and path.first.is_empty()

  claim not always_joins(stages, start.first, start.second, groups)
}
