// Finds the fewest results that bring certain teams to two games together.
import bitset { BitSet }
import ./bracket {
  Bracket, Place, Slot, Stage, Team, fills, is_outcome, may_fill, no_team_is_overlooked, plays_in,
}
import ./results { Finish, are_consistent, fit_bracket, is_put_in, puts_in }
import ./tracing { Step, Trace }

part proofs/scenario

// Who has to be in the two games: one of these teams in both, or a different one in each.
pub type Goal = same_team(BitSet) | two_teams(BitSet)

pub fn Goal.teams(self) -> read BitSet {
  match self {
    :same_team(teams) | :two_teams(teams) => teams
  }
}

// Having team `a` in the first game and team `b` in the second meets the goal.
pub spec fn is_met_by(goal: Goal, a: Team, b: Team) -> Bool {
  match goal {
    :same_team(teams) => a == b and teams.has(a)
    :two_teams(teams) => a != b and teams.has(a) and teams.has(b)
  }
}

// Playing the tournament with this outcome meets the goal.
pub spec fn meets(
  stages: [Stage],
  outcome: [[Int]],
  first: [Slot],
  second: [Slot],
  goal: Goal,
) -> Bool {
  any a: Team {
    any b: Team {
      plays_in(stages, outcome, first, a)
        and plays_in(stages, outcome, second, b)
        and is_met_by(goal, a, b)
    }
  }
}

pub spec fn can_meet(stages: [Stage], first: [Slot], second: [Slot], goal: Goal) -> Bool {
  any outcome: [[Int]] {
    is_outcome(stages, outcome) and meets(stages, outcome, first, second, goal)
  }
}

// A team in each game, and the results that bring them there, earlier rounds first.
pub data Scenario { first: Team, second: Team, results: List<Finish> }

// The scenario's results are consistent, and bring its teams to the two games.
pub spec fn is_sound(stages: [Stage], first: [Slot], second: [Slot], found: Scenario) -> Bool {
  fit_bracket(stages, found.results)
    and (any slot in first { is_put_in(found.results, slot, found.first) })
    and (any slot in second { is_put_in(found.results, slot, found.second) })
}

// Returns a shortest scenario that meets the goal with one slot of each game, if any outcome does.
pub fn find(bracket: Bracket, first: [Slot], second: [Slot], goal: Goal) -> Scenario? {
  claim (result is not none) == can_meet(bracket.stages, first, second, goal)
  claim if result is some(found) {
    is_sound(bracket.stages, first, second, found) and is_met_by(goal, found.first, found.second)
  }

  found = try search(bracket, first, second, goal)
  is_right = goal.accepts(found.first, found.second)
    and are_consistent(bracket, found.results)
    and first.any(slot => puts_in(found.results, slot, found.first))
    and second.any(slot => puts_in(found.results, slot, found.second))
  if not is_right {
    panic("the search found results that don't lead to its goal")
  }

  proof sound_scenario_can_happen(bracket, first, second, goal, found)

  found
}

fn Goal.accepts(self, a: Team, b: Team) -> Bool {
  @teams().has(a) and @teams().has(b) and (a == b) == (self is :same_team(_))
}

fn Goal.excludes(self, slot: Slot) -> Bool { slot is :team(team) and not @teams().has(team) }

// Says whether the slots might meet the goal, going only by the teams that can reach each. The
// answer is exact when both are teams.
fn Goal.is_in_reach(self, bracket: Bracket, first: Slot, second: Slot) -> Bool {
  claim if may_meet(bracket.stages, first, second, self) { result }

  var here = bracket.teams_in(first), there = bracket.teams_in(second)
  here.retain_all(@teams())
  there.retain_all(@teams())
  match self {
    :same_team(_) => here.has_any(there)
    :two_teams(_) => {
      one = here.first_from(0) else return false
      other = there.first_from(0) else return false
      one != other
        or here.first_from(one + 1) is not none
        or there.first_from(other + 1) is not none
    }
  }
}

// A trace that the search has reached, and the index of the visit that it came from.
type Visit = start(Trace) | after(Size, Step)

fn Visit.left_to_trace(self) -> Trace {
  match self {
    :start(whole) => whole
    :after(_, step) => step.rest
  }
}

// Searches breadth first. Each step is one result, so the first scenario found is a shortest one.
fn search(bracket: Bracket, first: [Slot], second: [Slot], goal: Goal) -> Scenario? {
  claim if result is none { not can_meet(bracket.stages, first, second, goal) }

  var visits = starts(bracket, first, second, goal), seen = Set<Trace>()
  var at: Size = 0
  while at < visits.size {
    // It's safe to skip a trace that was seen before, since it already has a visit.
    invariant every path in seen { is_visited(visits, path) }
    invariant every done in 0..at {
      is_explored(bracket.stages, goal, visits[done].left_to_trace(), seen)
    }

    current = visits[at].left_to_trace()
    if current.first is [:team(one)] and current.second is [:team(other)] {
      return Scenario { first: one, second: other, results: results_for(bracket, visits, at) }
    }

    steps = promising_steps(bracket, current, goal)
    spec seen_before = seen
    for count, step in steps {
      invariant every path in seen { is_visited(visits, path) }
      invariant every path in seen_before { seen.has(path) }
      invariant every earlier in steps[..count] { seen.has(earlier.rest) }

      if seen.add(step.rest) { visits.push(:after(at, step)) }
    }

    prove if tracing.has_only_teams(current) { current.first.size != 1 or current.second.size != 1 }
    at += 1
  }

  proof nothing_is_missed(bracket, first, second, goal, visits, seen)
  none
}

fn starts(bracket: Bracket, first: [Slot], second: [Slot], goal: Goal) -> List<Visit> {
  claim has_starts(bracket.stages, first, second, goal, result)

  var visits = List<Visit>()
  for i, here in first {
    invariant has_starts(bracket.stages, first[..i], second, goal, visits)

    for j, there in second {
      invariant has_starts(bracket.stages, first[..i], second, goal, visits)
      invariant has_starts(bracket.stages, [here], second[..j], goal, visits)

      if goal.is_in_reach(bracket, here, there) { visits.push(:start(Trace([here], [there]))) }
    }
  }

  visits
}

fn promising_steps(bracket: Bracket, path: Trace, goal: Goal) -> List<Step> {
  claim come_closer(bracket.stages, goal, path, result)

  var steps = path.steps(bracket, source => not goal.excludes(source))
  spec wanted = steps
  steps.retain(step => goal.is_in_reach(bracket, step.rest.first[0], step.rest.second[0]))
  proof some_step_comes_closer(bracket, goal, path, wanted, steps)
  steps
}

// Retraces the search from a visit to its start, which goes forward through the tournament.
fn results_for(bracket: Bracket, visits: [Visit], last: Size) -> List<Finish> {
  var finishes = List<Finish>(), at = last
  while visits[at] is :after(previous, step) {
    team = match bracket.stages[step.place.stage].entrants[step.entrant] {
      :team(named) => named
      :place(source) => {
        earlier = finishes.last_where(finish => finish.place == source)
        earlier?.team else panic("every place was traced back to a team")
      }
    }

    finishes.push(Finish { place: step.place, entrant: step.entrant, team })
    at = previous
  }

  finishes
}
