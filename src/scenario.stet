// Finds the fewest results that bring certain teams to two games together.
import bitset { BitSet }
import ./bracket {
  Bracket, Place, Slot, Stage, Team, are_never_same, fills, is_outcome, may_fill,
  no_team_is_ever_overlooked, plays_in, slot_has_one_team,
}
import ./results { Finish, are_consistent, fit_bracket, is_put_in, puts_in }
import ./tracing { Step, Trace }

part proofs/scenario

// Who has to be in the two games: one of these teams in both, or a different one in each.
pub type Goal = same_team(BitSet) | two_teams(BitSet)

pub fn Goal.teams(self) -> read BitSet {
  match self {
    :same_team(teams) | :two_teams(teams) => teams
  }
}

// Having team `a` in the first game and team `b` in the second meets the goal.
pub spec fn is_met_by(goal: Goal, a: Team, b: Team) -> Bool {
  match goal {
    :same_team(teams) => a == b and teams.has(a)
    :two_teams(teams) => a != b and teams.has(a) and teams.has(b)
  }
}

// Playing the tournament with this outcome meets the goal.
pub spec fn meets(
  stages: [Stage],
  outcome: [[Int]],
  first: [Slot],
  second: [Slot],
  goal: Goal,
) -> Bool {
  any a: Team {
    any b: Team {
      plays_in(stages, outcome, first, a)
        and plays_in(stages, outcome, second, b)
        and is_met_by(goal, a, b)
    }
  }
}

pub spec fn can_meet(stages: [Stage], first: [Slot], second: [Slot], goal: Goal) -> Bool {
  any outcome: [[Int]] {
    is_outcome(stages, outcome) and meets(stages, outcome, first, second, goal)
  }
}

// A team in each game, and the results that bring them there, earlier rounds first.
pub data Scenario {
  first: Team,
  second: Team,
  results: List<Finish>,
  way_length: Size,  // The number of results that it had before any shortening.
}

// The scenario's results are consistent, and take its teams round by round to the two games.
pub spec fn gives_whole_way(
  stages: [Stage],
  first: [Slot],
  second: [Slot],
  found: Scenario,
) -> Bool {
  fit_bracket(stages, found.results)
    and (any slot in first { is_put_in(found.results, slot, found.first) })
    and (any slot in second { is_put_in(found.results, slot, found.second) })
}

// How the search guesses the results that two teams still need. A rough guess may count one team
// for both games, and is slow when that team is rounds ahead of the other. Either gives a shortest
// scenario, but not always the same one.
pub type Estimate = rough | close

// Returns a shortest scenario that meets the goal with one slot of each game, if any outcome does.
pub fn find(
  bracket: Bracket,
  first: [Slot],
  second: [Slot],
  goal: Goal,
  estimate: Estimate = :rough,
) -> Scenario? {
  claim (result is not none) == can_meet(bracket.stages, first, second, goal)
  claim if result is some(found) {
    gives_whole_way(bracket.stages, first, second, found)
      and is_met_by(goal, found.first, found.second)
  }

  found = try search(bracket, first, second, goal, estimate)
  is_right = goal.accepts(found.first, found.second)
    and are_consistent(bracket, found.results)
    and first.any(slot => puts_in(found.results, slot, found.first))
    and second.any(slot => puts_in(found.results, slot, found.second))
  if not is_right {
    panic("the search found results that don't lead to its goal")
  }

  proof whole_way_can_happen(bracket, first, second, goal, found)

  found
}

fn Goal.accepts(self, a: Team, b: Team) -> Bool {
  @teams().has(a) and @teams().has(b) and (a == b) == (self is :same_team(_))
}

fn Goal.excludes(self, slot: Slot) -> Bool { slot is :team(team) and not @teams().has(team) }

// The goal's teams that can reach the slot.
fn Goal.teams_for(self, bracket: Bracket, slot: Slot) -> BitSet {
  var teams = bracket.teams_in(slot)
  teams.retain_all(@teams())
  teams
}

// Says whether the slots might meet the goal, without searching. The answer is exact when both are
// teams.
fn Goal.is_in_reach(self, bracket: Bracket, first: Slot, second: Slot) -> Bool {
  claim if may_meet(bracket.stages, first, second, self) { result }

  match self {
    :same_team(_) => {
      not bracket.are_apart(first, second)
        and @teams_for(bracket, first).has_any(bracket.teams_in(second))
    }
    :two_teams(_) => {
      if first == second { return false }
      here = @teams_for(bracket, first)
      there = @teams_for(bracket, second)
      one = here.first_from(0) else return false
      other = there.first_from(0) else return false
      one != other
        or here.first_from(one + 1) is not none
        or there.first_from(other + 1) is not none
    }
  }
}

// Returns a number of results that a trace in reach needs at least, to meet the goal. A step never
// lowers it by more than 1.
fn Goal.results_left(self, bracket: Bracket, path: Trace, estimate: Estimate) -> Int {
  if estimate is :close and self is :two_teams(_) {
    return @results_for_two(bracket, path.first[0], path.second[0])
  }

  here = @results_to_fill(bracket, path.first[0])
  there = @results_to_fill(bracket, path.second[0])

  // One team's results may count toward both games.
  if self is :same_team(_) { max(here, there) } else { here + there }
}

fn Goal.results_to_fill(self, bracket: Bracket, slot: Slot) -> Int {
  counts = @teams_for(bracket, slot).list().map(team => bracket.results_to_fill(slot, team))
  counts.min() else panic("a slot that's in reach is open to one of the goal's teams")
}

fn Goal.results_for_two(self, bracket: Bracket, first: Slot, second: Slot) -> Int {
  others = @nearest_two(bracket, second)
  totals = @nearest_two(bracket, first).flat_map(((here, one)) => {
    others.filter_map(((there, other)) => if one == other { none } else { some(here + there) })
  })

  totals.min() else panic("slots that are in reach are open to two different teams")
}

// Returns the two teams that need the fewest results to fill the slot, each after that number.
fn Goal.nearest_two(self, bracket: Bracket, slot: Slot) -> List<(Int, Team)> {
  teams = @teams_for(bracket, slot).list()
  var nearest = teams.map(team => (bracket.results_to_fill(slot, team), team))
  nearest.sort()
  nearest.truncate(2)
  nearest
}

// A trace that the search has reached, and the index of the visit that it came from.
type Visit = start(Trace) | after(Size, Step)

fn Visit.left_to_trace(self) -> Trace {
  match self {
    :start(whole) => whole
    :after(_, step) => step.rest
  }
}

// A visit that's yet to be explored, with the results that led to it and the fewest that a scenario
// through it could have.
data Lead { visit: Size, results_so_far: Int, least_total: Int }

fn lead_to(visit: Size, results_so_far: Int, results_left: Int) -> Lead {
  Lead { visit, results_so_far, least_total: results_so_far + results_left }
}

// A bracket has many equally short scenarios, so among equals it pays to finish one.
fn is_better(a: Lead, b: Lead) -> Bool {
  (a.least_total, b.results_so_far, a.visit) < (b.least_total, a.results_so_far, b.visit)
}

// This is an A* search: it always takes the lead that could be shortest, so the first scenario
// found is a shortest one.
fn search(
  bracket: Bracket,
  first: [Slot],
  second: [Slot],
  goal: Goal,
  estimate: Estimate,
) -> Scenario? {
  claim if result is none { not can_meet(bracket.stages, first, second, goal) }

  var visits = starts(bracket, first, second, goal), leads = Heap<Lead>(), seen = Set<Trace>()
  for at, visit in visits {
    invariant every earlier in 0..at { has_lead(leads.items(), earlier) }

    left = goal.results_left(bracket, visit.left_to_trace(), estimate)
    leads.push(lead_to(at, 0, left), is_better)
  }

  while leads.pop(is_better) is some(lead) {
    // It's safe to skip a trace that was seen before, since its steps already have visits.
    invariant has_starts(bracket.stages, first, second, goal, visits)
    invariant every path in seen { is_explored(bracket.stages, goal, path, visits) }
    invariant is_pending_or_seen(visits, leads.items(), seen)

    current = visits[lead.visit].left_to_trace()
    if current.first is [:team(one)] and current.second is [:team(other)] {
      results = results_for(bracket, visits, lead.visit)
      return Scenario { first: one, second: other, results, way_length: results.size }
    }

    if not seen.add(current) { continue }
    steps = promising_steps(bracket, current, goal)
    spec visits_before = visits
    for count, step in steps {
      invariant visits_before.is_prefix_of(visits)
      invariant is_pending_or_seen(visits, leads.items(), seen)
      invariant every earlier in steps[..count] { is_visited(visits, earlier.rest) }

      left = goal.results_left(bracket, step.rest, estimate)
      leads.push(lead_to(visits.size, lead.results_so_far + 1, left), is_better)
      visits.push(:after(lead.visit, step))
    }

    prove if tracing.has_only_teams(current) { current.first.size != 1 or current.second.size != 1 }
    prove is_explored(bracket.stages, goal, current, visits)
  }

  proof nothing_is_missed(bracket, first, second, goal, visits)
  none
}

fn starts(bracket: Bracket, first: [Slot], second: [Slot], goal: Goal) -> List<Visit> {
  claim has_starts(bracket.stages, first, second, goal, result)

  var visits = List<Visit>()
  for i, here in first {
    for j, there in second {
      invariant has_starts(bracket.stages, first[..i], second, goal, visits)
      invariant has_starts(bracket.stages, [here], second[..j], goal, visits)

      if goal.is_in_reach(bracket, here, there) { visits.push(:start(Trace([here], [there]))) }
    }
  }

  visits
}

fn promising_steps(bracket: Bracket, path: Trace, goal: Goal) -> List<Step> {
  claim come_closer(bracket.stages, goal, path, result)

  var steps = path.steps(bracket, source => not goal.excludes(source))
  spec wanted = steps
  steps.retain(step => goal.is_in_reach(bracket, step.rest.first[0], step.rest.second[0]))
  proof some_step_comes_closer(bracket, goal, path, wanted, steps)
  steps
}

// Retraces the search from a visit to its start, which goes forward through the tournament.
fn results_for(bracket: Bracket, visits: [Visit], last: Size) -> List<Finish> {
  var finishes = List<Finish>(), at = last
  while visits[at] is :after(previous, step) {
    team = match bracket.stages[step.place.stage].entrants[step.entrant] {
      :team(named) => named
      :place(source) => {
        earlier = finishes.last_where(finish => finish.place == source)
        earlier?.team else panic("every place was traced back to a team")
      }
    }

    finishes.push(Finish { place: step.place, entrant: step.entrant, team })
    at = previous
  }

  finishes
}
