// Finds every clash that some outcome would produce, among those that agree with the results.
import bitset { BitSet }
import ./bracket { Slot, Team, plays_in }
import ./certainty
import ./progress { allows }
import ./results { come_true }
import ./scenario { Goal, Scenario }
import ./schedule { Coach, Game, Schedule }
import ./timing { Minutes, is_too_tight }
import ./venue { walking_time }

part clash_rules, all_clear, proofs/clashes

pub type Kind =
  | order  // A game may kick off before a result that it needs is in.
  | field  // A field may still be in use.
  | rest   // A team may not get its rest.
  | coach  // A coach may not get from one team's game to another's.

// A team or a coach that a clash could affect, and the open results that would make it.
pub data Case { who: Text, scenario: Scenario }

pub data Clash {
  kind: Kind,
  first: Size,  // The index of the game that should be over first.
  second: Size,
  needed: Minutes,  // The time that there should be between the games.
  is_certain: Bool = true,
  cases: List<Case> = [],  // Shortest way first. An order or a field clash has none.
}

// Returns how much later the second game would have to kick off.
pub fn Clash.minutes_short(self, plan: Schedule) -> Int {
  claim if is_right(plan, self) {
    early = plan.games[@first]
    late = plan.games[@second]
    result >= 1
      and late.period.kickoff + result == finish_time(early) + time_needed(plan, @kind, early, late)
  }

  @needed - timing.gap(plan.games[@first].period, plan.games[@second].period)
}

// The clashes that aren't past, in order of their games' kickoffs, and the number that are.
pub data Findings { left: List<Clash>, past_count: Size }

pub fn find_left(plan: Schedule) -> Findings {
  claim leaves_only_past_out(plan, result.left)
  claim every clash in result.left {
    is_right(plan, clash) and not are_both_over(plan, clash.first, clash.second)
  }

  var left = find_all(plan)
  total = left.size
  left.retain(clash => not clash.is_past(plan))
  Findings { past_count: total - left.size, left }
}

fn Clash.is_past(self, plan: Schedule) -> Bool {
  claim result == are_both_over(plan, @first, @second)

  now = plan.now else return false
  plan.games[@first].period.latest_finish() <= now
    and plan.games[@second].period.latest_finish() <= now
}

// Returns the clashes, past or not, in order of their games' kickoffs.
fn find_all(plan: Schedule) -> List<Clash> {
  claim leaves_none_out(plan, result)
  claim every clash in result { is_right(plan, clash) }

  coaches_at = plan.games.map(game => coaches_reaching(plan, game))
  var found = List<Clash>()
  for first in 0..plan.games.size {
    for second in 0..plan.games.size {
      invariant every clash in found { is_right(plan, clash) }
      invariant covers_up_to(plan, found, first, second)

      between = clashes_between(plan, first, second, coaches_at)
      found.append(between)
    }
  }

  found
}

fn clashes_between(plan: Schedule, first: Size, second: Size, coaches_at: [BitSet]) -> List<Clash> {
  proved require lists_coaches(plan, coaches_at)
  claim covers_pair(plan, result, first, second)
  claim every clash in result { is_right(plan, clash) }

  var found = List<Clash>()
  if order_clash(plan, first, second) is some(clash) { found.push(clash) }

  // Only an order clash can have its games the wrong way around.
  if second <= first { return found }
  if field_clash(plan, first, second) is some(clash) { found.push(clash) }
  if rest_clash(plan, first, second) is some(clash) { found.push(clash) }
  if coach_clash(plan, first, second, coaches_at) is some(clash) { found.push(clash) }
  found
}

fn order_clash(plan: Schedule, first: Size, second: Size) -> Clash? {
  claim is_verdict(plan, :order, first, second, result)

  early = plan.games[first]
  late = plan.games[second]

  // This clash is in every outcome or none, and the results leave at least one.
  proof progress.some_outcome_is_allowed(plan.progress)
  if not is_too_tight(early.period, late.period, 0) { return none }
  if not plan.draw.details[late.stage].awaited.has(early.stage) { return none }
  Clash { kind: :order, first, second, needed: 0 }
}

fn field_clash(plan: Schedule, first: Size, second: Size) -> Clash? {
  proved require first < second
  claim is_verdict(plan, :field, first, second, result)

  early = plan.games[first]
  late = plan.games[second]

  // This clash is in every outcome or none, and the results leave at least one.
  proof progress.some_outcome_is_allowed(plan.progress)
  if early.field != late.field or not is_too_tight(early.period, late.period, 0) { return none }
  Clash { kind: :field, first, second, needed: 0 }
}

fn coaches_reaching(plan: Schedule, game: Game) -> BitSet {
  claim has_coaches(plan, game, result)

  var reaching = BitSet.new()
  for index, coach in plan.coaches {
    if coach.teams.has_any(plan.teams_reaching(game)) { reaching.add(index) }
  }

  reaching
}

// A team or a coach that can reach each of two games, though perhaps not in the same outcome.
data Candidate { who: Text, goal: Goal }

fn rest_clash(plan: Schedule, first: Size, second: Size) -> Clash? {
  proved require first < second
  claim is_verdict(plan, :rest, first, second, result)

  early = plan.games[first]
  late = plan.games[second]
  needed = max(early.rest, plan.venue.walk(early.field, late.field))
  if not is_too_tight(early.period, late.period, needed) { return none }

  // A final and a third-place game are open to the same teams, but never have one in common. One
  // search shows that much faster than a search for each team.
  proof players_are_listed(plan, early)
  proof players_are_listed(plan, late)
  any_team = Goal.same_team(plan.teams_reaching(early))
  _ = try plan.progress.find(plan.sides(early), plan.sides(late), any_team)

  teams = in_both(plan.teams_reaching(early), plan.teams_reaching(late))
  candidates = teams.map(team => {
    Candidate { who: plan.draw.teams.name_of(team), goal: :same_team(BitSet.of([team])) }
  })

  clash = confirm(plan, Clash { kind: :rest, first, second, needed }, candidates)
  proof team_cases_are_right(plan, early, late, candidates, cases_in(clash))
  clash
}

fn coach_clash(plan: Schedule, first: Size, second: Size, coaches_at: [BitSet]) -> Clash? {
  proved require first < second and lists_coaches(plan, coaches_at)
  claim is_verdict(plan, :coach, first, second, result)

  early = plan.games[first]
  late = plan.games[second]
  proof players_are_listed(plan, early)
  proof players_are_listed(plan, late)

  // Most pairs of games have no coach in common, and that's quicker to see than their walk.
  if not coaches_at[first].has_any(coaches_at[second]) { return none }
  needed = plan.venue.walk(early.field, late.field)
  if not is_too_tight(early.period, late.period, needed) { return none }

  candidates = in_both(coaches_at[first], coaches_at[second]).map(index => {
    Candidate { who: plan.coaches[index].name, goal: :two_teams(plan.coaches[index].teams) }
  })

  clash = confirm(plan, Clash { kind: :coach, first, second, needed }, candidates)
  proof coach_cases_are_right(plan, early, late, candidates, cases_in(clash))
  clash
}

fn in_both(one: BitSet, other: BitSet) -> List<Size> {
  claim every item: Size { result.has(item) == (one.has(item) and other.has(item)) }

  one.list().into_filtered(item => other.has(item))
}

// Fills in a suspected clash's cases and certainty, or returns none if no outcome produces it.
fn confirm(plan: Schedule, take suspected: Clash, candidates: [Candidate]) -> Clash? {
  claim is_confirmed(plan, old suspected, candidates, result)

  early = plan.games[suspected.first]
  late = plan.games[suspected.second]
  first = plan.sides(early)
  second = plan.sides(late)
  var cases = List<Case>(), groups = List<BitSet>()
  for at, candidate in candidates {
    invariant are_cases_for(plan, early, late, candidates[..at], cases)
    invariant every a: Team {
      every b: Team {
        certainty.share_group(groups, a, b) == has_both(plan, early, late, candidates[..at], a, b)
      }
    }

    found = plan.progress.find(first, second, candidate.goal) else continue
    cases.push(Case { who: candidate.who, scenario: found })
    groups.push(candidate.goal.teams())
    prove can_affect(plan, early, late, candidate)
    prove is_case_for(plan, early, late, candidate, cases[cases.size - 1])
  }

  if cases.is_empty() { return none }
  cases.sort_by(case => case.scenario.way_length)
  is_certain = plan.progress.is_certain(first, second, groups)
  prove is_certain == always_affects_one(plan, early, late, candidates)
  Clash { ..suspected, is_certain, cases }
}
