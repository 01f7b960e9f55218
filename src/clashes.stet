// Finds every clash that some outcome of a schedule would produce.
import bitset { BitSet }
import ./certainty
import ./scenario { Goal, Scenario }
import ./schedule { Game, Schedule }
import ./timing { Minutes, is_too_tight }

pub type Kind =
  | order  // A game may kick off before a result that it needs is in.
  | field  // A field may still be in use.
  | rest   // A team may not get its rest.
  | coach  // A coach may not get from one team's game to another's.

// A team or a coach that a clash could affect, and the fewest results that would make it.
pub data Case { who: Text, scenario: Scenario }

pub data Clash {
  kind: Kind,
  first: Size,  // The index of the game that should be over first.
  second: Size,
  needed: Minutes,  // The time that there should be between the games.
  is_certain: Bool = true,
  cases: List<Case> = [],  // Shortest first. An order or a field clash has none.
}

// Returns the clashes in order of their games' kickoffs.
pub fn find_all(plan: Schedule) -> List<Clash> {
  coaches_at = plan.games.map(game => coaches_reaching(plan, game))
  var found = List<Clash>()
  for first, early in plan.games {
    for second, late in plan.games {
      overlaps = is_too_tight(early.period, late.period, 0)
      if overlaps and plan.draw.details[late.stage].awaited.has(early.stage) {
        found.push(Clash { kind: :order, first, second, needed: 0 })
      }

      // Only an order clash can have its games the wrong way around.
      if second <= first { continue }
      if overlaps and early.field == late.field {
        found.push(Clash { kind: :field, first, second, needed: 0 })
      }

      if rest_clash(plan, first, second) is some(clash) { found.push(clash) }
      if coach_clash(plan, first, second, coaches_at) is some(clash) { found.push(clash) }
    }
  }

  found
}

fn coaches_reaching(plan: Schedule, game: Game) -> BitSet {
  var reaching = BitSet.new()
  for index, coach in plan.coaches {
    if coach.teams.has_any(plan.teams_reaching(game)) { reaching.add(index) }
  }

  reaching
}

// A team or a coach that can reach each of two games, though perhaps not in the same outcome.
data Candidate { who: Text, goal: Goal }

fn rest_clash(plan: Schedule, first: Size, second: Size) -> Clash? {
  early = plan.games[first]
  late = plan.games[second]
  needed = max(early.rest, plan.venue.walk(early.field, late.field))
  if not is_too_tight(early.period, late.period, needed) { return none }

  // A final and a third-place game are open to the same teams, but never have one in common. One
  // search shows that much faster than a search for each team.
  any_team = Goal.same_team(plan.teams_reaching(early))
  _ = try scenario.find(plan.draw.bracket, plan.sides(early), plan.sides(late), any_team)

  teams = in_both(plan.teams_reaching(early), plan.teams_reaching(late))
  candidates = teams.map(team => {
    Candidate { who: plan.draw.teams.name_of(team), goal: :same_team(BitSet.of([team])) }
  })

  confirm(plan, Clash { kind: :rest, first, second, needed }, candidates)
}

fn coach_clash(plan: Schedule, first: Size, second: Size, coaches_at: [BitSet]) -> Clash? {
  early = plan.games[first]
  late = plan.games[second]
  needed = plan.venue.walk(early.field, late.field)
  if not is_too_tight(early.period, late.period, needed) { return none }

  candidates = in_both(coaches_at[first], coaches_at[second]).map(index => {
    Candidate { who: plan.coaches[index].name, goal: :two_teams(plan.coaches[index].teams) }
  })

  confirm(plan, Clash { kind: :coach, first, second, needed }, candidates)
}

fn in_both(one: BitSet, other: BitSet) -> List<Size> { one.iter().filter(item => other.has(item)) }

// Fills in a suspected clash's cases and certainty, or returns none if no outcome produces it.
fn confirm(plan: Schedule, take suspected: Clash, candidates: [Candidate]) -> Clash? {
  first = plan.sides(plan.games[suspected.first])
  second = plan.sides(plan.games[suspected.second])
  var cases = List<Case>(), groups = List<BitSet>()
  for candidate in candidates {
    found = scenario.find(plan.draw.bracket, first, second, candidate.goal) else continue
    cases.push(Case { who: candidate.who, scenario: found })
    groups.push(candidate.goal.teams())
  }

  if cases.is_empty() { return none }
  cases.sort_by(case => case.scenario.results.size)
  is_certain = certainty.is_certain(plan.draw.bracket, first, second, groups)
  Clash { ..suspected, is_certain, cases }
}
