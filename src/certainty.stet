// Decides whether a clash is certain, by searching for an outcome that avoids it.
//
// All the sides of both games are traced together, since a clash can be certain although no one
// pair of sides is sure to cause it.
import bitset { BitSet }
import ./bracket {
  Bracket, Place, Slot, Stage, Team, are_defined, are_never_same, fills, is_defined, is_outcome,
  may_fill, plays_in, slot_is_filled, as_entered, no_team_is_ever_overlooked, with_result,
}
import ./tracing { Step, Trace }

part proofs/certainty

pub spec fn share_group(groups: [BitSet], a: Team, b: Team) -> Bool {
  any group in groups { group.has(a) and group.has(b) }
}

// The outcome gives one of the groups a team in both games.
pub spec fn joins(
  stages: [Stage],
  outcome: [[Int]],
  first: [Slot],
  second: [Slot],
  groups: [BitSet],
) -> Bool {
  any a: Team {
    any b: Team {
      plays_in(stages, outcome, first, a)
        and plays_in(stages, outcome, second, b)
        and share_group(groups, a, b)
    }
  }
}

pub spec fn always_joins(stages: [Stage], first: [Slot], second: [Slot], groups: [BitSet]) -> Bool {
  every outcome: [[Int]] {
    if is_outcome(stages, outcome) { joins(stages, outcome, first, second, groups) }
  }
}

// Says whether every outcome gives one of the groups a team in both games. A group is the teams of
// one coach, or a team by itself.
pub fn is_certain(bracket: Bracket, first: [Slot], second: [Slot], groups: [BitSet]) -> Bool {
  proved require are_defined(bracket.stages, first) and are_defined(bracket.stages, second)
  claim result == always_joins(bracket.stages, first, second, groups)

  links = Links(groups)
  var pending: List<Trace> = [Trace(first, second)], seen = Set<Trace>()
  spec start = pending[0]
  proof start_is_reachable(bracket, links, start)
  while pending.pop() is some(next) {
    invariant every path in pending { is_reachable(bracket.stages, links, start, path) }
    invariant misses_nothing(bracket.stages, links, start, pending, seen)

    spec was_pending = pending + [next]
    spec was_seen = seen
    current = links.narrowed(bracket, next)
    proof narrowed_is_reachable(bracket, links, start, next, current)
    if current.first.is_empty() {
      proof some_outcome_avoids(bracket.stages, groups, links, start, current)
      return false
    }

    proof steps_are_reachable(bracket, links, start, current)
    if seen.add(current) { pending.append(links.ways_out(bracket, current)) }
    proof search_goes_on(
      bracket.stages, links, start, was_pending, was_seen, current, pending, seen,
    )
  }

  proof nothing_escapes(bracket.stages, groups, links, start, seen)
  true
}

// For each team that's in a group, the teams that share a group with it, including itself.
type Links { partners: Map<Team, BitSet> }

fn Links.new(groups: [BitSet]) -> Links {
  claim stands_for(result, groups)

  var partners = Map<Team, BitSet>()
  for index, group in groups {
    invariant stands_for(Links { partners }, groups[..index])

    members = group.list()
    for count, team in members {
      invariant every a: Team {
        every b: Team {
          are_linked(Links { partners }, a, b)
            == (share_group(groups[..index], a, b) or (members[..count].has(a) and group.has(b)))
        }
      }

      partners.get_or_insert(team, BitSet.new()).add_all(group)
    }
  }

  Links { partners }
}

// Stops following the slots that can't cause the clash.
fn Links.narrowed(self, bracket: Bracket, path: Trace) -> Trace {
  claim is_narrowed(bracket.stages, self, path, result)

  path.narrowed((here, there) => @slots_may_join(bracket, here, there))
}

// Returns what's left to trace after each next result, or nothing if the clash can't be avoided.
fn Links.ways_out(self, bracket: Bracket, path: Trace) -> List<Trace> {
  claim are_ways_out(bracket.stages, self, path, result)
  claim every next in result { is_next(bracket.stages, path, next) }

  if @is_clash_sure(bracket, path) { return [] }

  steps = path.steps(bracket, _ => true)
  proof some_step_escapes(bracket, self, path, steps)
  steps.map(step => step.rest)
}

// If this is false, no outcome fills the slots with linked teams.
fn Links.slots_may_join(self, bracket: Bracket, here: Slot, there: Slot) -> Bool {
  claim result == may_link(bracket.stages, self, here, there)

  teams = bracket.teams_in(here)
  others = bracket.teams_in(there)
  teams.list().any(team => @partners.get(team) is some(linked) and linked.has_any(others))
}

// If this is true, the clash happens however the rest of the trace turns out. If it's false, the
// search has to try the next result.
//
// Each check sees something that the other would leave to a long search. Only the first sees that
// a slot which leads to both games brings the same team to each. Only the second sees that a coach
// with all the teams but one is due at every game, though on neither side for sure.
fn Links.is_clash_sure(self, bracket: Bracket, path: Trace) -> Bool {
  claim if result { always_clashes(bracket.stages, self, path) }
  claim if has_sure_link(bracket.stages, self, path) { result }

  proof sure_link_brings_clash(bracket, self, path)
  path.first.any(here => path.second.any(there => @slots_must_join(bracket, here, there)))
    or @games_must_join(bracket, path)
}

// If this is true, every outcome fills the slots with linked teams.
fn Links.slots_must_join(self, bracket: Bracket, here: Slot, there: Slot) -> Bool {
  claim result == must_link(bracket.stages, self, here, there)

  teams = bracket.teams_in(here)
  others = bracket.teams_in(there)
  teams.list().all(team => {
    @partners.get(team) is some(linked)
      and (if here == there { linked.has(team) } else { linked.has_all(others) })
  })
}

// If this is true, every outcome gives the games linked teams, on one side or another. That's so if
// the first game must have a team for which the second must have a partner.
fn Links.games_must_join(self, bracket: Bracket, path: Trace) -> Bool {
  claim if result { always_clashes(bracket.stages, self, path) }

  // The loop finds those teams. It starts with all the linked ones, and drops each that could play
  // the first game while the second has none of its partners. That way it can stop as soon as the
  // first game could be played by dropped teams, which often takes just one for each side.
  var clashing = BitSet.of(@partners.keys())
  for team, linked in @partners {
    // A team that's been tried and kept would bring the clash, if it played the first game.
    invariant every kept: Team {
      if clashing.has(kept) {
        _rest.has(kept) or always_meets_partner(bracket.stages, self, path, kept)
      }
    }

    if not path.first.any(slot => bracket.is_open_to(slot, team)) { continue }
    if must_have_one_of(bracket, path.second, linked) { continue }
    clashing.remove(team)
    if not must_have_one_of(bracket, path.first, clashing) { return false }
  }

  proof sure_partners_bring_clash(bracket, self, path, clashing)
  must_have_one_of(bracket, path.first, clashing)
}

// If this is true, every outcome puts one of the teams on one of the sides. Either a side is open
// to nobody else, or the two sides take different teams and at most one other can reach them.
fn must_have_one_of(bracket: Bracket, sides: [Slot], teams: BitSet) -> Bool {
  claim if result { always_has_one_of(bracket.stages, sides, teams) }

  proof every_slot_is_filled(bracket)
  if sides.any(slot => teams.has_all(bracket.teams_in(slot))) { return true }
  [one, other] = sides else return false
  var others = bracket.teams_in(one)
  others.add_all(bracket.teams_in(other))
  others.remove_all(teams)
  proof two_teams_take_two_sides(bracket, one, other, teams, others.list())
  others.list().size < 2 and bracket.are_apart(one, other)
}
