// Decides whether a clash is certain, by searching for an outcome that avoids it.
//
// All the sides of both games are traced together, since a clash can be certain although no one
// pair of sides is sure to cause it.
import bitset { BitSet }
import ./bracket { Bracket, Slot, Team }
import ./tracing { Trace }

// Says whether every outcome gives one of the groups a team in both games. A group is the teams of
// one coach, or a team by itself.
pub fn is_certain(bracket: Bracket, first: [Slot], second: [Slot], groups: [BitSet]) -> Bool {
  links = Links(groups)
  var pending: List<Trace> = [Trace(first, second)], seen = Set<Trace>()
  while pending.pop() is some(next) {
    current = next.narrowed((here, there) => links.may_join(bracket, here, there))
    if current.first.is_empty() { return false }
    if not seen.add(current) { continue }

    has_no_way_out = current.first.any(here => {
      current.second.any(there => links.must_join(bracket, here, there))
    })

    if has_no_way_out { continue }
    for step in current.steps(bracket, _ => true) { pending.push(step.rest) }
  }

  true
}

// For each team that's in a group, the teams that share a group with it, including itself.
type Links { partners: Map<Team, BitSet> }

fn Links.new(groups: [BitSet]) -> Links {
  var partners = Map<Team, BitSet>()
  for group in groups {
    for team in group.iter() { partners.get_or_insert(team, BitSet.new()).add_all(group) }
  }

  Links { partners }
}

// If this is false, no outcome fills the slots with linked teams.
fn Links.may_join(self, bracket: Bracket, here: Slot, there: Slot) -> Bool {
  teams = bracket.teams_in(here)
  others = bracket.teams_in(there)
  teams.iter().any(team => @partners.get(team) is some(linked) and linked.has_any(others))
}

// If this is true, every outcome fills the slots with linked teams.
fn Links.must_join(self, bracket: Bracket, here: Slot, there: Slot) -> Bool {
  teams = bracket.teams_in(here)
  others = bracket.teams_in(there)
  teams.iter().all(team => {
    @partners.get(team) is some(linked) and (here == there or linked.has_all(others))
  })
}
