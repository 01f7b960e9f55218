// What the results that were entered leave of a bracket.
//
// What's left is a smaller bracket, in which a settled place is just its team, and each stage only
// ranks the entrants that have no place yet. The searches run on that, so they need no rules about
// results. Every slot and place that goes in or out of this module is one of the whole bracket.
import bitset { BitSet }
import ./bracket { Bracket, Place, Slot, Team }
import ./certainty
import ./results { Finish }
import ./scenario { Goal, Scenario }

// The team in each of a stage's places, best first, or none for a place that's left open.
pub type Ranking = List<Team?>

pub type Fault = unknown_side(Slot) | not_entered(Team) | placed_twice(Team)
pub data BadResult { stage: Size, fault: Fault }

// What the results say of one stage.
data Standing {
  order: List<Size>,       // A finishing order that agrees with them, as the entrant at each rank.
  open_ranks: List<Size>,  // The rank that each place of the remaining stage stands for.
  places: List<Slot>,      // For each rank, its team or else its place in the remaining stage.
}

pub type Progress {
  pub readonly whole: Bracket,
  pub readonly entered: Map<Size, Ranking>,  // The results, by stage.
  remaining: Bracket,
  standings: List<Standing>,
}

// Fails if a result comes before its stage's entrants are known, or doesn't match them.
pub fn Progress.new(take whole: Bracket, take entered: Map<Size, Ranking>) -> Progress {
  require every stage, ranking in entered {
    stage < whole.stages.size and ranking.size == whole.stages[stage].entrants.size
  }

  if entered.is_empty() { return at_start(whole) }

  var remaining = Bracket.new(), standings = List<Standing>()
  for index, stage in whole.stages {
    sides = stage.entrants.map(slot => as_left(standings, slot))
    var ranking: Ranking = List.filled(sides.size, none)
    if entered.get(index) is some(given) {
      if fault_in(given, stage.entrants, sides) is some(fault) {
        fail BadResult { stage: index, fault }
      }

      ranking = given
    }

    standing = standing_of(index, sides, ranking)
    remaining.add_stage(standing.open_ranks.map(rank => sides[standing.order[rank]]))
    standings.push(standing)
  }

  Progress { whole, entered, remaining, standings }
}

// With no results, every place is open, even in a pool of one team.
fn at_start(take whole: Bracket) -> Progress {
  standings = List.filled_by(whole.stages.size, stage => {
    ranks = indexes(whole.stages[stage].entrants.size)
    places = ranks.map(rank => Slot.place(Place { stage, rank }))
    Standing { order: ranks, open_ranks: ranks, places }
  })

  Progress { remaining: whole, whole, entered: Map(), standings }
}

fn indexes(count: Size) -> List<Size> { List.filled_by(count, index => index) }

// Returns the slot of the remaining bracket that has the same team.
fn as_left(standings: [Standing], slot: Slot) -> Slot {
  if slot is :place(place) { standings[place.stage].places[place.rank] } else { slot }
}

// `sides` are the entrants as the earlier results leave them.
fn fault_in(ranking: [Team?], entrants: [Slot], sides: [Slot]) -> Fault? {
  if sides.find_where(side => side is :place(_)) is some(at) { return :unknown_side(entrants[at]) }
  for rank, entry in ranking {
    team = entry else continue
    if not sides.has(:team(team)) { return :not_entered(team) }
    if ranking[..rank].has(entry) { return :placed_twice(team) }
  }

  none
}

fn standing_of(stage: Size, sides: [Slot], ranking: [Team?]) -> Standing {
  order = order_for(sides, ranking)
  var open_ranks = indexes(ranking.size).filter(rank => ranking[rank] is none)

  // The last open place goes to the last entrant.
  if open_ranks is [last] and sides[order[last]] is :team(_) { open_ranks.clear() }

  places = List.filled_by(order.size, rank => {
    at = open_ranks.find(rank) else return sides[order[rank]]
    Slot.place(Place { stage, rank: at })
  })

  Standing { order, open_ranks, places }
}

// Gives each ranked team its place, and the open places to the others in the order that they
// entered.
fn order_for(sides: [Slot], ranking: [Team?]) -> List<Size> {
  ranked = Set.of(ranking.filter_map(entry => entry.map(team => Slot.team(team))))
  var waiting = indexes(sides.size), order = List<Size>()
  for entry in ranking {
    at = waiting.find_where(entrant => {
      if entry is some(team) {
        sides[entrant] == :team(team)
      } else {
        not ranked.has(sides[entrant])
      }
    })

    order.push(waiting.remove(at else panic("a result with no fault has a place for each entrant")))
  }

  order
}

// Returns the slot's team, if the results have settled it.
pub fn Progress.known_team(self, slot: Slot) -> Team? {
  if as_left(@standings, slot) is :team(team) { team } else { none }
}

// Returns the teams that can still fill the slot.
pub fn Progress.teams_in(self, slot: Slot) -> BitSet {
  @remaining.teams_in(as_left(@standings, slot))
}

// Returns the fewest open results that meet the goal, if an outcome that's still possible does.
pub fn Progress.find(self, first: [Slot], second: [Slot], goal: Goal) -> Scenario? {
  // Results put some teams rounds ahead of others, so they call for the close estimate. That would
  // change the examples for a schedule with none, which has to keep its report.
  if @entered.is_empty() { return scenario.find(@whole, first, second, goal, :rough) }

  found = try scenario.find(@remaining, @all_as_left(first), @all_as_left(second), goal, :close)
  Scenario { ..found, results: found.results.map(finish => @as_whole(finish)) }
}

// Says whether every outcome that's still possible gives one of the groups a team in both games.
pub fn Progress.is_certain(self, first: [Slot], second: [Slot], groups: [BitSet]) -> Bool {
  certainty.is_certain(@remaining, @all_as_left(first), @all_as_left(second), groups)
}

fn Progress.all_as_left(self, slots: [Slot]) -> List<Slot> {
  slots.map(slot => as_left(@standings, slot))
}

// Renumbers a result of the remaining bracket.
fn Progress.as_whole(self, finish: Finish) -> Finish {
  standing = @standings[finish.place.stage]
  Finish {
    place: Place { stage: finish.place.stage, rank: standing.open_ranks[finish.place.rank] },
    entrant: standing.order[standing.open_ranks[finish.entrant]],
    team: finish.team,
  }
}
