// What the results that were entered leave of a bracket.
//
// What's left is a smaller bracket, in which a settled place is just its team, and each stage only
// ranks the entrants that have no place yet. The searches run on that, so they need no rules about
// results. Every slot and place that goes in or out of this module is one of the whole bracket.
import bitset { BitSet }
import ./bracket {
  Bracket, Place, Slot, Stage, Team, are_defined, as_entered, depth, entrants_differ, fills,
  is_defined, is_order, is_outcome, plays_in,
}
import ./certainty
import ./results { Finish, come_true }
import ./scenario { Estimate, Goal, Scenario }
import ./shortening { shorten }

part proofs/progress

// The team in each of a stage's places, best first, or none for a place that's left open.
pub type Ranking = List<Team?>

pub type Fault = unknown_side(Slot) | not_entered(Team) | placed_twice(Team)
pub data BadResult { stage: Size, fault: Fault }

// What becomes of a place once there's only one team left for it.
type Settling =
  | stays_open  // It's still a result to come, so an example may give it.
  | unshown     // It's settled, but the report has it as it's written.
  | shown       // It's settled, and the report gives its team.

// What the results say of one stage.
type StageState {
  sides: List<Slot>,       // Its entrants, as slots of the remaining bracket.
  order: List<Size>,       // A finishing order that agrees with them, as the entrant at each rank.
  open_ranks: List<Size>,  // The rank that each place of the remaining stage stands for.
  settling: Settling,
}
  claim is_shuffle(@order, @sides.size)
  claim every rank in @open_ranks { rank < @sides.size }
  claim has_no_repeats(@open_ranks)
  claim every rank, entrant in @order { @open_ranks.has(rank) or @sides[entrant] is :team(_) }

// Returns the entrants that have no place yet.
fn StageState.unplaced(self) -> List<Slot> { @open_ranks.map(rank => @sides[@order[rank]]) }

pub type Progress {
  pub readonly whole: Bracket,
  pub readonly entered: Map<Size, Ranking>,  // The results, by stage.
  remaining: Bracket,
  states: List<StageState>,
}
  claim entrants_differ(@whole.stages)
  claim every stage, _ in @entered { stage < @whole.stages.size }
  claim @states.size == @whole.stages.size
  claim are_states_so_far(@whole.stages, @entered, @states)
  claim ranks_the_unplaced(@remaining.stages, @states)

// Returns the team that a result gives this rank in this stage.
spec fn entered_at(entered: Map<Size, Ranking>, stage: Size, rank: Int) -> Team? {
  ranking = entered.get(stage) else return none
  ranking.get(rank) else none
}

// This is an outcome of the whole tournament, and it agrees with every result that was entered.
pub spec fn allows(played: Progress, outcome: [[Int]]) -> Bool {
  is_outcome(played.whole.stages, outcome) and every place: Place {
    if entered_at(played.entered, place.stage, place.rank) is some(team) {
      fills(played.whole.stages, outcome, :place(place), team)
    }
  }
}

// The scenario's results can happen along with those that were entered, and then its teams are in
// the two games, whatever else happens.
pub spec fn is_sound(played: Progress, first: [Slot], second: [Slot], found: Scenario) -> Bool {
  opaque
  stages = played.whole.stages
  (any outcome: [[Int]] {
    allows(played, outcome) and come_true(stages, found.results, outcome)
  })
    and every outcome: [[Int]] {
      if allows(played, outcome) and come_true(stages, found.results, outcome) {
        plays_in(stages, outcome, first, found.first)
          and plays_in(stages, outcome, second, found.second)
      }
    }
}

spec fn can_fill(played: Progress, slot: Slot, team: Team) -> Bool {
  any outcome: [[Int]] {
    allows(played, outcome) and fills(played.whole.stages, outcome, slot, team)
  }
}

pub spec fn can_meet(played: Progress, first: [Slot], second: [Slot], goal: Goal) -> Bool {
  any outcome: [[Int]] {
    allows(played, outcome) and scenario.meets(played.whole.stages, outcome, first, second, goal)
  }
}

pub spec fn always_joins(
  played: Progress,
  first: [Slot],
  second: [Slot],
  groups: [BitSet],
) -> Bool {
  every outcome: [[Int]] {
    if allows(played, outcome) {
      certainty.joins(played.whole.stages, outcome, first, second, groups)
    }
  }
}

// Fails if a result comes before its stage's entrants are known, or doesn't match them.
pub fn Progress.new(take whole: Bracket, take entered: Map<Size, Ranking>) -> Progress {
  require every stage, ranking in entered {
    stage < whole.stages.size and ranking.size == whole.stages[stage].entrants.size
  }

  proved require entrants_differ(whole.stages)
  claim if succeeds {
    identical(result.whole, old whole) and result.entered == old entered
  }

  var states = List<StageState>()
  for index, stage in whole.stages {
    sides = stage.entrants.map(slot => as_left(states, slot))
    var ranking: Ranking = List.filled(sides.size, none)
    if entered.get(index) is some(given) {
      if fault_in(given, stage.entrants, sides) is some(fault) {
        fail BadResult { stage: index, fault }
      }

      ranking = given
    }

    state = state_of(sides, ranking, settling_of(whole, entered, index))
    proof one_more_state_is_right(whole, entered, states, state)
    states.push(state)
  }

  remaining = whole.with_entrants(states.map(state => state.unplaced()))
  Progress { whole, entered, remaining, states }
}

// The place in a pool of one team needs no result to decide it. Until any result is entered, the
// report is about the schedule as it's written, so that place is as open as the others. After that
// it's settled, which lets a game that uses it have a winner. But only the pool's own standings put
// the team in that game's row, since no other result has anything to do with it.
fn settling_of(whole: Bracket, entered: Map<Size, Ranking>, stage: Size) -> Settling {
  if whole.stages[stage].teams.count() > 1 or entered.has(stage) { return :shown }
  if entered.is_empty() { :stays_open } else { :unshown }
}

fn indexes(count: Size) -> List<Size> { List.filled_by(count, index => index) }

// Returns the slot of the remaining bracket that has the same team.
fn as_left(states: [StageState], slot: Slot) -> Slot {
  claim result == slot_left(states, slot)

  :place(place) = slot else return slot
  state = states[place.stage]
  rank = state.open_ranks.find(place.rank) else return state.sides[state.order[place.rank]]
  :place(Place { stage: place.stage, rank })
}

// `sides` are the entrants as the earlier results leave them.
fn fault_in(ranking: [Team?], entrants: [Slot], sides: [Slot]) -> Fault? {
  if sides.find_where(side => side is :place(_)) is some(at) { return :unknown_side(entrants[at]) }
  for rank, entry in ranking {
    team = entry else continue
    if not sides.has(:team(team)) { return :not_entered(team) }
    if ranking[..rank].has(entry) { return :placed_twice(team) }
  }

  none
}

fn state_of(sides: [Slot], ranking: [Team?], settling: Settling) -> StageState {
  require ranking.size == sides.size
  claim result.sides == sides and matches_ranking(result, ranking)

  order = order_for(sides, ranking)
  var open_ranks = indexes(ranking.size).filter(rank => ranking[rank] is none)

  // The last open place goes to the last entrant.
  if open_ranks is [last] and sides[order[last]] is :team(_) and settling is not :stays_open {
    open_ranks.clear()
  }

  StageState { sides, order, open_ranks, settling }
}

// Gives each ranked team its place, and the open places to the others in the order that they
// entered.
fn order_for(sides: [Slot], ranking: [Team?]) -> List<Size> {
  require ranking.size == sides.size
  claim is_shuffle(result, sides.size)
  claim every rank, entry in ranking {
    if entry is some(team) { sides[result[rank]] == :team(team) }
  }

  ranked = Set.of(ranking.filter_map(entry => entry.map(team => Slot.team(team))))
  var waiting = indexes(sides.size), order = List<Size>()
  for entry in ranking {
    invariant has_no_repeats(order) and has_no_repeats(waiting)
    invariant every entrant: Size {
      (entrant < sides.size) == (order.has(entrant) or waiting.has(entrant))
    }

    invariant every entrant in order { not waiting.has(entrant) }

    at = waiting.find_where(entrant => {
      if entry is some(team) {
        sides[entrant] == :team(team)
      } else {
        not ranked.has(sides[entrant])
      }
    })

    order.push(waiting.remove(at else panic("a result with no fault has a place for each entrant")))
  }

  order
}

// Returns the slot's team, if the results have settled it.
fn Progress.known_team(self, slot: Slot) -> Team? {
  claim if result is some(team) {
    every outcome: [[Int]] {
      if allows(self, outcome) { fills(@whole.stages, outcome, slot, team) }
    }
  }

  proof known_slot_has_its_team(self, slot)
  if as_left(@states, slot) is :team(team) { team } else { none }
}

// Returns the team that the report gives for a side that's written as a place.
pub fn Progress.shown_team(self, slot: Slot) -> Team? {
  :place(place) = slot else return none
  if @states[place.stage].settling is :shown { @known_team(slot) } else { none }
}

// Returns the teams that can still fill the slot.
pub fn Progress.teams_in(self, slot: Slot) -> BitSet {
  proved require is_defined(@whole.stages, slot, @whole.stages.size)
  claim every team: Team { result.has(team) == can_fill(self, slot, team) }

  proof same_teams_reach(self, slot)
  @remaining.teams_in(as_left(@states, slot))
}

// Returns the shortest way to meet the goal, if an outcome that's still possible does. It has only
// the open results that don't go without saying.
pub fn Progress.find(self, first: [Slot], second: [Slot], goal: Goal) -> Scenario? {
  proved require are_defined(@whole.stages, first) and are_defined(@whole.stages, second)
  claim (result is not none) == can_meet(self, first, second, goal)
  claim if result is some(found) {
    is_sound(self, first, second, found) and scenario.is_met_by(goal, found.first, found.second)
  }

  here = @all_as_left(first)
  there = @all_as_left(second)
  proof same_goals_are_met(self, first, second, here, there, goal)
  way = try scenario.find(@remaining, here, there, goal, @estimate())
  left = shorten(@remaining, here, there, way)
  found = Scenario { ..left, results: left.results.map(finish => @as_whole(finish)) }
  proof renumbered_is_sound(self, first, second, here, there, left, found)
  found
}

// Results put some teams rounds ahead of others, and then only the close estimate is fast enough.
// Before any result, the rough one is. They break ties in different ways, so this also chooses
// among equally short examples, and using one of them throughout would change some reports.
fn Progress.estimate(self) -> Estimate {
  if @entered.is_empty() { :rough } else { :close }
}

// Says whether every outcome that's still possible gives one of the groups a team in both games.
pub fn Progress.is_certain(self, first: [Slot], second: [Slot], groups: [BitSet]) -> Bool {
  proved require are_defined(@whole.stages, first) and are_defined(@whole.stages, second)
  claim result == always_joins(self, first, second, groups)

  here = @all_as_left(first)
  there = @all_as_left(second)
  proof same_groups_are_joined(self, first, second, here, there, groups)
  certainty.is_certain(@remaining, here, there, groups)
}

fn Progress.all_as_left(self, slots: [Slot]) -> List<Slot> {
  proved require are_defined(@whole.stages, slots)
  claim are_left_of(self, slots, result) and are_defined(@remaining.stages, result)

  slots.map(slot => as_left(@states, slot))
}

// Renumbers a result of the remaining bracket.
fn Progress.as_whole(self, finish: Finish) -> Finish {
  claim is_renumbered(self, finish, result)

  state = @states[finish.place.stage]
  Finish {
    place: Place { stage: finish.place.stage, rank: state.open_ranks[finish.place.rank] },
    entrant: state.order[state.open_ranks[finish.entrant]],
    team: finish.team,
  }
}
