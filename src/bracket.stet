// Who plays whom, with no names or times. Teams and stages are numbered from 0.
//
// A stage is anything that ranks its entrants: a game ranks two, and a pool ranks all its members.
// An outcome of the tournament is a finishing order for every stage.
import bitset { BitSet }

part proofs/bracket

pub type Team = Size

pub const winner = 0
pub const loser = 1

// A finishing position in a stage. The best rank is 0.
pub data Place { stage: Size, rank: Size }

// One side of a game, or one member of a pool.
pub type Slot = team(Team) | place(Place)

pub data Stage {
  entrants: List<Slot>,
  teams: BitSet,                   // The teams that can reach this stage.
  results_needed: Map<Team, Int>,  // The fewest results that bring each of them here.
  has_distinct_entrants: Bool,     // No team can enter it twice.

  // Earlier places that are open to some of its teams, but whose own team never comes here. For a
  // final, those are the losers of the semifinals and of all the games before them.
  ruled_out: Set<Place>,
}

// Each stage comes after the stages that feed it.
pub type Bracket { pub readonly stages: List<Stage> = [] }
  claim every index, stage in @stages {
    every slot in stage.entrants { is_defined(@stages, slot, index) }
  }
  claim every stage in @stages {
    every team: Team {
      stage.teams.has(team) == any slot in stage.entrants { may_fill(@stages, slot, team) }
    }
  }
  claim every stage in @stages { is_rightly_noted(@stages, stage) }

pub fn Bracket.new() -> Bracket { Bracket {} }

// allow(slow-guard): adding a stage goes through its entrants anyway.
pub fn Bracket.add_stage(edit self, take entrants: List<Slot>) {
  require every slot in entrants {
    if slot is :place(place) {
      place.stage < @stages.size and place.rank < @stages[place.stage].entrants.size
    }
  }

  teams = @teams_among(entrants)
  stage = Stage {
    results_needed: @results_needed_for(entrants),
    has_distinct_entrants: @are_all_apart(entrants),
    ruled_out: @places_apart_from(entrants, teams),
    entrants,
    teams,
  }

  proof notes_stay_right(self, stage)
  @stages.push(stage)
}

// Returns a bracket whose stages have these entrants. Adding stages is slow, so this one is copied
// if it already has them.
pub fn Bracket.with_entrants(self, wanted: [List<Slot>]) -> Bracket {
  claim result.stages.size == wanted.size
  claim every index, stage in result.stages { stage.entrants == wanted[index] }

  if wanted.size == @stages.size and every at, stage in @stages { stage.entrants == wanted[at] } {
    return self
  }

  var built = Bracket.new()
  for entrants in wanted { built.add_stage(entrants) }
  built
}

fn Bracket.teams_among(self, entrants: [Slot]) -> BitSet {
  claim every team: Team {
    result.has(team) == any slot in entrants { may_fill(@stages, slot, team) }
  }

  var teams = BitSet.new()
  for slot in entrants { teams.add_all(@teams_in(slot)) }
  teams
}

fn Bracket.results_needed_for(self, entrants: [Slot]) -> Map<Team, Int> {
  var needed = Map<Team, Int>()
  for slot in entrants {
    for team in @teams_in(slot).list() {
      count = @results_to_fill(slot, team)
      edit fewest = needed.get_or_insert(team, count)
      fewest = min(fewest, count)
    }
  }

  needed
}

// Returns the fewest results that put a team in a slot that it can reach.
pub fn Bracket.results_to_fill(self, slot: Slot, team: Team) -> Int {
  if slot is :place(place) { @stages[place.stage].results_needed[team] + 1 } else { 0 }
}

fn Bracket.are_all_apart(self, slots: [Slot]) -> Bool {
  claim if result { always_differ(@stages, slots) }

  for count, slot in slots {
    if not slots[..count].all(earlier => @are_apart(earlier, slot)) { return false }
  }

  true
}

fn Bracket.places_apart_from(self, entrants: [Slot], teams: BitSet) -> Set<Place> {
  claim every place in result { is_ruled_out(@stages, entrants, place) }

  var places = Set<Place>()
  for index, stage in @stages {
    if not stage.teams.has_any(teams) { continue }
    for rank in 0..stage.entrants.size {
      place = Place { stage: index, rank }
      if entrants.all(slot => @are_apart(slot, :place(place))) { places.add(place) }
    }
  }

  places
}

// Says whether the slots have different teams in every outcome. It takes no search, since each
// stage has the answers for itself and the stages before it.
pub fn Bracket.are_apart(self, one: Slot, other: Slot) -> Bool {
  claim if result { are_never_same(@stages, one, other) }

  proof other_teams_stay_apart(self, one, other)
  match (one, other) {
    (:team(a), :team(b)) => a != b
    (:team(team), :place(place)) | (:place(place), :team(team)) => {
      not @stages[place.stage].teams.has(team)
    }
    (:place(a), :place(b)) if a.stage == b.stage => {
      a.rank != b.rank and @stages[a.stage].has_distinct_entrants
    }
    (:place(a), :place(b)) => {
      (early, late) = if a.stage < b.stage { (a, b) } else { (b, a) }
      stage = @stages[late.stage]
      proof ruled_out_stays_apart(self, early, late)
      stage.ruled_out.has(early) or not stage.teams.has_any(@stages[early.stage].teams)
    }
  }
}

// Returns the teams that fill the slot in some outcome.
pub fn Bracket.teams_in(self, slot: Slot) -> BitSet {
  claim every team: Team { result.has(team) == may_fill(@stages, slot, team) }

  match slot {
    :team(team) => BitSet.of([team])
    :place(place) => @stages[place.stage].teams
  }
}

// Says whether the team fills the slot in some outcome.
pub fn Bracket.is_open_to(self, slot: Slot, team: Team) -> Bool {
  claim result == may_fill(@stages, slot, team)

  match slot {
    :team(named) => named == team
    :place(place) => @stages[place.stage].teams.has(team)
  }
}

// The slot is a team, or a place in one of the first `count` stages.
pub spec fn is_defined(stages: [Stage], slot: Slot, count: Int) -> Bool {
  :place(place) = slot else return true
  place.stage < count <= stages.size and place.rank < stages[place.stage].entrants.size
}

pub spec fn may_fill(stages: [Stage], slot: Slot, team: Team) -> Bool {
  match slot {
    :team(named) => named == team
    :place(place) => place.stage < stages.size and stages[place.stage].teams.has(team)
  }
}

// A finishing order gives each rank to a different entrant.
pub spec fn is_order(order: [Int], size: Int) -> Bool {
  order.size == size
    and (every rank in 0..size { 0 <= order[rank] < size })
    and every a in 0..size {
      every b in 0..size {
        if a != b { order[a] != order[b] }
      }
    }
}

pub spec fn is_outcome(stages: [Stage], outcome: [[Int]]) -> Bool {
  outcome.size == stages.size
    and every index, stage in stages { is_order(outcome[index], stage.entrants.size) }
}

// Playing the tournament with this outcome puts the team in the slot.
pub spec fn fills(stages: [Stage], outcome: [[Int]], slot: Slot, team: Team) -> Bool {
  decreases match slot {
    :team(_) => 0
    :place(place) => place.stage + 1
  }

  :place(place) = slot else return slot == :team(team)
  stage = stages.get(place.stage) else return false
  order = outcome.get(place.stage) else return false
  entrant = order.get(place.rank) else return false
  source = stage.entrants.get(entrant) else return false
  is_defined(stages, source, place.stage) and fills(stages, outcome, source, team)
}

// The outcome puts the team on one of these sides.
pub spec fn plays_in(stages: [Stage], outcome: [[Int]], sides: [Slot], team: Team) -> Bool {
  any slot in sides { fills(stages, outcome, slot, team) }
}

pub spec fn are_defined(stages: [Stage], sides: [Slot]) -> Bool {
  every slot in sides { is_defined(stages, slot, stages.size) }
}

// No outcome puts a team in a slot that `teams_in` says it can't reach.
pub proof fn no_team_is_overlooked(bracket: Bracket, outcome: [[Int]], slot: Slot, team: Team) {
  require fills(bracket.stages, outcome, slot, team)
  claim may_fill(bracket.stages, slot, team)
}

// Each team that `teams_in` lists gets to the slot in some outcome.
pub proof fn every_listed_team_can_reach(bracket: Bracket, slot: Slot, team: Team) {
  require is_defined(bracket.stages, slot, bracket.stages.size)
  require may_fill(bracket.stages, slot, team)

  claim any outcome: [[Int]] {
    is_outcome(bracket.stages, outcome) and fills(bracket.stages, outcome, slot, team)
  }

  path_is_followed(bracket, slot, team)
}

// No outcome has one team in both slots.
pub spec fn are_never_same(stages: [Stage], one: Slot, other: Slot) -> Bool {
  opaque
  every outcome: [[Int]] {
    every team: Team {
      not (is_outcome(stages, outcome)
        and fills(stages, outcome, one, team)
        and fills(stages, outcome, other, team))
    }
  }
}

// No outcome has a team in two of these slots.
pub spec fn always_differ(stages: [Stage], slots: [Slot]) -> Bool {
  every outcome: [[Int]] {
    every team: Team {
      every later, slot in slots {
        not (is_outcome(stages, outcome)
          and plays_in(stages, outcome, slots[..later], team)
          and fills(stages, outcome, slot, team))
      }
    }
  }
}

// No outcome has a team play itself, or enter one pool twice.
pub spec fn entrants_differ(stages: [Stage]) -> Bool {
  every stage in stages { always_differ(stages, stage.entrants) }
}

// If each stage starts with different teams, no team finishes in two places of one.
pub proof fn places_differ(bracket: Bracket, outcome: [[Int]], a: Place, b: Place, team: Team) {
  require entrants_differ(bracket.stages) and is_outcome(bracket.stages, outcome)
  require a.stage == b.stage and a.rank != b.rank
  require fills(bracket.stages, outcome, :place(a), team)

  claim not fills(bracket.stages, outcome, :place(b), team)
}
