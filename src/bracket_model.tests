// A slow model of a bracket, which plays out every outcome, and random brackets to try it on.
import random
import ./bracket { Bracket, Place, Slot, Team }

pub fn place(stage: Size, rank: Size) -> Slot { :place(Place { stage, rank }) }

pub fn bracket_of(stages: [List<Slot>]) -> Bracket {
  var built = Bracket.new()
  for entrants in stages { built.add_stage(entrants) }
  built
}

// The teams of each stage, in the order that they finished.
pub data Outcome { standings: List<List<Team>> }

pub fn Outcome.team_in(self, slot: Slot) -> Team {
  match slot {
    :team(team) => team
    :place(found) => @standings[found.stage][found.rank]
  }
}

pub fn permutations(teams: [Team]) -> List<List<Team>> {
  last = teams.last() else return [[]]
  var orders = List<List<Team>>()
  for shorter in permutations(teams[..teams.size - 1]) {
    for at in 0..=shorter.size {
      var order = copy shorter
      order.insert(at, last)
      orders.push(order)
    }
  }

  orders
}

pub fn all_outcomes(played: Bracket) -> List<Outcome> {
  var outcomes: List<Outcome> = [Outcome { standings: [] }]
  for stage in played.stages {
    outcomes = outcomes.flat_map(so_far => {
      orders = permutations(stage.entrants.map(slot => so_far.team_in(slot)))
      orders.map(order => Outcome { standings: so_far.standings + [order] })
    })
  }

  outcomes
}

pub const team_count = 5

// Returns a bracket of games and a pool, and all its slots. Any slot may feed any later stage, and
// more than one, so paths split and meet again more often than in a real tournament.
pub fn random_bracket(edit rng: random.Rng) -> (Bracket, List<Slot>) {
  var built = Bracket.new()
  var slots: List<Slot> = List.filled_by(team_count, team => Slot.team(team))
  pool = rng.below(8)
  for stage in 0..rng.between(1, 6) {
    size = if stage == pool { rng.between(3, 4) } else { 2 }
    built.add_stage(rng.sample(slots, size))
    for rank in 0..size { slots.push(place(stage, rank)) }
  }

  (built, slots)
}

// A schedule in which a team could meet itself is refused before its results are read.
pub fn random_valid_bracket(edit rng: random.Rng) -> (Bracket, List<Slot>) {
  loop {
    (whole, slots) = random_bracket(edit rng)
    if whole.stages.all(stage => stage.has_distinct_entrants) { return (whole, slots) }
  }
}
