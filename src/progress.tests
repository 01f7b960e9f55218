import random
import ./bracket { loser, winner }
import ./bracket_model {
  Outcome, all_outcomes, bracket_of, place, random_valid_bracket, team_count,
}

// Teams 0 to 3 play a pool, and its runner-up meets team 4.
fn cup() -> Bracket {
  bracket_of([[:team(0), :team(1), :team(2), :team(3)], [place(0, 1), :team(4)]])
}

fn after(pool: Ranking, game: Ranking? = none) -> Progress {
  var entered = Map<Size, Ranking>()
  if game is some(ranking) { entered[1] = ranking }
  entered[0] = pool
  Progress(cup(), entered)
}

test "the teams that have no place share the open ones" {
  played = after([3, none, none, 0])
  expect played.known_team(place(0, 0)) == 3 and played.known_team(place(0, 1)) is none
  expect played.teams_in(place(0, 2)).list() == [1, 2]
  expect played.teams_in(place(1, winner)).list() == [1, 2, 4]
}

test "three places of four settle the fourth, and a winner settles the loser" {
  expect after([3, none, 1, 0], [4, none]).known_team(place(1, loser)) == 2
}

test "a result needs known entrants, and may name each of them once" {
  expect after([3, none, none, 0], [4, none]) fails BadResult {
    stage: 1,
    fault: :unknown_side(:place(Place { stage: 0, rank: 1 })),
  }

  expect after([3, 2, 1, 0], [1, none]) fails BadResult { stage: 1, fault: :not_entered(1) }
  expect after([3, none, none, 3]) fails BadResult { stage: 0, fault: :placed_twice(3) }
}

fn teams_of(outcomes: [Outcome], slot: Slot) -> List<Team> {
  Set.of(outcomes.map(outcome => outcome.team_in(slot))).keys().sorted()
}

// Enters some places of one outcome, in stages whose entrants are known. Returns the outcomes that
// agree with them too.
fn random_progress(edit rng: random.Rng, whole: Bracket) -> (Progress, List<Outcome>) {
  var outcomes = all_outcomes(whole), entered = Map<Size, Ranking>()
  real = outcomes[rng.below(outcomes.size)]
  for index, stage in whole.stages {
    if rng.chance(0.3) or stage.entrants.any(slot => teams_of(outcomes, slot).size > 1) { continue }
    ranking = real.standings[index].map(team => if rng.chance(0.4) { some(team) } else { none })
    for rank, entry in ranking {
      if entry is some(team) {
        outcomes.retain(outcome => outcome.standings[index][rank] == team)
      }
    }

    entered[index] = ranking
  }

  (Progress(whole, entered), outcomes)
}

test "a slot has the teams that the outcomes left put there, and is known if that's one" (
  seed: u64,
) {
  var rng = random.new(seed)
  (whole, slots) = random_valid_bracket(edit rng)
  (played, outcomes) = random_progress(edit rng, whole)
  for slot in slots {
    teams = teams_of(outcomes, slot)
    expect played.teams_in(slot).list() == teams
    expect played.known_team(slot) == if teams is [team] { some(team) } else { none }
  }
}

// The open places that take a team to the slot in this outcome.
fn way_to(whole: Bracket, outcomes: [Outcome], outcome: Outcome, slot: Slot) -> List<Slot> {
  :place(found) = slot else return []
  if teams_of(outcomes, slot).size == 1 { return [] }
  source = whole.stages[found.stage].entrants.first_where(
    each => outcome.team_in(each) == outcome.team_in(slot)
  )
  way_to(whole, outcomes, outcome, source else panic("a place goes to an entrant")) + [slot]
}

test "a way's length is the fewest open results that take both teams all the way" (
  seed: u64,
  is_same: Bool,
) {
  var rng = random.new(seed)
  (whole, slots) = random_valid_bracket(edit rng)
  (played, outcomes) = random_progress(edit rng, whole)
  (here, there) = (slots[rng.below(slots.size)], slots[rng.below(slots.size)])
  group = BitSet.of(rng.sample(List.filled_by(team_count, team => team), rng.between(1, 4)))
  meeting = outcomes.filter(outcome => {
    (a, b) = (outcome.team_in(here), outcome.team_in(there))
    group.has(a) and group.has(b) and (a == b) == is_same
  })

  lengths = meeting.map(outcome => {
    Set.of(way_to(whole, outcomes, outcome, here) + way_to(whole, outcomes, outcome, there)).size
  })

  goal: Goal = if is_same { :same_team(group) } else { :two_teams(group) }
  expect played.find([here], [there], goal)?.way_length == lengths.min()
}

test "the searches go by the outcomes left, and give only open results" (seed: u64) {
  var rng = random.new(seed)
  (whole, slots) = random_valid_bracket(edit rng)
  (played, outcomes) = random_progress(edit rng, whole)
  for _ in 0..10 {
    (here, there) = (slots[rng.below(slots.size)], slots[rng.below(slots.size)])
    group = BitSet.of(rng.sample(List.filled_by(team_count, team => team), rng.between(1, 4)))
    pairs = outcomes.map(outcome => (outcome.team_in(here), outcome.team_in(there)))
    joined = pairs.filter(((a, b)) => group.has(a) and group.has(b))
    expect played.is_certain([here], [there], [group]) == (joined.size == pairs.size)

    answer = played.find([here], [there], :two_teams(group))
    expect (answer is not none) == joined.any(((a, b)) => a != b)
    found = answer else continue
    expect found.results.all(finish => teams_of(outcomes, :place(finish.place)).size > 1)
    matching = outcomes.filter(outcome => {
      found.results.all(finish => outcome.team_in(:place(finish.place)) == finish.team)
    })

    expect teams_of(matching, here) == [found.first] and teams_of(matching, there) == [found.second]
  }
}
