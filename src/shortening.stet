// Leaves the results that go without saying out of a scenario.
import ./bracket { Bracket, Place, Slot, Team }
import ./results { Finish }
import ./scenario { Scenario }

// Keeps each team's last result. If a team could have that result and still miss one of its games,
// the result that puts it in that game stays too.
pub fn shorten(bracket: Bracket, first: [Slot], second: [Slot], found: Scenario) -> Scenario {
  kept = found.results.filter(finish => {
    last = found.results.last_where(each => each.team == finish.team) else panic("it's one of them")
    finish == last
      or (finish.team == found.first and is_needed(bracket, first, finish, last))
      or (finish.team == found.second and is_needed(bracket, second, finish, last))
  })

  Scenario { ..found, results: kept }
}

// Says whether the result puts its team on one of the sides, and the team's last result might not.
fn is_needed(bracket: Bracket, sides: [Slot], finish: Finish, last: Finish) -> Bool {
  if not sides.has(:place(finish.place)) { return false }

  // Usually the last result is from that very game, which is quicker to see.
  bracket.stages[last.place.stage].entrants != sides
    and not slots_that_ensure(bracket, sides, finish.team).has(:place(last.place))
}

// Returns the slots that the team can't fill without also being on one of these sides, whether
// that game comes earlier, later or in another branch.
fn slots_that_ensure(bracket: Bracket, sides: [Slot], team: Team) -> Set<Slot> {
  var ensuring = Set.of(sides)

  // Entering a stage is enough if every way out of it is.
  for index, stage in reverse bracket.stages {
    if not stage.teams.has(team) { continue }
    if every rank in 0..stage.entrants.size { ensuring.has(:place(Place { stage: index, rank })) } {
      ensuring.extend(stage.entrants)
    }
  }

  // A place in a stage is enough if each of the team's ways into it is.
  for index, stage in bracket.stages {
    if not stage.teams.has(team) { continue }
    if stage.entrants.all(slot => ensuring.has(slot) or not bracket.is_open_to(slot, team)) {
      for rank in 0..stage.entrants.size { ensuring.add(:place(Place { stage: index, rank })) }
    }
  }

  ensuring
}
