// Leaves the results that go without saying out of a scenario.
import ./bracket { Bracket, Place, Slot, Team }

// Returns the slots that the team can't fill without also being on one of these sides, whether
// that game comes earlier, later or in another branch.
fn slots_that_ensure(bracket: Bracket, sides: [Slot], team: Team) -> Set<Slot> {
  var ensuring = Set.of(sides)

  // Entering a stage is enough if every way out of it is.
  for index, stage in reverse bracket.stages {
    if stage.teams.has(team) and places_of(bracket, index).all(slot => ensuring.has(slot)) {
      ensuring.extend(stage.entrants)
    }
  }

  // A place in a stage is enough if each of the team's ways into it is.
  for index, stage in bracket.stages {
    if stage.teams.has(team)
        and stage.entrants.all(slot => ensuring.has(slot) or not bracket.is_open_to(slot, team)) {
      ensuring.extend(places_of(bracket, index))
    }
  }

  ensuring
}

fn places_of(bracket: Bracket, stage: Size) -> List<Slot> {
  List.filled_by(bracket.stages[stage].entrants.size, rank => Slot.place(Place { stage, rank }))
}
