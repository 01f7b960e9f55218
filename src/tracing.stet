// Follows slots backward through the bracket, one result at a time, until only teams are left.
//
// The latest stage always goes first. So all the slots that pass through a stage are there at the
// same time, and its choices can be forgotten once they've left it. That keeps the number of
// different traces polynomial, although the number of outcomes is exponential.
import ./bracket {
  Bracket, Place, Slot, Stage, Team, are_defined, depth, fills, is_defined, is_outcome, plays_in,
  with_result,
}

part proofs/tracing

data Entrant { stage: Size, index: Size }

// The slots whose teams go on to each of two games.
pub type Trace {
  pub readonly first: List<Slot>,
  pub readonly second: List<Slot>,
  placed: List<Entrant>,  // These already have a place in the stage that's being decided.
}

// One way to fill a place, and what's left to trace after choosing it.
pub data Step { place: Place, entrant: Size, rest: Trace }

pub fn Trace.new(take first: List<Slot>, take second: List<Slot>) -> Trace {
  claim is_start(result, old first, old second)

  Trace { first, second, placed: [] }
}

// Returns every way to fill the latest place with an entrant that's wanted. There are none if only
// teams are left.
pub fn Trace.steps(self, bracket: Bracket, is_wanted: fn(Slot) -> Bool) -> List<Step> {
  claim are_all_steps(bracket.stages, self, result, is_wanted)

  place = @places().max_by(each => each.stage) else return []
  prove is_latest(self, place)
  var steps = List<Step>()
  for index, source in bracket.stages[place.stage].entrants {
    invariant every earlier in 0..index {
      if is_wanted(bracket.stages[place.stage].entrants[earlier])
          and not is_placed(self, place.stage, earlier) {
        any step in steps { step.place == place and step.entrant == earlier }
      }
    }

    if not is_wanted(source) { continue }

    // This is what keeps the winner of a game from also being its loser.
    entrant = Entrant { stage: place.stage, index }
    if @placed.has(entrant) { continue }

    var rest = Trace {
      first: replaced(@first, place, source),
      second: replaced(@second, place, source),
      placed: @placed + [entrant],
    }

    rest.forget_decided_stages()
    steps.push(Step { place, entrant: index, rest })
  }

  steps
}

// Stops following each slot that doesn't matter to any slot of the other game.
pub fn Trace.narrowed(self, matters: fn(Slot, Slot) -> Bool) -> Trace {
  claim is_part_of(self, result)
  claim every here: Slot {
    result.first.has(here) == (@first.has(here) and any there in @second { matters(here, there) })
  }

  claim every there: Slot {
    result.second.has(there) == (@second.has(there) and any here in @first { matters(here, there) })
  }

  var rest = Trace {
    first: @first.filter(here => @second.any(there => matters(here, there))),
    second: @second.filter(there => @first.any(here => matters(here, there))),
    placed: @placed,
  }

  rest.forget_decided_stages()
  rest
}

fn Trace.places(self) -> List<Place> {
  claim every place: Place { result.has(place) == follows(self, :place(place)) }

  (@first + @second).filter_map(slot => if slot is :place(place) { some(place) } else { none })
}

fn Trace.forget_decided_stages(edit self) {
  claim @first == old @first and @second == old @second
  claim every entrant: Entrant {
    @placed.has(entrant) == ((old @placed).has(entrant) and is_deciding(self, entrant.stage))
  }

  places = @places()
  @placed.retain(entrant => places.any(place => place.stage == entrant.stage))
}

fn replaced(slots: [Slot], place: Place, source: Slot) -> List<Slot> {
  claim is_replaced(slots, place, source, result)

  slots.map(slot => if slot == :place(place) { source } else { slot })
}
