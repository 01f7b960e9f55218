// Puts slots, results and times into the organizer's words.
import time { Date }
import ./bracket { Slot, winner }
import ./draw { Draw }
import ./phrases { Side, ordinal }
import ./results { Finish }
import ./timing { Time, minutes_per_day }

const weekdays = ["Mon", "Tue", "Wed", "Thu", "Fri", "Sat", "Sun"]

// Returns the side that a schedule would write for the slot.
pub fn side(cup: Draw, slot: Slot) -> Side {
  match slot {
    :team(team) => :team(cup.teams.name_of(team))
    :place(place) => {
      stage = cup.details[place.stage]
      match stage.kind {
        :game if place.rank == winner => :winner_of(stage.name.text)
        :game => :loser_of(stage.name.text)
        :pool => :standing(place.rank + 1, stage.name.text)
      }
    }
  }
}

// Returns a phrase such as "if Lions win QF1 and Lions lose SF1".
pub fn condition(cup: Draw, finishes: [Finish]) -> Text {
  if finishes.is_empty() { return "whatever the results" }
  "if {series(finishes.map(finish => result_of(cup, finish)))}"
}

fn result_of(cup: Draw, finish: Finish) -> Text {
  team = cup.teams.name_of(finish.team)
  stage = cup.details[finish.place.stage]
  match stage.kind {
    :game if finish.place.rank == winner => "{team} win {stage.name.text}"
    :game => "{team} lose {stage.name.text}"
    :pool => "{team} finish {ordinal(finish.place.rank + 1)} in {stage.name.text}"
  }
}

// Returns a phrase such as "Sat 2027-05-01 13:30", or just "13:30".
pub fn moment(at: Time, with_date: Bool) -> Text {
  on_clock = clock(at.floor_mod(minutes_per_day))
  if not with_date { return on_clock }
  date = Date.from_day_number(at.floor_div(minutes_per_day))
  "{weekdays[date.weekday() - 1]} {date} {on_clock}"
}

pub fn clock(minute: Int) -> Text { "{(minute / 60).zero_pad(2)}:{(minute % 60).zero_pad(2)}" }

fn series(items: [Text]) -> Text {
  if items.size <= 2 { return items.join(" and ") }
  "{items[..items.size - 1].join(", ")} and {items[items.size - 1]}"
}

expect series(["a"]) == "a" and series(["a", "b", "c"]) == "a, b and c"
