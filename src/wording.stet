// Puts slots, results and times into the organizer's words.
import time { Date }
import ./bracket { Slot, winner }
import ./draw { Draw }
import ./phrases { Side, ordinal }
import ./results { Finish }
import ./timing { Period, Time, day_of, minute_of }

const weekdays = ["Mon", "Tue", "Wed", "Thu", "Fri", "Sat", "Sun"]

// Returns the side that a schedule would write for the slot.
pub fn side(cup: Draw, slot: Slot) -> Side {
  match slot {
    :team(team) => :team(cup.teams.name_of(team))
    :place(place) => {
      stage = cup.details[place.stage]
      match stage.kind {
        :game if place.rank == winner => :winner_of(stage.name.text)
        :game => :loser_of(stage.name.text)
        :pool => :standing(place.rank + 1, stage.name.text)
      }
    }
  }
}

// Returns a phrase such as "if Lions win QF1 and Lions lose SF1".
pub fn condition(cup: Draw, finishes: [Finish]) -> Text {
  if finishes.is_empty() { return "whatever the results" }
  "if {series(finishes.map(finish => result_of(cup, finish)))}"
}

fn result_of(cup: Draw, finish: Finish) -> Text {
  team = cup.teams.name_of(finish.team)
  stage = cup.details[finish.place.stage]
  match stage.kind {
    :game if finish.place.rank == winner => "{team} win {stage.name.text}"
    :game => "{team} lose {stage.name.text}"
    :pool => "{team} finish {ordinal(finish.place.rank + 1)} in {stage.name.text}"
  }
}

// Returns a phrase such as "Sat 2027-05-01 13:30", or just "13:30".
pub fn moment(at: Time, with_date: Bool) -> Text {
  if not with_date { return clock(at) }
  date = Date.from_day_number(day_of(at))
  "{weekdays[date.weekday() - 1]} {date} {clock(at)}"
}

// Returns a phrase such as "23:30-00:20 (+1 day)", from the kickoff to the latest finish.
pub fn period(played: Period, with_date: Bool) -> Text {
  finish = played.latest_finish()
  text = "{moment(played.kickoff, with_date)}-{clock(finish)}"
  days_later = day_of(finish) - day_of(played.kickoff)
  if days_later == 0 { text } else { "{text} (+{days_later.with_noun("day")})" }
}

fn clock(at: Int) -> Text {
  minute = minute_of(at)
  "{(minute / 60).zero_pad(2)}:{(minute % 60).zero_pad(2)}"
}

fn series(items: [Text]) -> Text {
  if items.size <= 2 { return items.join(" and ") }
  "{items[..items.size - 1].join(", ")} and {items[items.size - 1]}"
}

expect period(Period { kickoff: -30, length: 30 }, with_date: true)
  == "Wed 1969-12-31 23:30-00:00 (+1 day)"

expect period(Period { kickoff: 540, length: 3000 }, with_date: false) == "09:00-11:00 (+2 days)"
expect series(["a"]) == "a" and series(["a", "b", "c"]) == "a, b and c"
