// Looks up the lines that are added while the tournament is played, and refuses their mistakes.
import ./draft { Draft, Mistake }
import ./draw { Draw }
import ./timing { Period, Time }

// Returns the period of each game that has ended, by its index in the draft.
pub fn real_periods(written: Draft, cup: Draw) -> Map<Size, Period> {
  var periods = Map<Size, Period>()
  for ending in written.endings {
    line = ending.game.line
    index = cup.games.number_of(ending.game.text, line)
    game = written.games[index]
    if periods.has(index) {
      fail Mistake { line, message: "game {game.name.text} already has a finish" }
    }

    periods[index] = game.period.ended_at(ending.minute) else {
      message = "game {game.name.text} has to end after its kickoff, and on the same day"
      fail Mistake { line, message }
    }
  }

  periods
}

pub fn time_now(written: Draft) -> Time? {
  now = try written.now
  has_days = written.games.any(game => game.day is not none)
  if now.has_date == has_days { return now.time }

  message = if has_days {
    `the games have days, so this needs a date, as in "now: 2027-05-02 11:30"`
  } else {
    `the games have no days, so this takes no date, as in "now: 11:30"`
  }

  fail Mistake { line: now.line, message }
}
