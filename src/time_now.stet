// The line that gives the time now, and every rule about it. The rules are applied in this order,
// each as soon as enough of the schedule is known.
import time { Date }
import ./draft { Mistake }
import ./phrases { BadPhrase }
import ./timing { Period, Time }
import ./wording

pub type Now { line: Int, is_written_with_date: Bool, pub readonly time: Time }

// Reads "2027-05-02 11:30" or "11:30", unless an earlier line has given the time. A time may have a
// space too, before its am or pm.
pub fn read_line(line: Int, value: Str, earlier: Now?) -> Now {
  if earlier is some(first) {
    fail BadPhrase { message: "line {first.line} already gives the time now" }
  }

  var day: Date? = none, clock = value
  if value.cut(' ') is (word, some(rest)) and not word.has(':') {
    day = phrases.date(word)
    clock = rest
  }

  Now { line, is_written_with_date: day is not none, time: phrases.time_on(day, clock) }
}

// The time has a date exactly when the games do, or it couldn't be compared with theirs.
pub fn Now.check_date(self, has_dates: Bool) {
  if @is_written_with_date == has_dates { return }
  message = if has_dates {
    `the games have days, so this needs a date, as in "now: 2027-05-02 11:30"`
  } else {
    `the games have no days, so this takes no date, as in "now: 11:30"`
  }

  fail Mistake { line: @line, message }
}

// A time after every game is probably a slip, and would make every clash past.
pub fn Now.check_game_is_left(self, games: [Period], has_dates: Bool) {
  claim succeeds == any game in games { game.kickoff + game.length + game.extra > @time }

  last = games.map(game => game.latest_finish()).max() else panic("a schedule has a game")
  if last > @time { return }
  message = "every game is over by then, so there's nothing to check: the last finish is "
    + wording.moment(last, with_date: has_dates)
  fail Mistake { line: @line, message }
}
