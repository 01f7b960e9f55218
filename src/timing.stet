// When games are played, and whether there's enough time between two of them.

pub const minutes_per_day = 24 * 60
pub const max_minutes = 365 * minutes_per_day

pub type Minutes = Int where 0 <= it <= max_minutes
pub type Length = Int where 1 <= it <= max_minutes
pub type MinuteOfDay = Int where 0 <= it < minutes_per_day

// A reading of the tournament's clock, in minutes from the start of 1970. The range covers every
// date with a four-digit year.
pub type Time = Int where -5_000_000_000 <= it <= 5_000_000_000

// Days are counted from the start of 1970 too. A schedule with no dates begins on day 0.
pub fn day_of(time: Int) -> Int { time.floor_div(minutes_per_day) }

pub fn minute_of(time: Int) -> MinuteOfDay { time.floor_mod(minutes_per_day) }

pub data Period {
  kickoff: Time,
  length: Length,      // This includes half-time.
  extra: Minutes = 0,  // The most that stoppages, extra time and penalties can add.
}

pub fn Period.latest_finish(self) -> Int { @kickoff + @length + @extra }

// Returns the period of a game that really finished this many minutes into its kickoff's day, or
// none if that isn't after the kickoff.
pub fn Period.ended_at(self, minute: MinuteOfDay) -> Period? {
  spec finish = @kickoff.floor_div(minutes_per_day) * minutes_per_day + minute
  claim (result is not none) == (finish > @kickoff)
  claim if result is some(played) {
    played.kickoff == @kickoff and played.kickoff + played.length + played.extra == finish
  }

  length = try Length.of(minute - minute_of(@kickoff))
  Period { kickoff: @kickoff, length }
}

// Returns the minutes from the latest finish of `first` to the kickoff of `second`, which are
// negative if `first` may not be over by then.
pub fn gap(first: Period, second: Period) -> Int {
  claim first.kickoff + first.length + first.extra + result == second.kickoff

  second.kickoff - first.latest_finish()
}

// Says whether someone who needs this many minutes between the games may not get them.
pub fn is_too_tight(first: Period, second: Period, needed: Minutes) -> Bool {
  // Games that pass leave enough time, however long the first one runs.
  claim if not result {
    every overrun in 0..=first.extra {
      first.kickoff + first.length + overrun + needed <= second.kickoff
    }
  }

  // Games that pass are never in play at the same time, even if they're given out of order.
  claim if not result {
    every minute: Int {
      not (may_be_in_play(first, minute) and may_be_in_play(second, minute))
    }
  }

  // There are no false alarms.
  claim if result {
    first.kickoff + first.length + first.extra + needed > second.kickoff
  }

  gap(first, second) < needed
}

spec fn may_be_in_play(game: Period, minute: Int) -> Bool {
  0 <= minute - game.kickoff < game.length + game.extra
}
