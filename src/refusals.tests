// Puts a refusal into words, for the tests of each module that reads a part of a schedule.
import ./draft { Mistake }
import ./schedule

// Returns "accepted", or else the mistake, as in "7: a name is missing".
pub fn refusal_by(reading: fn() fails Mistake) -> Text {
  reading() catch e {
    return if e.line is some(line) { "{line}: {e.message}" } else { e.message }
  }

  "accepted"
}

pub fn refusal_of(text: Str) -> Text {
  refusal_by(() => { _ = schedule.parse(text) })
}
