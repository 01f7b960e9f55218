// Reads the values that a schedule's lines are made of: names, minutes, times and sides.
import time { Date }
import unicode
import ./timing { MinuteOfDay, Minutes, Time, max_minutes, minutes_per_day }

pub data BadPhrase { message: Text }

// Who plays, as it's written. A standing has a position, counted from 1, and a pool.
pub type Side = team(Text) | winner_of(Text) | loser_of(Text) | standing(Position, Text)
pub type Position = Size where it >= 1

// Trims the text, and leaves one space between its words. The other functions expect this form.
pub fn tidy(text: Str) -> Text { unicode.words(text).join(" ") }

pub fn items(text: Str) -> List<Text> { text.split(',').map(item => tidy(item)) }

pub fn name(text: Str) -> Text {
  if text.is_empty() { fail BadPhrase { message: "a name is missing" } }
  if text.has(',') or text.has(':') {
    fail BadPhrase { message: "the name \"{text}\" can't have a comma or a colon in it" }
  }

  text
}

pub fn team_name(text: Str) -> Text {
  if side(text) is not :team(_) or text.lower_ascii().words().has("vs") {
    fail BadPhrase { message: "\"{text}\" can't name a team, since a game would read it otherwise" }
  }

  text
}

pub fn minutes(text: Str) -> Minutes {
  if text.parse_digits(10) is some(number) and Minutes.of(number) is some(count) { return count }
  fail expected("whole minutes from 0 to {max_minutes}", text)
}

pub fn date(text: Str) -> Date {
  Date.parse(text) else fail expected("a date such as 2027-05-01", text)
}

pub fn time_on(day: Date?, clock: Str) -> Time {
  midnight = if day is some(given) { given.day_number() * minutes_per_day } else { 0 }
  midnight + time_of_day(clock)
}

// A time as it's written, which may not be a real one.
data Reading { hour: Int, has_two_digits: Bool, minute: Int, half: Half }
type Half = am | pm | unsaid

// Refuses a time that's easily 12 hours out, since that would hide its game's clashes.
pub fn time_of_day(text: Str) -> MinuteOfDay {
  reading = reading_in(text.lower_ascii()) else fail not_a_time(text)
  hour = match (reading.half, reading.hour) {
    // Children don't play in the small hours, so "01:30" is likely to be the afternoon.
    (:unsaid, 1..=6) => fail night_or_day(text, "{text}am", "{text}pm")

    // "12:15am" is often written for a quarter past noon.
    (:am, 12) => {
      past = reading.minute.zero_pad(2)
      fail night_or_day(text, "00:{past}", "12:{past}pm")
    }

    (:unsaid, 0..=23) if reading.has_two_digits => reading.hour
    (:am, 1..=11) | (:pm, 12) => reading.hour
    (:pm, 1..=11) => reading.hour + 12
    else => fail not_a_time(text)
  }

  hour * 60 + reading.minute
}

fn reading_in(text: Str) -> Reading? {
  half: Half = if text.ends_with("am") { :am } else if text.ends_with("pm") { :pm } else { :unsaid }
  digits = text.strip_suffix("am") else text.strip_suffix("pm") else text
  (hours, some(rest)) = digits.trim().cut(':') else return none
  minute = try rest.parse_digits(10)
  if rest.size != 2 or minute > 59 { return none }
  Reading { hour: try hours.parse_digits(10), has_two_digits: hours.size == 2, minute, half }
}

fn not_a_time(text: Str) -> BadPhrase { expected("a time such as 09:00 or 1:30pm", text) }

fn night_or_day(text: Str, at_night: Str, by_day: Str) -> BadPhrase {
  BadPhrase { message: "\"{text}\" could be night or day, so write {at_night} or {by_day}" }
}

pub fn side(text: Str) -> Side {
  if after_keyword(text, "winner of") is some(game) { return :winner_of(name(game)) }
  if after_keyword(text, "loser of") is some(game) { return :loser_of(name(game)) }
  if text.cut(' ') is (word, some(rest)) and position_of(word) is some(position) {
    if after_keyword(rest, "in") is some(pool) { return :standing(position, name(pool)) }
  }

  :team(name(text))
}

// Words a side as a schedule does, such as "winner of SF1".
pub fn Side.text(self) -> Text {
  match self {
    :team(team) => team
    :winner_of(game) => "winner of {game}"
    :loser_of(game) => "loser of {game}"
    :standing(position, pool) => "{ordinal(position)} in {pool}"
  }
}

// Reads "Lions vs winner of SF1".
pub fn matchup(text: Str) -> List<Side> {
  at = text.lower_ascii().find_bytes(" vs ") else fail expected("SIDE vs SIDE", text)
  [side(text[..at]), side(text[at + " vs ".size..])]
}

// Reads "Lions, ?, Bears", in which "?" is a place that's still open.
pub fn standings(text: Str) -> List<Text?> {
  items(text).map(item => if item == "?" { none } else { some(name(item)) })
}

pub fn after_keyword(text: Str, keyword: Str) -> Text? {
  if text.lower_ascii().starts_with("{keyword} ") { text[keyword.size + 1..] } else { none }
}

fn position_of(word: Str) -> Position? {
  digits = try word.slice(0, word.size - 2)
  position = try Position.of(try digits.parse_digits(10))
  if word.lower_ascii() == ordinal(position) { position } else { none }
}

pub fn ordinal(position: Int) -> Text { "{position}{suffix(position / 10 % 10, position % 10)}" }

table suffix(tens: Int, units: Int) -> Str {
  1 | _ => "th"
  _ | 1 => "st"
  _ | 2 => "nd"
  _ | 3 => "rd"
  _ | _ => "th"
}

pub fn expected(wanted: Str, found: Str) -> BadPhrase {
  BadPhrase { message: "expected {wanted}, but found \"{found}\"" }
}
