// Reads the lines of a schedule. Names aren't looked up yet, so a line may refer to a later one.
import time { Date }
import ./phrases { BadPhrase, Side, expected, items, tidy }
import ./time_now { Now }
import ./timing { Length, MinuteOfDay, Minutes, Period }

// A reason to refuse a schedule. There's no line if it's about the whole file.
pub data Mistake { line: Int?, message: Text }

pub data Name { line: Int, text: Text }

// A walk with no ends applies to every two fields that have none of their own.
pub data Walk { line: Int, ends: (Text, Text)?, minutes: Minutes }
pub data Coach { name: Name, teams: List<Text> }
pub data Pool { name: Name, members: List<Side> }

// Says whether a game counts toward a pool's standings: "pool A" if it does, or else "not pool A".
pub data Mark { pool: Text, counts: Bool }

pub data Game {
  name: Name,
  period: Period,
  rest: Minutes,
  field: Text,
  sides: List<Side>,
  marks: List<Mark>,
}

pub fn Game.is_pool_game(self) -> Bool { @marks.any(mark => mark.counts) }

// A game's winner, or the team in each place of a pool, with none for a place that's still open.
pub type Verdict = winner(Text) | standings(List<Text?>)
pub data Result { stage: Name, verdict: Verdict }

// When a game really finished, on the day of its kickoff.
pub data Ending { game: Name, minute: MinuteOfDay }

pub data Draft {
  fields: List<Name> = [],
  walks: List<Walk> = [],
  teams: List<Name> = [],
  coaches: List<Coach> = [],
  pools: List<Pool> = [],
  games: List<Game> = [],
  has_dates: Bool = false,  // Either every game has a day, or none does.
  results: List<Result> = [],
  endings: List<Ending> = [],
  now: Now? = none,
}

// Each of these applies to the games below its line, until it's set again.
data Settings {
  day: Date? = none,
  length: Length? = none,
  extra: Minutes? = none,
  rest: Minutes? = none,
}

type Reader {
  draft: Draft = Draft {},
  settings: Settings = Settings {},
  line: Int = 0,
  unused_setting_line: Int? = none,
}

pub fn parse(input: [u8]) -> Draft {
  var reader = Reader {}
  for line in (input.strip_prefix("\u{feff}") else input).split('\n') {
    reader.line += 1
    reader.add_line(line) catch e { fail Mistake { line: reader.line, message: e.message } }
  }

  if reader.draft.games.is_empty() { fail Mistake { line: none, message: "there are no games" } }
  if reader.unused_setting_line is some(line) {
    fail Mistake { line, message: "a setting applies to the games below it, and there are none" }
  }

  reader.draft
}

fn Reader.add_line(edit self, bytes: [u8]) {
  raw = bytes.trim().utf8() else fail BadPhrase { message: "this line isn't UTF-8 text" }
  if raw.char_list().any(c => c != '\t' and c.is_unsafe_to_print()) {
    fail BadPhrase { message: "this line has a hidden control character" }
  }

  text = tidy(raw)
  if text.is_empty() or text.starts_with("#") { return }
  (head, some(tail)) = text.cut(':') else fail expected("a keyword and a colon", text)
  (keyword, subject) = head.trim().cut(' ')
  value = tail.trim()
  match (keyword.lower_ascii(), subject) {
    ("fields", none) => for item in items(value) { @draft.fields.push(@name(item)) }
    ("teams", none) => for item in items(value) {
      @draft.teams.push(@name(phrases.team_name(item)))
    }
    ("walk", ends) => @add_walk(ends, value)
    ("coach", some(name)) => @draft.coaches.push(Coach { name: @name(name), teams: items(value) })
    ("pool", some(name)) => @add_pool(name, value)
    ("game", some(name)) => @add_game(name, value)
    ("winner", some(game)) => @add_result(game, :winner(phrases.name(value)))
    ("standings", some(pool)) => @add_result(pool, :standings(phrases.standings(value)))
    ("ended", some(game)) => {
      @draft.endings.push(Ending { game: @name(game), minute: phrases.time_of_day(value) })
    }
    ("now", none) => @draft.now = time_now.read_line(@line, value, earlier: @draft.now)
    else => {
      @settings.set(head.trim(), value)
      @unused_setting_line = @line
    }
  }
}

fn Reader.name(self, text: Str) -> Name { Name { line: @line, text: phrases.name(text) } }

fn Settings.set(edit self, keyword: Str, value: Str) {
  match keyword.lower_ascii() {
    "day" => @day = phrases.date(value)
    "length" => {
      @length = Length.of(phrases.minutes(value)) else fail expected("at least 1 minute", value)
    }
    "extra" => @extra = phrases.minutes(value)
    "rest" => @rest = phrases.minutes(value)
    else => fail expected(keywords, keyword)
  }
}

const keywords = "fields, walk, teams, coach NAME, pool NAME, game NAME, day, length, extra, "
  + "rest, winner GAME, standings POOL, ended GAME or now"

fn Reader.add_walk(edit self, between: Str?, value: Str) {
  var walk = Walk { line: @line, ends: none, minutes: phrases.minutes(value) }
  if between is some(text) {
    [one, other] = items(text) else fail expected("two fields with a comma between them", text)
    walk.ends = (one, other)
  }

  @draft.walks.push(walk)
}

fn Reader.add_pool(edit self, name: Str, value: Str) {
  members = items(value).map(item => phrases.side(item))
  @draft.pools.push(Pool { name: @name(name), members })
}

fn Reader.add_game(edit self, name: Str, value: Str) {
  parts = items(value)
  [clock, field, matchup, ..] = parts else fail expected("KICKOFF, FIELD, SIDE vs SIDE", value)
  day = @settings.day
  if day is not none and not @draft.has_dates {
    if @draft.games.first() is some(first) {
      fail BadPhrase { message: "this game has a day, so game {first.name.text} needs one too" }
    }

    @draft.has_dates = true
  }

  length = @settings.length else fail unset("length")
  extra = @settings.extra else fail unset("extra")
  rest = @settings.rest else fail unset("rest")
  @draft.games.push(Game {
    name: @name(name),
    period: Period { kickoff: phrases.time_on(day, clock), length, extra },
    rest,
    field,
    sides: phrases.matchup(matchup),
    marks: parts[3..].map(text => mark(text)),
  })

  @unused_setting_line = none
}

fn Reader.add_result(edit self, stage: Str, take verdict: Verdict) {
  @draft.results.push(Result { stage: @name(stage), verdict })
}

fn mark(text: Str) -> Mark {
  if phrases.after_keyword(text, "pool") is some(pool) { return Mark { pool, counts: true } }
  if phrases.after_keyword(text, "not pool") is some(pool) { return Mark { pool, counts: false } }
  fail expected("pool NAME or not pool NAME", text)
}

fn unset(keyword: Str) -> BadPhrase {
  BadPhrase { message: "this game needs a line \"{keyword}: MINUTES\" above it" }
}
