import ./refusals { refusal_by }

const settings = "length: 50\nextra: 10\nrest: 45\n"
const opener = "game G1: 09:00, North, Lions vs Tigers\n"

fn refusal(input: [u8]) -> Text {
  refusal_by(() => { _ = parse(input) })
}

test "each kind of line is read" {
  parsed = parse(
    settings + """
      # A comment, and then a blank line.

      Fields: North, Field #2
      walk North, Field #2 : 8
      walk: 12
      teams: Lions,  Red   Tigers
      coach Ann Lee: Lions, Red Tigers
      pool A: Lions, winner of G0
      game G1: 9:30am, Field #2, Lions vs winner of G0, pool A, not pool B
      """
  )

  expect parsed.fields == [Name { line: 6, text: "North" }, Name { line: 6, text: "Field #2" }]
  expect parsed.walks[0] == Walk { line: 7, ends: ("North", "Field #2"), minutes: 8 }
  expect parsed.walks[1] == Walk { line: 8, ends: none, minutes: 12 }
  expect parsed.teams.map(name => name.text) == ["Lions", "Red Tigers"]
  expect parsed.coaches[0].name.text == "Ann Lee"
  expect parsed.coaches[0].teams == ["Lions", "Red Tigers"]
  expect parsed.pools[0].members == [:team("Lions"), :winner_of("G0")]
  expect parsed.games[0].period == Period { kickoff: 570, length: 50, extra: 10 }
  expect parsed.games[0].field == "Field #2"
  expect parsed.games[0].marks
    == [Mark { pool: "A", counts: true }, Mark { pool: "B", counts: false }]
}

test "a mark is read whatever its case and spacing" {
  text = each("NOT POOL A", "Not  Pool\tA ", "not\u{a0}pool A")
  expect parse("{settings}{opener.trim()},{text}").games[0].marks
    == [Mark { pool: "A", counts: false }]
  expect mark("Pool not pool A") == Mark { pool: "not pool A", counts: true }
  expect mark(each("not A", "not pool", "not not pool A", "")) fails BadPhrase { .. }
}

test "a setting applies until it's set again" {
  text = "day: 2028-02-28\n{settings}{opener}day: 2028-03-01\nextra: 0\nrest: 90\n{opener}"
  games = parse(text).games
  expect games[1].period.kickoff - games[0].period.kickoff == 2 * 1440
  expect games.map(game => (game.period.length, game.period.extra, game.rest))
    == [(50, 10, 45), (50, 0, 90)]
}

test "a file saved on Windows is read" {
  expect parse("\u{feff}{settings}{opener}".replace("\n", "\r\n")) == parse(settings + opener)
}

test "a game needs its settings, and a setting needs a game" {
  expect refusal("") == "there are no games"
  expect refusal(opener) == `1: this game needs a line "length: MINUTES" above it`
  expect refusal("length: 5\n{opener}") == `2: this game needs a line "extra: MINUTES" above it`
  expect refusal("length: 5\nextra: 0\n{opener}").contains("rest: MINUTES")
  expect refusal("{settings}{opener}rest: 90")
    == "5: a setting applies to the games below it, and there are none"
  expect refusal("{settings}{opener}day: 2027-05-01\n{opener}")
    == "6: this game has a day, so game G1 needs one too"
}

test "a line that can't be read is refused" {
  expect refusal("rest 45") == `1: expected a keyword and a colon, but found "rest 45"`
  expect refusal("couch Ann: Lions") == "1: expected {keywords}, but found \"couch Ann\""
  expect refusal("length: 0") == `1: expected at least 1 minute, but found "0"`
  expect refusal("day: 2027-02-29").starts_with("1: expected a date")
  expect refusal("walk North: 5").starts_with("1: expected two fields")
  expect refusal("teams: Lions,") == "1: a name is missing"
  expect refusal("game G1: 09:00, Lions vs Tigers").starts_with("1: expected KICKOFF, FIELD")
  expect refusal("{settings}{opener.trim()}, A")
    == `4: expected pool NAME or not pool NAME, but found "A"`
  expect refusal("teams: \u{1b}[2J") == "1: this line has a hidden control character"
  expect refusal("{each("teams: Lions", "# Note")}{each("\u{200e}", "\u{200f}", "\u{202c}")}")
    == "1: this line has a hidden control character"
  expect refusal("# Note\r{opener}") == "1: this line has a hidden control character"
  expect refusal(['\n', 0xff]) == "2: this line isn't UTF-8 text"
}
