import random
import unicode
import ./cup_model { random_cup }
import ./refusals { refusal_of }

const opening = """
  fields: North
  teams: Lions, Tigers, Bears
  length: 50
  extra: 0
  rest: 30
  game G1: 10:00, North, Lions vs Tigers

  """

fn game_for(team: Str) -> Text { "game Lions and {team}: 20:00, North, Lions vs {team}\n" }

fn refusal(more: Str) -> Text { refusal_of(opening + more) }

test "games are put in order of kickoff, and coaches get their teams" {
  plan = parse(opening + "game G0: 08:00, north, Bears vs Lions\ncoach Ann: bears, LIONS")
  expect plan.games.map(game => game.name) == ["G0", "G1"]
  expect plan.sides(plan.games[0]) == [:team(2), :team(0)]
  expect plan.coaches[0].teams.list() == [0, 2]
}

test "a team that could meet itself is refused, with the results that lead there" {
  expect refusal("game G2: 12:00, North, Bears vs Bears")
    == "7: Bears would be in game G2 twice, whatever the results"
  expect refusal("game G2: 12:00, North, loser of G1 vs Tigers")
    == "7: Tigers would be in game G2 twice, if Tigers lose G1"
  expect refusal("pool P: winner of G1, loser of G1, winner of G1")
    == "7: Lions would be in pool P twice, if Lions win G1"
}

test "the winner of a game may play its loser" {
  expect refusal("{game_for("Bears")}game G2: 12:00, North, winner of G1 vs loser of G1")
    == "accepted"
}

test "coaches and fields are checked" {
  expect refusal("coach Ann: Lions, Tigres") == `7: there's no team named "Tigres"`
  expect refusal("coach Ann: Lions\ncoach Ann: Bears")
    == `8: line 7 already has a coach named "Ann"`
  expect refusal("game G2: 12:00, Nort, Bears vs Lions") == `7: there's no field named "Nort"`
}

test "one coach can't have two lines, with the name typed in two ways" {
  (one, other) = each(
    ("Ann Lee", "Ann Lee\u{200b}"),
    ("Pat O'Brien", "Pat O\u{2019}Brien"),
    ("J. R. Diaz", "J.R. Diaz"),
  )

  expect refusal("coach {one}: Lions\ncoach {other}: Bears")
    == "8: line 7 already has a coach named \"{other}\""
}

const invisibles: List<Text> = [
  "\u{ad}",
  "\u{200b}",
  "\u{200d}",
  "\u{2060}",
  "\u{fe0f}",
  "\u{feff}",
]

// Returns what another keyboard, or a paste, might make of the name.
fn retyped(edit rng: random.Rng, name: Str) -> Text {
  var text = ""
  for c in name.chars {
    ways: List<Text> = match c {
      ' ' => ["", " ", "  ", "\u{a0}"]
      '\'' | '"' => "'`\u{b4}\u{2bb}\u{2bc}‘’′\"“”„«»\u{2033}".char_list().map(quote => "{quote}")
      '-' => ["-", " - ", "\u{2010}", "\u{2011}", "\u{2013}", "\u{2014}", "\u{2212}"]
      else => ["{c}", unicode.upper("{c}"), unicode.lower("{c}"), unicode.nfd("{c}")]
    }

    text.add(ways[rng.below(ways.size)])
    if rng.chance(0.1) { text.add(invisibles[rng.below(invisibles.size)]) }
  }

  text
}

// Lines that give the name to each kind of thing.
fn lines_naming(name: Str) -> List<Text> {
  [
    "fields: {name}",
    "teams: {name}",
    "coach {name}: Lions",
    "pool {name}: winner of G1",
    "game {name}: 12:00, North, Lions vs Bears",
  ]
}

test "a name is the same name however it's typed" (seed: u64) {
  var rng = random.new(seed)
  name = each("Zoë D'Arcy-Weiß", "J. R. \"Coach\" Díaz", "U10 Red 2")
  lines = "walk: 5\n{lines_naming(name).join("\n")}\n"
  other = retyped(edit rng, name)
  for line in lines_naming(other) { expect refusal(lines + line).contains(" already has a ") }

  uses = "game X: 14:00, {other}, {other} vs 1st in {other}\n"
    + "game Y: 16:00, North, Tigers vs {other}\n"
    + "game Z: 18:00, North, {other} vs loser of {other}"
  expect refusal(lines + uses) == "accepted"
}

test "names that read differently are different names" {
  (one, other) = each(
    ("U1 12", "U11 2"),
    ("1 1", "11"),
    ("A+", "A-"),
    ("1-1", "11"),
    ("Pena", "Peña"),
    ("Ann-Lee", "Ann Lee"),
    ("A'", "A''"),
  )
  lines = lines_naming(one) + lines_naming(other)
  expect refusal("walk: 5\n{game_for(one)}{game_for(other)}{lines.join("\n")}") == "accepted"
}

// Returns what's said of the schedule once the line with this index is rewritten.
fn refusal_with(lines: [Str], at: Size, rewritten: Str) -> Text {
  refusal_of("{lines[..at].join("\n")}\n{rewritten}\n{lines[at + 1..].join("\n")}")
}

test "a schedule that lacks any one of its marks is refused, and told how to mend it" (seed: u64) {
  set_time_limit(120s)
  var rng = random.new(seed)
  (cup, _) = random_cup(edit rng)
  text = cup.text()
  expect refusal_of(text) == "accepted"

  lines = text.lines()
  for game in cup.games {
    at = lines.find_where(line => line.starts_with("game {game.name}:")) else panic("it's written")
    for pool in cup.pools {
      side = game.sides.first_where(each => pool.members.has(each)) else continue
      endings = [", pool {pool.name}", ", not pool {pool.name}"]
      said = refusal_with(lines, at, lines[at].replace(endings[0], "").replace(endings[1], ""))
      expect said.starts_with("{at + 1}: pool {pool.name} has {side}, ")
      expect endings.all(ending => said.contains("\"{ending}\""))
    }
  }
}

test "the first team with no game is refused, wherever it's listed" (seed: u64) {
  set_time_limit(120s)
  var rng = random.new(seed)
  (planned, _) = random_cup(edit rng)
  (_, text) = planned.under_way(edit rng)
  var lines = text.lines()
  for line in ["teams: Idle, Spare", "teams: Late", "coach Ann: A, Spare"] {
    lines.insert(rng.below(lines.size + 1), line)
  }

  at = lines.find_where(line => line.starts_with("teams: ") and not line.contains(" A, "))
    else panic("it's written")
  first = if lines[at] == "teams: Late" { "Late" } else { "Idle" }
  expect refusal_of(lines.join("\n")) == "{at + 1}: {first} have no game"
}

// A repeat is likely to stand for something that was left out, so no list may drop it silently.
test "no list may name one thing twice, however it's typed and wherever it comes" (seed: u64) {
  var rng = random.new(seed)
  names: List<Text> = ["Zoë D'Arcy-Weiß", "J. R. \"Red\" Díaz", "U10 Red 1", "U10 Red 2"]
  listed = rng.sample(names, rng.between(1, names.size))
  teams = "teams: {listed.join(", ")}\n"
  games = listed.map(name => "game {name}: 12:00, North, {name} vs Bears, pool P\n").join("")
  friendlies = (listed + ["Bears"]).map(name => game_for(name)).join("")
  pools = listed.map(name => "pool {name}: winner of G1\n").join("")

  // The lines that a list needs, followed by its start, and then the words before each name.
  (start, prefix) = each(
    ("walk: 5\n{game_for("Bears")}fields: ", ""),
    ("{friendlies}teams: ", ""),
    ("{teams}{friendlies}coach Ann: ", ""),
    ("{teams}{games}pool P: ", ""),
    ("{pools}game G2: 12:00, North, winner of G1 vs Bears, ", "pool "),
    ("{pools}game G2: 12:00, North, winner of G1 vs Bears, ", "not pool "),
  )

  var items = listed.map(name => prefix + name)
  expect refusal(start + items.join(", ")) == "accepted"

  repeated = listed[rng.below(listed.size)]
  typed = retyped(edit rng, repeated)
  items.insert(rng.below(items.size + 1), prefix + typed)
  said = refusal(start + items.join(", "))
  expect said.starts_with("{(opening + start).lines().size}: ")
  expect said.contains("{repeated} ") or said.contains(" already has a ")
}
