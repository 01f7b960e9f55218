// Writes random schedules, plays out every outcome of each, and compares what goes wrong with what
// the program finds. The model works on the schedule's words, and uses none of the program's code.
import random
import ./bracket_model { permutations }
import ./clashes
import ./draft { Mistake }
import ./schedule { Schedule }
import ./wording

const teams: List<Text> = ["A", "B", "C", "D", "E", "F"]

data Game {
  name: Text,
  sides: List<Text>,
  is_pool_game: Bool,
  field: Int,
  kickoff: Int,
  length: Int,
  extra: Int,
  rest: Int,
}

// The team that each side, such as "winner of G1", turns out to be.
type Outcome = Map<Text, Text>

data Cup { games: List<Game>, coaches: List<List<Text>>, outcomes: List<Outcome> }

// Times are a few minutes, so that they often tie, or miss a limit by one.
fn random_game(edit rng: random.Rng, name: Str, sides: [Text], is_pool_game: Bool) -> Game {
  Game {
    name,
    sides,
    is_pool_game,
    field: rng.below(3),
    kickoff: rng.below(25),
    length: rng.between(1, 3),
    extra: rng.below(3),
    rest: rng.below(6),
  }
}

fn walk(one: Int, other: Int) -> Int {
  if one == other { 0 } else { one + other }
}

fn Cup.text(self) -> Text {
  var text = "fields: 0, 1, 2\nwalk 0, 1: 1\nwalk 2, 0: 2\nwalk: 3\n"
  text.add("teams: {teams.join(", ")}\npool P: A, B, C\n")
  for index, coached in @coaches { text.add("coach {index}: {coached.join(", ")}\n") }
  for game in @games {
    text.add("length: {game.length}\nextra: {game.extra}\nrest: {game.rest}\n")
    text.add("game {game.name}: 09:{game.kickoff.zero_pad(2)}, {game.field}, ")
    text.add(game.sides.join(" vs ") + if game.is_pool_game { ", pool P\n" } else { "\n" })
  }

  text
}

fn pool_stage(edit rng: random.Rng) -> Cup {
  games = [
    random_game(edit rng, "P1", teams[..2], true),
    random_game(edit rng, "P2", teams[1..3], true),
  ]
  coaches = List.filled_by(3, _ => rng.sample(teams, rng.between(1, 3)))
  outcomes = permutations([0, 1, 2]).map(order => {
    var outcome = Map.of(teams, team => (team, team))
    for rank, side in ["1st in P", "2nd in P", "3rd in P"] { outcome[side] = teams[order[rank]] }
    outcome
  })

  Cup { games, coaches, outcomes }
}

fn after_playing(outcomes: [Outcome], game: Game) -> List<Outcome> {
  outcomes.flat_map(before => [0, 1].map(winning_side => {
    var outcome = copy before
    outcome["winner of {game.name}"] = before[game.sides[winning_side]]
    outcome["loser of {game.name}"] = before[game.sides[1 - winning_side]]
    outcome
  }))
}

// Also checks that a game in which a team could meet itself is refused, before leaving it out.
fn random_cup(edit rng: random.Rng) -> Cup {
  var cup = pool_stage(edit rng)
  for number in 0..6 {
    game = random_game(edit rng, "G{number}", rng.sample(cup.outcomes[0].keys(), 2), false)
    at = rng.below(cup.games.size + 1)
    cup.games.insert(at, game)
    if cup.outcomes.any(outcome => outcome[game.sides[0]] == outcome[game.sides[1]]) {
      expect schedule.parse(cup.text()) fails Mistake { .. }
      _ = cup.games.remove(at)
    } else {
      cup.outcomes = after_playing(cup.outcomes, game)
    }
  }

  cup
}

fn summary(kind: Str, first: Str, second: Str, is_certain: Bool, who: [Text]) -> Text {
  "{kind} {first} {second} {is_certain} {who.sorted()}"
}

fn needs_result(game: Game, earlier: Game) -> Bool {
  game.sides.any(
    side => side.ends_with(if earlier.is_pool_game { " in P" } else { earlier.name[..] })
  )
}

fn Cup.expected_clashes(self) -> List<Text> {
  var expected = List<Text>()
  for i, first in @games {
    for j, second in @games {
      spare = second.kickoff - (first.kickoff + first.length + first.extra)
      if spare < 0 and needs_result(second, first) {
        expected.push(summary("order", first.name, second.name, true, []))
      }

      if (first.kickoff, i) < (second.kickoff, j) {
        expected += @clashes_between(first, second, spare)
      }
    }
  }

  expected.sorted()
}

fn Cup.clashes_between(self, first: Game, second: Game, spare: Int) -> List<Text> {
  var expected = List<Text>()
  if spare < 0 and first.field == second.field {
    expected.push(summary("field", first.name, second.name, true, []))
  }

  // For each outcome, every team of the first game paired with every team of the second.
  lineups = @outcomes.map(outcome => {
    first.sides.flat_map(one => second.sides.map(other => (outcome[one], outcome[other])))
  })

  is_too_far = spare < walk(first.field, second.field)
  tired = teams.filter(team => lineups.any(pairs => pairs.any(((a, b)) => a == team and b == team)))
  if (spare < first.rest or is_too_far) and not tired.is_empty() {
    is_certain = lineups.all(pairs => pairs.any(((a, b)) => a == b))
    expected.push(summary("rest", first.name, second.name, is_certain, tired))
  }

  var torn = Map<Text, List<Text>>()
  for index, own in @coaches {
    if lineups.any(pairs => pairs.any(((a, b)) => a != b and own.has(a) and own.has(b))) {
      torn["{index}"] = own
    }
  }

  if is_too_far and not torn.is_empty() {
    is_certain = lineups.all(pairs => {
      pairs.any(((a, b)) => torn.any((_, own) => own.has(a) and own.has(b)))
    })

    expected.push(summary("coach", first.name, second.name, is_certain, torn.keys()))
  }

  expected
}

fn Cup.check_case(self, plan: Schedule, clash: clashes.Clash, case: clashes.Case) {
  found = case.scenario
  names = plan.draw.teams
  finishes = found.results.map(finish => {
    (wording.side(plan.draw, :place(finish.place)), names.name_of(finish.team))
  })

  matching = @outcomes.filter(outcome => finishes.all(((side, team)) => outcome[side] == team))
  expect not matching.is_empty()
  for (index, team) in [(clash.first, found.first), (clash.second, found.second)] {
    game =
      @games.first_where(each => each.name == plan.games[index].name) else panic("no such game")
    expect matching.all(outcome => game.sides.any(side => outcome[side] == names.name_of(team)))
  }
}

test "the clashes are exactly those that playing out every outcome finds" (seed: u64) {
  set_time_limit(120s)
  var rng = random.new(seed)
  cup = random_cup(edit rng)
  plan = schedule.parse(cup.text())
  var summaries = List<Text>()
  for clash in clashes.find_all(plan) {
    first = plan.games[clash.first].name
    second = plan.games[clash.second].name
    who = clash.cases.map(case => case.who)
    summaries.push(summary(clash.kind.name, first, second, clash.is_certain, who))
    for case in clash.cases { cup.check_case(plan, clash, case) }
  }

  expect summaries.sorted() == cup.expected_clashes()
}
