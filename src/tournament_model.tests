// Compares what the program finds in random schedules with what goes wrong when every outcome is
// played out.
import random
import ./clashes
import ./cup_model { Cup, Game, random_cup, teams }
import ./draft { Mistake }
import ./schedule { Schedule }
import ./wording

fn summary(kind: Str, first: Str, second: Str, is_certain: Bool, who: [Text]) -> Text {
  "{kind} {first} {second} {is_certain} {who.sorted()}"
}

fn Cup.expected_clashes(self) -> List<Text> {
  var expected = List<Text>()
  for i, first in @games {
    for j, second in @games {
      spare = second.kickoff - (first.kickoff + first.length + first.extra)
      if spare < 0 and @deciders(second.sides).has(first.name) {
        expected.push(summary("order", first.name, second.name, true, []))
      }

      if (first.kickoff, i) < (second.kickoff, j) {
        expected += @clashes_between(first, second, spare)
      }
    }
  }

  expected.sorted()
}

fn Cup.clashes_between(self, first: Game, second: Game, spare: Int) -> List<Text> {
  var expected = List<Text>()
  if spare < 0 and first.field == second.field {
    expected.push(summary("field", first.name, second.name, true, []))
  }

  // For each outcome, every team of the first game paired with every team of the second.
  lineups = @outcomes.map(outcome => {
    first.sides.flat_map(one => second.sides.map(other => (outcome[one], outcome[other])))
  })

  is_too_far = spare < @walk(first.field, second.field)
  tired = teams.filter(team => lineups.any(pairs => pairs.any(((a, b)) => a == team and b == team)))
  if (spare < first.rest or is_too_far) and not tired.is_empty() {
    is_certain = lineups.all(pairs => pairs.any(((a, b)) => a == b))
    expected.push(summary("rest", first.name, second.name, is_certain, tired))
  }

  var torn = Map<Text, List<Text>>()
  for index, own in @coaches {
    if lineups.any(pairs => pairs.any(((a, b)) => a != b and own.has(a) and own.has(b))) {
      torn["{index}"] = own
    }
  }

  if is_too_far and not torn.is_empty() {
    is_certain = lineups.all(pairs => {
      pairs.any(((a, b)) => torn.any((_, own) => own.has(a) and own.has(b)))
    })

    expected.push(summary("coach", first.name, second.name, is_certain, torn.keys()))
  }

  expected
}

fn Cup.check_case(self, plan: Schedule, clash: clashes.Clash, case: clashes.Case) {
  found = case.scenario
  names = plan.draw.teams
  finishes = found.results.map(finish => {
    (wording.side(plan.draw, :place(finish.place)), names.name_of(finish.team))
  })

  matching = @outcomes.filter(outcome => finishes.all(((side, team)) => outcome[side] == team))
  expect not matching.is_empty()
  for (index, team) in [(clash.first, found.first), (clash.second, found.second)] {
    game =
      @games.first_where(each => each.name == plan.games[index].name) else panic("no such game")
    expect matching.all(outcome => game.sides.any(side => outcome[side] == names.name_of(team)))
  }
}

test "the clashes are exactly those that playing out every outcome finds" (seed: u64) {
  set_time_limit(120s)
  var rng = random.new(seed)
  (cup, invalid) = random_cup(edit rng)
  for text in invalid { expect schedule.parse(text) fails Mistake { .. } }
  plan = schedule.parse(cup.text())
  var summaries = List<Text>()
  for clash in clashes.find_all(plan) {
    first = plan.games[clash.first].name
    second = plan.games[clash.second].name
    who = clash.cases.map(case => case.who)
    summaries.push(summary(clash.kind.name, first, second, clash.is_certain, who))
    for case in clash.cases { cup.check_case(plan, clash, case) }
  }

  expect summaries.sorted() == cup.expected_clashes()
}
