// Checks a printed report against playing out every outcome of its schedule. It reads the report as
// an organizer would, and uses none of the program's code.
import ./cup_model { Cup, Game, Outcome, clock, latest_finish, minutes_in_day, teams }

// A team or a coach, and the teams that make a clash theirs if one is in each game.
data Party { who: Text, pairs: List<(Text, Text)> }

data Clash {
  title: Text,
  first: Game,
  second: Game,
  needed: Int,
  reason: Text,
  is_certain: Bool = true,
  affected: List<Party> = [],
}

fn Cup.is_over(self, game: Game) -> Bool { @now is some(now) and latest_finish(game) <= now }

fn Cup.games_by_kickoff(self) -> List<Game> { @games.sorted_by(game => game.kickoff) }

fn Cup.expected_clashes(self) -> List<Clash> {
  var expected = List<Clash>()
  games = @games_by_kickoff()
  for i, first in games {
    for j, second in games {
      if second.kickoff < latest_finish(first) and @deciders(second.sides).has(first.name) {
        expected.push(Clash {
          title: "Order",
          first,
          second,
          needed: 0,
          reason: "needs its result",
        })
      }

      if i < j { expected += @clashes_between(first, second) }
    }
  }

  expected
}

fn Cup.clashes_between(self, first: Game, second: Game) -> List<Clash> {
  var expected = List<Clash>()
  spare = second.kickoff - latest_finish(first)
  if spare < 0 and first.field == second.field {
    expected.push(Clash { title: "Field", first, second, needed: 0, reason: "needs its field" })
  }

  // For each outcome, every team of the first game paired with every team of the second.
  lineups = @outcomes.map(outcome => {
    first.sides.flat_map(one => second.sides.map(other => (outcome[one], outcome[other])))
  })

  possible = Set.of(lineups.flat_map(pairs => pairs))
  walk = @walk(first.field, second.field)
  tired = teams.filter(team => possible.has((team, team)))
  if (spare < first.rest or spare < walk) and not tired.is_empty() {
    needed = max(first.rest, walk)
    expected.push(Clash {
      title: "Rest",
      first,
      second,
      needed,
      reason: reason_for(if walk > first.rest { "the walk" } else { "rest" }, needed),
      is_certain: lineups.all(pairs => pairs.any(((a, b)) => a == b)),
      affected: tired.map(team => Party { who: team, pairs: [(team, team)] }),
    })
  }

  var torn = List<Party>(), groups = List<List<Text>>()
  for index, own in @coaches {
    pairs = possible.keys().filter(((a, b)) => a != b and own.has(a) and own.has(b))
    if pairs.is_empty() { continue }
    torn.push(Party { who: "{index}", pairs })
    groups.push(own)
  }

  if spare < walk and not torn.is_empty() {
    expected.push(Clash {
      title: "Coach",
      first,
      second,
      needed: walk,
      reason: reason_for("the walk", walk),
      is_certain: lineups.all(pairs => {
        pairs.any(((a, b)) => groups.any(own => own.has(a) and own.has(b)))
      }),
      affected: torn,
    })
  }

  expected
}

fn reason_for(activity: Str, needed: Int) -> Text {
  if needed == 0 {
    "nobody can be at both"
  } else {
    "{activity} takes {needed.with_noun("minute")}"
  }
}

// A game's row in a table, with one space between the columns.
fn Cup.row(self, game: Game) -> Text {
  day = game.kickoff / minutes_in_day
  overnight = if latest_finish(game) / minutes_in_day > day { " (+1 day)" } else { "" }
  times = "{@as_reported(game.kickoff)}-{clock(latest_finish(game))}{overnight}"
  sides = game.sides.map(side => {
    if not teams.has(side) and @known(side) is some(team) { "{team} ({side})" } else { side }
  })

  "{game.name} {times} {game.field} {sides.join(" vs ")}"
}

fn Cup.entry(self, clash: Clash) -> List<Text> {
  (first, second) = (clash.first.name, clash.second.name)
  delay = latest_finish(clash.first) + clash.needed - clash.second.kickoff
  spare = clash.second.kickoff - latest_finish(clash.first)
  side = if spare < 0 { "before" } else { "after" }
  when = if spare == 0 { "at" } else { "{spare.abs().with_noun("minute")} {side}" }
  finish = if clash.first.ended is none { "latest finish" } else { "finish" }
  [
    "{clash.title}: {first} and {second}, {delay.with_noun("minute")} short",
    @row(clash.first),
    @row(clash.second),
    "{second} starts {when} {first}'s {finish}, and {clash.reason}.",
  ]
}

fn squeezed_lines(text: Str) -> List<Text> {
  text.lines().map(line => line.words().list().join(" "))
}

// Checks all that --all prints, and returns the number of clashes that it should list.
pub fn check_report(cup: Cup, printed: Str) -> Int {
  with_past = cup.expected_clashes()
  expected =
    with_past.filter(clash => not cup.is_over(clash.first) or not cup.is_over(clash.second))
  var games = "in {cup.games.size.with_noun("game")}", tally = ""
  if cup.result_count > 0 or cup.now is not none or cup.games.any(game => game.ended is not none) {
    games = "left {games}"
    tally = "Results entered: {cup.result_count}. Past clashes: {with_past.size - expected.size}.\n"
  }

  if expected.is_empty() {
    expect printed == "No clashes {games}, whatever the results.\n{tally}"
    return 0
  }

  certain = expected.filter(clash => clash.is_certain)
  possible = expected.filter(clash => not clash.is_certain)
  var paragraphs = printed.split_text("\n\n").map(text => squeezed_lines(text))
  for (heading, section) in [
    ("CERTAIN CLASHES (in every outcome)", certain),
    ("POSSIBLE CLASHES (in some outcomes)", possible),
  ] {
    if not section.is_empty() { expect paragraphs.remove(0) == [heading] }
    for clash in section { cup.check_entry(clash, paragraphs.remove(0)) }
  }

  summary = "Clashes {games}: {certain.size} certain, {possible.size} possible.\n{tally}"
  expect paragraphs == [squeezed_lines(summary)]
  expected.size
}

// Several sets of results may be equally short, so the cases are read back and tried.
fn Cup.check_entry(self, clash: Clash, lines: [Text]) {
  expect lines.first_items(4) == @entry(clash)
  needs_results = lines.any(line => line.contains(", if "))
  if needs_results { expect lines[4] == "For example:" }
  cases = lines[if needs_results { 5 } else { 4 }..].map(line => read_case(line))
  by_whole_way = clash.affected.sorted_by(party => @shortest_ways(clash, party)[0].length)
  expect cases.map(case => case.who) == by_whole_way.map(party => party.who)
  for case in cases {
    party = clash.affected.first_where(each => each.who == case.who) else panic("it's listed")
    expect party.pairs.has(case.pair)
    expect @lead_to(case.results, clash, case.pair)
    expect @shortest_ways(clash, party).any(way => {
      way.pair == case.pair and @short_forms(clash, way).has(case.results)
    })
  }
}

// A team, and the side that it turns out to be.
data Result { team: Text, side: Text }

data Case { who: Text, pair: (Text, Text), results: List<Result> }

// Reads a line such as "- 2 with A and B, if A win K1 and B finish 2nd in East".
fn read_case(line: Str) -> Case {
  (subject, some(condition)) = line.cut(',') else panic("a case has a condition: {line}")
  results = read_results(condition.trim())
  match subject.words().list() {
    ["-", team] => Case { who: team, pair: (team, team), results }
    ["-", who, "with", one, "and", other] => Case { who, pair: (one, other), results }
    else => panic("a case names a team, or a coach and two teams: {line}")
  }
}

fn read_results(condition: Str) -> List<Result> {
  if condition == "whatever the results" { return [] }
  series = condition.strip_prefix("if ") else panic("a condition begins with if: {condition}")
  series.replace(" and ", ",").split(',').map(phrase => match phrase.words().list() {
    [team, "win", game] => Result { team, side: "winner of {game}" }
    [team, "lose", game] => Result { team, side: "loser of {game}" }
    [team, "finish", position, "in", pool] => Result { team, side: "{position} in {pool}" }
    else => panic("this isn't a result: {phrase}")
  })
}

// Says whether the results always bring the teams to the games, and checks that they're open and
// can happen.
fn Cup.lead_to(self, results: [Result], clash: Clash, pair: (Text, Text)) -> Bool {
  expect results.all(each => @known(each.side) is none)
  matching = @outcomes.filter(outcome => results.all(each => outcome[each.side] == each.team))
  expect not matching.is_empty()
  matching.all(outcome => {
    clash.first.sides.any(side => outcome[side] == pair.0)
      and clash.second.sides.any(side => outcome[side] == pair.1)
  })
}

// The results that take a team to the side, from the last side that it's known to fill.
fn Cup.path_to(self, outcome: Outcome, side: Str) -> List<Text> {
  if @known(side) is not none { return [] }
  origin = @origins[side]
  source = origin.entrants.first_where(each => outcome[each] == outcome[side])
  @path_to(outcome, source else panic("a place goes to an entrant")) + [side]
}

// A team for each game, the sides that take each of them there, and how many results that is.
data Way { pair: (Text, Text), to_first: List<Text>, to_second: List<Text>, length: Int }

fn Cup.shortest_ways(self, clash: Clash, party: Party) -> List<Way> {
  var ways = Set<Way>()
  for outcome in @outcomes {
    for one in clash.first.sides {
      for other in clash.second.sides {
        pair = (outcome[one], outcome[other])
        if not party.pairs.has(pair) { continue }
        (to_first, to_second) = (@path_to(outcome, one), @path_to(outcome, other))
        ways.add(Way { pair, to_first, to_second, length: Set.of(to_first + to_second).size })
      }
    }
  }

  fewest = ways.map(way => way.length).min()
  ways.keys().filter(way => way.length == fewest)
}

// Returns what an example may print for the way: each team's last result, and one more if that
// wouldn't lead to the clash. A path's end can be last unless the other path goes through it.
fn Cup.short_forms(self, clash: Clash, way: Way) -> List<List<Result>> {
  ends = [(way.pair.0, way.to_first), (way.pair.1, way.to_second)].filter_map(
    ((team, path)) => path.last().map(side => Result { team, side })
  )
  [one, other] = ends else return [ends]
  if one == other { return [[one]] }

  var orders = List<List<Result>>()
  if not way.to_first.has(other.side) { orders.push([one, other]) }
  if not way.to_second.has(one.side) { orders.push([other, one]) }
  for edit order in orders {
    if one.team == other.team and @lead_to(order[1..], clash, way.pair) { _ = order.remove(0) }
  }

  orders
}

// Checks all that --reach prints.
pub fn check_reach(cup: Cup, printed: Str) {
  var expected = List<Text>()
  for game in cup.games_by_kickoff() {
    expected.push(cup.row(game))
    for side in game.sides.filter(each => cup.known(each) is none) {
      reaching = teams.filter(team => cup.outcomes.any(outcome => outcome[side] == team))
      expected.push("{side}: {reaching.join(", ")}")
    }
  }

  expect squeezed_lines(printed) == expected
}
