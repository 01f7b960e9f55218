// Random schedules, each with every one of its outcomes played out. The model works on a schedule's
// words, and uses none of the program's code.
import random
import ./bracket_model { permutations }

pub const teams: List<Text> = ["A", "B", "C", "D", "E", "F", "G"]

const max_outcomes = 300
const field_count = 3
pub const minutes_in_day = 1440
const ordinals = ["1st", "2nd", "3rd", "4th"]

pub data Game {
  name: Text,
  sides: List<Text>,
  pools: List<Text>,
  field: Int,
  kickoff: Int,  // In minutes from the start of the first day.
  length: Int,
  extra: Int,
  rest: Int,
  ended: Int? = none,
}

pub fn latest_finish(game: Game) -> Int {
  game.ended else (game.kickoff + game.length + game.extra)
}

pub data Pool { name: Text, members: List<Text> }

// The team that each side, such as "winner of K1", turns out to be.
pub type Outcome = Map<Text, Text>

// For a side that depends on results, the sides that compete for it and the games that settle it.
pub data Origin { entrants: List<Text>, deciders: List<Text> }

pub data Cup {
  days: List<Text>,  // Two days in a row, or none.
  walks: List<Int>,  // From field 0 to 1, from 0 to 2 and from 1 to 2.
  coaches: List<List<Text>>,
  pools: List<Pool> = [],
  games: List<Game> = [],  // These are in the order that they're written.
  origins: Map<Text, Origin> = Map(),
  outcomes: List<Outcome>,  // Only those that agree with the results.
  result_count: Int = 0,
  now: Int? = none,
}

pub fn Cup.walk(self, one: Int, other: Int) -> Int {
  if one == other { 0 } else { @walks[one + other - 1] }
}

pub fn Cup.deciders(self, sides: [Text]) -> List<Text> {
  sides.flat_map(side => if @origins.get(side) is some(origin) { copy origin.deciders } else { [] })
}

// Returns the side's team, if every outcome has the same one.
pub fn Cup.known(self, side: Str) -> Text? {
  team = @outcomes[0][side]
  if @outcomes.all(outcome => outcome[side] == team) { team } else { none }
}

pub fn clock(minutes: Int) -> Text {
  "{(minutes / 60 % 24).zero_pad(2)}:{(minutes % 60).zero_pad(2)}"
}

pub fn Cup.as_reported(self, time: Int) -> Text {
  day = time / minutes_in_day
  if @days.is_empty() { clock(time) } else { "{["Fri", "Sat"][day]} {@days[day]} {clock(time)}" }
}

pub fn Cup.now_line(self, now: Int) -> Text {
  "now: {@days.get(now / minutes_in_day) else ""} {clock(now)}"
}

pub fn Cup.last_finish(self) -> Int {
  @games.map(game => latest_finish(game)).max() else panic("every team has a game")
}

// A game says whether it counts toward each pool that has one of its sides. The order varies.
fn Cup.marks(self, game: Game) -> List<Text> {
  own = @pools.filter(pool => game.sides.any(side => pool.members.has(side)))
  marks = own.map(pool => "{if game.pools.has(pool.name) { "" } else { "not " }}pool {pool.name}")
  if game.kickoff % 2 == 0 { marks } else { marks.reversed() }
}

pub fn Cup.text(self) -> Text {
  var text = "fields: 0, 1, 2\nwalk 0, 1: {@walks[0]}\nwalk 2, 0: {@walks[1]}\nwalk: {@walks[2]}\n"
  text.add("teams: {teams.join(", ")}\n")
  for index, coached in @coaches { text.add("coach {index}: {coached.join(", ")}\n") }
  for game in @games {
    if @days.get(game.kickoff / minutes_in_day) is some(day) { text.add("day: {day}\n") }
    text.add("length: {game.length}\nextra: {game.extra}\nrest: {game.rest}\n")
    text.add("game {game.name}: {clock(game.kickoff)}, {game.field}, {game.sides.join(" vs ")}")
    text.add("{@marks(game).map(mark => ", {mark}").join("")}\n")
  }

  for pool in reverse @pools { text.add("pool {pool.name}: {pool.members.join(", ")}\n") }
  text
}

// Returns a schedule that's valid, and the text of each one on the way to it that wasn't, because a
// team could be in one of its games or pools twice.
pub fn random_cup(edit rng: random.Rng) -> (Cup, List<Text>) {
  var cup = Cup {
    days: if rng.chance(0.5) { ["2027-12-31", "2028-01-01"] } else { [] },
    walks: List.filled_by(field_count, _ => rng.below(6)),
    coaches: List.filled_by(3, _ => rng.sample(teams, rng.between(1, 3))),
    outcomes: [Map.of(teams, team => (team, team))],
  }

  cup.add_opening_pools(edit rng)
  var invalid = List<Text>()
  for number in 0..8 {
    var next = copy cup
    entrants = next.add_later_stage(edit rng, number)
    if cup.outcomes.any(
      outcome => Set.of(entrants.map(side => outcome[side])).size < entrants.size
    ) {
      invalid.push(next.text())
    } else if next.outcomes.size <= max_outcomes {
      cup = next
    }
  }

  cup.add_friendlies(copy rng)
  (cup, invalid)
}

// Returns the cup partway through, and its schedule with the new lines put anywhere in it.
pub fn Cup.under_way(self, edit rng: random.Rng) -> (Cup, Text) {
  var cup = copy self
  updates = cup.enter_results(edit rng) + cup.end_games(edit rng) + cup.set_now(edit rng)
  var lines = @text().lines().map(line => "{line}")
  for update in updates { lines.insert(rng.below(lines.size + 1), update) }
  (cup, lines.join("\n"))
}

// Enters results from one outcome, for games and pools whose sides are known, and returns their
// lines. A pool may have any of its places left open.
fn Cup.enter_results(edit self, edit rng: random.Rng) -> List<Text> {
  real = @outcomes[rng.below(@outcomes.size)]
  share = [0.0, 0.5, 0.7, 0.9][rng.below(4)]
  var lines = List<Text>()
  for first_place, origin in copy @origins {
    if origin.entrants.any(side => @known(side) is none) or not rng.chance(share) { continue }
    if first_place.strip_prefix("winner of ") is some(game) {
      @outcomes.retain(outcome => outcome[first_place] == real[first_place])
      lines.push("winner {game}: {real[first_place]}")
    } else if first_place.strip_prefix("1st in ") is some(pool) {
      places = List.filled_by(origin.entrants.size, rank => "{ordinals[rank]} in {pool}")
      given = places.filter(_ => rng.chance(0.5))
      @outcomes.retain(outcome => given.all(place => outcome[place] == real[place]))
      entries = places.map(place => if given.has(place) { real[place] } else { "?" })
      lines.push("standings {pool}: {entries.join(", ")}")
    }
  }

  @result_count = lines.size
  lines
}

// Has some games end early or late, though on the day of their kickoff, and returns their lines.
fn Cup.end_games(edit self, edit rng: random.Rng) -> List<Text> {
  var lines = List<Text>()
  share = [0.0, 0.3, 0.8][rng.below(3)]
  for edit game in @games {
    finish = game.kickoff + rng.between(1, 8)
    if not rng.chance(share) or finish / minutes_in_day > game.kickoff / minutes_in_day { continue }
    game.ended = finish
    lines.push("ended {game.name}: {clock(finish)}")
  }

  lines
}

// May set the time to about the finish of some game, though before the last finish, and returns the
// line that says so.
fn Cup.set_now(edit self, edit rng: random.Rng) -> List<Text> {
  if rng.chance(0.5) { return [] }
  now = min(@games[rng.below(@games.size)].kickoff + rng.below(8), @last_finish() - 1)
  @now = now
  [@now_line(now)]
}

// Adds up to two pools of named teams, which may have a crossover game.
fn Cup.add_opening_pools(edit self, edit rng: random.Rng) {
  drawn = rng.sample(teams, teams.size)
  east = Pool { name: "East", members: drawn[..rng.between(2, 4)] }
  west = Pool { name: "West", members: drawn[4..4 + rng.between(2, 3)] }
  count = min(rng.below(4), 2)
  if count == 2 and rng.chance(0.6) {
    @add_game(edit rng, "X", [east.members[0], west.members[0]], ["East", "West"])
  }

  if count >= 1 { @add_pool(edit rng, east) }
  if count == 2 { @add_pool(edit rng, west) }
}

// Adds a wild card, a pool that results feed or a knockout game, and returns its entrants.
fn Cup.add_later_stage(edit self, edit rng: random.Rng, number: Int) -> List<Text> {
  if number == 0 and @pools.size == 2 and rng.chance(0.6) {
    runners_up = @pools.map(pool => "2nd in {pool.name}")
    @add_pool(edit rng, Pool { name: "Wild", members: runners_up })
    return runners_up
  }

  if rng.chance(0.25) {
    members = @random_sides(edit rng, rng.between(2, 3))
    @add_pool(edit rng, Pool { name: "P{number}", members })
    return members
  }

  name = "K{number}"
  sides = @random_sides(edit rng, 2)
  @add_game(edit rng, name, sides, [])
  @play(["winner of {name}", "loser of {name}"], Origin { entrants: sides, deciders: [name] })
  sides
}

// Gives a game to each team that has none. Nothing depends on these, so they add no outcomes.
fn Cup.add_friendlies(edit self, take rng: random.Rng) {
  for team in teams {
    if @games.any(game => game.sides.has(team)) { continue }
    others = teams.filter(other => other != team)
    @add_game(edit rng, "F{team}", [team, others[rng.below(others.size)]], [])
  }
}

// Half of the time, the sides are chosen from those of the latest stages, to make longer paths.
fn Cup.random_sides(self, edit rng: random.Rng, count: Size) -> List<Text> {
  sides = @outcomes[0].keys()
  rng.sample(sides.last_items(if rng.chance(0.5) { 5 } else { sides.size }), count)
}

// Each named team gets a pool game. The other members may, except in the wild card.
fn Cup.add_pool(edit self, edit rng: random.Rng, pool: Pool) {
  for index, member in pool.members {
    has_game = @games.any(game => game.pools.has(pool.name) and game.sides.has(member))
    if has_game or pool.name == "Wild" or (not teams.has(member) and rng.chance(0.5)) { continue }
    opponent = pool.members[(index + 1) % pool.members.size]
    @add_game(edit rng, "{pool.name}-{index}", [member, opponent], [pool.name])
  }

  own_games = @games.filter(game => game.pools.has(pool.name)).map(game => game.name)
  places = List.filled_by(pool.members.size, rank => "{ordinals[rank]} in {pool.name}")
  @play(places, Origin { entrants: pool.members, deciders: own_games + @deciders(pool.members) })
  @pools.push(pool)
}

// Times are a few minutes, so that they often tie, or miss a limit by one. On two days, games are
// either side of midnight, or else at about the same time of day, which mustn't make them clash.
fn Cup.add_game(edit self, edit rng: random.Rng, name: Str, sides: [Text], pools: [Text]) {
  starts = [minutes_in_day - 12, minutes_in_day - 12, 9 * 60, minutes_in_day + 9 * 60]
  start = if @days.is_empty() { 13 * 60 - 12 } else { starts[rng.below(starts.size)] }
  game = Game {
    name,
    sides,
    pools,
    field: rng.below(field_count),
    kickoff: start + rng.below(25),
    length: rng.between(1, 3),
    extra: rng.below(3),
    rest: if rng.chance(0.1) { minutes_in_day - rng.below(6) } else { rng.below(6) },
  }

  @games.insert(rng.below(@games.size + 1), game)
}

// Gives the places to the entrants in every order.
fn Cup.play(edit self, places: [Text], origin: Origin) {
  for place in places { @origins[place] = origin }
  orders = permutations(List.filled_by(places.size, index => index))
  @outcomes = @outcomes.flat_map(before => orders.map(order => {
    var outcome = copy before
    for rank, place in places { outcome[place] = before[origin.entrants[order[rank]]] }
    outcome
  }))
}

test "the random schedules often have each shape that a tournament can have" {
  set_time_limit(120s)
  var shapes = Map<Text, Int>()
  for seed in 0..40 {
    var rng = random.new(u64(seed))
    (cup, invalid) = random_cup(edit rng)
    (played, text) = cup.under_way(edit rng)
    for (shape, is_present) in [
      ("no pool", cup.pools.is_empty()),
      ("two pools", cup.pools.any(pool => pool.name == "West")),
      ("crossover", cup.games.any(game => game.pools.size == 2)),
      ("both forms of mark", cup.games.any(game => 0 < game.pools.size < cup.marks(game).size)),
      (
        "friendly of a pool's side",
        cup.games.any(game => game.pools.is_empty() and not cup.marks(game).is_empty()),
      ),
      ("wild card", cup.games.any(game => game.sides.any(side => side.ends_with(" in Wild")))),
      (
        "pool fed by results",
        cup.pools.any(pool => pool.members.any(side => side.contains(" of "))),
      ),
      ("second day", cup.games.any(game => game.kickoff >= minutes_in_day)),
      ("team twice", not invalid.is_empty()),
      (
        "result of a later round",
        played.games.any(game => {
          text.contains("winner {game.name}:") and game.sides.any(side => not teams.has(side))
        }),
      ),
      (
        "pool that's partly settled",
        played.pools.any(pool => {
          played.known("1st in {pool.name}") is not none
            and played.known("2nd in {pool.name}") is none
        }),
      ),
    ] {
      shapes.get_or_insert(shape, 0) += if is_present { 1 } else { 0 }
    }
  }

  expect shapes.filter((_, count) => count < 2).is_empty()
}
