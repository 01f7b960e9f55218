// A whole schedule, with its names looked up and its bracket checked.
import bitset { BitSet }
import ./bracket {
  Bracket, Place, Slot, Stage, Team, always_differ, entrants_differ, fills, is_outcome, loser,
  plays_in, winner,
}
import ./draft { Draft, Mistake }
import ./draw { Draw }
import ./names { Names }
import ./progress { Progress }
import ./scenario { Scenario }
import ./timing { Minutes, Period, Time }
import ./updates
import ./venue { Field, Venue }
import ./wording

pub data Game {
  name: Text,
  stage: Size,
  field: Field,
  period: Period,
  rest: Minutes,    // What its teams need before they play again.
  has_ended: Bool,  // Its period ends at its real finish.
}

pub data Coach { name: Text, teams: BitSet }

pub type Schedule {
  pub readonly venue: Venue,
  pub readonly draw: Draw,
  pub readonly coaches: List<Coach>,
  pub readonly games: List<Game>,  // These are in order of kickoff, and then as they were written.
  pub readonly has_dates: Bool,
  pub readonly progress: Progress,
  pub readonly now: Time?,
}
  claim entrants_differ(@draw.bracket.stages)
  claim is_by_kickoff(@games)
  claim identical(@progress.whole, @draw.bracket)
  claim every_team_plays(@draw, @games)
  claim if @now is some(now) { has_game_left(@games, now) }

spec fn is_by_kickoff(games: [Game]) -> Bool {
  every later, game in games {
    every earlier in 0..later { games[earlier].period.kickoff <= game.period.kickoff }
  }
}

spec fn every_team_plays(cup: Draw, games: [Game]) -> Bool {
  every team in 0..cup.teams.list.size { has_game(cup.bracket.stages, games, team) }
}

// The team is named as a side of one of the games.
spec fn has_game(stages: [Stage], games: [Game], team: Team) -> Bool {
  any game in games {
    stages.get(game.stage) is some(stage) and stage.entrants.has(:team(team))
  }
}

spec fn has_game_left(games: [Game], now: Time) -> Bool {
  any game in games {
    game.period.kickoff + game.period.length + game.period.extra > now
  }
}

// In a schedule that was accepted, no outcome makes one team both the winner and the loser of a
// game.
pub proof fn winner_is_not_loser(plan: Schedule, outcome: [[Int]], stage: Size, team: Team) {
  require is_outcome(plan.draw.bracket.stages, outcome)
  require fills(plan.draw.bracket.stages, outcome, :place(Place { stage, rank: winner }), team)

  claim not fills(plan.draw.bracket.stages, outcome, :place(Place { stage, rank: loser }), team)
}

pub fn parse(input: [u8]) -> Schedule {
  written = draft.parse(input)
  grounds = Venue(written.fields, written.walks)
  cup = Draw(written)
  check_entrants_differ(cup)

  games = games_by_kickoff(written, grounds, cup)
  coaches = coaches_of(written, cup.teams)
  played = updates.progress_of(written, cup)
  Draft { now, has_dates, .. } = written
  if now is some(given) { given.check_date(has_dates) }

  // Another mistake could be behind either of these, so they come last.
  check_every_team_plays(cup, games)
  if now is some(given) {
    given.check_game_is_left(games.map(game => game.period), has_dates)
  }

  Schedule {
    venue: grounds,
    coaches,
    draw: cup,
    games,
    has_dates,
    progress: played,
    now: now?.time,
  }
}

pub fn Schedule.sides(self, game: Game) -> [Slot] { @draw.bracket.stages[game.stage].entrants }

// This goes by the bracket as it's written, so it has teams that the results have ruled out.
pub fn Schedule.teams_reaching(self, game: Game) -> read BitSet {
  @draw.bracket.stages[game.stage].teams
}

// Says whether the schedule has any line about how the tournament is going.
pub fn Schedule.has_updates(self) -> Bool {
  not @progress.entered.is_empty() or @now is not none or @games.any(game => game.has_ended)
}

// Fails if any outcome has a team play itself, or enter one pool twice.
fn check_entrants_differ(cup: Draw) {
  claim succeeds == entrants_differ(cup.bracket.stages)

  for index in 0..cup.bracket.stages.size {
    twice = team_entered_twice(cup.bracket, index) else continue

    details = cup.details[index]
    team = cup.teams.name_of(twice.first)
    condition = wording.condition(cup, twice.results)
    message = "{team} would be in {details.kind.name} {details.name.text} twice, {condition}"
    fail Mistake { line: details.name.line, message }
  }
}

fn team_entered_twice(played: Bracket, index: Size) -> Scenario? {
  claim (result is none) == always_differ(played.stages, played.stages[index].entrants)

  stage = played.stages[index]
  any_team = scenario.Goal.same_team(stage.teams)
  for count, slot in stage.entrants {
    if scenario.find(played, stage.entrants[..count], [slot], any_team) is some(twice) {
      return twice
    }
  }

  proof bracket.players_are_listed(played, index)
  none
}

// A team with no game was probably mistyped as another, and its clashes would be missed.
fn check_every_team_plays(cup: Draw, games: [Game]) {
  claim succeeds == every_team_plays(cup, games)

  sides = Set.of(games.flat_map(game => copy cup.bracket.stages[game.stage].entrants))
  for team, name in cup.teams.list {
    if not sides.has(:team(team)) {
      fail Mistake { line: name.line, message: "{name.text} have no game" }
    }
  }
}

fn games_by_kickoff(written: Draft, grounds: Venue, cup: Draw) -> List<Game> {
  claim if succeeds { is_by_kickoff(result) }

  played = updates.real_periods(written, cup)
  var games = List<Game>()
  for index, game in written.games {
    games.push(Game {
      name: game.name.text,
      stage: cup.game_stages[index],
      field: grounds.fields.number_of(game.field, game.name.line),
      period: played.get(index) else game.period,
      rest: game.rest,
      has_ended: played.has(index),
    })
  }

  games.sort_by(game => game.period.kickoff)
  games
}

fn coaches_of(written: Draft, teams: Names) -> List<Coach> {
  // This refuses two lines for one coach, which would hide the clashes between their teams.
  _ = Names("coach", written.coaches.map(coach => coach.name))

  written.coaches.map(coach => Coach { name: coach.name.text, teams: teams_of(coach, teams) })
}

// A team that's named twice probably stands for another, whose clashes would be missed.
fn teams_of(coach: draft.Coach, teams: Names) -> BitSet {
  line = coach.name.line
  var coached = BitSet.new()
  for name in coach.teams {
    team = teams.number_of(name, line)
    if coached.has(team) {
      fail Mistake { line, message: "coach {coach.name.text} has {teams.name_of(team)} twice" }
    }

    coached.add(team)
  }

  coached
}
