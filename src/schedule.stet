// A whole schedule, with its names looked up and its bracket checked.
import bitset { BitSet }
import time { Date }
import ./bracket { Slot }
import ./draft { Draft, Mistake }
import ./draw { Draw }
import ./names { Names }
import ./scenario
import ./timing { Minutes, Period }
import ./venue { Field, Venue }
import ./wording

pub data Game {
  name: Text,
  stage: Size,
  field: Field,
  day: Date?,
  period: Period,
  rest: Minutes,  // What its teams need before they play again.
}

pub data Coach { name: Text, teams: BitSet }

pub data Schedule {
  venue: Venue,
  draw: Draw,
  coaches: List<Coach>,
  games: List<Game>,  // These are in order of kickoff, and then as they were written.
}

pub fn parse(input: [u8]) -> Schedule {
  written = draft.parse(input)
  grounds = Venue(written.fields, written.walks)
  cup = Draw(written)
  check_entrants_differ(cup)

  games = games_by_kickoff(written, grounds, cup)
  Schedule { venue: grounds, coaches: coaches_of(written, cup.teams), draw: cup, games }
}

pub fn Schedule.sides(self, game: Game) -> [Slot] { @draw.bracket.stages[game.stage].entrants }

pub fn Schedule.teams_reaching(self, game: Game) -> read BitSet {
  @draw.bracket.stages[game.stage].teams
}

// Fails if any outcome has a team play itself, or enter one pool twice.
fn check_entrants_differ(cup: Draw) {
  for index, stage in cup.bracket.stages {
    any_team = scenario.Goal.same_team(stage.teams)
    for count, slot in stage.entrants {
      twice = scenario.find(cup.bracket, stage.entrants[..count], [slot], any_team) else continue

      details = cup.details[index]
      team = cup.teams.name_of(twice.first)
      condition = wording.condition(cup, twice.results)
      message = "{team} would be in {details.kind.name} {details.name.text} twice, {condition}"
      fail Mistake { line: details.name.line, message }
    }
  }
}

fn games_by_kickoff(written: Draft, grounds: Venue, cup: Draw) -> List<Game> {
  var games = List<Game>()
  for index, game in written.games {
    games.push(Game {
      name: game.name.text,
      stage: cup.game_stages[index],
      field: grounds.fields.number_of(game.field, game.name.line),
      day: game.day,
      period: game.period,
      rest: game.rest,
    })
  }

  games.sort_by(game => game.period.kickoff)
  games
}

fn coaches_of(written: Draft, teams: Names) -> List<Coach> {
  // This refuses two lines for one coach, which would hide the clashes between their teams.
  _ = Names("coach", written.coaches.map(coach => coach.name))

  written.coaches.map(coach => Coach {
    name: coach.name.text,
    teams: BitSet.of(coach.teams.map(team => teams.number_of(team, coach.name.line))),
  })
}
