// Looks up the results and the real finishes that were entered, and refuses their mistakes.
import ./bracket
import ./draft { Draft, Mistake, Result }
import ./draw { Draw }
import ./progress { Fault, Progress, Ranking }
import ./timing { Period }
import ./wording

pub fn progress_of(written: Draft, cup: Draw) -> Progress {
  proved require bracket.entrants_differ(cup.bracket.stages)
  claim if succeeds { identical(result.whole, cup.bracket) }

  var entered = Map<Size, Ranking>(), lines = Map<Size, Int>()
  for given in written.results {
    line = given.stage.line
    (stage, ranking) = look_up(written, cup, given)
    if lines.get(stage) is some(earlier) {
      fail Mistake { line, message: "line {earlier} already has a result for {title(cup, stage)}" }
    }

    entered[stage] = ranking
    lines[stage] = line
  }

  Progress(cup.bracket, entered) catch bad {
    fail Mistake { line: lines[bad.stage], message: fault_text(cup, bad.stage, bad.fault) }
  }
}

// Returns the stage that the result is for, and an entry for each of its places.
fn look_up(written: Draft, cup: Draw, given: Result) -> (Size, Ranking) {
  (name, line) = (given.stage.text, given.stage.line)
  match given.verdict {
    :winner(team) => {
      game = cup.games.number_of(name, line)
      if written.games[game].is_pool_game() { fail draw.has_no_winner(name, line) }
      (cup.game_stages[game], [some(cup.teams.number_of(team, line)), none])
    }
    :standings(entries) => {
      stage = cup.pool_stages[cup.pools.number_of(name, line)]
      ranking = entries.map(entry => entry.map(team => cup.teams.number_of(team, line)))
      size = cup.bracket.stages[stage].entrants.size
      if ranking.size != size {
        message = "{title(cup, stage)} has {size.with_noun("place")}, and this line has "
          + "{ranking.size}, so give each place a team or a ?"
        fail Mistake { line, message }
      }

      (stage, ranking)
    }
  }
}

fn fault_text(cup: Draw, stage: Size, fault: Fault) -> Text {
  match fault {
    :unknown_side(slot) => {
      "{title(cup, stage)} can't have a result until {wording.side(cup, slot).text()} is known"
    }
    :not_entered(team) => "{cup.teams.name_of(team)} aren't in {title(cup, stage)}"
    :placed_twice(team) => "these standings have {cup.teams.name_of(team)} twice"
  }
}

fn title(cup: Draw, stage: Size) -> Text {
  "{cup.details[stage].kind.name} {cup.details[stage].name.text}"
}

// Returns the period of each game that has ended, by its index in the draft.
pub fn real_periods(written: Draft, cup: Draw) -> Map<Size, Period> {
  var periods = Map<Size, Period>()
  for ending in written.endings {
    line = ending.game.line
    index = cup.games.number_of(ending.game.text, line)
    game = written.games[index]
    if periods.has(index) {
      fail Mistake { line, message: "game {game.name.text} already has a finish" }
    }

    periods[index] = game.period.ended_at(ending.minute) else {
      message = "game {game.name.text} has to end after its kickoff, and on the same day"
      fail Mistake { line, message }
    }
  }

  periods
}
