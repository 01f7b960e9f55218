// What "No clashes, whatever the results" promises. It's put from the side of the people at the
// tournament, minute by minute, and doesn't depend on the order of the games or the kinds of clash.
part of clashes

// At this minute the game may be in play, or may have been over for less than `margin` minutes.
spec fn ties_up(game: Game, margin: Int, minute: Int) -> Bool {
  0 <= minute - game.period.kickoff < game.period.length + game.period.extra + margin
}

// Someone who's at the game can't kick off the other one at this minute, having had to walk there.
spec fn is_held(plan: Schedule, game: Game, other: Game, minute: Int) -> Bool {
  ties_up(game, walking_time(plan.venue, game.field, other.field), minute)
}

// The outcome lets `other` kick off on time, as far as `game` is concerned.
spec fn leaves_free(plan: Schedule, outcome: [[Int]], game: Game, other: Game) -> Bool {
  kickoff = other.period.kickoff
  is_field_free = game.field != other.field or not ties_up(game, 0, kickoff)
  are_teams_ready = every team: Team {
    if is_playing(plan, outcome, game, team) and is_playing(plan, outcome, other, team) {
      not ties_up(game, game.rest, kickoff) and not is_held(plan, game, other, kickoff)
    }
  }

  are_coaches_there = every coach in plan.coaches {
    if is_due_at(plan, outcome, game, coach) and is_due_at(plan, outcome, other, coach) {
      not is_held(plan, game, other, kickoff)
    }
  }

  is_field_free and are_teams_ready and are_coaches_there
}

// In every outcome, each game kicks off with its teams known and rested, its coaches there and its
// field free. Nothing is promised between two games that are both over.
pub spec fn is_playable(plan: Schedule) -> Bool {
  every outcome: [[Int]] {
    every i, game in plan.games {
      every j, other in plan.games {
        if allows(plan.progress, outcome) and not are_both_over(plan, i, j) {
          (i == j or leaves_free(plan, outcome, game, other))
            and (not awaits(plan, other, game) or finish_time(game) <= other.period.kickoff)
        }
      }
    }
  }
}

pub proof fn no_clash_means_no_harm(plan: Schedule) {
  require leaves_only_past_out(plan, [])

  claim is_playable(plan)

  prove every outcome: [[Int]] {
    every i in 0..plan.games.size {
      every j in 0..plan.games.size {
        if allows(plan.progress, outcome) and not are_both_over(plan, i, j) {
          not happens(plan, outcome, :order, i, j)
            and not happens(plan, outcome, :field, i, j)
            and not happens(plan, outcome, :rest, i, j)
            and not happens(plan, outcome, :coach, i, j)
        }
      }
    }
  }
}
