// Ties the searches for one team or coach to the rules for the whole schedule.
part of clashes

// The answer is a right clash of this kind between the games, or none if there can't be one.
spec fn is_verdict(plan: Schedule, kind: Kind, first: Int, second: Int, answer: Clash?) -> Bool {
  some(clash) = answer else return not can_happen(plan, kind, first, second)
  is_about(clash, kind, first, second) and is_right(plan, clash)
}

// Every pair of games that comes before this one is covered.
spec fn covers_up_to(plan: Schedule, found: [Clash], first: Int, second: Int) -> Bool {
  every a in 0..plan.games.size {
    every b in 0..plan.games.size {
      if a < first or (a == first and b < second) { covers_pair(plan, found, a, b) }
    }
  }
}

proof fn pair_is_covered(plan: Schedule, before: [Clash], added: [Clash], first: Int, second: Int) {
  require covers_up_to(plan, before, first, second) and covers_pair(plan, added, first, second)

  claim covers_up_to(plan, before + added, first, second + 1)
}

spec fn may_play(plan: Schedule, game: Game, team: Team) -> Bool {
  plan.draw.bracket.stages.get(game.stage) is some(stage) and stage.teams.has(team)
}

spec fn may_attend(plan: Schedule, game: Game, coach: Coach) -> Bool {
  any team: Team { coach.teams.has(team) and may_play(plan, game, team) }
}

spec fn has_coaches(plan: Schedule, game: Game, listed: BitSet) -> Bool {
  every index, coach in plan.coaches {
    if may_attend(plan, game, coach) { listed.has(index) }
  }
}

spec fn lists_coaches(plan: Schedule, coaches_at: [BitSet]) -> Bool {
  coaches_at.size == plan.games.size
    and every index, game in plan.games { has_coaches(plan, game, coaches_at[index]) }
}

proof fn players_are_listed(plan: Schedule, game: Game) {
  claim every outcome: [[Int]] {
    every team: Team {
      if is_playing(plan, outcome, game, team) { may_play(plan, game, team) }
    }
  }

  if game.stage < plan.draw.bracket.stages.size {
    bracket.players_are_listed(plan.draw.bracket, game.stage)
  }
}

spec fn can_affect(plan: Schedule, first: Int, second: Int, candidate: Candidate) -> Bool {
  early = plan.games.get(first) else return false
  late = plan.games.get(second) else return false
  scenario.can_meet(
    plan.draw.bracket.stages,
    sides_of(plan, early),
    sides_of(plan, late),
    candidate.goal,
  )
}

spec fn is_for_coach(candidate: Candidate, coach: Coach) -> Bool {
  candidate.who == coach.name
    and candidate.goal is :two_teams(teams)
    and identical(teams, coach.teams)
}

// Each candidate is a coach, and each coach who may be at both games is a candidate.
spec fn are_coaches(plan: Schedule, early: Game, late: Game, candidates: [Candidate]) -> Bool {
  (every candidate in candidates {
    any coach in plan.coaches { is_for_coach(candidate, coach) }
  })
    and every coach in plan.coaches {
      if may_attend(plan, early, coach) and may_attend(plan, late, coach) {
        any candidate in candidates { is_for_coach(candidate, coach) }
      }
    }
}

proof fn coaches_are_candidates(plan: Schedule, early: Game, late: Game, candidates: [Candidate]) {
  require are_coaches(plan, early, late, candidates)

  claim every coach in plan.coaches {
    if can_be_torn(plan, early, late, coach) {
      any candidate in candidates { is_for_coach(candidate, coach) }
    }
  }

  claim every candidate in candidates {
    every coach in plan.coaches {
      if is_for_coach(candidate, coach) {
        can_be_torn(plan, early, late, coach) == scenario.can_meet(
          plan.draw.bracket.stages,
          sides_of(plan, early),
          sides_of(plan, late),
          candidate.goal,
        )
      }
    }
  }

  players_are_listed(plan, early)
  players_are_listed(plan, late)
}
