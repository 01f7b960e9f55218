// Ties the searches for one team or coach to the rules for the whole schedule.
part of clashes

// The answer is a right clash of this kind between the games, or none if there can't be one.
spec fn is_verdict(plan: Schedule, kind: Kind, first: Int, second: Int, answer: Clash?) -> Bool {
  some(clash) = answer else return not can_happen(plan, kind, first, second)
  is_about(clash, kind, first, second) and is_right(plan, clash)
}

// Every pair of games that comes before this one is covered.
spec fn covers_up_to(plan: Schedule, found: [Clash], first: Int, second: Int) -> Bool {
  every a in 0..plan.games.size {
    every b in 0..plan.games.size {
      if a < first or (a == first and b < second) { covers_pair(plan, found, a, b) }
    }
  }
}

spec fn may_play(plan: Schedule, game: Game, team: Team) -> Bool {
  plan.draw.bracket.stages.get(game.stage) is some(stage) and stage.teams.has(team)
}

spec fn may_attend(plan: Schedule, game: Game, coach: Coach) -> Bool {
  any team: Team { coach.teams.has(team) and may_play(plan, game, team) }
}

spec fn has_coaches(plan: Schedule, game: Game, listed: BitSet) -> Bool {
  every index, coach in plan.coaches {
    if may_attend(plan, game, coach) { listed.has(index) }
  }
}

spec fn lists_coaches(plan: Schedule, coaches_at: [BitSet]) -> Bool {
  coaches_at.size == plan.games.size
    and every index, game in plan.games { has_coaches(plan, game, coaches_at[index]) }
}

proof fn players_are_listed(plan: Schedule, game: Game) {
  claim every outcome: [[Int]] {
    every team: Team {
      if is_playing(plan, outcome, game, team) { may_play(plan, game, team) }
    }
  }

  if game.stage < plan.draw.bracket.stages.size {
    bracket.players_are_listed(plan.draw.bracket, game.stage)
  }
}

spec fn can_affect(plan: Schedule, early: Game, late: Game, candidate: Candidate) -> Bool {
  opaque
  progress.can_meet(plan.progress, sides_of(plan, early), sides_of(plan, late), candidate.goal)
}

spec fn is_case_for(
  plan: Schedule,
  early: Game,
  late: Game,
  candidate: Candidate,
  case: Case,
) -> Bool {
  opaque
  case.who == candidate.who
    and progress.is_sound(plan.progress, sides_of(plan, early), sides_of(plan, late), case.scenario)
    and scenario.is_met_by(candidate.goal, case.scenario.first, case.scenario.second)
}

// The cases are those of the candidates that the clash can affect.
spec fn are_cases_for(
  plan: Schedule,
  early: Game,
  late: Game,
  candidates: [Candidate],
  cases: [Case],
) -> Bool {
  (every case in cases {
    any candidate in candidates {
      can_affect(plan, early, late, candidate) and is_case_for(plan, early, late, candidate, case)
    }
  })
    and every candidate in candidates {
      if can_affect(plan, early, late, candidate) {
        any case in cases { case.who == candidate.who }
      }
    }
}

// One of the candidates that the clash can affect has both teams.
spec fn has_both(
  plan: Schedule,
  early: Game,
  late: Game,
  candidates: [Candidate],
  a: Team,
  b: Team,
) -> Bool {
  any candidate in candidates {
    can_affect(plan, early, late, candidate)
      and candidate.goal.teams().has(a)
      and candidate.goal.teams().has(b)
  }
}

spec fn affects_one(
  plan: Schedule,
  outcome: [[Int]],
  early: Game,
  late: Game,
  candidates: [Candidate],
) -> Bool {
  any a: Team {
    any b: Team {
      is_playing(plan, outcome, early, a)
        and is_playing(plan, outcome, late, b)
        and has_both(plan, early, late, candidates, a, b)
    }
  }
}

spec fn always_affects_one(
  plan: Schedule,
  early: Game,
  late: Game,
  candidates: [Candidate],
) -> Bool {
  every outcome: [[Int]] {
    if allows(plan.progress, outcome) { affects_one(plan, outcome, early, late, candidates) }
  }
}

// The answer is the suspected clash with its cases and certainty, or none if it can affect nobody.
spec fn is_confirmed(
  plan: Schedule,
  suspected: Clash,
  candidates: [Candidate],
  answer: Clash?,
) -> Bool {
  early = plan.games.get(suspected.first) else return false
  late = plan.games.get(suspected.second) else return false
  some(clash) = answer else return are_cases_for(plan, early, late, candidates, [])
  is_about(clash, suspected.kind, suspected.first, suspected.second)
    and clash.needed == suspected.needed
    and clash.cases.size > 0
    and are_cases_for(plan, early, late, candidates, clash.cases)
    and clash.is_certain == always_affects_one(plan, early, late, candidates)
}

spec fn is_for_team(plan: Schedule, candidate: Candidate, team: Team) -> Bool {
  is_team_name(plan, team, candidate.who)
    and candidate.goal is :same_team(teams)
    and every other: Team { teams.has(other) == (other == team) }
}

// Each candidate is a team, and each team that may be in both games is a candidate.
spec fn are_teams(plan: Schedule, early: Game, late: Game, candidates: [Candidate]) -> Bool {
  (every candidate in candidates {
    any team: Team { is_for_team(plan, candidate, team) }
  })
    and every team: Team {
      if may_play(plan, early, team) and may_play(plan, late, team) {
        any candidate in candidates { is_for_team(plan, candidate, team) }
      }
    }
}

proof fn team_cases_are_right(
  plan: Schedule,
  early: Game,
  late: Game,
  candidates: [Candidate],
  cases: [Case],
) {
  require are_teams(plan, early, late, candidates)
    and are_cases_for(plan, early, late, candidates, cases)

  claim (cases.size > 0) == any team: Team { can_play_both(plan, early, late, team) }
  claim every case in cases { is_right_case(plan, :rest, early, late, case) }
  claim names_everyone(plan, :rest, early, late, cases)
  claim always_affects_one(plan, early, late, candidates)
    == is_unavoidable(plan, :rest, early, late)

  players_are_listed(plan, early)

  // A team that plays both games is listed for each, and so it's a candidate.
  players_are_listed(plan, late)
  prove every candidate in candidates {
    every team: Team {
      if is_for_team(plan, candidate, team) {
        can_affect(plan, early, late, candidate) == can_play_both(plan, early, late, team)
      }
    }
  }

  prove every team: Team {
    if can_play_both(plan, early, late, team) {
      any candidate in candidates { is_for_team(plan, candidate, team) }
    }
  }

  prove every outcome: [[Int]] {
    if allows(plan.progress, outcome) {
      affects_one(plan, outcome, early, late, candidates) == share_team(plan, outcome, early, late)
    }
  }
}

spec fn is_for_coach(candidate: Candidate, coach: Coach) -> Bool {
  candidate.who == coach.name
    and candidate.goal is :two_teams(teams)
    and identical(teams, coach.teams)
}

// Each candidate is a coach, and each coach who may be at both games is a candidate.
spec fn are_coaches(plan: Schedule, early: Game, late: Game, candidates: [Candidate]) -> Bool {
  (every candidate in candidates {
    any coach in plan.coaches { is_for_coach(candidate, coach) }
  })
    and every coach in plan.coaches {
      if may_attend(plan, early, coach) and may_attend(plan, late, coach) {
        any candidate in candidates { is_for_coach(candidate, coach) }
      }
    }
}

proof fn coach_cases_are_right(
  plan: Schedule,
  early: Game,
  late: Game,
  candidates: [Candidate],
  cases: [Case],
) {
  require are_coaches(plan, early, late, candidates)
    and are_cases_for(plan, early, late, candidates, cases)

  claim (cases.size > 0) == any coach in plan.coaches { can_be_torn(plan, early, late, coach) }
  claim every case in cases { is_right_case(plan, :coach, early, late, case) }
  claim names_everyone(plan, :coach, early, late, cases)
  claim always_affects_one(plan, early, late, candidates)
    == is_unavoidable(plan, :coach, early, late)

  players_are_listed(plan, early)
  players_are_listed(plan, late)
  prove every candidate in candidates {
    every coach in plan.coaches {
      if is_for_coach(candidate, coach) {
        can_affect(plan, early, late, candidate) == can_be_torn(plan, early, late, coach)
      }
    }
  }

  prove every a: Team {
    every b: Team {
      has_both(plan, early, late, candidates, a, b) == any coach in plan.coaches {
        can_be_torn(plan, early, late, coach) and coach.teams.has(a) and coach.teams.has(b)
      }
    }
  }

  prove every outcome: [[Int]] {
    affects_one(plan, outcome, early, late, candidates)
      == any coach in plan.coaches { needs_coach(plan, outcome, early, late, coach) }
  }
}

spec fn cases_in(answer: Clash?) -> [Case] {
  if answer is some(clash) { clash.cases } else { [] }
}
