// What a clash is, in terms of playing the tournament out. The claims in clashes.stet are about
// these definitions, which share no code with the search. They use the bracket as it's written, and
// count only the outcomes that `allows` says agree with the results.
part of clashes

spec fn sides_of(plan: Schedule, game: Game) -> [Slot] {
  stage = plan.draw.bracket.stages.get(game.stage) else return []
  stage.entrants
}

spec fn is_playing(plan: Schedule, outcome: [[Int]], game: Game, team: Team) -> Bool {
  plays_in(plan.draw.bracket.stages, outcome, sides_of(plan, game), team)
}

spec fn awaits(plan: Schedule, late: Game, early: Game) -> Bool {
  plan.draw.details.get(late.stage) is some(details) and details.awaited.has(early.stage)
}

spec fn share_team(plan: Schedule, outcome: [[Int]], early: Game, late: Game) -> Bool {
  any team: Team {
    is_playing(plan, outcome, early, team) and is_playing(plan, outcome, late, team)
  }
}

// The coach has a different team in each game.
spec fn is_torn(plan: Schedule, outcome: [[Int]], early: Game, late: Game, coach: Coach) -> Bool {
  any a: Team {
    any b: Team {
      a != b
        and coach.teams.has(a)
        and coach.teams.has(b)
        and is_playing(plan, outcome, early, a)
        and is_playing(plan, outcome, late, b)
    }
  }
}

spec fn can_be_torn(plan: Schedule, early: Game, late: Game, coach: Coach) -> Bool {
  any outcome: [[Int]] {
    allows(plan.progress, outcome) and is_torn(plan, outcome, early, late, coach)
  }
}

spec fn finish_time(game: Game) -> Int {
  game.period.kickoff + game.period.length + game.period.extra
}

spec fn time_needed(plan: Schedule, kind: Kind, early: Game, late: Game) -> Int {
  match kind {
    :order | :field => 0
    :rest => max(early.rest, walking_time(plan.venue, early.field, late.field))
    :coach => walking_time(plan.venue, early.field, late.field)
  }
}

// The outcome has this kind of clash between the games with these indexes.
spec fn happens(plan: Schedule, outcome: [[Int]], kind: Kind, first: Int, second: Int) -> Bool {
  early = plan.games.get(first) else return false
  late = plan.games.get(second) else return false
  late.period.kickoff < finish_time(early) + time_needed(plan, kind, early, late) and match kind {
    :order => awaits(plan, late, early)
    :field => first < second and early.field == late.field
    :rest => first < second and share_team(plan, outcome, early, late)
    :coach => first < second
      and any coach in plan.coaches { is_torn(plan, outcome, early, late, coach) }
  }
}

spec fn can_happen(plan: Schedule, kind: Kind, first: Int, second: Int) -> Bool {
  any outcome: [[Int]] {
    allows(plan.progress, outcome) and happens(plan, outcome, kind, first, second)
  }
}

spec fn is_about(clash: Clash, kind: Kind, first: Int, second: Int) -> Bool {
  clash.kind == kind and clash.first == first and clash.second == second
}

spec fn leaves_none_out(plan: Schedule, found: [Clash]) -> Bool {
  every first in 0..plan.games.size {
    every second in 0..plan.games.size { covers_pair(plan, found, first, second) }
  }
}

// The games with these indexes finish at or before the time now, so a clash between them is past.
spec fn are_both_over(plan: Schedule, first: Int, second: Int) -> Bool {
  now = plan.now else return false
  early = plan.games.get(first) else return false
  late = plan.games.get(second) else return false
  finish_time(early) <= now and finish_time(late) <= now
}

pub spec fn leaves_only_past_out(plan: Schedule, found: [Clash]) -> Bool {
  every first in 0..plan.games.size {
    every second in 0..plan.games.size {
      are_both_over(plan, first, second) or covers_pair(plan, found, first, second)
    }
  }
}

spec fn covers_pair(plan: Schedule, found: [Clash], first: Int, second: Int) -> Bool {
  every kind: Kind {
    if can_happen(plan, kind, first, second) {
      any clash in found { is_about(clash, kind, first, second) }
    }
  }
}

spec fn is_due_at(plan: Schedule, outcome: [[Int]], game: Game, coach: Coach) -> Bool {
  any team: Team {
    coach.teams.has(team) and is_playing(plan, outcome, game, team)
  }
}

// A coach who can be torn is due at both games, though it may be with one team in this outcome.
spec fn needs_coach(
  plan: Schedule,
  outcome: [[Int]],
  early: Game,
  late: Game,
  coach: Coach,
) -> Bool {
  can_be_torn(plan, early, late, coach)
    and is_due_at(plan, outcome, early, coach)
    and is_due_at(plan, outcome, late, coach)
}

// No outcome avoids the clash, though it may not always fall on the same team or coach.
spec fn is_unavoidable(plan: Schedule, kind: Kind, early: Game, late: Game) -> Bool {
  every outcome: [[Int]] {
    if allows(plan.progress, outcome) {
      match kind {
        :order | :field => true
        :rest => share_team(plan, outcome, early, late)
        :coach => any coach in plan.coaches { needs_coach(plan, outcome, early, late, coach) }
      }
    }
  }
}

spec fn is_team_name(plan: Schedule, team: Team, who: Str) -> Bool {
  plan.draw.teams.list.get(team) is some(name) and name.text == who
}

// The case's results bring the team that it names, or two teams of its coach, to the games.
spec fn is_right_case(plan: Schedule, kind: Kind, early: Game, late: Game, case: Case) -> Bool {
  a = case.scenario.first
  b = case.scenario.second
  progress.is_sound(plan.progress, sides_of(plan, early), sides_of(plan, late), case.scenario)
    and match kind {
      :order | :field => false
      :rest => a == b and is_team_name(plan, a, case.who)
      :coach => a != b and any coach in plan.coaches {
        coach.name == case.who and coach.teams.has(a) and coach.teams.has(b)
      }
    }
}

spec fn can_play_both(plan: Schedule, early: Game, late: Game, team: Team) -> Bool {
  any outcome: [[Int]] {
    allows(plan.progress, outcome)
      and is_playing(plan, outcome, early, team)
      and is_playing(plan, outcome, late, team)
  }
}

// There's a case for each team or coach that the clash could affect.
spec fn names_everyone(plan: Schedule, kind: Kind, early: Game, late: Game, cases: [Case]) -> Bool {
  match kind {
    :order | :field => true
    :rest => every team: Team {
      if can_play_both(plan, early, late, team) {
        any case in cases { is_team_name(plan, team, case.who) }
      }
    }
    :coach => every coach in plan.coaches {
      if can_be_torn(plan, early, late, coach) {
        any case in cases { case.who == coach.name }
      }
    }
  }
}

// The clash can happen, and all that it says is true.
pub spec fn is_right(plan: Schedule, clash: Clash) -> Bool {
  opaque
  early = plan.games.get(clash.first) else return false
  late = plan.games.get(clash.second) else return false
  can_happen(plan, clash.kind, clash.first, clash.second)
    and clash.needed == time_needed(plan, clash.kind, early, late)
    and clash.is_certain == is_unavoidable(plan, clash.kind, early, late)
    and (every case in clash.cases { is_right_case(plan, clash.kind, early, late, case) })
    and names_everyone(plan, clash.kind, early, late, clash.cases)
}

// The results of each case can all happen along with those that were entered, and then so does the
// clash, whatever else does.
pub proof fn case_leads_to_clash(plan: Schedule, clash: Clash, case: Case) {
  require is_right(plan, clash) and clash.cases.has(case)

  spec stages = plan.draw.bracket.stages
  claim any outcome: [[Int]] {
    allows(plan.progress, outcome) and come_true(stages, case.scenario.results, outcome)
  }

  claim every outcome: [[Int]] {
    if allows(plan.progress, outcome) and come_true(stages, case.scenario.results, outcome) {
      happens(plan, outcome, clash.kind, clash.first, clash.second)
    }
  }
}

pub proof fn possible_clash_has_case(plan: Schedule, clash: Clash) {
  require is_right(plan, clash) and not clash.is_certain

  claim clash.cases.size > 0
}
