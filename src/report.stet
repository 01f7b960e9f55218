// Writes what was found, for the organizer to read.
import unicode
import ./bracket { Slot }
import ./clashes { Case, Clash, Findings }
import ./schedule { Game, Schedule }
import ./timing
import ./wording

const usual_case_count = 3

pub fn of_clashes(plan: Schedule, found: Findings, lists_all_cases: Bool) -> Text {
  proved require clashes.leaves_only_past_out(plan, found.left)
  proved require every clash in found.left { clashes.is_right(plan, clash) }

  if found.left.is_empty() {
    proof clashes.no_clash_means_no_harm(plan)
    return all_clear(plan) + tally_of_updates(plan, found)
  }

  certain = found.left.filter(clash => clash.is_certain)
  possible = found.left.filter(clash => not clash.is_certain)
  section(plan, "CERTAIN CLASHES (in every outcome)", certain, lists_all_cases)
    + section(plan, "POSSIBLE CLASHES (in some outcomes)", possible, lists_all_cases)
    + "Clashes {scope(plan)}: {certain.size.with_commas()} certain, "
    + "{possible.size.with_commas()} possible.\n"
    + tally_of_updates(plan, found)
}

fn all_clear(plan: Schedule) -> Text {
  proved require clashes.is_playable(plan)

  "No clashes {scope(plan)}, whatever the results.\n"
}

fn scope(plan: Schedule) -> Text {
  "{if plan.has_updates() { "left in" } else { "in" }} {plan.games.size.with_noun("game")}"
}

fn tally_of_updates(plan: Schedule, found: Findings) -> Text {
  if not plan.has_updates() { return "" }
  "Results entered: {plan.progress.entered.size.with_commas()}. "
    + "Past clashes: {found.past_count.with_commas()}.\n"
}

fn section(plan: Schedule, heading: Str, found: [Clash], lists_all_cases: Bool) -> Text {
  if found.is_empty() { return "" }
  var text = "{heading}\n\n"
  for clash in found { text.add("{entry(plan, clash, lists_all_cases)}\n") }
  text
}

table title(kind: clashes.Kind) -> Str {
  :order => "Order"
  :field => "Field"
  :rest  => "Rest"
  :coach => "Coach"
}

fn entry(plan: Schedule, clash: Clash, lists_all_cases: Bool) -> Text {
  first = plan.games[clash.first]
  second = plan.games[clash.second]
  shortfall = clash.minutes_short(plan).with_noun("minute")
  var text = "{title(clash.kind)}: {first.name} and {second.name}, {shortfall} short\n"
  rows = unicode.format_table([game_row(plan, first), game_row(plan, second)], [])
  for row in rows.lines() { text.add("  {row}\n") }
  text.add("  {explanation(clash, first, second)}\n")

  // Other results may lead to the same clash.
  if clash.cases.any(case => not case.scenario.results.is_empty()) { text.add("  For example:\n") }
  shown = clash.cases.first_items(if lists_all_cases { clash.cases.size } else { usual_case_count })
  for case in shown { text.add("  - {case_text(plan, case)}\n") }
  if shown.size < clash.cases.size {
    text.add("  - and {clash.cases.size - shown.size} more, which --all lists\n")
  }

  text
}

fn explanation(clash: Clash, first: Game, second: Game) -> Text {
  gap = timing.gap(first.period, second.period)
  distance = gap.abs().with_noun("minute")
  when = if gap == 0 { "at" } else if gap < 0 { "{distance} before" } else { "{distance} after" }
  needed = clash.needed.with_noun("minute")
  reason = match clash.kind {
    :order => "needs its result"
    :field => "needs its field"
    :rest | :coach if clash.needed == 0 => "nobody can be at both"
    :rest if clash.needed == first.rest => "rest takes {needed}"
    :rest | :coach => "the walk takes {needed}"
  }

  finish = if first.has_ended { "finish" } else { "latest finish" }
  "{second.name} starts {when} {first.name}'s {finish}, and {reason}."
}

fn case_text(plan: Schedule, case: Case) -> Text {
  found = case.scenario
  teams = plan.draw.teams
  condition = wording.condition(plan.draw, found.results)
  if found.first == found.second { return "{case.who}, {condition}" }
  "{case.who} with {teams.name_of(found.first)} and {teams.name_of(found.second)}, {condition}"
}

// Lists the games in order of kickoff, each with the teams that can fill its undecided sides.
pub fn of_reach(plan: Schedule) -> Text {
  var text = ""
  rows = unicode.format_table(plan.games.map(game => game_row(plan, game)), [])
  for index, row in rows.lines() {
    text.add("{row}\n")
    for slot in plan.sides(plan.games[index]) {
      if slot is :team(_) or plan.progress.shown_team(slot) is not none { continue }
      teams = plan.progress.teams_in(slot).list().map(team => plan.draw.teams.name_of(team))
      text.add("  {wording.side(plan.draw, slot).text()}: {teams.join(", ")}\n")
    }
  }

  text
}

fn game_row(plan: Schedule, game: Game) -> List<Text> {
  matchup = plan.sides(game).map(slot => side_text(plan, slot)).join(" vs ")
  times = wording.period(game.period, with_date: plan.has_dates)
  [game.name, times, plan.venue.fields.name_of(game.field), matchup]
}

fn side_text(plan: Schedule, slot: Slot) -> Text {
  written = wording.side(plan.draw, slot).text()
  team = plan.progress.shown_team(slot) else return written
  "{plan.draw.teams.name_of(team)} ({written})"
}
