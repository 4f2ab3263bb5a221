// Until a sentence depends on who is tied, the ranking carries on whatever the rulebook says. This
// proves that really starting over, or placing only the leaders, would give the same places.
part proofs/restarting

import ./league { Team }
import ./meaning { Finish, Schedules, finish, left_level, put_ahead, score }
import ./rule { Comparison, Restart, Rule }

// Whether any of the first `count` sentences depends on who is tied.
spec fn is_about_the_tie(rules: [Rule], count: Int) -> Bool {
  any at, earlier in rules {
    at < count
      and earlier is :compare(seen)
      and (seen.scope != :all_games or seen.condition is not none)
  }
}

// What the rulebook says of teams that this sentence leaves tied, taken at its word.
spec fn written_restart(rules: [Rule], sentence: Int) -> Restart? {
  require 0 <= sentence < rules.size

  if rules[sentence] is :compare(comparison) and comparison.restart is some(own) { return own }
  if rules.find_where(other => other is :restart(_)) is some(at)
      and rules[at] is :restart(general) {
    return general
  }

  if is_about_the_tie(rules, sentence + 1) { none } else { :carry_on }
}

spec fn written_tier(
  schedules: Schedules,
  rules: [Rule],
  sentence: Int,
  tied: [Team],
  team: Team,
) -> Int {
  if not (0 <= sentence < rules.size) { return 0 }
  :compare(comparison) = rules[sentence] else return 0
  if not meaning.applies(schedules, comparison, tied) { return 0 }

  own = score(schedules, comparison, tied, team)
  if written_restart(rules, sentence) != :leaders_first { return own }

  is_leader = every other in tied { score(schedules, comparison, tied, other) <= own }
  if is_leader { 1 } else { 0 }
}

spec fn written_level(
  schedules: Schedules,
  rules: [Rule],
  sentence: Int,
  tied: [Team],
  team: Team,
) -> [Team] {
  own = written_tier(schedules, rules, sentence, tied, team)
  tied.filter(other => written_tier(schedules, rules, sentence, tied, other) == own)
}

spec fn written_ahead(
  schedules: Schedules,
  rules: [Rule],
  sentence: Int,
  tied: [Team],
  team: Team,
) -> Int {
  own = written_tier(schedules, rules, sentence, tied, team)
  tied.count(other => written_tier(schedules, rules, sentence, tied, other) > own)
}

// This is `meaning.finish` without the shortcut.
spec fn written_finish(
  schedules: Schedules,
  rules: [Rule],
  sentence: Int,
  tied: [Team],
  team: Team,
) -> Finish {
  decreases (tied.size, max(rules.size - sentence, 0))

  if tied.size <= 1 { return Finish { ahead: 0, gap: none } }
  if not (0 <= sentence < rules.size) { return Finish { ahead: 0, gap: :out_of_sentences } }

  level = written_level(schedules, rules, sentence, tied, team)
  if level.size == tied.size {
    return written_finish(schedules, rules, sentence + 1, tied, team)
  }

  within = match written_restart(rules, sentence) {
    some(:start_over) | some(:leaders_first) => written_finish(schedules, rules, 0, level, team)
    some(:carry_on) => written_finish(schedules, rules, sentence + 1, level, team)
    none => Finish { ahead: 0, gap: if level.size > 1 { :restart_unstated } else { none } }
  }

  Finish {
    ahead: written_ahead(schedules, rules, sentence, tied, team) + within.ahead,
    gap: within.gap,
  }
}

// Every team in a results file has played. One that hadn't would have "best record" skipped until
// it dropped out, and then starting over would matter.
pub proof fn shortcut_moves_nobody(schedules: Schedules, rules: [Rule], teams: [Team], team: Team) {
  require teams.has(team), have_played(schedules, teams)
  claim written_finish(schedules, rules, 0, teams, team) == finish(schedules, rules, 0, teams, team)

  same_finish(schedules, rules, 0, teams, team)
}

spec fn have_played(schedules: Schedules, teams: [Team]) -> Bool {
  every team in teams { meaning.games_of(schedules, team).size > 0 }
}
