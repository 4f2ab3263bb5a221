// Lemmas about the early sentences, which are those before any that depends on who is tied.
part of restarting

// Whether none of the first `count` sentences scores these teams differently, over all their games.
spec fn are_level(schedules: Schedules, rules: [Rule], count: Int, tied: [Team]) -> Bool {
  every sentence in 0..count {
    every a in tied {
      every b in tied {
        early_score(schedules, rules, sentence, a) == early_score(schedules, rules, sentence, b)
      }
    }
  }
}

spec fn early_score(schedules: Schedules, rules: [Rule], sentence: Int, team: Team) -> Int {
  if 0 <= sentence < rules.size and rules[sentence] is :compare(comparison) {
    score(schedules, comparison, [], team)
  } else {
    0
  }
}

spec fn is_early(rules: [Rule], sentence: Int) -> Bool {
  0 <= sentence < rules.size and not is_about_the_tie(rules, sentence + 1)
}

proof fn same_matches(teams: [Team], one: fn(Team) -> Bool, other: fn(Team) -> Bool) {
  require every team in teams { one(team) == other(team) }
  claim teams.filter(one) == teams.filter(other) and teams.count(one) == teams.count(other)

  if teams.size > 0 { same_matches(teams[..teams.size - 1], one, other) }
}

proof fn ignores_the_tie(schedules: Schedules, comparison: Comparison, tied: [Team], team: Team) {
  require comparison.scope == :all_games
  claim meaning.counted(schedules, comparison.scope, tied, team)
    == meaning.games_of(schedules, team)
  claim score(schedules, comparison, tied, team) == score(schedules, comparison, [], team)
}

proof fn early_tiers(schedules: Schedules, rules: [Rule], sentence: Int, tied: [Team]) {
  require is_early(rules, sentence), have_played(schedules, tied)
  claim meaning.restart_after(rules, sentence) == :carry_on
  claim every team in tied {
    meaning.tier(schedules, rules, sentence, tied, team)
      == early_score(schedules, rules, sentence, team)
  }

  claim if rules[sentence] is :compare(comparison) {
    meaning.applies(schedules, comparison, tied) and every team in tied {
      score(schedules, comparison, tied, team) == early_score(schedules, rules, sentence, team)
    }
  }

  :compare(seen) = rules[sentence] else return
  prove every team in tied {
    meaning.counted(schedules, seen.scope, tied, team).size > 0
      and score(schedules, seen, tied, team) == score(schedules, seen, [], team)
  } by {
    ignores_the_tie(schedules, seen, tied, team)
  }
}

// An early sentence puts some teams ahead, and sends those that are level on to the next.
proof fn early_step(schedules: Schedules, rules: [Rule], sentence: Int, tied: [Team], team: Team) {
  require is_early(rules, sentence), have_played(schedules, tied), tied.has(team)

  spec own = early_score(schedules, rules, sentence, team)
  spec level = tied.filter(other => early_score(schedules, rules, sentence, other) == own)
  spec ahead = tied.count(other => early_score(schedules, rules, sentence, other) > own)
  spec within = finish(schedules, rules, sentence + 1, level, team)
  claim left_level(schedules, rules, sentence, tied, team) == level
  claim put_ahead(schedules, rules, sentence, tied, team) == ahead
  claim finish(schedules, rules, sentence, tied, team)
    == Finish { ahead: ahead + within.ahead, gap: within.gap }

  early_tiers(schedules, rules, sentence, tied)
  same_matches(
    tied,
    other => meaning.tier(schedules, rules, sentence, tied, other) == own,
    other => early_score(schedules, rules, sentence, other) == own,
  )
  same_matches(
    tied,
    other => meaning.tier(schedules, rules, sentence, tied, other) > own,
    other => early_score(schedules, rules, sentence, other) > own,
  )
  prove left_level(schedules, rules, sentence, tied, team) == level
  prove put_ahead(schedules, rules, sentence, tied, team) == ahead
  prove level.has(team)
  prove if level.size == tied.size { level == tied and ahead == 0 }
}

// Starting over only repeats the early sentences that left these teams level.
proof fn repeats_change_nothing(
  schedules: Schedules,
  rules: [Rule],
  count: Int,
  tied: [Team],
  team: Team,
) {
  require 0 <= count <= rules.size, not is_about_the_tie(rules, count)
  require have_played(schedules, tied), tied.has(team), are_level(schedules, rules, count, tied)
  claim finish(schedules, rules, 0, tied, team) == finish(schedules, rules, count, tied, team)
  decreases count

  if count == 0 { return }

  repeats_change_nothing(schedules, rules, count - 1, tied, team)
  early_step(schedules, rules, count - 1, tied, team)
  prove left_level(schedules, rules, count - 1, tied, team) == tied
}

proof fn without_leaders(
  teams: [Team],
  is_behind: fn(Team) -> Bool,
  is_leader: fn(Team) -> Bool,
  is_level: fn(Team) -> Bool,
  is_ahead: fn(Team) -> Bool,
) {
  require every team in teams {
    is_leader(team) != is_behind(team)
      and if is_leader(team) { is_ahead(team) and not is_level(team) }
  }

  claim teams.filter(is_behind).filter(is_level) == teams.filter(is_level)
  claim teams.count(is_leader) + teams.filter(is_behind).count(is_ahead) == teams.count(is_ahead)

  if teams.size > 0 {
    without_leaders(teams[..teams.size - 1], is_behind, is_leader, is_level, is_ahead)
  }
}

// Whether the sentence, as it's written, leaves this team tied with others that it scores
// differently.
spec fn is_among_the_rest(
  schedules: Schedules,
  rules: [Rule],
  sentence: Int,
  tied: [Team],
  team: Team,
) -> Bool {
  is_early(rules, sentence)
    and rules[sentence] is :compare(_)
    and written_restart(rules, sentence) == :leaders_first
    and written_tier(schedules, rules, sentence, tied, team) == 0
}

proof fn same_split(schedules: Schedules, rules: [Rule], sentence: Int, tied: [Team], team: Team) {
  require 0 <= sentence < rules.size, have_played(schedules, tied), tied.has(team)
  require not is_among_the_rest(schedules, rules, sentence, tied, team)
  claim written_level(schedules, rules, sentence, tied, team)
    == left_level(schedules, rules, sentence, tied, team)
  claim written_ahead(schedules, rules, sentence, tied, team)
    == put_ahead(schedules, rules, sentence, tied, team)
  claim is_early(rules, sentence)
    or written_restart(rules, sentence) == meaning.restart_after(rules, sentence)

  if is_early(rules, sentence) { early_tiers(schedules, rules, sentence, tied) }
}

// The teams behind the leaders come back to this sentence, which orders them as it would have.
proof fn rest_start_over(
  schedules: Schedules,
  rules: [Rule],
  sentence: Int,
  tied: [Team],
  team: Team,
) {
  require have_played(schedules, tied), tied.has(team), are_level(schedules, rules, sentence, tied)
  require is_among_the_rest(schedules, rules, sentence, tied, team)

  spec rest = written_level(schedules, rules, sentence, tied, team)
  spec within = finish(schedules, rules, 0, rest, team)
  claim rest.size < tied.size
  claim finish(schedules, rules, sentence, tied, team) == Finish {
    ahead: written_ahead(schedules, rules, sentence, tied, team) + within.ahead,
    gap: within.gap,
  }

  early_tiers(schedules, rules, sentence, tied)
  has_a_best(tied, other => early_score(schedules, rules, sentence, other))
  prove any other in tied { written_tier(schedules, rules, sentence, tied, other) == 1 }
  spec own = early_score(schedules, rules, sentence, team)
  without_leaders(
    tied,
    other => written_tier(schedules, rules, sentence, tied, other) == 0,
    other => written_tier(schedules, rules, sentence, tied, other) > 0,
    other => early_score(schedules, rules, sentence, other) == own,
    other => early_score(schedules, rules, sentence, other) > own,
  )
  prove rest.has(team) and every other in rest { tied.has(other) }
  early_step(schedules, rules, sentence, tied, team)
  early_step(schedules, rules, sentence, rest, team)
  prove written_tier(schedules, rules, sentence, tied, team) == 0
  prove rest == tied.filter(other => written_tier(schedules, rules, sentence, tied, other) == 0)
  prove left_level(schedules, rules, sentence, rest, team)
    == left_level(schedules, rules, sentence, tied, team)
  prove put_ahead(schedules, rules, sentence, tied, team)
    == written_ahead(schedules, rules, sentence, tied, team)
      + put_ahead(schedules, rules, sentence, rest, team)
  repeats_change_nothing(schedules, rules, sentence, rest, team)
}

proof fn has_a_best(teams: [Team], amount: fn(Team) -> Int) {
  require teams.size > 0
  claim any best in teams {
    every other in teams { amount(other) <= amount(best) }
  }

  if teams.size > 1 { has_a_best(teams[..teams.size - 1], amount) }
}

proof fn same_finish(schedules: Schedules, rules: [Rule], sentence: Int, tied: [Team], team: Team) {
  require have_played(schedules, tied), tied.has(team)
  require if is_early(rules, sentence) { are_level(schedules, rules, sentence, tied) }
  claim written_finish(schedules, rules, sentence, tied, team)
    == finish(schedules, rules, sentence, tied, team)
  decreases (tied.size, max(rules.size - sentence, 0))

  if tied.size <= 1 or not (0 <= sentence < rules.size) { return }

  spec level = written_level(schedules, rules, sentence, tied, team)
  if level.size < tied.size { same_finish(schedules, rules, 0, level, team) }
  if is_among_the_rest(schedules, rules, sentence, tied, team) {
    rest_start_over(schedules, rules, sentence, tied, team)
    return
  }

  same_split(schedules, rules, sentence, tied, team)
  if is_early(rules, sentence) {
    early_step(schedules, rules, sentence, tied, team)
    repeats_change_nothing(schedules, rules, sentence + 1, level, team)
  }

  same_finish(schedules, rules, sentence + 1, level, team)
}
