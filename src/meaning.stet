// What a rulebook means for one team. The ranking is proved to agree with this, and calls none of
// it, so keep the two apart however alike they look.
import ./league { Team }
import ./rule { Comparison, Condition, Restart, Rule, Scope }
import ./standings { Gap }
import ./tally { Meeting, Schedule, division_of, percentage_scale }

// Each team's division and games, by its number.
pub type Schedules = [Schedule]

pub spec fn everyone(team_count: Size) -> [Team] {
  range_list(0, team_count).map(team => Team(team))
}

pub spec fn games_of(schedules: Schedules, team: Team) -> [Meeting] {
  if team < schedules.size { schedules[team].meetings } else { [] }
}

// The games between the tied teams are those against exactly the teams in `tied`. A team's
// division games are those against its own division.
pub spec fn counted(schedules: Schedules, scope: Scope, tied: [Team], team: Team) -> [Meeting] {
  games_of(schedules, team)
    .filter(meeting => counts(schedules, scope, tied, team, meeting.opponent))
}

pub spec fn counts(
  schedules: Schedules,
  scope: Scope,
  tied: [Team],
  team: Team,
  opponent: Team,
) -> Bool {
  match scope {
    :all_games => true
    :between_tied => tied.has(opponent)
    :own_division => division_of(schedules, opponent) == division_of(schedules, team)
  }
}

// The amount that the sentence names, with its sign turned if the lowest goes ahead.
pub spec fn score(schedules: Schedules, comparison: Comparison, tied: [Team], team: Team) -> Int {
  games = counted(schedules, comparison.scope, tied, team)
  wins = games.count(game => game.scored > game.allowed)
  losses = games.count(game => game.scored < game.allowed)
  draws = games.count(game => game.scored == game.allowed)
  scored = games.sum(game => game.scored.units)
  allowed = games.sum(game => game.allowed.units)
  amount = match comparison.measure {
    :wins => wins
    :losses => losses
    :win_percentage => percentage(2 * wins + draws, wins + losses + draws)
    :points_scored => scored
    :points_allowed => allowed
    :point_difference => scored - allowed
  }

  if comparison.direction == :highest { amount } else { -amount }
}

// `halves` is twice the wins, plus the draws.
spec fn percentage(halves: Int, played: Int) -> Int {
  if played > 0 { halves * percentage_scale / (2 * played) } else { 0 }
}

// Rounding never changes how two records compare, for teams with up to 100 million games each.
pub proof fn rounding_moves_nobody(a_halves: Int, a_played: Int, b_halves: Int, b_played: Int) {
  require 0 < a_played <= 100_000_000, 0 < b_played <= 100_000_000, a_halves >= 0, b_halves >= 0
  claim (percentage(a_halves, a_played) > percentage(b_halves, b_played))
    == (a_halves * b_played > b_halves * a_played)

  // Undo each division, and then bring both sides to the same denominator.
  spec above_b = percentage(b_halves, b_played) + 1

  // This undoes b's division.
  prove b_halves * percentage_scale < above_b * 2 * b_played
  prove b_halves * percentage_scale * a_played < above_b * 2 * b_played * a_played
  if percentage(a_halves, a_played) >= above_b {
    // This undoes a's division.
    prove a_halves * percentage_scale >= above_b * 2 * a_played

    // This is what the bound on b is compared with.
    prove a_halves * percentage_scale * b_played >= above_b * 2 * a_played * b_played
  }
}

pub spec fn times_played(schedules: Schedules, a: Team, b: Team) -> Int {
  games_of(schedules, a).count(meeting => meeting.opponent == b)
}

pub spec fn holds(schedules: Schedules, condition: Condition, tied: [Team]) -> Bool {
  match condition {
    :two_tied => tied.size == 2
    :three_or_more => tied.size >= 3
    :all_played => every a in tied {
      every b in tied { a == b or times_played(schedules, a, b) > 0 }
    }
    :played_equally => every a in tied {
      every b in tied {
        a == b or all_played_as_often(schedules, tied, times_played(schedules, a, b))
      }
    }
    :same_division => every a in tied {
      every b in tied { division_of(schedules, a) == division_of(schedules, b) }
    }
  }
}

spec fn all_played_as_often(schedules: Schedules, tied: [Team], times: Int) -> Bool {
  times > 0 and every a in tied {
    every b in tied { a == b or times_played(schedules, a, b) == times }
  }
}

// A sentence is skipped if its condition doesn't hold. One that's about games between the tied
// teams, division games or a percentage is also skipped if any team has no games that count.
pub spec fn applies(schedules: Schedules, comparison: Comparison, tied: [Team]) -> Bool {
  is_allowed = if comparison.condition is some(condition) {
    holds(schedules, condition, tied)
  } else {
    true
  }

  needs_games = comparison.scope != :all_games or comparison.measure == :win_percentage
  is_allowed
    and (not needs_games
      or every team in tied { counted(schedules, comparison.scope, tied, team).size > 0 })
}

// What happens to teams that this sentence leaves tied: what it says itself, or else what the
// rulebook says. Until some sentence depends on who is tied, they just go on to the next, which
// restarting.stet proves to move nobody.
pub spec fn restart_after(rules: [Rule], sentence: Int) -> Restart? {
  require 0 <= sentence < rules.size

  is_about_the_tie = any earlier in rules[..sentence + 1] {
    earlier is :compare(seen) and (seen.scope != :all_games or seen.condition is not none)
  }

  if not is_about_the_tie { return :carry_on }
  if rules[sentence] is :compare(comparison) and comparison.restart is some(own) { return own }

  at = rules.find_where(other => other is :restart(_)) else return none
  if rules[at] is :restart(general) { general } else { none }
}

// This sentence puts a team ahead of those in a lower tier, and leaves it tied with those in its
// own.
pub spec fn tier(
  schedules: Schedules,
  rules: [Rule],
  sentence: Int,
  tied: [Team],
  team: Team,
) -> Int {
  if not (0 <= sentence < rules.size) { return 0 }
  :compare(comparison) = rules[sentence] else return 0
  if not applies(schedules, comparison, tied) { return 0 }

  own = score(schedules, comparison, tied, team)
  if restart_after(rules, sentence) != :leaders_first { return own }

  is_leader = every other in tied { score(schedules, comparison, tied, other) <= own }
  if is_leader { 1 } else { 0 }
}

// The teams that are still tied with this one after the sentence, itself included.
pub spec fn left_level(
  schedules: Schedules,
  rules: [Rule],
  sentence: Int,
  tied: [Team],
  team: Team,
) -> [Team] {
  own = tier(schedules, rules, sentence, tied, team)
  tied.filter(other => tier(schedules, rules, sentence, tied, other) == own)
}

// How many of the tied teams the sentence puts ahead of this one.
pub spec fn put_ahead(
  schedules: Schedules,
  rules: [Rule],
  sentence: Int,
  tied: [Team],
  team: Team,
) -> Int {
  own = tier(schedules, rules, sentence, tied, team)
  tied.count(other => tier(schedules, rules, sentence, tied, other) > own)
}

// How many teams finish ahead of a team, and why it's still tied if it is.
pub spec data Finish { ahead: Int, gap: Gap? }

// Follows one of the tied teams through the rulebook, from this sentence on.
pub spec fn finish(
  schedules: Schedules,
  rules: [Rule],
  sentence: Int,
  tied: [Team],
  team: Team,
) -> Finish {
  decreases (tied.size, max(rules.size - sentence, 0))

  if tied.size <= 1 { return Finish { ahead: 0, gap: none } }
  if not (0 <= sentence < rules.size) { return Finish { ahead: 0, gap: :out_of_sentences } }

  level = left_level(schedules, rules, sentence, tied, team)
  if level.size == tied.size { return finish(schedules, rules, sentence + 1, tied, team) }

  within = match restart_after(rules, sentence) {
    some(:start_over) | some(:leaders_first) => finish(schedules, rules, 0, level, team)
    some(:carry_on) => finish(schedules, rules, sentence + 1, level, team)
    none => Finish { ahead: 0, gap: if level.size > 1 { :restart_unstated } else { none } }
  }

  Finish {
    ahead: put_ahead(schedules, rules, sentence, tied, team) + within.ahead,
    gap: within.gap,
  }
}

// Follows a team through its division's race, as if just that division's teams were tied.
pub spec fn race_finish(schedules: Schedules, rules: [Rule], teams: [Team], team: Team) -> Finish {
  rivals = teams.filter(other => division_of(schedules, other) == division_of(schedules, team))
  finish(schedules, rules, 0, rivals, team)
}

// Divisions only have winners if the rulebook says that they take the top seeds.
pub spec fn wins_division(schedules: Schedules, rules: [Rule], teams: [Team], team: Team) -> Bool {
  rules.has(:winners_first)
    and race_finish(schedules, rules, teams, team) == Finish { ahead: 0, gap: none }
}

// There are no seeds if a division's first place is unresolved.
pub spec fn has_seeds(schedules: Schedules, rules: [Rule], teams: [Team]) -> Bool {
  not rules.has(:winners_first) or every team in teams {
    race_finish(schedules, rules, teams, team).ahead > 0
      or race_finish(schedules, rules, teams, team).gap is none
  }
}

// How many teams are seeded ahead of this one, and why its seed is shared if it is. The winners are
// ranked among themselves, and so are the others, who follow.
pub spec fn seeding(schedules: Schedules, rules: [Rule], teams: [Team], team: Team) -> Finish {
  winners = teams.filter(other => wins_division(schedules, rules, teams, other))
  others = teams.filter(other => not wins_division(schedules, rules, teams, other))
  if winners.has(team) { return finish(schedules, rules, 0, winners, team) }

  below = finish(schedules, rules, 0, others, team)
  Finish { ahead: winners.size + below.ahead, gap: below.gap }
}
