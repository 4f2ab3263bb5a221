// Proves that neither the order of the results file nor any name changes who finishes where, in
// the standings or in the playoffs. Nor does the sentence about the first round.
part proofs/fairness, proofs/pairing

import ./guarantees { teams_above }
import ./league { Game, League, Team }
import ./meaning { Schedules }
import ./playoffs { Entry, Playoffs, is_by_the_book }
import ./rule { Comparison, Condition, Rule, Scope }
import ./standings { Place }
import ./tally { Meeting, division_of }

// Whether each team, under its new number, has as many teams above it, and is tied for the same
// reason.
spec fn finish_alike(before: [Place], after: [Place], rename: fn(Team) -> Team) -> Bool {
  every i, was in before {
    every j, now in after {
      every team in was.teams {
        if now.teams.has(rename(team)) {
          teams_above(before, i) == teams_above(after, j) and was.gap == now.gap
        }
      }
    }
  }
}

pub proof fn order_of_games_moves_nobody(season: League, shuffled: League, rules: [Rule]) {
  require shuffled.names == season.names, shuffled.divisions == season.divisions
  require is_permutation(season.games, shuffled.games)
  claim if standings.rank(season, rules) returns before
      and standings.rank(shuffled, rules) returns after {
    finish_alike(before.places, after.places, team => team)
  }

  names_move_nobody(season, shuffled, rules, team => team)
}

// Teams are numbered by their names, so other names give them other numbers. So are divisions,
// which need only hold the same teams. The games may be in another order too.
pub proof fn names_move_nobody(
  season: League,
  renamed: League,
  rules: [Rule],
  rename: fn(Team) -> Team,
) {
  require is_same_league(season, renamed, rename)
  claim if standings.rank(season, rules) returns before
      and standings.rank(renamed, rules) returns after {
    finish_alike(before.places, after.places, rename)
  }

  spec everyone = meaning.everyone(season.names.size)
  if tally.schedules(season) returns a and tally.schedules(renamed) returns b {
    same_league(season, renamed, a, b, rename)
    prove every team in everyone {
      meaning.finish(a, rules, 0, everyone, team)
        == meaning.finish(b, rules, 0, everyone, rename(team))
    } by {
      same_finish(a, b, rules, 0, everyone, everyone, rename, team)
    }
  }
}

// Whether each team, under its new number, has the same seed and status, and wins its division or
// doesn't.
spec fn qualify_alike(before: Playoffs, after: Playoffs, rename: fn(Team) -> Team) -> Bool {
  every was in before.entries {
    every now in after.entries {
      if now.team == rename(was.team) {
        now == Entry { ..was, team: now.team }
          and before.winners.has(was.team) == after.winners.has(now.team)
      }
    }
  }
}

pub proof fn order_of_games_changes_no_playoffs(season: League, games: List<Game>, rules: [Rule]) {
  require is_permutation(season.games, games)
  claim if playoffs.decide(season, rules) returns some(before)
      and playoffs.decide(League { ..season, games }, rules) returns some(after) {
    qualify_alike(before, after, team => team)
  }

  names_change_no_playoffs(season, League { ..season, games }, rules, team => team)
}

pub proof fn names_change_no_playoffs(
  season: League,
  renamed: League,
  rules: [Rule],
  rename: fn(Team) -> Team,
) {
  require is_same_league(season, renamed, rename)
  require season.division_names.size == renamed.division_names.size
  claim if playoffs.decide(season, rules) returns some(before)
      and playoffs.decide(renamed, rules) returns some(after) {
    qualify_alike(before, after, rename)
  }

  spec everyone = meaning.everyone(season.names.size)
  if playoffs.decide(season, rules) returns some(before)
      and playoffs.decide(renamed, rules) returns some(after)
      and tally.schedules(season) returns a
      and tally.schedules(renamed) returns b {
    same_league(season, renamed, a, b, rename)
    same_playoffs(before, after, a, b, rules, everyone, season.division_names.size, rename)
  }
}

// Whether `paired` is these rules with "The highest seed plays the lowest." put in at `at`.
spec fn is_paired(rules: [Rule], paired: [Rule], at: Int) -> Bool {
  0 <= at <= rules.size and paired == rules[..at] + [Rule.highest_plays_lowest] + rules[at..]
}

pub proof fn first_round_moves_nobody(season: League, rules: [Rule], paired: [Rule], at: Int) {
  require is_paired(rules, paired, at)
  claim if standings.rank(season, rules) returns before
      and standings.rank(season, paired) returns after {
    finish_alike(before.places, after.places, team => team)
  }

  spec everyone = meaning.everyone(season.names.size)
  if tally.schedules(season) returns schedules {
    prove every team in everyone {
      meaning.finish(schedules, rules, 0, everyone, team)
        == meaning.finish(schedules, paired, 0, everyone, team)
    } by {
      paired_finish(schedules, rules, paired, at, 0, everyone, team)
    }
  }
}

pub proof fn first_round_changes_no_playoffs(
  season: League,
  rules: [Rule],
  paired: [Rule],
  at: Int,
) {
  require is_paired(rules, paired, at)
  claim if playoffs.decide(season, rules) returns without
      and playoffs.decide(season, paired) returns including {
    if without is some(before) {
      including is some(after) and qualify_alike(before, after, team => team)
    } else {
      including is none
    }
  }

  spec everyone = meaning.everyone(season.names.size)
  if playoffs.decide(season, rules) returns some(before)
      and playoffs.decide(season, paired) returns some(after)
      and tally.schedules(season) returns a {
    paired_playoffs(after, a, rules, paired, at, everyone, season.division_names.size)
    same_league(season, season, a, a, team => team)
    same_playoffs(before, after, a, a, rules, everyone, season.division_names.size, team => team)
  }
}

spec fn is_same_league(season: League, renamed: League, rename: fn(Team) -> Team) -> Bool {
  everyone = meaning.everyone(season.names.size)
  keeps_apart(rename)
    and renamed.names.size == season.names.size
    and are_same_teams(everyone, everyone, rename)
    and is_permutation(renamed_games(season.games, rename), renamed.games)
    and every one in everyone {
      (season.divisions.get(one) is none) == (renamed.divisions.get(rename(one)) is none)
        and every other in everyone {
          (season.divisions.get(one) == season.divisions.get(other))
            == (renamed.divisions.get(rename(one)) == renamed.divisions.get(rename(other)))
        }
    }
}

spec fn keeps_apart(rename: fn(Team) -> Team) -> Bool {
  every one: Team {
    every other: Team { one == other or rename(one) != rename(other) }
  }
}

spec fn are_same_teams(teams: [Team], renamed: [Team], rename: fn(Team) -> Team) -> Bool {
  is_permutation(teams.map(rename), renamed)
}

spec fn renamed_games(games: [Game], rename: fn(Team) -> Team) -> [Game] {
  games.map(game => Game { ..game, home: rename(game.home), away: rename(game.away) })
}
