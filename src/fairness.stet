// Proves that neither the order of the results file nor the teams' names change who finishes where.
part proofs/fairness

import ./league { Game, Team }
import ./meaning { Schedules }
import ./rule { Comparison, Condition, Rule, Scope }
import ./standings { Place, teams_above }
import ./tally { Meeting }

// Whether each team, under its new number, has as many teams above it, and is tied for the same
// reason.
spec fn finish_alike(before: [Place], after: [Place], rename: fn(Team) -> Team) -> Bool {
  every i, was in before {
    every j, now in after {
      every team in was.teams {
        if now.teams.has(rename(team)) {
          teams_above(before, i) == teams_above(after, j) and was.gap == now.gap
        }
      }
    }
  }
}

pub proof fn order_of_games_moves_nobody(
  team_count: Size,
  games: [Game],
  shuffled: [Game],
  rules: [Rule],
) {
  require is_permutation(games, shuffled)
  claim if standings.rank(team_count, games, rules) returns before
      and standings.rank(team_count, shuffled, rules) returns after {
    finish_alike(before.places, after.places, team => team)
  }

  names_move_nobody(team_count, games, shuffled, rules, team => team)
}

// Teams are numbered by their names, so other names give them other numbers. The games may be in
// another order too.
pub proof fn names_move_nobody(
  team_count: Size,
  games: [Game],
  renamed: [Game],
  rules: [Rule],
  rename: fn(Team) -> Team,
) {
  require keeps_apart(rename),
    are_same_teams(meaning.everyone(team_count), meaning.everyone(team_count), rename)
  require is_permutation(renamed_games(games, rename), renamed)
  claim if standings.rank(team_count, games, rules) returns before
      and standings.rank(team_count, renamed, rules) returns after {
    finish_alike(before.places, after.places, rename)
  }

  spec everyone = meaning.everyone(team_count)
  spec a = meaning.schedules_of(team_count, games)
  spec b = meaning.schedules_of(team_count, renamed)
  prove every team in everyone {
    is_permutation(
      renamed_meetings(meaning.games_of(a, team), rename),
      meaning.games_of(b, rename(team)),
    )
  } by {
    meetings_are_renamed(games, team, rename)
    tally.meetings_are_shuffled(renamed_games(games, rename), renamed, rename(team))
  }

  prove every team in everyone {
    meaning.finish(a, rules, 0, everyone, team)
      == meaning.finish(b, rules, 0, everyone, rename(team))
  } by {
    same_finish(a, b, rules, 0, everyone, everyone, rename, team)
  }
}

spec fn keeps_apart(rename: fn(Team) -> Team) -> Bool {
  every one: Team {
    every other: Team { one == other or rename(one) != rename(other) }
  }
}

spec fn are_same_teams(teams: [Team], renamed: [Team], rename: fn(Team) -> Team) -> Bool {
  is_permutation(teams.map(rename), renamed)
}

spec fn renamed_games(games: [Game], rename: fn(Team) -> Team) -> [Game] {
  games.map(game => Game { ..game, home: rename(game.home), away: rename(game.away) })
}
