// Adds up a team's games, and turns the totals into the number that a sentence compares.
import ./league { Game, Points, Team }
import ./rule { Comparison, Measure, Scope }

// A game as one of its teams saw it.
pub data Meeting { opponent: Team, scored: Points, allowed: Points }

pub data Tally {
  wins: Size = 0,
  losses: Size = 0,
  draws: Size = 0,
  scored: Points = 0,
  allowed: Points = 0,
}

// Percentages are compared in steps this fine. Two that differ are told apart unless their teams
// have each played hundreds of millions of games.
const percentage_scale = 1_000_000_000_000_000_000

// Returns each team's games, so that a tie's steps needn't read the rest of the league's.
pub fn schedules(team_count: Size, games: [Game]) -> List<List<Meeting>> {
  var by_team = List.filled(team_count, List<Meeting>())
  for game in games {
    by_team[game.home].push(Meeting {
      opponent: game.away,
      scored: game.home_points,
      allowed: game.away_points,
    })

    by_team[game.away].push(Meeting {
      opponent: game.home,
      scored: game.away_points,
      allowed: game.home_points,
    })
  }

  by_team
}

pub fn Tally.of(schedule: [Meeting], scope: Scope, tied: [Team]) -> Tally {
  var tally = Tally {}
  for meeting in schedule {
    if scope is :between_tied and not tied.has(meeting.opponent) { continue }

    if meeting.scored > meeting.allowed {
      tally.wins += 1
    } else if meeting.scored < meeting.allowed {
      tally.losses += 1
    } else {
      tally.draws += 1
    }

    tally.scored += meeting.scored
    tally.allowed += meeting.allowed
  }

  tally
}

pub fn Tally.games(self) -> Int { @wins + @losses + @draws }

// A team with a higher score goes ahead. There's no score for a percentage of no games.
pub fn Tally.score(self, comparison: Comparison) -> Int? {
  amount = try @amount(comparison.measure)
  match comparison.direction {
    :highest => amount
    :lowest => -amount
  }
}

fn Tally.amount(self, measure: Measure) -> Int? {
  match measure {
    :wins => @wins
    :losses => @losses
    :win_percentage => @win_share(percentage_scale)
    :points_scored => @scored.units
    :points_allowed => @allowed.units
    :point_difference => (@scored - @allowed).units
  }
}

// Returns the share of games won, out of `scale` and rounded down. A draw is half a win.
pub fn Tally.win_share(self, scale: Int) -> Int? {
  if @games() == 0 { return none }
  Int(i128(2 * @wins + @draws) * scale / (2 * @games()))
}

// Wins, losses and any draws, as in "6-4" or "6-3-1".
pub fn Tally.record(self) -> Text {
  if @draws == 0 { "{@wins}-{@losses}" } else { "{@wins}-{@losses}-{@draws}" }
}
