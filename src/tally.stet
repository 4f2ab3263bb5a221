// Adds up a team's games, and turns the totals into the number that a sentence compares.
import ./league { Division, Game, League, Points, Team }
import ./rule { Comparison, Measure, Scope }

// A game as one of its teams saw it.
pub data Meeting { opponent: Team, scored: Points, allowed: Points }

// All that a sentence can ask about one team.
pub data Schedule { division: Division?, meetings: List<Meeting> }

pub data Tally {
  wins: Size = 0,
  losses: Size = 0,
  draws: Size = 0,
  scored: Points = 0,
  allowed: Points = 0,
}

// Percentages are compared in steps this fine. Two that differ are told apart unless their teams
// have each played hundreds of millions of games.
pub const percentage_scale = 1_000_000_000_000_000_000

// The games that this team played, from its own side.
pub spec fn meetings_of(games: [Game], team: Int) -> [Meeting] {
  games.flat_map(game => sides_of(game, team))
}

spec fn sides_of(game: Game, team: Int) -> [Meeting] {
  at_home = Meeting { opponent: game.away, scored: game.home_points, allowed: game.away_points }
  away = Meeting { opponent: game.home, scored: game.away_points, allowed: game.home_points }
  (if game.home == team { [at_home] } else { [] }) + (if game.away == team { [away] } else { [] })
}

pub spec fn division_of(all: [Schedule], team: Team) -> Division? {
  if team < all.size { all[team].division } else { none }
}

// Whether these totals count every game in the scope once, and no other game.
pub spec fn adds_up(
  totals: Tally,
  meetings: [Meeting],
  all: [Schedule],
  scope: Scope,
  tied: [Team],
  team: Team,
) -> Bool {
  counted = meetings.filter(meeting => match scope {
    :all_games => true
    :between_tied => tied.has(meeting.opponent)
    :own_division => division_of(all, meeting.opponent) == division_of(all, team)
  })

  totals.wins == counted.count(meeting => meeting.scored > meeting.allowed)
    and totals.losses == counted.count(meeting => meeting.scored < meeting.allowed)
    and totals.draws == counted.count(meeting => meeting.scored == meeting.allowed)
    and totals.scored.units == counted.sum(meeting => meeting.scored.units)
    and totals.allowed.units == counted.sum(meeting => meeting.allowed.units)
}

pub spec fn are_schedules_of(all: [Schedule], season: League) -> Bool {
  all.size == season.names.size and every team, schedule in all {
    schedule.division == season.divisions.get(team)
      and schedule.meetings == meetings_of(season.games, team)
  }
}

// Returns each team's games, so that a tie's steps needn't read the rest of the league's.
pub fn schedules(season: League) -> List<Schedule> {
  claim are_schedules_of(result, season)

  var by_team = List.filled_by(season.names.size, team => Schedule {
    division: season.divisions.get(team),
    meetings: [],
  })

  for at, game in season.games {
    invariant every team, schedule in by_team {
      schedule.division == season.divisions.get(team)
        and schedule.meetings == meetings_of(season.games[..at], team)
    }

    by_team[game.home].meetings.push(Meeting {
      opponent: game.away,
      scored: game.home_points,
      allowed: game.away_points,
    })

    by_team[game.away].meetings.push(Meeting {
      opponent: game.home,
      scored: game.away_points,
      allowed: game.home_points,
    })
  }

  by_team
}

pub fn Tally.of(all: [Schedule], scope: Scope, tied: [Team], team: Team) -> Tally {
  claim team < all.size and adds_up(result, all[team].meetings, all, scope, tied, team)

  var tally = Tally {}
  for meeting in all[team].meetings {
    if scope is :between_tied and not tied.has(meeting.opponent) { continue }
    if scope is :own_division and all[meeting.opponent].division != all[team].division { continue }

    if meeting.scored > meeting.allowed {
      tally.wins += 1
    } else if meeting.scored < meeting.allowed {
      tally.losses += 1
    } else {
      tally.draws += 1
    }

    tally.scored += meeting.scored
    tally.allowed += meeting.allowed
  }

  tally
}

// Returns each team's totals over all its games.
pub fn season_totals(season: League) -> List<Tally> {
  all = schedules(season)
  season.everyone().map(team => Tally.of(all, :all_games, [], team))
}

pub fn Tally.games(self) -> Int { @wins + @losses + @draws }

// Whether this is the amount that the sentence names, with its sign turned if the lowest goes
// ahead.
pub spec fn is_score(score: Int, totals: Tally, comparison: Comparison) -> Bool {
  amount = if comparison.direction == :highest { score } else { -score }
  played = totals.wins + totals.losses + totals.draws
  match comparison.measure {
    :wins => amount == totals.wins
    :losses => amount == totals.losses
    :win_percentage =>
      played > 0 and amount == (2 * totals.wins + totals.draws) * percentage_scale / (2 * played)
    :points_scored => amount == totals.scored.units
    :points_allowed => amount == totals.allowed.units
    :point_difference => amount == totals.scored.units - totals.allowed.units
  }
}

// A team with a higher score goes ahead. There's no score for a percentage of no games.
pub fn Tally.score(self, comparison: Comparison) -> Int? {
  claim if result is some(score) { is_score(score, self, comparison) }
  claim (result is none)
    == (comparison.measure == :win_percentage and @wins + @losses + @draws == 0)

  amount = try @amount(comparison.measure)
  match comparison.direction {
    :highest => amount
    :lowest => -amount
  }
}

fn Tally.amount(self, measure: Measure) -> Int? {
  match measure {
    :wins => @wins
    :losses => @losses
    :win_percentage => @win_share(percentage_scale)
    :points_scored => @scored.units
    :points_allowed => @allowed.units
    :point_difference => (@scored - @allowed).units
  }
}

// Returns the share of games won, out of `scale` and rounded down. A draw is half a win.
pub fn Tally.win_share(self, scale: Int) -> Int? {
  if @games() == 0 { return none }
  Int(i128(2 * @wins + @draws) * scale / (2 * @games()))
}

// Wins, losses and any draws, as in "6-4" or "6-3-1".
pub fn Tally.record(self) -> Text {
  if @draws == 0 { "{@wins}-{@losses}" } else { "{@wins}-{@losses}-{@draws}" }
}

// The order of the results file changes no team's totals.
pub proof fn order_is_ignored(
  games: [Game],
  shuffled: [Game],
  team: Team,
  all: [Schedule],
  scope: Scope,
  tied: [Team],
  totals: Tally,
) {
  require is_permutation(games, shuffled)
  claim adds_up(totals, meetings_of(games, team), all, scope, tied, team)
    == adds_up(totals, meetings_of(shuffled, team), all, scope, tied, team)

  meetings_are_shuffled(games, shuffled, team)
}

pub proof fn meetings_are_shuffled(games: [Game], shuffled: [Game], team: Team) {
  require is_permutation(games, shuffled)
  claim is_permutation(meetings_of(games, team), meetings_of(shuffled, team))

  prove every meeting: Meeting {
    meetings_of(games, team).count_of(meeting) == meetings_of(shuffled, team).count_of(meeting)
  } by {
    // Each count is a sum over the games.
    count_by_game(games, team, meeting)
    count_by_game(shuffled, team, meeting)

    // A sum doesn't depend on their order.
    permutation_sum(games, shuffled, game => sides_of(game, team).count_of(meeting))
  }
}

proof fn count_by_game(games: [Game], team: Team, meeting: Meeting) {
  claim meetings_of(games, team).count_of(meeting)
    == games.sum(game => sides_of(game, team).count_of(meeting))

  if games.size > 0 { count_by_game(games[..games.size - 1], team, meeting) }
}
