// A slow, plain reading of the rules, which follows one team at a time and shares no code with the
// program.
import ./league { Game, League, Points, Team }
import ./rule { Comparison, Restart, Rule }
import ./ties { Stake, Tie }

// Returns how many teams finish ahead of this one.
pub fn teams_ahead(season: League, rules: [Rule], team: Team) -> Int {
  teams_ahead_among(season, rules, List.filled_by(season.names.size, other => Team(other)), team)
}

fn teams_ahead_among(season: League, rules: [Rule], rivals: [Team], team: Team) -> Int {
  var tied = copy rivals
  var ahead = 0, at = 0
  while tied.size > 1 and at < rules.size {
    current = at
    at += 1
    :compare(comparison) = rules[current] else continue
    if not applies(season, comparison, tied) { continue }

    restart = comparison.restart else general_restart(rules)
    leaders = tied.filter(a => tied.all(b => lead(season, comparison, tied, a, b) >= 0))
    if restart == :leaders_first and not leaders.has(team) {
      ahead += leaders.size
      tied = tied.filter(other => not leaders.has(other))
      at = 0
      continue
    }

    level = tied.filter(other => lead(season, comparison, tied, other, team) == 0)
    if level.size == tied.size { continue }

    ahead += tied.count(other => lead(season, comparison, tied, other, team) > 0)
    tied = level
    could_differ = rules[..at].any(earlier => {
      earlier is :compare(seen) and (seen.scope != :all_games or seen.condition is not none)
    })

    match restart {
      some(:start_over) | some(:leaders_first) => at = 0
      some(:carry_on) => {}
      none => if could_differ { break }
    }
  }

  ahead
}

fn general_restart(rules: [Rule]) -> Restart? {
  for candidate in rules {
    if candidate is :restart(restart) { return restart }
  }

  none
}

fn applies(season: League, comparison: Comparison, tied: [Team]) -> Bool {
  games = season.games
  counts = tied.flat_map(a => tied.filter(b => a < b).map(b => times_met(games, a, b)))
  is_met = match comparison.condition {
    none => true
    some(:two_tied) => tied.size == 2
    some(:three_or_more) => tied.size > 2
    some(:all_played) => not counts.has(0)
    some(:played_equally) => not counts.has(0) and counts.min() == counts.max()
    some(:same_division) => Set.of(tied.map(team => season.divisions.get(team))).size == 1
  }

  has_stranger = tied.any(a => tied.all(b => a == b or times_met(games, a, b) == 0))
  if comparison.scope == :between_tied and has_stranger { return false }

  has_outsider = tied.any(team => {
    not games.any(game => (game.home == team or game.away == team) and is_in_division(season, game))
  })

  if comparison.scope == :own_division and has_outsider { return false }

  is_met and tied.all(team => fraction(season, comparison, tied, team).1 != 0)
}

fn is_in_division(season: League, game: Game) -> Bool {
  season.division_name(game.home) == season.division_name(game.away)
}

fn times_met(games: [Game], a: Team, b: Team) -> Int {
  games.count(game => (game.home, game.away) == (a, b) or (game.home, game.away) == (b, a))
}

// Is positive if the sentence puts `a` ahead of `b`, and 0 if they're level.
fn lead(season: League, comparison: Comparison, tied: [Team], a: Team, b: Team) -> Int {
  (a_top, a_bottom) = fraction(season, comparison, tied, a)
  (b_top, b_bottom) = fraction(season, comparison, tied, b)
  difference = a_top * b_bottom - b_top * a_bottom
  if comparison.direction == :highest { difference } else { -difference }
}

fn fraction(season: League, comparison: Comparison, tied: [Team], team: Team) -> (Int, Int) {
  counted = season.games.filter(game => match comparison.scope {
    :all_games => true
    :between_tied => tied.has(game.home) and tied.has(game.away)
    :own_division => is_in_division(season, game)
  })

  at_home = counted.filter(game => game.home == team)
  on_the_road = counted.filter(game => game.away == team)
  scores = at_home.map(game => (game.home_points.units, game.away_points.units))
    + on_the_road.map(game => (game.away_points.units, game.home_points.units))
  wins = scores.count(score => score.0 > score.1)
  losses = scores.count(score => score.0 < score.1)
  match comparison.measure {
    :wins => (wins, 1)
    :losses => (losses, 1)
    :win_percentage => (scores.size + wins - losses, 2 * scores.size)
    :points_scored => (scores.sum(score => score.0), 1)
    :points_allowed => (scores.sum(score => score.1), 1)
    :point_difference => (scores.sum(score => score.0 - score.1), 1)
  }
}

// `seeds` and `statuses` have an item for each team, and `leaders` for each division that's raced.
pub data Playoffs {
  berths: Int,
  leaders: List<List<Team>>,
  winners: List<Team>,
  seeds: List<Size?>,
  statuses: List<Text>,
}

// The rules have to give a number of places.
pub fn playoffs_of(season: League, rules: [Rule]) -> Playoffs {
  some(:playoffs(berths)) =
    rules.first_where(other => other is :playoffs(_)) else panic("there are no playoffs")
  teams = List.filled_by(season.names.size, team => Team(team))
  raced: List<Text> = if rules.has(:winners_first) { season.division_names } else { [] }
  leaders = raced.map(name => {
    members = teams.filter(team => season.division_name(team) == name)
    members.filter(team => teams_ahead_among(season, rules, members, team) == 0)
  })

  winners = teams.filter(team => leaders.has([team]))
  if winners.size < raced.size {
    sure = if berths >= teams.size { teams } else { winners.filter(_ => berths >= raced.size) }
    statuses: List<Text> = teams.map(team => if sure.has(team) { "in" } else { "undecided" })
    return Playoffs { berths, leaders, winners, seeds: teams.map(_ => none), statuses }
  }

  seeds = teams.map(team => {
    pool = teams.filter(other => winners.has(other) == winners.has(team))
    1
      + teams_ahead_among(season, rules, pool, team)
      + if winners.has(team) { 0 } else { winners.size }
  })

  statuses: List<Text> = seeds.map(seed => {
    at_worst = seeds.count(other => other <= seed)
    if seed > berths { "out" } else if at_worst > berths { "undecided" } else { "in" }
  })

  Playoffs { berths, leaders, winners, seeds: seeds.map(seed => Size.of(seed)), statuses }
}

// The first round, by its seeds.
pub data Round { byes: List<Int> = [], games: List<(Int, Int)> = [] }

pub fn first_round(found: Playoffs) -> Round {
  var left = List.filled_by(found.seeds.size, at => at + 1).filter(seed => seed <= found.berths)
  var round = Round {}
  places = left.size
  while not (places + round.byes.size).is_power_of_two() { round.byes.push(left.remove(0)) }
  while left.size > 1 {
    highest = left.remove(0)
    round.games.push((highest, left.remove(left.size - 1)))
  }

  round
}

// The game at `at` with another ending, and the whole season with that in its place.
pub data FlippedSeason { at: Size, game: Game, games: List<Game> }

pub fn flipped_seasons(games: [Game]) -> List<FlippedSeason> {
  var flipped = List<FlippedSeason>()
  for at, real in games {
    (home, away) = (real.home_points, real.away_points)
    endings: List<(Points, Points)> = if home == away {
      [(home + 1, away), (home, away + 1)]
    } else {
      [(away, home)]
    }

    for (home_points, away_points) in endings {
      game = Game { ..real, home_points, away_points }
      flipped.push(FlippedSeason { at, game, games: games[..at] + [game] + games[at + 1..] })
    }
  }

  flipped
}

// Returns each set of teams that the flip leaves level and the real results don't, best first.
fn new_places(season: League, rules: [Rule], flipped: FlippedSeason) -> List<List<Team>> {
  known = ties(season, rules)
  ties(League { ..season, games: flipped.games }, rules).filter(tie => not known.has(tie))
}

fn ties(season: League, rules: [Rule]) -> List<List<Team>> {
  teams = List.filled_by(season.names.size, team => Team(team))
  ahead = teams.map(team => teams_ahead(season, rules, team))
  teams.map(count => teams.filter(team => ahead[team] == count)).filter(level => level.size > 1)
}

// Returns the teams that are undecided after the flip, and aren't in the real results.
pub fn newly_undecided(season: League, rules: [Rule], flipped: FlippedSeason) -> List<Team> {
  if not rules.any(other => other is :playoffs(_)) { return [] }

  before = playoffs_of(season, rules).statuses
  after = playoffs_of(League { ..season, games: flipped.games }, rules).statuses
  season.everyone().filter(team => after[team] == "undecided" and before[team] != "undecided")
}

// Returns all the ties that the flip is listed for, with those in the playoffs first.
pub fn new_ties(season: League, rules: [Rule], flipped: FlippedSeason) -> List<Tie> {
  places = new_places(season, rules, flipped).map(teams => Tie { stake: :place, teams })
  if not rules.any(other => other is :playoffs(_)) { return places }

  before = playoffs_of(season, rules)
  after = playoffs_of(League { ..season, games: flipped.games }, rules)
  undecided = newly_undecided(season, rules, flipped)
  races = after.leaders.filter(teams => teams.size > 1)
  new_races = races.filter(teams => not before.leaders.has(teams))
  var found = (if new_races.is_empty() and undecided.size > 0 { races } else { new_races }).map(
    teams => Tie { stake: :first_in(season.divisions[teams[0]]), teams }
  )
  for (seed, teams) in shared_seeds(after) {
    is_new = shared_seeds(before).all(known => known.1 != teams)
    if is_new or teams.any(team => undecided.has(team)) {
      found.push(Tie { stake: :seed(seed), teams })
    }
  }

  is_one_tie = not rules.has(:winners_first)
  found + places.filter(tie => not (is_one_tie and found.any(other => other.teams == tie.teams)))
}

// Returns each seed within the playoffs that several teams have.
fn shared_seeds(found: Playoffs) -> List<(Size, List<Team>)> {
  teams = List.filled_by(found.seeds.size, team => Team(team))
  teams
    .map(above => (Size(above + 1), teams.filter(team => found.seeds[team] == above + 1)))
    .filter(((seed, level)) => seed <= found.berths and level.size > 1)
}

// Returns the flips that leave a tie, with those that make a team newly undecided first.
pub fn listed_flips(season: League, rules: [Rule]) -> List<FlippedSeason> {
  flipped_seasons(season.games)
    .filter(flip => not new_ties(season, rules, flip).is_empty())
    .sorted_by(flip => newly_undecided(season, rules, flip).is_empty())
}
