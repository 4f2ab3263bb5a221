// Flips one result at a time, to find the ties that the rules wouldn't have settled.
import ./explain
import ./league { Game, League, Team }
import ./outcome { Outcome }
import ./playoffs { Playoffs, Status }
import ./rule { Rule }
import ./ties { Tie }

// The game at this position, as it might have ended.
pub data Flip { at: Size, game: Game }

// A flip, and the unresolved ties that it causes. Ties that the real results have are left out.
// `undecided` is the teams that it makes newly undecided for the playoffs.
pub data Finding { flip: Flip, ties: List<Tie>, undecided: List<Team> }

// A search goes through the games a few at a time, so that a long season doesn't freeze the screen.
pub type Search {
  pub readonly games_done: Size = 0,
  pub readonly flips_tried: Size = 0,
  // Those that make a team newly undecided come first.
  pub readonly findings: List<Finding> = [],
  // For each sentence, the first flip in which it has an effect.
  pub readonly first_uses: Map<Size, Flip> = Map(),
}

pub fn Search.new() -> Search { Search {} }

pub fn Search.is_done(self, season: League) -> Bool { @games_done == season.games.size }

// Tries up to `game_count` more games. `real` is the outcome of the real results.
pub fn Search.advance(edit self, season: League, rules: [Rule], real: Outcome, game_count: Size) {
  known = ties.all(real)
  statuses = real.playoffs?.statuses() else []
  end = min(@games_done + game_count, season.games.size)
  var flipped = season
  for at in @games_done..end {
    for game in other_endings(season.games[at]) {
      flipped.games[at] = game
      outcome = Outcome.of(flipped, rules)
      @note_finding(Finding(Flip { at, game }, known, statuses, outcome))
      @note_uses(rules.size, outcome, Flip { at, game })
      @flips_tried += 1
    }

    flipped.games[at] = season.games[at]
  }

  @games_done = end
}

// The real results have the ties `known`, and give the teams these `statuses`.
fn Finding.new(flip: Flip, known: [Tie], statuses: [Status], outcome: Outcome) -> Finding {
  places = ties.in_standings(outcome.standings).filter(tie => tie.is_new(known))
  playoffs = outcome.playoffs else return Finding { flip, ties: places, undecided: [] }
  undecided = newly_undecided(playoffs, statuses)
  in_playoffs = if playoffs.has_seeds() {
    seeds_to_blame(playoffs, known, undecided)
  } else {
    races_to_blame(playoffs, known, undecided)
  }

  // If the seeds are just the standings, a tie in both is one tie.
  are_alike = playoffs.follow_the_standings()
  in_standings =
    places.filter(tie => not (are_alike and in_playoffs.any(other => other.teams == tie.teams)))
  Finding { flip, ties: in_playoffs + in_standings, undecided }
}

fn newly_undecided(playoffs: Playoffs, statuses: [Status]) -> List<Team> {
  playoffs.entries
    .filter(entry => entry.status is :undecided and statuses[entry.team] is not :undecided)
    .map(entry => entry.team)
    .sorted()
}

// A shared seed is blamed if it's new, or if it's now why one of its own teams is undecided, as
// when two level teams slip to the last place.
fn seeds_to_blame(playoffs: Playoffs, known: [Tie], undecided: [Team]) -> List<Tie> {
  ties.in_playoffs(playoffs)
    .filter(tie => tie.is_new(known) or tie.teams.any(team => undecided.has(team)))
}

// An unresolved race holds up the whole league, and not just its own teams. So a team that loses
// its division in the flip can become undecided though no race is newly unresolved. The races that
// already were are then the reason, and are blamed, so that the flip is still listed.
fn races_to_blame(playoffs: Playoffs, known: [Tie], undecided: [Team]) -> List<Tie> {
  races = ties.in_playoffs(playoffs)
  new_races = races.filter(tie => tie.is_new(known))
  if new_races.is_empty() and not undecided.is_empty() { races } else { new_races }
}

fn Search.note_finding(edit self, take finding: Finding) {
  if finding.ties.is_empty() { return }

  at = if finding.is_marked() {
    @findings.partition_point(other => other.is_marked())
  } else {
    @findings.size
  }

  @findings.insert(at, finding)
}

fn Search.note_uses(edit self, sentence_count: Size, outcome: Outcome, flip: Flip) {
  for sentence in 0..sentence_count {
    if not @first_uses.has(sentence) and outcome.relies_on(sentence) {
      @first_uses[sentence] = flip
    }
  }
}

// Swapping the scores would leave a draw as it is, so there each side in turn gets one more point.
fn other_endings(game: Game) -> List<Game> {
  if game.home_points != game.away_points {
    return [Game { ..game, home_points: game.away_points, away_points: game.home_points }]
  }

  [
    Game { ..game, home_points: game.home_points + 1 },
    Game { ..game, away_points: game.away_points + 1 },
  ]
}

pub fn Flip.applied_to(self, season: League) -> League {
  var flipped = season
  flipped.games[@at] = @game
  flipped
}

// Describes a flip, as in "Owls had beaten Hawks 101 to 99 in week 3".
pub fn Flip.describe(self, season: League) -> Text {
  home = (season.names[@game.home], league.points_text(@game.home_points))
  away = (season.names[@game.away], league.points_text(@game.away_points))
  (winner, loser) = if @game.home_points > @game.away_points { (home, away) } else { (away, home) }
  week = if @game.week.is_empty() { "" } else { " in {@game.week_after("week")}" }
  real = season.games[@at]
  instead = if real.home_points == real.away_points { " instead of drawing" } else { "" }
  "{winner.0} had beaten {loser.0} {winner.1} to {loser.1}{week}{instead}"
}

pub fn Finding.is_marked(self) -> Bool { not @undecided.is_empty() }

// Returns what marks the flip, if it makes some team newly undecided.
pub fn Finding.mark(self, season: League) -> Text? {
  if not @is_marked() { return none }
  "{explain.name_list(season, @undecided)} would become undecided"
}
