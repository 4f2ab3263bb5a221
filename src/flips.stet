// Flips one result at a time, to find the ties that the rules wouldn't have settled.
import ./explain
import ./league { Game, League }
import ./rule { Rule }
import ./standings { Place, Standings }

// The game at this position, as it might have ended.
pub data Flip { at: Size, game: Game }

// A flip, and the unresolved ties that it causes. Ties that the real results have are left out.
pub data Finding { flip: Flip, ties: List<Place> }

// A search goes through the games a few at a time, so that a long season doesn't freeze the screen.
pub type Search {
  pub readonly games_done: Size = 0,
  pub readonly flips_tried: Size = 0,
  pub readonly findings: List<Finding> = [],
  // For each sentence, the first flip in which it has an effect.
  pub readonly first_uses: Map<Size, Flip> = Map(),
}

pub fn Search.new() -> Search { Search {} }

pub fn Search.is_done(self, season: League) -> Bool { @games_done == season.games.size }

// Tries up to `game_count` more games. `real` is the standings that the real results give.
pub fn Search.advance(edit self, season: League, rules: [Rule], real: Standings, game_count: Size) {
  known = real.unresolved().map(tie => tie.teams)
  end = min(@games_done + game_count, season.games.size)
  var flipped = season
  for at in @games_done..end {
    for game in other_endings(season.games[at]) {
      flipped.games[at] = game
      ranked = standings.rank(flipped, rules)
      ties = ranked.unresolved().filter(tie => not known.has(tie.teams))
      if not ties.is_empty() { @findings.push(Finding { flip: Flip { at, game }, ties }) }
      @note_uses(rules.size, ranked, Flip { at, game })
      @flips_tried += 1
    }

    flipped.games[at] = season.games[at]
  }

  @games_done = end
}

fn Search.note_uses(edit self, sentence_count: Size, ranked: Standings, flip: Flip) {
  for sentence in 0..sentence_count {
    if not @first_uses.has(sentence) and ranked.relies_on(sentence) { @first_uses[sentence] = flip }
  }
}

// Swapping the scores would leave a draw as it is, so there each side in turn gets one more point.
fn other_endings(game: Game) -> List<Game> {
  if game.home_points != game.away_points {
    return [Game { ..game, home_points: game.away_points, away_points: game.home_points }]
  }

  [
    Game { ..game, home_points: game.home_points + 1 },
    Game { ..game, away_points: game.away_points + 1 },
  ]
}

pub fn Flip.applied_to(self, season: League) -> League {
  var flipped = season
  flipped.games[@at] = @game
  flipped
}

// Describes a flip, as in "Owls had beaten Hawks 101 to 99 in week 3".
pub fn Flip.describe(self, season: League) -> Text {
  home = (season.names[@game.home], league.points_text(@game.home_points))
  away = (season.names[@game.away], league.points_text(@game.away_points))
  (winner, loser) = if @game.home_points > @game.away_points { (home, away) } else { (away, home) }
  week = if @game.week.is_empty() { "" } else { " in week {@game.week}" }
  real = season.games[@at]
  instead = if real.home_points == real.away_points { " instead of drawing" } else { "" }
  "{winner.0} had beaten {loser.0} {winner.1} to {loser.1}{week}{instead}"
}

pub fn Finding.tied_names(self, season: League) -> Text {
  @ties.map(tie => explain.name_list(season, tie.teams)).join(", or ")
}
