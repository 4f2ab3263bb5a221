import ./helpers { SmallDivisions, SmallGame, league_for, league_of, rules_of, small_league }
import ./model
import ./results

fn searched(season: League, rules: [Rule], games_at_once: Size) -> Search {
  real = standings.rank(season, rules)
  var search = Search.new()
  while not search.is_done(season) { search.advance(season, rules, real, games_at_once) }
  search
}

fn found(games: Str, sentences: Str) -> List<(Text, List<List<Size>>)> {
  season = league_of(games)
  searched(season, rules_of(sentences), 100).findings
    .map(finding => (finding.flip.describe(season), finding.ties.map(tie => tie.teams)))
}

test "a flip that makes a circle of wins is found, until a sentence settles it" {
  games = "A 9 B 1, A 7 C 2, B 5 C 4"
  expect found(games, "Most wins.") == [("C had beaten A 7 to 2", [[0, 1, 2]])]
  expect found(games, "Most wins. Best point difference.").is_empty()
}

test "a draw is flipped both ways" {
  expect found("A 2 B 1, A 5 B 5", "Most wins.")
    == [("B had beaten A 6 to 5 instead of drawing", [[0, 1]])]
  expect found("A 1 B 2, A 5 B 5", "Most wins.")
    == [("A had beaten B 6 to 5 instead of drawing", [[0, 1]])]
}

test "a tie that the real results have isn't blamed on a flip" {
  expect found("A 3 B 3, C 9 D 8", "Most points.").is_empty()
}

test "the search finds the same flips as the model, in batches of any size" (
  games: List<SmallGame>,
  divisions: SmallDivisions,
  rules: List<Rule>,
  batch: u8,
) {
  season = league_for(rules, games.first_items(12), divisions)
  flipped = model.flipped_seasons(season.games)
  expected = flipped
    .map(flip => (Flip { at: flip.at, game: flip.game }, model.new_ties(season, rules, flip)))
    .filter(((_, ties)) => not ties.is_empty())

  search = searched(season, rules, Int(batch) + 1)
  expect search.flips_tried == flipped.size
  expect search.findings.map(finding => (finding.flip, finding.ties.map(tie => tie.teams)))
    == expected
}

test "a flip names its week, so that it can be found in the results" {
  season = results.parse("week,home,home_points,away,away_points\n3,Owls,101,Hawks,99.5\n")
  flip = Flip { at: 0, game: other_endings(season.games[0])[0] }
  expect flip.describe(season) == "Hawks had beaten Owls 101 to 99.5 in week 3"
}

test "a sentence's first use is the earliest flip that needs it" {
  search = searched(league_of("A 9 B 1, A 7 B 2, A 5 B 4, B 3 A 0"), rules_of("Wins. Points."), 1)
  expect search.first_uses.get(1)?.at == 0
}

// The season's results, whatever their order and whoever was at home.
fn outcomes(games: [Game]) -> List<List<(Size, Int)>> {
  sides = games.map(
    game => [(game.home, game.home_points.units), (game.away, game.away_points.units)].sorted()
  )
  sides.sorted()
}

test "flips that are worded alike give the same results" (games: List<SmallGame>) {
  season = small_league(games.first_items(30))
  var by_wording = Map<Text, List<Game>>()
  for flipped in model.flipped_seasons(season.games) {
    wording = Flip { at: flipped.at, game: flipped.game }.describe(season)
    expect outcomes(by_wording.get_or_insert(wording, flipped.games)) == outcomes(flipped.games)
  }
}
