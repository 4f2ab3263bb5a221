import ./helpers {
  PlayoffLeague, SmallDivisions, SmallGame, divided_season, league_for, league_of, playoff_rules,
  rules_of, small_league, unresolved_east, winners_sentence,
}
import ./model
import ./results
import ./standings

fn searched(season: League, rules: [Rule], games_at_once: Size) -> Search {
  real = Outcome.of(season, rules)
  var search = Search.new()
  while not search.is_done(season) { search.advance(season, rules, real, games_at_once) }
  search
}

fn found(games: Str, sentences: Str) -> List<(Text, List<List<Size>>)> {
  season = league_of(games)
  searched(season, rules_of(sentences), 100).findings
    .map(finding => (finding.flip.describe(season), finding.ties.map(tie => tie.teams)))
}

test "a flip that makes a circle of wins is found, until a sentence settles it" {
  games = "A 9 B 1, A 7 C 2, B 5 C 4"
  expect found(games, "Most wins.") == [("C had beaten A 7 to 2", [[0, 1, 2]])]
  expect found(games, "Most wins. Best point difference.").is_empty()
}

test "a draw is flipped both ways" {
  expect found("A 2 B 1, A 5 B 5", "Most wins.")
    == [("B had beaten A 6 to 5 instead of drawing", [[0, 1]])]
  expect found("A 1 B 2, A 5 B 5", "Most wins.")
    == [("A had beaten B 6 to 5 instead of drawing", [[0, 1]])]
}

test "a tie that the real results have isn't blamed on a flip" {
  expect found("A 3 B 3, C 9 D 8", "Most points.").is_empty()
}

test "the search finds the same flips as the model, in batches of any size" (
  games: List<SmallGame>,
  divisions: SmallDivisions,
  rules: List<Rule>,
  batch: u8,
) {
  expect_the_models_flips(league_for(rules, games.first_items(12), divisions), rules, batch)
}

fn expect_the_models_flips(season: League, rules: [Rule], batch: u8) {
  search = searched(season, rules, Int(batch) + 1)
  expect search.flips_tried == model.flipped_seasons(season.games).size
  expect search.findings == model.listed_flips(season, rules).map(flip => Finding {
    flip: Flip { at: flip.at, game: flip.game },
    ties: model.new_ties(season, rules, flip),
    undecided: model.newly_undecided(season, rules, flip),
  })

  // No flip that puts a team's playoff place in doubt goes unmarked.
  expect search.findings.count(finding => finding.is_marked())
    == model.flipped_seasons(season.games)
      .count(flip => not model.newly_undecided(season, rules, flip).is_empty())
}

test "the search finds the same playoff ties as the model" (drawn: PlayoffLeague, batch: u8) {
  rules = drawn.rules(winners_first: each(false, true), opening: "Most wins.")
  expect_the_models_flips(drawn.short_season(), rules, batch)
}

test "the sentence about the first round changes no standing, seed, status or listed flip" (
  drawn: PlayoffLeague,
  position: u8,
) {
  season = drawn.short_season()
  rules = drawn.rules(winners_first: each(false, true))
  at = position % (rules.size + 1)
  paired = rules[..at] + [Rule.highest_plays_lowest] + rules[at..]
  expect standings.rank(season, paired).places == standings.rank(season, rules).places
  expect playoffs.decide(season, paired)?.entries == playoffs.decide(season, rules)?.entries
  expect searched(season, paired, 100).findings == searched(season, rules, 100).findings
}

// Writes each flip that's listed as in "A had beaten B 2 to 1: A and B for seed 1 (A and B …)".
fn listed(season: League, sentences: Str) -> List<Text> {
  searched(season, rules_of(sentences), 100).findings.map(finding => {
    mark = if finding.mark(season) is some(words) { " ({words})" } else { "" }
    "{finding.flip.describe(season)}: {ties.describe(season, finding.ties)}{mark}"
  })
}

test "a flip is listed for a tie that only the seeding has" {
  season = divided_season()
  expect listed(season, playoff_rules(3)).is_empty()
  expect listed(season, playoff_rules(3) + winners_sentence) == [
    "Cats had beaten Dogs 100 to 90 in week 1: Bees and Dogs for seed 3 "
      + "(Bees and Dogs would become undecided)",
  ]

  // With two places, they're both out.
  expect listed(season, playoff_rules(2) + winners_sentence).is_empty()
}

test "a tie that the real results have is listed if a flip moves it to the last place" {
  // B and C have 5 points each, behind A's 9. The first flip takes D from 2 to 7, and A to 4.
  games = "A 6 D 1, A 3 B 5, C 5 D 1"
  expect not listed(league_of(games), "Most points. The top 3 teams make the playoffs.")
    .any(line => line.starts_with("D had beaten A"))

  // Now A stays ahead too, so B and C slip from seed 2 to seed 3.
  expect listed(league_of("{games}, A 9 E 0"), "Most points. The top 3 teams make the playoffs.")[0]
    == "D had beaten A 6 to 1: B and C for seed 3 (B and C would become undecided)"
}

test "a division's first place is listed when it's newly unresolved, or holds up another team" {
  sentences = unresolved_east(3)
  lines = listed(divided_season(), sentences)
  expect lines.has(
    "Eels had beaten Dogs 90 to 70 in week 3: Dogs, Eels and Foxes for first place in West, "
      + "or Ants, Bees, Cats, Dogs, Eels and Foxes in the standings (Dogs would become undecided)"
  )

  // The East is unresolved either way, but only the West's winner is in.
  season = League {
    ..league_of("A 0 B 0, C 1 D 0"),
    division_names: ["East", "West"],
    divisions: [0, 0, 1, 1],
  }

  expect listed(season, sentences.replace("Most wins", "Most points"))[0]
    == "D had beaten C 1 to 0: A and B for first place in East, or A, B and C in the standings "
      + "(C would become undecided)"
}

test "a flip names its week, so that it can be found in the results" {
  season = results.parse("week,home,home_points,away,away_points\n3,Owls,101,Hawks,99.5\n")
  flip = Flip { at: 0, game: other_endings(season.games[0])[0] }
  expect flip.describe(season) == "Hawks had beaten Owls 101 to 99.5 in week 3"
}

test "a sentence's first use is the earliest flip that needs it" {
  search = searched(league_of("A 9 B 1, A 7 B 2, A 5 B 4, B 3 A 0"), rules_of("Wins. Points."), 1)
  expect search.first_uses.get(1)?.at == 0
}

// The season's results, whatever their order and whoever was at home.
fn scorelines(games: [Game]) -> List<List<(Size, Int)>> {
  sides = games.map(
    game => [(game.home, game.home_points.units), (game.away, game.away_points.units)].sorted()
  )
  sides.sorted()
}

test "flips that are worded alike give the same results" (games: List<SmallGame>) {
  season = small_league(games.first_items(30))
  var by_wording = Map<Text, List<Game>>()
  for flipped in model.flipped_seasons(season.games) {
    wording = Flip { at: flipped.at, game: flipped.game }.describe(season)
    expect scorelines(by_wording.get_or_insert(wording, flipped.games)) == scorelines(flipped.games)
  }
}
