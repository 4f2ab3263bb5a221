import ./helpers { SmallDivisions, SmallGame, all_workings, league_for, league_of, rules_of }

fn examples_for(season: League, rules: [Rule]) -> List<Example> {
  real = Outcome.of(season, rules)
  var search = Search.new()
  search.advance(season, rules, real, season.games.size)
  choose(season, rules, real, search)
}

// Whether the editor, opened on the example's results, shows its working for some team or league.
fn is_reproduced(example: Example, rules: [Rule]) -> Bool {
  all_workings(results.parse(example.results), rules).has(example.working)
}

test "a sentence that the real results don't need gets an example from a flip" {
  examples =
    examples_for(league_of("A 9 B 1, A 7 C 2, B 5 C 4"), rules_of("Most wins. Most points."))
  expect examples.map(example => example.title) == [
    "The real standings",
    "Sentence 2 would be needed if C had beaten A 7 to 2",
    "A and C would be unresolved if C had beaten A 7 to 2",
  ]
  expect examples[1].results
    == "week,home,home_points,away,away_points\n,A,9,B,1\n,A,2,C,7\n,B,5,C,4\n"
}

test "an example has only the tied teams' games if those are enough" {
  season = league_of("A 1 B 0, A 1 C 0, A 1 D 0, B 1 C 0, C 1 D 0")
  examples = examples_for(season, rules_of("Most wins."))
  expect examples[1].title == "A and B would be unresolved if B had beaten A 1 to 0"
  expect examples[1].results.lines()[1..] == [",A,0,B,1", ",A,1,C,0", ",A,1,D,0", ",B,1,C,0"]
}

test "it has every game if an opponent would otherwise join the tie" {
  // After the flip, A and B have one win each. Without its other games, so would C.
  season = league_of("A 1 B 0, A 1 D 0, C 1 A 0, C 1 D 0, C 1 E 0")
  examples = examples_for(season, rules_of("Most wins."))
  expect examples[1].title == "A and B would be unresolved if B had beaten A 1 to 0"
  expect examples[1].results.lines().size == 1 + season.games.size
}

test "every example comes out the same from its own results" (
  games: List<SmallGame>,
  divisions: SmallDivisions,
  rules: List<Rule>,
) {
  // Most leagues begin with wins, and generated rules seldom do.
  book = each(rules, rules_of("Most wins.") + rules)
  for example in examples_for(league_for(rules, games, divisions), book) {
    expect is_reproduced(example, book)
  }
}
