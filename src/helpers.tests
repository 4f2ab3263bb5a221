// Short ways to write a league and a rulebook in a test.
import ./grammar
import ./league { League }
import ./results
import ./rule { Rule }

// Reads games that are written as in "A 10 B 5, B 7 C 7".
pub fn league_of(games: Str) -> League {
  rows = games.split(',').map(game => game.words().list().join(","))
  results.parse("home,home_points,away,away_points\n{rows.join("\n")}\n")
}

// Reads sentences that each end in a full stop.
pub fn rules_of(sentences: Str) -> List<Rule> {
  sentences.split('.').filter(sentence => not sentence.is_blank()).map(text => grammar.parse(text))
}
