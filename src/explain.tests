import ./effect
import ./helpers { circle, divided_results, first_week, league_of, rules_of }
import ./outcome { Outcome }
import ./results

const restarting =
  "Most wins. Head-to-head record. Most points. Start over if a team drops out. Fewest losses."

// Returns the lines that say what this sentence does.
fn lines_about(season: League, sentences: Str, sentence: Size) -> List<Text> {
  rules = rules_of(sentences)
  effect.lines(season, rules, Outcome.of(season, rules), sentence).map(line => line.text)
}

fn explained(sentences: Str, sentence: Size) -> Text {
  lines_about(league_of(circle), sentences, sentence).join("\n")
}

test "a sentence is explained once for each tie, with just the games that counted" {
  expect explained(restarting, 1) == """
    Sentence 2, on A, B and C
      Separates nobody.
      A  1-1 (50.0%)
      B  1-1 (50.0%)
      C  1-1 (50.0%)
      Counts A 30, C 10
      Counts C 20, B 19
      Counts B 11, A 10

    Sentence 2, on B and C
      Separates C > B
      C  1-0 (100.0%)
      B  0-1 (0.0%)
      Counts C 20, B 19
    """
}

test "a restart is explained by the steps that it follows" {
  expect explained(restarting, 3) == """
    Sentence 3, on A, B and C
      Separates A > B = C
      B and C start over, by sentence 4.
      A  90 scored
      B  40 scored
      C  40 scored
    """
}

test "a sentence that does nothing says why" {
  expect explained(restarting, 4) == "No tie in these results needs this sentence."
  expect explained("Most wins. Most points if two teams are tied.", 1)
    == "Sentence 2, on A, B and C\n  Skipped: it applies if only two teams are tied."
}

test "each sentence is summed up" {
  season = league_of(circle)
  rules = rules_of(restarting)
  outcome = Outcome.of(season, rules)
  expect List.filled_by(5, sentence => effect.summary(rules, outcome, sentence))
    == ["splits 1 tie", "splits 1 tie", "splits 1 tie", "used 1 time", "not needed"]
}

test "a tie is followed from how it arose to why it's unresolved" {
  season = league_of(circle)
  rules = rules_of("Most wins. Most points if three or more teams are tied. Fewest points allowed.")
  ranked = standings.rank(season, rules)
  expect tie_lines(season, rules, ranked, [0, 1, 2]).map(line => line.text).join("\n") == """
    Sentence 1 leaves A, B and C tied
      A  2 wins
      B  2 wins
      C  2 wins

    Sentence 2, on A, B and C
      Separates A > B = C
      Nothing says whether B and C start over.
      A  90 scored
      B  40 scored
      C  40 scored

    Result: A > B = C
      B and C are unresolved: the rules don't say whether to start over when a team drops out.
    """
}

test "teams that start over behind the leaders aren't called level" {
  sentences =
    "Most wins. Most points head to head; place only the leaders, and start over with the rest."
  expect explained(sentences, 1)
    .contains("Separates A > B and C\n  B and C start over, by sentence 2.")
}

test "each measure shows the amount that it compares" {
  season = league_of("A 10.5 B 2, A 1 B 4, A 3 B 3, A 2 B 0, A 1 B 0, A 0 B 1")
  (sentence, first, second) = each(
    ("Most wins.", "A  3 wins", "B  2 wins"),
    ("Fewest losses.", "A  2 losses", "B  3 losses"),
    ("Best record.", "A  3-2-1 (58.3%)", "B  2-3-1 (41.6%)"),
    ("Most points.", "A  17.5 scored", "B  10 scored"),
    ("Fewest points allowed.", "A  10 allowed", "B  17.5 allowed"),
    ("Best point difference.", "A  +7.5", "B  -7.5"),
  )
  expect lines_about(season, sentence, 0).map(line => line.trim())[1..]
    == ["Separates A > B", first, second]
}

test "carrying on isn't called starting over" {
  expect explained(restarting.replace("Start over", "Carry on"), 3)
    .contains("Separates A > B = C\n  B and C carry on, by sentence 4.")
}

test "a skipped record names the team that has none" {
  season = league_of("A 1 B 1, C 1 D 1, D 2 E 1")
  expect lines_about(season, "Most wins. Head-to-head record.", 1)[1]
    == "  Skipped: C played none of the others."
}

test "a division sentence shows the games that counted, or a team that has played none" {
  sentences = "Most wins. Best division record."
  season = results.parse(divided_results.replace("4,Ants,80,Dogs,110", "4,Ants,110,Dogs,80"))
  expect lines_about(season, sentences, 1).join("\n") == """
    Sentence 2, on Bees, Cats, Dogs and Foxes
      Separates Foxes > Bees = Cats = Dogs
      Nothing says whether Bees, Cats and Dogs start over.
      Foxes  2-0 (100.0%)
      Bees   1-1 (50.0%)
      Cats   1-1 (50.0%)
      Dogs   1-1 (50.0%)
      Counts Week 1: Ants 90, Bees 120
      Counts Week 1: Eels 60, Foxes 120
      Counts Week 2: Ants 100, Cats 90
      Counts Week 2: Dogs 60, Foxes 80
      Counts Week 3: Bees 60, Cats 100
      Counts Week 3: Dogs 90, Eels 70
    """

  expect lines_about(first_week(), sentences, 1)[..2]
    == ["Sentence 2, on Bees, Dogs and Foxes", "  Skipped: Dogs played no division game."]
}
