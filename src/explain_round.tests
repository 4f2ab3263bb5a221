import ./effect
import ./helpers {
  divided_season, first_round_rules, pairing_sentence, rules_of, unresolved_east, winners_sentence,
}
import ./outcome { Outcome }

// Returns what the editor shows that the sentence about the first round does in the divided season.
fn listed_round(sentences: Str) -> Text {
  season = divided_season()
  rules = rules_of(sentences)
  at = rules.find(:highest_plays_lowest) else panic("the rules have it")
  effect.lines(season, rules, Outcome.of(season, rules), at).map(line => line.text).join("\n")
}

test "the first round lists the byes and then the games, highest seed first" {
  expect listed_round(first_round_rules(2)) == "First round\n  Dogs (1) play Bees (2)"
  expect listed_round(first_round_rules(3))
    == "First round\n  Dogs (1) have a bye\n  Bees (2) play Ants (3)"
  expect listed_round(first_round_rules(4))
    == "First round\n  Dogs (1) play Cats (4)\n  Bees (2) play Ants (3)"
  expect listed_round(first_round_rules(5)) == """
    First round
      Dogs (1) have a bye
      Bees (2) have a bye
      Ants (3) have a bye
      Cats (4) play Foxes (5)
    """
}

test "the first round follows the seeds that division winners take" {
  expect listed_round(first_round_rules(3) + winners_sentence)
    == "First round\n  Dogs (1) have a bye\n  Cats (2) play Bees (3)"
  expect listed_round(first_round_rules(each(6, 8)) + winners_sentence) == """
    First round
      Dogs (1) have a bye
      Cats (2) have a bye
      Bees (3) play Eels (6)
      Ants (4) play Foxes (5)
    """
}

test "a place that's unresolved is shown as that, with the teams that are tied for it" {
  expect listed_round("{pairing_sentence} Most wins. The top 6 teams make the playoffs.") == """
    First round
      Seeds 2 to 5 are unresolved: nothing separates Ants, Bees, Cats and Foxes.
      Dogs (1) have a bye
      Seed 2 (unresolved) has a bye
      Seed 3 (unresolved) plays Eels (6)
      Seed 4 (unresolved) plays seed 5 (unresolved)
    """
  expect listed_round("{pairing_sentence} Most wins. The top 2 teams make the playoffs.") == """
    First round
      Seed 2 is unresolved: nothing separates Ants, Bees, Cats and Foxes.
      Dogs (1) play seed 2 (unresolved)
    """
}

test "with no seeds, the first round names no team, and says why" {
  sentences = "{unresolved_east(3)} {pairing_sentence}"
  expect listed_round(sentences) == """
    First round
      No seeds: nothing separates Ants, Bees and Cats for first place in East.
      Seed 1 (unresolved) has a bye
      Seed 2 (unresolved) plays seed 3 (unresolved)
    """
}
