import ./helpers { pairing_sentence, rulebook_f, rulebook_r, rules_of, season_p, winners_sentence }
import ./results

// Returns what Enter shows for this team of season P.
fn explained(sentences: Str, name: Str) -> Text {
  season = results.parse(season_p)
  rules = rules_of(sentences)
  playoffs = playoffs.decide(season, rules) else panic("a sentence gives the places")
  team = season.names.find(name) else panic("it's in the league")
  entry =
    playoffs.entries.first_where(other => other.team == team) else panic("every team is listed")
  Working.of_seed(season, rules, playoffs, entry).lines.map(line => line.text).join("\n")
}

test "a team is followed through its division's race and the seeding" {
  expect explained(rulebook_r + winners_sentence, "Cats") == """
    Division race: East
      Sentence 1, on Ants, Bees and Cats
        Separates nobody.
        Ants  2 wins
        Bees  2 wins
        Cats  2 wins
      Sentence 2, on Ants, Bees and Cats
        Separates nobody.
        Ants  1-1 (50.0%)
        Bees  1-1 (50.0%)
        Cats  1-1 (50.0%)
        Counts Week 1: Ants 90, Bees 120
        Counts Week 2: Ants 100, Cats 90
        Counts Week 3: Bees 60, Cats 100
      Sentence 3, on Ants, Bees and Cats
        Separates Cats > Ants > Bees
        Cats  380 scored
        Ants  360 scored
        Bees  350 scored
      Result: Cats > Ants > Bees
        Cats win the division.

    Seeding the division winners
      Sentence 1, on Cats and Dogs
        Separates Dogs > Cats
        Dogs  3 wins
        Cats  2 wins
      Result: Dogs > Cats

    The top 3 teams make the playoffs.
      Cats take seed 2, and are in.
    """
}

test "a team that shares a seed is explained with those that share it" {
  with_3 = explained("Most wins. The top 3 teams make the playoffs.", "Foxes")
  expect with_3.starts_with("Seeding, as in the standings\n  Sentence 1, on the whole league\n")
  expect with_3.ends_with(
    "  Ants, Bees, Cats and Foxes share seed 2, and are undecided, with 2 places left for them."
  )
  expect explained("Most wins. The top 5 teams make the playoffs.", "Foxes")
    .ends_with("  Ants, Bees, Cats and Foxes share seed 2, and are in.")
}

test "a race that's unresolved is shown to every team that it holds up" {
  sentences = "Most wins. The top 3 teams make the playoffs. {winners_sentence}"
  no_seeds = "  No seeds: nothing separates Ants, Bees and Cats for first place in East.\n"
  dogs = explained(sentences, "Dogs")
  expect dogs.contains("Result: Ants = Bees = Cats") and dogs.contains("Dogs win the division.")
  expect dogs.ends_with("{no_seeds}  Dogs are in, as every division's winner has a place.")
  expect explained(sentences.replace("3", "1"), "Dogs")
    .ends_with("{no_seeds}  Dogs are undecided, as there are fewer places than divisions.")
  expect explained(sentences, "Eels").ends_with("{no_seeds}  Eels are undecided.")
  expect explained(sentences, "Bees").ends_with("{no_seeds}  Ants, Bees and Cats are undecided.")
  expect explained(sentences.replace("3", "6"), "Bees")
    .ends_with("{no_seeds}  Ants, Bees and Cats are in, as every team has a place.")
}

test "a team's game or bye comes above the working that it has without that sentence" {
  sentences = rulebook_r.replace("3", "5")
  (team, line) = each(
    ("Dogs", "Dogs (1) have a bye"),
    ("Ants", "Ants (3) have a bye"),
    ("Cats", "Cats (4) play Foxes (5)"),
    ("Foxes", "Cats (4) play Foxes (5)"),
  )
  expect explained(sentences + pairing_sentence, team)
    == "First round\n  {line}\n\n{explained(sentences, team)}"
}

test "a team that's out has no game or bye" {
  sentences = rulebook_r.replace("3", each("1", "3", "4"))
  expect explained(sentences + pairing_sentence, "Foxes") == explained(sentences, "Foxes")
}

test "a team that shares a seed is given each game or bye that it might have" {
  sentences = "Most wins. The top 5 teams make the playoffs. {pairing_sentence}"
  expect explained(sentences, each("Ants", "Foxes")).starts_with("""
    First round
      Seeds 2 to 5 are unresolved: nothing separates Ants, Bees, Cats and Foxes.
      Seed 2 (unresolved) has a bye
      Seed 3 (unresolved) has a bye
      Seed 4 (unresolved) plays seed 5 (unresolved)

    Seeding
    """)
}

test "a team is only told of a tie if its own game depends on it" {
  sentences = "Most wins. The top 6 teams make the playoffs. {pairing_sentence}"
  expect explained(sentences, "Dogs").starts_with("First round\n  Dogs (1) have a bye\n\n")
  expect explained(sentences, "Eels").starts_with("""
    First round
      Seeds 2 to 5 are unresolved: nothing separates Ants, Bees, Cats and Foxes.
      Seed 3 (unresolved) plays Eels (6)

    Seeding
    """)
}

test "with no seeds or one place, a team is told why it has no game or bye" {
  sentences = "Most wins. The top 6 teams make the playoffs. {winners_sentence} {pairing_sentence}"
  expect explained(sentences, "Dogs").starts_with(
    "First round\n  No seeds: nothing separates Ants, Bees and Cats for first place in East.\n\n"
  )
  expect explained(rulebook_f(1), "Dogs").starts_with("With one place, there's no first round.\n\n")
}
