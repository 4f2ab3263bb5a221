import ./helpers {
  decided, divided_season, first_round_rules, pairing_sentence, playoff_rules, rules_of,
  unresolved_east, winners_sentence,
}

// Returns what Enter shows for this team of the divided season.
fn explained(sentences: Str, name: Str) -> Text {
  season = divided_season()
  rules = rules_of(sentences)
  playoffs = decided(season, rules)
  team = season.names.find(name) else panic("it's in the league")
  entry =
    playoffs.entries.first_where(other => other.team == team) else panic("every team is listed")
  Working.of_seed(season, rules, playoffs, entry).lines.map(line => line.text).join("\n")
}

test "a team is followed through its division's race and the seeding" {
  expect explained(playoff_rules(3) + winners_sentence, "Cats") == """
    Division race: East
      Sentence 1, on Ants, Bees and Cats
        Separates nobody.
        Ants  2 wins
        Bees  2 wins
        Cats  2 wins
      Sentence 2, on Ants, Bees and Cats
        Separates nobody.
        Ants  1-1 (50.0%)
        Bees  1-1 (50.0%)
        Cats  1-1 (50.0%)
        Counts Week 1: Ants 90, Bees 120
        Counts Week 2: Ants 100, Cats 90
        Counts Week 3: Bees 60, Cats 100
      Sentence 3, on Ants, Bees and Cats
        Separates Cats > Ants > Bees
        Cats  380 scored
        Ants  360 scored
        Bees  350 scored
      Result: Cats > Ants > Bees
        Cats win the division.

    Seeding the division winners
      Sentence 1, on Cats and Dogs
        Separates Dogs > Cats
        Dogs  3 wins
        Cats  2 wins
      Result: Dogs > Cats

    The top 3 teams make the playoffs.
      Cats take seed 2, and are in.
    """
}

test "a team that shares a seed is explained with those that share it" {
  with_3 = explained("Most wins. The top 3 teams make the playoffs.", "Foxes")
  expect with_3.starts_with("Seeding, as in the standings\n  Sentence 1, on the whole league\n")
  expect with_3.ends_with(
    "  Ants, Bees, Cats and Foxes share seed 2, and are undecided, with 2 places left for them."
  )
  expect explained("Most wins. The top 5 teams make the playoffs.", "Foxes")
    .ends_with("  Ants, Bees, Cats and Foxes share seed 2, and are in.")
}

test "a race that's unresolved is shown to every team that it holds up" {
  no_seeds = "  No seeds: nothing separates Ants, Bees and Cats for first place in East.\n"
  dogs = explained(unresolved_east(3), "Dogs")
  expect dogs.contains("Result: Ants = Bees = Cats") and dogs.contains("Dogs win the division.")
  expect dogs.ends_with("{no_seeds}  Dogs are in, as every division's winner has a place.")
  expect explained(unresolved_east(1), "Dogs")
    .ends_with("{no_seeds}  Dogs are undecided, as there are fewer places than divisions.")
  expect explained(unresolved_east(3), "Eels").ends_with("{no_seeds}  Eels are undecided.")
  expect explained(unresolved_east(3), "Bees")
    .ends_with("{no_seeds}  Ants, Bees and Cats are undecided.")
  expect explained(unresolved_east(6), "Bees")
    .ends_with("{no_seeds}  Ants, Bees and Cats are in, as every team has a place.")
}

test "a team's game or bye comes above the working that it has without that sentence" {
  sentences = playoff_rules(5)
  (team, line) = each(
    ("Dogs", "Dogs (1) have a bye"),
    ("Ants", "Ants (3) have a bye"),
    ("Cats", "Cats (4) play Foxes (5)"),
    ("Foxes", "Cats (4) play Foxes (5)"),
  )
  expect explained(sentences + pairing_sentence, team)
    == "First round\n  {line}\n\n{explained(sentences, team)}"
}

test "a team that's out has no game or bye" {
  sentences = playoff_rules(each(1, 3, 4))
  expect explained(sentences + pairing_sentence, "Foxes") == explained(sentences, "Foxes")
}

test "a team that shares a seed is given each game or bye that it might have" {
  sentences = "Most wins. The top 5 teams make the playoffs. {pairing_sentence}"
  expect explained(sentences, each("Ants", "Foxes")).starts_with("""
    First round
      Seeds 2 to 5 are unresolved: nothing separates Ants, Bees, Cats and Foxes.
      Seed 2 (unresolved) has a bye
      Seed 3 (unresolved) has a bye
      Seed 4 (unresolved) plays seed 5 (unresolved)

    Seeding
    """)
}

test "a team is only told of a tie if its own game depends on it" {
  sentences = "Most wins. The top 6 teams make the playoffs. {pairing_sentence}"
  expect explained(sentences, "Dogs").starts_with("First round\n  Dogs (1) have a bye\n\n")
  expect explained(sentences, "Eels").starts_with("""
    First round
      Seeds 2 to 5 are unresolved: nothing separates Ants, Bees, Cats and Foxes.
      Seed 3 (unresolved) plays Eels (6)

    Seeding
    """)
}

test "with no seeds or one place, a team is told why it has no game or bye" {
  sentences = "{unresolved_east(6)} {pairing_sentence}"
  expect explained(sentences, "Dogs").starts_with(
    "First round\n  No seeds: nothing separates Ants, Bees and Cats for first place in East.\n\n"
  )
  expect explained(first_round_rules(1), "Dogs")
    .starts_with("With one place, there's no first round.\n\n")
}
