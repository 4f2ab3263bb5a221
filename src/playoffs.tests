import ./helpers {
  PlayoffLeague, by_division_record, decided, divided_season, first_week, league_of, playoff_rules,
  rules_of, unresolved_east, usual_tiebreaks, winners_sentence,
}
import ./model

// Writes each team as in "2= Ants undecided", with a star if it won its division.
fn lines(sentences: Str, season: League = divided_season()) -> Text {
  playoffs = decided(season, rules_of(sentences))
  playoffs.entries
    .map(entry => {
      seed = if entry.seed is some(number) { "{number}" } else { "-" }
      shared = if entry.is_shared { "=" } else { "" }
      star = if playoffs.winners.has(entry.team) { "*" } else { "" }
      "{seed}{shared} {season.names[entry.team]}{star} {entry.status.word}"
    })
    .join(", ")
}

test "alone, the playoff sentence seeds the teams as the standings place them" {
  expect lines("{usual_tiebreaks} The top {each("3", "three")} teams make the playoffs.")
    == "1 Dogs in, 2 Bees in, 3 Ants in, 4 Cats out, 5 Foxes out, 6 Eels out"
  expect lines(playoff_rules(8))
    == "1 Dogs in, 2 Bees in, 3 Ants in, 4 Cats in, 5 Foxes in, 6 Eels in"
}

test "division winners take the top seeds, and are found by their own race" {
  expect lines(each(playoff_rules(3) + winners_sentence, winners_sentence + playoff_rules(3)))
    == "1 Dogs* in, 2 Cats* in, 3 Bees in, 4 Ants out, 5 Foxes out, 6 Eels out"
}

test "a division winner is out if there's no place left for it" {
  expect lines(playoff_rules(1) + winners_sentence)
    == "1 Dogs* in, 2 Cats* out, 3 Bees out, 4 Ants out, 5 Foxes out, 6 Eels out"
}

test "without a number of places there are no playoffs" {
  expect decide(divided_season(), rules_of("Most wins." + winners_sentence)) is none
}

test "level teams share a seed, and are undecided if there are places for only some" {
  with_3 = "1 Dogs in, 2= Ants undecided, 2= Bees undecided, 2= Cats undecided, "
    + "2= Foxes undecided, 6 Eels out"
  expect lines("Most wins. The top 3 teams make the playoffs.") == with_3
  expect lines("Most wins. The top 5 teams make the playoffs.") == with_3.replace("undecided", "in")
  expect lines("Most wins. The top 1 teams make the playoffs.")
    == with_3.replace("undecided", "out")
}

test "if a division's first place is unresolved, only the other winners can be in" {
  others =
    "- Ants undecided, - Bees undecided, - Cats undecided, - Eels undecided, " + "- Foxes undecided"
  expect lines(unresolved_east(each(2, 3, 5))) == "- Dogs* in, {others}"
  expect lines(unresolved_east(1)) == "- Dogs* undecided, {others}"
}

test "if there are places for all the teams, they're in though a division is unresolved" {
  expect lines(unresolved_east(each(6, 8)))
    == "- Dogs* in, - Ants in, - Bees in, - Cats in, - Eels in, - Foxes in"
}

test "teams that share a seed are in if all of them fit" {
  expect lines("{by_division_record} The top 3 teams make the playoffs.", first_week())
    == "1= Bees in, 1= Foxes in, 3 Dogs in, 4= Ants out, 4= Cats out, 6 Eels out"
}

test "a team that's alone in its division wins it" {
  season = League { ..league_of("A 1 B 2"), division_names: ["X", "Y"], divisions: [0, 1] }
  expect lines(playoff_rules(3) + winners_sentence, season) == "1 B* in, 2 A* in"
}

test "every team has the seed and the status that the plain model gives it" (drawn: PlayoffLeague) {
  season = drawn.season()
  rules = drawn.rules(winners_first: each(false, true))
  playoffs = decided(season, rules)
  expected = model.playoffs_of(season, rules)
  expect playoffs.entries.map(entry => entry.team).sorted() == season.everyone()
  expect playoffs.winners == expected.winners
  expect playoffs.entries.count(entry => entry.status is :qualified) <= drawn.berths
  for entry in playoffs.entries {
    seed = expected.seeds[entry.team]
    expect entry.seed == seed and entry.status.word == expected.statuses[entry.team]
    expect entry.is_shared
      == (seed is not none and expected.seeds.count(other => other == seed) > 1)
  }
}

test "shuffling the file and renaming the teams and divisions changes nobody's playoffs" (
  drawn: PlayoffLeague,
  seed: u64,
) {
  season = drawn.season()
  renamed = drawn.renamed_season(seed)
  rules = drawn.rules(winners_first: true)
  after = decided(renamed, rules).entries
  for entry in decided(season, rules).entries {
    expect after.has(Entry { ..entry, team: season.names.size - 1 - entry.team })
  }
}
