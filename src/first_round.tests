import ./helpers {
  PlayoffLeague, decided, divided_season, league_of, playoff_rules, rules_of, unresolved_east,
  winners_sentence,
}
import ./league { League }
import ./model

// Writes the divided season's round as in "1 Dogs, 2 Bees v 3 ?".
fn written(sentences: Str) -> Text {
  season = divided_season()
  round = draw(decided(season, rules_of(sentences)))
  byes = round.byes.map(bye => slot_words(season, bye))
  games =
    round.games.map(game => "{slot_words(season, game.higher)} v {slot_words(season, game.lower)}")
  (byes + games).join(", ")
}

fn slot_words(season: League, place: Slot) -> Text {
  if place.team is some(team) { "{place.seed} {season.names[team]}" } else { "{place.seed} ?" }
}

test "the highest seed plays the lowest" {
  expect written(playoff_rules(4)) == "1 Dogs v 4 Cats, 2 Bees v 3 Ants"
  expect written(playoff_rules(2)) == "1 Dogs v 2 Bees"
}

test "the top seeds have as many byes as the places fall short of a power of two" {
  expect written(playoff_rules(5)) == "1 Dogs, 2 Bees, 3 Ants, 4 Cats v 5 Foxes"
  expect written(playoff_rules(3)) == "1 Dogs, 2 Bees v 3 Ants"
  expect written(playoff_rules(3) + winners_sentence) == "1 Dogs, 2 Cats v 3 Bees"
}

test "no more places count than the league has teams" {
  expect written(playoff_rules(each(6, 8, Int.max_value())) + winners_sentence)
    == "1 Dogs, 2 Cats, 3 Bees v 6 Eels, 4 Ants v 5 Foxes"
}

test "one place has no first round" { expect written(playoff_rules(1)) == "" }

test "a place that the rules give to no single team has its game or bye, and no team" {
  expect written("Most wins. The top 4 teams make the playoffs.") == "1 Dogs v 4 ?, 2 ? v 3 ?"
  expect written("Most wins. The top 6 teams make the playoffs.")
    == "1 Dogs, 2 ?, 3 ? v 6 Eels, 4 ? v 5 ?"
  expect written(unresolved_east(3)) == "1 ?, 2 ? v 3 ?"
}

test "every place has one game or one bye, and the next round needs no byes" {
  season = league_of(List.filled_by(35, game => "H{game} {game + 35} A{game} {game}").join(","))
  for places in 2..=70 {
    round = draw(decided(season, rules_of("Most points.") + [:playoffs(places)]))
    expect round.slots().map(place => place.seed).sorted() == List.filled_by(places, at => at + 1)
    expect (round.byes.size + round.games.size).is_power_of_two() and round.games.size > 0
  }
}

test "the round is the plain model's, and only has teams that are in" (drawn: PlayoffLeague) {
  season = drawn.season()
  rules = drawn.rules(winners_first: each(false, true))
  round = draw(decided(season, rules))
  expected = model.playoffs_of(season, rules)
  expect model.first_round(expected) == model.Round {
    byes: round.byes.map(bye => bye.seed),
    games: round.games.map(game => (game.higher.seed, game.lower.seed)),
  }

  for place in round.slots() {
    holders = season.everyone().filter(team => expected.seeds[team] == place.seed)
    expect place.team == if holders.size == 1 { holders.first() } else { none }
    expect place.team is not some(team) or expected.statuses[team] == "in"
  }
}

test "a team is given the bye or game of each place that it might have, and no other" (
  drawn: PlayoffLeague,
) {
  season = drawn.season()
  rules = drawn.rules(winners_first: each(false, true))
  playoffs = decided(season, rules)
  round = draw(playoffs)
  for entry in playoffs.entries {
    places = season.everyone()
      .filter(row => entry.seed is not none and playoffs.entries[row].seed == entry.seed)
      .map(row => row + 1)
    own = round.open_to(playoffs, entry)
    expect own.byes == round.byes.filter(bye => places.has(bye.seed))
    expect own.games
      == round.games.filter(game => places.has(game.higher.seed) or places.has(game.lower.seed))
    expect entry.status is not :eliminated or own.is_empty()
  }
}

test "shuffling the file and renaming the teams and divisions changes nobody's opponent" (
  drawn: PlayoffLeague,
  seed: u64,
) {
  season = drawn.season()
  renamed = drawn.renamed_season(seed)
  rules = drawn.rules(winners_first: each(false, true))
  expect draw(decided(renamed, rules)).slots()
    == draw(decided(season, rules)).slots().map(place => Slot {
      ..place,
      team: place.team.map(team => Team(season.names.size - 1 - team)),
    })
}
