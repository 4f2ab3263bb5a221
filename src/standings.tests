import random
import ./helpers {
  SmallDivisions, SmallGame, by_division_record, by_fewest_allowed, circle, divided_league,
  divided_season, first_week, league_for, league_of, mid_season, rules_of,
}
import ./model

// Writes the standings as in "A B=C D".
fn order(games: Str, sentences: Str) -> Text { order_in(league_of(games), sentences) }

fn order_in(season: League, sentences: Str) -> Text {
  places = rank(season, rules_of(sentences)).places
  places.map(place => place.teams.map(team => season.names[team]).join("=")).join(" ")
}

fn teams_ahead(standings: Standings, team: Team) -> Int {
  place = standings.places.find_where(place => place.teams.has(team)) else panic("it has no place")
  standings.places[..place].sum(above => above.teams.size)
}

const ladder = "Most wins. Most wins head to head. Most points. Fewest points allowed."

test "teams that no sentence separates stay tied" {
  expect order(circle, "") == "A=B=C=D=E"
  expect order(circle, "Most wins. Most wins head to head.") == "A=B=C D E"
  expect rank(league_of(circle), rules_of("Most wins.")).unresolved()
    == [Place { teams: [0, 1, 2], gap: :out_of_sentences }]
}

test "starting over looks again at the games between just the teams that are left" {
  expect order(circle, ladder + "When a team drops out, start over.") == "A C B D E"
  expect order(circle, "When a team drops out, carry on." + ladder) == "A B C D E"
}

test "a sentence's own restart overrides the rulebook's" {
  own = ladder.replace("Most points.", "Most points; when a team drops out, start over.")
  expect order(circle, own + "When a team drops out, carry on.") == "A C B D E"
}

test "a rulebook can place only the leaders, though the others' scores differ" {
  // B now has more points than C, who beat it.
  games = circle.replace("B 10 D", "B 15 D")
  expect order(games, ladder + "When a team drops out, start over.") == "A B C D E"
  expect order(games, ladder + "Place only the leaders, and start over with the rest.")
    == "A C B D E"
}

test "a rulebook that doesn't say whether to start over leaves the tie unresolved" {
  expect rank(league_of(circle), rules_of(ladder)).unresolved()
    == [Place { teams: [1, 2], gap: :restart_unstated }]
}

test "it needn't say, if starting over would change nothing" {
  expect order(circle, "Most wins. Most points. Fewest points allowed.") == "A B C D E"
}

test "games between the tied teams are skipped if one of them has played none of the others" {
  sentence = each(
    "Fewest points allowed",
    "Most wins",
    "Fewest losses",
    "Most points",
    "Best point difference",
    "Best record",
  )
  expect order(mid_season, by_fewest_allowed.replace("Fewest points allowed", sentence))
    == "Eels Foxes Bees Ants Cats Dogs"
}

test "a skipped sentence leaves its whole tie unresolved if no other is left" {
  sentences = by_fewest_allowed.replace("Most points.", "")
  expect order(mid_season, sentences) == "Eels=Foxes Ants=Bees=Cats Dogs"
  expect rank(league_of(mid_season), rules_of(sentences)).unresolved().map(tie => tie.gap)
    == [:out_of_sentences, :out_of_sentences]
}

test "nobody drops out at a skipped sentence, so the rulebook needn't say whether to start over" {
  expect order(mid_season, "Most wins. Most wins head to head. Most points.")
    == "Eels Foxes Bees Ants Cats Dogs"
}

test "one game against any of the others is enough, even a draw" {
  games = "{mid_season}, Bees 70 Cats 70"
  expect order(games, by_fewest_allowed) == "Eels Foxes Cats Ants Bees Dogs"

  every_pair = by_fewest_allowed.replace("to head", "to head if they have all played each other")
  expect order(games, every_pair) == "Eels Foxes Bees Cats Ants Dogs"
}

test "a sentence is skipped once a team's only opponent has dropped out of the tie" {
  games = "Ants 100 Bees 90, Cats 100 Dogs 90, Bees 100 Ants 80, Dogs 100 Cats 70"
  sentences = by_fewest_allowed.replace(
    "When a team drops out, start over.",
    "Place only the leaders, and start over with the rest.",
  )
  expect order(games, sentences) == "Dogs Bees Ants Cats"
}

test "points head to head is one rule, and points and then head to head is two" {
  games = "Ants 100 Bees 90, Bees 130 Cats 70"
  restart = "When a team drops out, start over."
  expect order(games, "Most wins. Most points head to head. {restart}") == "Ants Bees Cats"
  expect order(games, "Most wins. Most points. Most wins head to head. {restart}")
    == "Bees Ants Cats"
}

test "a sentence may count only division games, and may need the teams to share a division" {
  season = divided_season()
  expect order_in(season, by_division_record) == "Dogs Foxes Cats Ants Bees Eels"

  if_shared = by_division_record.replace("record.", "record, if they are all in the same division.")
  expect order_in(season, if_shared) == "Dogs Cats Ants Bees Foxes Eels"
}

test "division games are skipped if a tied team has played none, whatever the measure" {
  measure = each("Best division record", "Most points in division games", "Fewest division losses")
  expect order_in(first_week(), by_division_record.replace("Best division record", measure))
    == "Bees=Foxes Dogs Ants=Cats Eels"
}

test "after a sentence about division games, the rulebook has to say whether to start over" {
  rules = rules_of("Most wins. Best division record. Most points.")
  expect rank(divided_season(), rules).unresolved()
    == [Place { teams: [0, 1, 2], gap: :restart_unstated }]
}

test "every team finishes where the plain model puts it" (
  games: List<SmallGame>,
  divisions: SmallDivisions,
  rules: List<Rule>,
) {
  season = league_for(rules, games, divisions)
  standings = rank(season, rules)
  expect standings.places.sum(place => place.teams.size) == season.names.size
  for team in 0..season.names.size {
    expect teams_ahead(standings, team) == model.teams_ahead(season, rules, team)
  }
}

test "shuffling the file and renaming the teams and divisions moves nobody" (
  games: List<SmallGame>,
  divisions: SmallDivisions,
  rules: List<Rule>,
  seed: u64,
) {
  season = divided_league(games, divisions)
  var rng = random.new(seed), renamed = divided_league(games, divisions, "FEDCBA", "ZXY")
  rng.shuffle(edit renamed.games)
  for edit game in renamed.games {
    if rng.below(2) == 0 {
      swap(edit game.home, edit game.away)
      swap(edit game.home_points, edit game.away_points)
    }
  }

  before = rank(season, rules)
  after = rank(renamed, rules)
  for team in 0..season.names.size {
    expect teams_ahead(before, team) == teams_ahead(after, season.names.size - 1 - team)
  }
}

test "the playoff sentences move nobody in the standings" (
  games: List<SmallGame>,
  divisions: SmallDivisions,
  rules: List<Rule>,
) {
  season = divided_league(games, divisions)
  others = rules.filter(meaning => meaning is :compare(_) | :restart(_))
  expect rank(season, rules).places == rank(season, others).places
}
