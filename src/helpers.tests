// Short ways to write a league and a rulebook in a test.
import random
import ./effect
import ./explain { Line }
import ./explain_playoffs
import ./league { League }
import ./outcome { Outcome }
import ./playoffs { Playoffs }
import ./results
import ./rule { Rule }
import ./rulebook { Rulebook, Sentence }

// Reads games that are written as in "A 10 B 5, B 7 C 7".
pub fn league_of(games: Str) -> League {
  rows = games.split(',').map(game => game.words().list().join(","))
  results.parse("home,home_points,away,away_points\n{rows.join("\n")}\n")
}

// Reads sentences that each end in a full stop.
pub fn rulebook_of(sentences: Str) -> Rulebook {
  var book = Rulebook.new()
  for text in sentences.split('.') {
    if not text.is_blank() { book.insert(book.sentences.size, Sentence("{text}.")) }
  }

  book
}

pub fn rules_of(sentences: Str) -> List<Rule> { rulebook_of(sentences).rules() }

// Types each rule in its full wording, but leaves out a second sentence on the same subject.
pub fn rulebook_from(rules: [Rule]) -> Rulebook {
  var book = Rulebook.new()
  for meaning in rules {
    is_second =
      meaning.subject() is some(subject) and book.rules().any(other => other.subject() == subject)
    if not is_second {
      book.insert(book.sentences.size, Sentence(meaning.wording()))
    }
  }

  book
}

// A, B and C have two wins each, and have beaten each other in a circle. A has the most points, and
// B and C have the same. C beat B, though B allowed fewer points.
pub const circle = "A 30 C 10, C 20 B 19, B 11 A 10, A 50 D 0, B 10 D 0, C 10 E 5, D 9 E 1"

// Ants, Bees and Cats have one win each, and Cats have met neither of the others. Eels and Foxes
// have two each, and haven't met.
pub const mid_season = "Ants 100 Bees 90, Cats 80 Dogs 70, "
  + "Ants 60 Eels 95, Bees 110 Dogs 50, Cats 40 Foxes 85, "
  + "Eels 99 Dogs 10, Foxes 98 Dogs 11"

// Ants, Bees and Cats have two wins each, and are 1-1 against each other. Foxes have two too.
pub const divided_results = """
  week,home,home_points,away,away_points,home_division,away_division
  1,Ants,90,Bees,120,East,East
  1,Cats,90,Dogs,100,East,West
  1,Eels,60,Foxes,120,West,West
  2,Ants,100,Cats,90,,
  2,Bees,90,Eels,120,,
  2,Dogs,60,Foxes,80,,
  3,Bees,60,Cats,100,,
  3,Dogs,90,Eels,70,,
  3,Ants,90,Foxes,60,,
  4,Ants,80,Dogs,110,,
  4,Bees,80,Foxes,70,,
  4,Cats,100,Eels,70,,
  """

pub fn divided_season() -> League { results.parse(divided_results) }

// Only Ants, Bees, Eels and Foxes have played a division game.
pub fn first_week() -> League { results.parse(divided_results.lines()[..4].join("\n")) }

// These leave no tie in the divided season.
pub const usual_tiebreaks =
  "Most wins. Best record head to head. Most points. When a team drops out, start over."

pub const winners_sentence = "Division winners take the top seeds."

pub const pairing_sentence = "The highest seed plays the lowest."

pub fn places_sentence(places: Int) -> Text { "The top {places} teams make the playoffs." }

pub fn playoff_rules(places: Int) -> Text { "{usual_tiebreaks} {places_sentence(places)}" }

pub fn first_round_rules(places: Int) -> Text {
  "{usual_tiebreaks} {pairing_sentence} {places_sentence(places)}"
}

// In the divided season, these leave Ants, Bees and Cats tied for first place in the East.
pub fn unresolved_east(places: Int) -> Text {
  "Most wins. {places_sentence(places)} {winners_sentence}"
}

pub const by_division_record =
  "Most wins. Best division record. Most points. When a team drops out, start over."

pub const by_fewest_allowed =
  "Most wins. Fewest points allowed head to head. Most points. When a team drops out, start over."

// The search takes three turns, and by most wins only the last two games' flips leave a tie.
pub const three_turns = "A 1 B 0,".repeat(1000) + "B 1 C 0, ".repeat(5) + "C 1 D 0, C 2 D 0"

// With few teams and low scores, a generated league is full of ties.
type SmallTeam = Int where 0 <= it <= 5
type SmallScore = Int where 0 <= it <= 2

pub data SmallGame {
  home: SmallTeam,
  home_points: SmallScore,
  away: SmallTeam,
  away_points: SmallScore,
}

// `names` has a name for each of the six teams. Those that don't play are left out.
pub fn small_league(games: [SmallGame], names: Str = "ABCDEF") -> League {
  played = [SmallGame { home: 0, home_points: 1, away: 1, away_points: 0 }]
    + games.filter(game => game.home != game.away)
  rows = played.map(game => {
    "{Char(names[game.home])} {game.home_points} {Char(names[game.away])} {game.away_points}"
  })

  league_of(rows.join(","))
}

// Which of three divisions each of the six teams is in.
pub type SmallDivisions = [SmallDivision; 6]
type SmallDivision = Int where 0 <= it <= 2

// Is `small_league` with divisions, which have a name each in `division_names`.
pub fn divided_league(
  games: [SmallGame],
  divisions: SmallDivisions,
  names: Str = "ABCDEF",
  division_names: Str = "XYZ",
) -> League {
  plain = small_league(games, names)
  var file = "home,home_points,home_division,away,away_points,away_division\n"
  for game in plain.games {
    sides = [(game.home, game.home_points), (game.away, game.away_points)].map(((team, points)) => {
      at = names.find(plain.names[team][0]) else panic("that's where its name came from")
      "{plain.names[team]},{points},{Char(division_names[divisions[at]])}"
    })

    file.add("{sides.join(",")}\n")
  }

  results.parse(file)
}

// Gives the league divisions if a sentence needs them, as the editor would refuse it otherwise.
pub fn league_for(rules: [Rule], games: [SmallGame], divisions: SmallDivisions) -> League {
  if rules.any(meaning => meaning.mentions_divisions()) {
    divided_league(games, divisions)
  } else {
    small_league(games)
  }
}

type SmallBerths = Int where 1 <= it <= 7

// All that a test of the playoffs draws.
pub data PlayoffLeague {
  games: List<SmallGame>,
  divisions: SmallDivisions,
  sentences: List<Rule>,
  berths: SmallBerths,
}

pub fn PlayoffLeague.season(self) -> League { divided_league(@games, @divisions) }

// This is for tests that flip every game.
pub fn PlayoffLeague.short_season(self) -> League {
  divided_league(@games.first_items(12), @divisions)
}

// Its games are in another order, and its teams are numbered from the other end.
pub fn PlayoffLeague.renamed_season(self, seed: u64) -> League {
  var rng = random.new(seed), renamed = divided_league(@games, @divisions, "FEDCBA", "ZXY")
  rng.shuffle(edit renamed.games)
  renamed
}

// Returns `opening` and the drawn sentences, with these playoff sentences in place of any others.
pub fn PlayoffLeague.rules(self, winners_first: Bool, opening: Str = "") -> List<Rule> {
  var book =
    (rules_of(opening) + @sentences).filter(meaning => meaning is :compare(_) | :restart(_))
  book.insert(book.size / 2, :playoffs(@berths))
  if winners_first { book.insert(book.size / 3, :winners_first) }
  book
}

pub fn decided(season: League, rules: [Rule]) -> Playoffs {
  playoffs.decide(season, rules) else panic("a sentence gives the places")
}

// Returns each working that the editor can show of the standings or the playoffs. That of the whole
// playoffs is what the number of places does, and then what any sentence about the first round
// does.
pub fn all_workings(season: League, rules: [Rule]) -> List<List<Line>> {
  outcome = Outcome.of(season, rules)
  ranked = outcome.standings
  ties = [season.everyone()] + season.everyone().map(team => ranked.tie_around([team]))
  shown = ties.map(tie => explain.tie_lines(season, rules, ranked, tie))
  playoffs = outcome.playoffs else return shown
  seeds = [season.everyone()] + season.everyone().map(team => playoffs.tie_around(team))
  whole = [Rule.playoffs(playoffs.berths), Rule.highest_plays_lowest]
    .filter_map(meaning => rules.find(meaning))
    .map(sentence => effect.lines(season, rules, outcome, sentence))
  shown
    + seeds.map(teams => explain_playoffs.seed_lines(season, rules, playoffs, teams))
    + [explain.paragraphs(whole)]
}
