// A season's teams and games.

// A score or a total of scores. It's exact, so equal totals are never told apart by rounding.
pub type Points = Decimal(4)

// A position in a league's `names`.
pub type Team = Size

// A position in a league's `division_names`.
pub type Division = Size

// `week` is only a label, and is empty if the results file has none.
pub data Game { week: Text, home: Team, home_points: Points, away: Team, away_points: Points }

// `names` is in alphabetical order, so a team's number says nothing about the order of the file.
pub data League {
  names: List<Text>,
  games: List<Game>,
  // These are in alphabetical order too.
  division_names: List<Text> = [],
  // Each team's division, by its number. This is empty if the results give none.
  divisions: List<Division> = [],
}

pub fn points_text(points: Points) -> Text { points.text().without_trailing_zeros() }

// Puts `word`, such as "Week", before the game's week, unless that already begins with it.
pub fn Game.week_after(self, word: Str) -> Text {
  is_said = @week.first_bytes(word.size).equals_no_case_ascii(word)
  if is_said { @week } else { "{word} {@week}" }
}

// Describes a game, as in "Week 3: Hawks 101, Owls 99.5".
pub fn League.describe(self, game: Game) -> Text {
  week = if game.week.is_empty() { "" } else { "{game.week_after("Week")}: " }
  home = "{@names[game.home]} {points_text(game.home_points)}"
  away = "{@names[game.away]} {points_text(game.away_points)}"
  "{week}{home}, {away}"
}

pub fn League.everyone(self) -> List<Team> { List.filled_by(@names.size, team => Team(team)) }

pub fn League.has_divisions(self) -> Bool { not @divisions.is_empty() }

pub fn League.division_name(self, team: Team) -> Str? { @division_names[try @divisions.get(team)] }
