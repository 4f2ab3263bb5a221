// The results file, which is a CSV with one row for each game.
import csv
import unicode
import ./league { Division, Game, League, Points }

const required_columns = ["home", "home_points", "away", "away_points"]
const division_columns = ["home_division", "away_division"]
const separators: List<csv.Separator> = [',', ';', '\t', '|']

// Points holds about nine times this, so no total or difference of a file's scores can overflow.
const max_total_points: Points = 100_000_000_000_000

pub data BadResults { line: Size, problem: Text }

// `division` is empty if this row doesn't give it.
data Side { name: Text, points: Points, division: Text }
data Row { line: Size, week: Text, home: Side, away: Side }

pub fn parse(text: Str) -> League {
  rows = read_rows(text) catch csv.ParseError(e) {
    fail BadResults { line: e.line, problem: "{e.kind.message()}" }
  }

  if rows.is_empty() { fail BadResults { line: 1, problem: "there are no games" } }
  check_total(rows)

  names = sorted_names(rows, side => side.name)
  teams = Map.of(List.filled_by(names.size, team => team), team => (names[team], team))
  games = rows.map(row => Game {
    week: row.week,
    home: teams.get(row.home.name) else panic("every name was listed"),
    home_points: row.home.points,
    away: teams.get(row.away.name) else panic("every name was listed"),
    away_points: row.away.points,
  })

  division_names = sorted_names(rows, side => side.division)
  League { names, games, division_names, divisions: divisions_of(rows, names, division_names) }
}

// The file's rows, read one at a time. csv's own named reader won't do, since it refuses two
// columns with one name even if neither is read, and would take a blank row for the header.
type Sheet { reader: csv.Reader, columns: List<Text> = [] }

fn Sheet.new(text: Str, separator: csv.Separator) -> Sheet {
  var sheet = Sheet { reader: csv.reader(text, separator) }
  if sheet.next() {
    sheet.columns = sheet.reader.row.map(name => name.trim().lower_ascii().replace(" ", "_"))
  }

  sheet
}

fn Sheet.next(edit self) -> Bool {
  while @reader.next() {
    // A spreadsheet writes a blank row as a line of commas.
    if not @reader.row.all(cell => cell.is_blank()) { return true }
  }

  false
}

// A column that the file leaves out reads as empty.
fn Sheet.cell(self, column: Str) -> Text {
  at = @columns.find(column) else return ""
  cell = unicode.trim(@reader.row[at])
  if cell.chars.any(char => char.is_unsafe_to_print()) {
    fail @mistake("{column} has a control character")
  }

  cell
}

fn Sheet.mistake(self, problem: Str) -> BadResults { BadResults { line: @reader.line, problem } }

// The header decides, since the cells below it can mislead a guess. If no separator gives it every
// column, the guess only serves to say which one is missing.
fn separator_of(text: Str) -> csv.Separator {
  for separator in separators {
    sheet = Sheet(text, separator) catch _ { continue }
    if required_columns.all(column => sheet.columns.has(column)) { return separator }
  }

  csv.guess_separator(text)
}

fn check_header(sheet: Sheet) {
  for column in required_columns {
    if not sheet.columns.has(column) { fail sheet.mistake("there's no column called {column}") }
  }

  for column in sheet.columns {
    is_read = column == "week" or required_columns.has(column) or division_columns.has(column)
    if is_read and sheet.columns.count(other => other == column) > 1 {
      fail sheet.mistake("two columns are called {column}")
    }
  }
}

fn read_rows(text: Str) -> List<Row> {
  var sheet = Sheet(text, separator_of(text))
  check_header(sheet)

  var rows = List<Row>()
  while sheet.next() {
    if sheet.reader.row.size != sheet.columns.size {
      fail sheet.mistake("a row has a different number of cells than the header")
    }

    home = read_side(sheet, "home")
    away = read_side(sheet, "away")
    if home.name == away.name { fail sheet.mistake("{home.name} can't play itself") }

    rows.push(Row { line: sheet.reader.line, week: sheet.cell("week"), home, away })
  }

  rows
}

fn read_side(sheet: Sheet, side: Str) -> Side {
  name = sheet.cell(side)
  if name.is_empty() { fail sheet.mistake("{side} has no team") }

  points = Points.read(sheet.cell("{side}_points")) else fail sheet.mistake(
    "{side}_points isn't a score such as 98 or 101.25, with up to four decimals"
  )

  Side { name, points, division: sheet.cell("{side}_division") }
}

fn check_total(rows: [Row]) {
  var room = max_total_points
  for row in rows {
    // A flip adds a point to a draw, and an example with that flip has to open too.
    added_by_flip: Points = if row.home.points == row.away.points { 1 } else { 0 }
    for points in [row.home.points, row.away.points, added_by_flip] {
      if points > room or points < -room {
        fail BadResults { line: row.line, problem: "the scores are too large to add up" }
      }

      room -= points.abs()
    }
  }
}

// Two spellings of one name are refused, since they would split a team's record or a division.
fn sorted_names(rows: [Row], name_of: fn(Side) -> Text) -> List<Text> {
  var spellings = Map<Text, Text>()
  for row in rows {
    for name in [name_of(row.home), name_of(row.away)] {
      if name.is_empty() { continue }

      first = spellings.get_or_insert(appearance(name), name)
      if first != name {
        is_obvious = unicode.name_key(first) == unicode.name_key(name)
        hint = if is_obvious { "" } else { ", with other spaces, quotes or unseen characters" }
        fail BadResults { line: row.line, problem: "{name} was spelled {first} earlier{hint}" }
      }
    }
  }

  spellings.entry_list().sorted_by(entry => entry.key[..]).map(entry => entry.value)
}

// Returns the division of each of the teams in `names`, which any one of its rows may give.
fn divisions_of(rows: [Row], names: [Text], division_names: [Text]) -> List<Division> {
  if division_names.is_empty() { return [] }

  var given = Map<Text, Text>()
  for row in rows {
    for side in [row.home, row.away] {
      if side.division.is_empty() { continue }

      first = given.get_or_insert(side.name, side.division)
      if first != side.division {
        problem = "{side.name} is in two divisions, {first} and {side.division}"
        fail BadResults { line: row.line, problem }
      }
    }
  }

  for row in rows {
    for name in [row.home.name, row.away.name] {
      if not given.has(name) {
        fail BadResults { line: row.line, problem: "{name} has no division, but other teams do" }
      }
    }
  }

  names.map(name => {
    division = given.get(name) else panic("every team has one")
    division_names.find(division) else panic("every division was listed")
  })
}

// Is the same for names that a reader would take for one.
fn appearance(name: Str) -> Text {
  var seen = ""
  for char in name.chars {
    match char {
      '‘' | '’' => seen.push('\'')
      '“' | '”' => seen.push('"')
      // These are invisible alone, but they're what tells England's flag from Scotland's.
      '\u{e0020}'..='\u{e007f}' => seen.push_char(char)
      else => if not unicode.is_default_ignorable(char) { seen.push_char(char) }
    }
  }

  unicode.name_key(unicode.words(seen).join(" "))
}

// Writes these games of the league as a results file. Every row has its teams' divisions, if any.
pub fn write(season: League, games: [Game]) -> Text {
  var writer = csv.Writer.for_programs(',', line_ending: :lf)
  var header: List<Text> = ["week", "home", "home_points", "away", "away_points"]
  if season.has_divisions() { header += division_columns.map(column => "{column}") }
  writer.write_row(header)
  for game in games {
    var cells: List<Text> = [
      game.week,
      season.names[game.home],
      league.points_text(game.home_points),
      season.names[game.away],
      league.points_text(game.away_points),
    ]
    for team in [game.home, game.away] {
      if season.division_name(team) is some(division) { cells.push(division) }
    }

    writer.write_row(cells)
  }

  writer.take_text()
}
