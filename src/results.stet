// The results file, which is a CSV with one row for each game.
import csv
import unicode
import ./league { Game, League, Points }

const required_columns = ["home", "home_points", "away", "away_points"]
const separators: List<csv.Separator> = [',', ';', '\t', '|']

// Points holds about nine times this, so no total or difference of a file's scores can overflow.
const max_total_points: Points = 100_000_000_000_000

pub data BadResults { line: Size, problem: Text }

data Side { name: Text, points: Points }
data Row { line: Size, week: Text, home: Side, away: Side }

pub fn parse(text: Str) -> League {
  rows = read_rows(text) catch csv.ParseError(e) {
    fail BadResults { line: e.line, problem: "{e.kind.message()}" }
  }

  if rows.is_empty() { fail BadResults { line: 1, problem: "there are no games" } }
  check_total(rows)

  names = team_names(rows)
  teams = Map.of(List.filled_by(names.size, team => team), team => (names[team], team))
  games = rows.map(row => Game {
    week: row.week,
    home: teams.get(row.home.name) else panic("every name was listed"),
    home_points: row.home.points,
    away: teams.get(row.away.name) else panic("every name was listed"),
    away_points: row.away.points,
  })

  League { names, games }
}

// The file's rows, read one at a time. csv's own named reader won't do, since it refuses two
// columns with one name even if neither is read, and would take a blank row for the header.
type Sheet { reader: csv.Reader, columns: List<Text> = [] }

fn Sheet.new(text: Str, separator: csv.Separator) -> Sheet {
  var sheet = Sheet { reader: csv.reader(text, separator) }
  if sheet.next() {
    sheet.columns = sheet.reader.row.map(name => name.trim().lower_ascii().replace(" ", "_"))
  }

  sheet
}

fn Sheet.next(edit self) -> Bool {
  while @reader.next() {
    // A spreadsheet writes a blank row as a line of commas.
    if not @reader.row.all(cell => cell.is_blank()) { return true }
  }

  false
}

// A column that the file leaves out reads as empty.
fn Sheet.cell(self, column: Str) -> Text {
  at = @columns.find(column) else return ""
  cell = unicode.trim(@reader.row[at])
  if cell.chars.any(char => char.is_unsafe_to_print()) {
    fail @mistake("{column} has a control character")
  }

  cell
}

fn Sheet.mistake(self, problem: Str) -> BadResults { BadResults { line: @reader.line, problem } }

// The header decides, since the cells below it can mislead a guess. If no separator gives it every
// column, the guess only serves to say which one is missing.
fn separator_of(text: Str) -> csv.Separator {
  for separator in separators {
    sheet = Sheet(text, separator) catch _ { continue }
    if required_columns.all(column => sheet.columns.has(column)) { return separator }
  }

  csv.guess_separator(text)
}

fn check_header(sheet: Sheet) {
  for column in required_columns {
    if not sheet.columns.has(column) { fail sheet.mistake("there's no column called {column}") }
  }

  for column in sheet.columns {
    is_read = column == "week" or required_columns.has(column)
    if is_read and sheet.columns.count(other => other == column) > 1 {
      fail sheet.mistake("two columns are called {column}")
    }
  }
}

fn read_rows(text: Str) -> List<Row> {
  var sheet = Sheet(text, separator_of(text))
  check_header(sheet)

  var rows = List<Row>()
  while sheet.next() {
    if sheet.reader.row.size != sheet.columns.size {
      fail sheet.mistake("a row has a different number of cells than the header")
    }

    home = read_side(sheet, "home")
    away = read_side(sheet, "away")
    if home.name == away.name { fail sheet.mistake("{home.name} can't play itself") }

    rows.push(Row { line: sheet.reader.line, week: sheet.cell("week"), home, away })
  }

  rows
}

fn read_side(sheet: Sheet, side: Str) -> Side {
  name = sheet.cell(side)
  if name.is_empty() { fail sheet.mistake("{side} has no team") }

  points = Points.read(sheet.cell("{side}_points")) else fail sheet.mistake(
    "{side}_points isn't a score such as 98 or 101.25, with up to four decimals"
  )

  Side { name, points }
}

fn check_total(rows: [Row]) {
  var room = max_total_points
  for row in rows {
    // A flip adds a point to a draw, and an example with that flip has to open too.
    added_by_flip: Points = if row.home.points == row.away.points { 1 } else { 0 }
    for points in [row.home.points, row.away.points, added_by_flip] {
      if points > room or points < -room {
        fail BadResults { line: row.line, problem: "the scores are too large to add up" }
      }

      room -= points.abs()
    }
  }
}

// Two spellings of one name are refused, since counting them as two teams would split a record.
fn team_names(rows: [Row]) -> List<Text> {
  var spellings = Map<Text, Text>()
  for row in rows {
    for name in [row.home.name, row.away.name] {
      first = spellings.get_or_insert(appearance(name), name)
      if first != name {
        is_obvious = unicode.name_key(first) == unicode.name_key(name)
        hint = if is_obvious { "" } else { ", with other spaces, quotes or unseen characters" }
        fail BadResults { line: row.line, problem: "{name} was spelled {first} earlier{hint}" }
      }
    }
  }

  spellings.entry_list().sorted_by(entry => entry.key[..]).map(entry => entry.value)
}

// Is the same for names that a reader would take for one team.
fn appearance(name: Str) -> Text {
  var seen = ""
  for char in name.chars {
    match char {
      '‘' | '’' => seen.push('\'')
      '“' | '”' => seen.push('"')
      // These are invisible alone, but they're what tells England's flag from Scotland's.
      '\u{e0020}'..='\u{e007f}' => seen.push_char(char)
      else => if not unicode.is_default_ignorable(char) { seen.push_char(char) }
    }
  }

  unicode.name_key(unicode.words(seen).join(" "))
}

// Writes these games as a results file.
pub fn write(names: [Text], games: [Game]) -> Text {
  var writer = csv.Writer.for_programs(',', line_ending: :lf)
  writer.write_row(["week", "home", "home_points", "away", "away_points"])
  for game in games {
    writer.write_row([
      game.week,
      names[game.home],
      league.points_text(game.home_points),
      names[game.away],
      league.points_text(game.away_points),
    ])
  }

  writer.take_text()
}
