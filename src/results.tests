import ./helpers { divided_results }

const header = "home,home_points,away,away_points\n"

fn problem_with(text: Str) -> Text {
  _ = parse(text) catch e { return "{e.line}: {e.problem}" }
  "accepted"
}

test "teams are numbered alphabetically, whatever the order of the file" {
  season = parse(header + "owls,99.5,Hawks,101\nZebras,-2,owls,0.0125\n")
  expect season.names == ["Hawks", "owls", "Zebras"]
  expect season.games.map(game => season.describe(game))
    == ["owls 99.5, Hawks 101", "Zebras -2, owls 0.0125"]
}

test "a spreadsheet's export is read" {
  season =
    parse("\u{feff}Away;Away Points;Note;Week;Home;Home Points\r\n Owls ;90;x;3;A, B;100\r\n")
  expect season.describe(season.games[0]) == "Week 3: A, B 100, Owls 90"
}

test "the header decides the separator, whatever the cells below it hold" {
  separator = each(",", ";", "\t", "|")
  other = each(",", ";", "\t", "|")
  note = "\"{"a{other}b\n".repeat(4)}\""
  rows = "home,home_points,away,away_points,note\nA,1,B,2,".replace(",", separator)
  expect parse("{rows}{note}\n") == parse(header + "A,1,B,2\n")
}

test "a name with semicolons on several lines is refused for its line breaks" {
  expect problem_with(header + "\";\n;\n\"\",;#\",1,B,2\n") == "2: home has a control character"
}

test "a spreadsheet's blank rows are passed over" {
  expect parse(header + "A,1,B,2\n,,,\nB,3,A,4\n").games.size == 2
}

test "a spreadsheet with a blank top row, or an Owner column for each side, is read" {
  file = each(
    ",,,\n{header}A,1,B,2\n",
    "Home,Owner,Home Points,Away,Owner,Away Points\nA,Ann,1,B,Bo,2\n",
  )
  expect problem_with(file) == "accepted"
}

table Clutter | title: Str | blank_row: Str {
  owner       | "Owner"    | ",,,,"
  shouted     | "OWNER"    | "  "
  untitled    | ""         | ""
  notes       | "Notes"    | " ,"
}

test "other columns and blank rows change nothing, wherever they are" (
  columns: List<(u8, Clutter)>,
  blanks: List<(u8, Clutter)>,
) {
  plain = "week,{header}1,A,1,B,2\n2,B,3,C,4\n"
  var rows = plain.lines().map(line => line.split(',').map(cell => "{cell}"))
  for (position, clutter) in columns {
    for edit row in rows { row.insert(position % (row.size + 1), clutter.title) }
  }

  var lines = rows.map(row => row.join(","))
  for (position, clutter) in blanks { lines.insert(position % (lines.size + 1), clutter.blank_row) }
  for separator in [",", ";", "\t", "|"] {
    expect parse(lines.join("\n").replace(",", separator)) == parse(plain)
  }
}

test "a cell is never guessed at, if its column is given twice or its row doesn't fit" {
  file = each(
    "Home Points,{header}3,A,1,B,2\n",
    "week,week,{header}1,2,A,1,B,2\n",
    "{header}A,1,B,2,5\n",
    "home,away,home_points,away_points,note\nA,B,1,2\n",
  )
  expect parse(file) fails BadResults { .. }
}

test "a mistake is reported with its line" {
  expect problem_with("") == "1: there's no column called home"
  expect problem_with("home,away\nA,B\n") == "1: there's no column called home_points"
  expect problem_with(header) == "1: there are no games"
  expect problem_with(header + "A,1,B,2\nA,1,A,2\n") == "3: A can't play itself"
  expect problem_with(header + "A,1, ,2\n") == "2: away has no team"
  expect problem_with(header + "Owls,1,B,2\nB,1,OWLS,2\n") == "3: OWLS was spelled Owls earlier"
  expect problem_with(header + "\"A\nB\",1,C,2\n") == "2: home has a control character"
  expect problem_with(header + "A,1,B\n").starts_with("2: ")
}

test "a no-break space doesn't make a second team" {
  expect problem_with(header + "Red Sox,1,B,2\nB,1,Red\u{a0}Sox,2\n")
    == "3: Red\u{a0}Sox was spelled Red Sox earlier, with other spaces, quotes or unseen characters"
}

// What a keyboard, a phone or a web page can do to a name without a reader noticing.
table Respelling   | plain: Str | other: Str {
  capital          | "b"        | "B"
  two_spaces       | " "        | "  "
  no_break_space   | " "        | "\u{a0}"
  thin_space       | " "        | "\u{2009}"
  zero_width_space | "s"        | "s\u{200b}"
  soft_hyphen      | "a"        | "a\u{ad}"
  emoji_form       | "❤"        | "❤\u{fe0f}"
  separate_accent  | "é"        | "e\u{301}"
  curly_apostrophe | "'"        | "’"
  curly_quotes     | `"A"`      | "“A”"
}

test "a team is never counted twice, however its name is respelled" (changes: List<Respelling>) {
  name = `Bob's "A" Café ❤ Owls`
  var other = "{name}"
  for change in changes.first_items(4) { other = other.replace(change.plain, change.other) }

  game = Game { week: "", home: 0, home_points: 1, away: 2, away_points: 0 }
  file =
    write(League { names: [name, other, "Hawks"], games: [] }, [game, Game { ..game, home: 1 }])
  if other == name {
    expect parse(file).names.size == 2
  } else {
    expect problem_with(file).starts_with("3: {other} was spelled {name} earlier")
  }
}

test "names that a reader can tell apart are different teams" {
  england = "🏴\u{e0067}\u{e0062}\u{e0065}\u{e006e}\u{e0067}\u{e007f}"
  scotland = "🏴\u{e0067}\u{e0062}\u{e0073}\u{e0063}\u{e0074}\u{e007f}"
  (home, away) =
    each(("Jose", "José"), ("A B", "AB"), ("As", "A's"), ("🔥", "💀"), (england, scotland))
  expect parse(header + "{home},1,{away},2\n").names.size == 2
}

test "a score is never rounded or assumed" {
  score = each("", "ten", "1.00001", "1e30")
  expect problem_with(header + "A,1,B,{score}\n").starts_with("2: away_points isn't a score")
}

test "scores whose total could overflow are refused" {
  expect problem_with(header + "A,6e13,B,0\nA,0,B,-4e13\n") == "accepted"
  expect problem_with(header + "A,6e13,B,0\nA,1,B,-4e13\n")
    == "3: the scores are too large to add up"
  expect problem_with(header + "A,-922337203685477.5808,B,0\n") != "accepted"
}

test "no text causes a panic" (rows: Text) { _ = problem_with(header + rows) }

test "whatever was read is written so that it reads back the same" (name: Text, week: Text) {
  odd = "{name}\",;#"
  game = Game { week, home: 0, home_points: -0.0001, away: 1, away_points: 100 }
  plain = League { names: [odd, "B"], games: [game] }
  written = each(plain, League { ..plain, division_names: [odd], divisions: [0, 0] })
  season = parse(write(written, written.games)) catch e {
    expect e.problem.contains("control character")
    return
  }

  expect parse(write(season, season.games)) == season
}

test "a team's division need only be on one of its rows" {
  season = parse(divided_results)
  expect season.division_names == ["East", "West"] and season.divisions == [0, 0, 0, 1, 1, 1]

  late = parse("Away Division,{header},A,1,B,2\nWest,B,1,A,2\n East ,A,3,B,4\n")
  expect late.division_name(0) == "West" and late.division_name(1) == "East"
}

test "blank division columns give no divisions" {
  expect parse("home_division,away_division,{header} ,,A,1,B,2\n") == parse("{header}A,1,B,2\n")
}

test "a team in two divisions or in none, and a division with two spellings, are refused" {
  expect problem_with(divided_results.replace("Ants,100,Cats,90,,", "Ants,100,Cats,90,West,"))
    == "5: Ants is in two divisions, East and West"
  expect problem_with(divided_results.replace("West,West", "West,"))
    == "4: Foxes has no division, but other teams do"
  expect problem_with(divided_results.replace("East,West", "EAST,West"))
    == "3: EAST was spelled East earlier"
  expect problem_with("home_division,home_division,{header}E,W,A,1,B,2\n")
    == "1: two columns are called home_division"
}

test "a division is never counted twice, however its name is respelled" {
  name = `Bob's "A" Café ❤ East`
  change = each(Respelling.all)
  other = name.replace(change.plain, change.other)
  game = Game { week: "", home: 0, home_points: 1, away: 1, away_points: 0 }
  season = League {
    names: ["A", "B"],
    games: [game],
    division_names: [name, other],
    divisions: [0, 1],
  }

  expect problem_with(write(season, [game])).starts_with("2: {other} was spelled {name} earlier")
}

test "any of a league's games are written with their teams' divisions" {
  season = parse(divided_results)
  expect write(season, season.games[4..5]).lines()
    == [divided_results.lines()[0], "2,Bees,90,Eels,120,East,West"]
  expect parse(write(season, season.games)) == season
}
