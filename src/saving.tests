// These tests save, and then read the file as a member of the league would.
import io
import system { FakeDisk }
import ./helpers { SmallGame, league_of, rulebook_from, rulebook_of, rules_of, small_league }
import ./league { League }
import ./results
import ./rulebook { Rulebook }
import ./standings
import ./rule { Rule }

with Fs, Disk, FileInfo, FileControl = FakeDisk.new()

// Opens the editor with no rulebook on the disk, and saves at once.
fn saved_file(season: League, book: Rulebook) -> Text {
  io.remove("rules.md")
  var state = App.new(season, book)
  expect save(edit state, "rules.md")
  io.read_text("rules.md")
}

fn between(text: Str, start: Str, end: Str) -> Text {
  rest = text.cut_text(start).1 else panic("there's no {start}")
  rest.cut_text(end).0
}

data PrintedExample { title: Text, working: Text, results: Text }

fn printed_examples(file: Str) -> List<PrintedExample> {
  var printed = List<PrintedExample>()
  for at, section in file.split_text("\n### ").list()[1..] {
    printed.push(PrintedExample {
      title: between(section, "Example {at + 1}: ", "\n"),
      working: between(section, "\n```text\n", "\n```\n"),
      results: between(section, "\n```csv\n", "\n```\n"),
    })
  }

  printed
}

// Opens each example's CSV block with the saved rulebook, and looks for the printed working.
fn expect_examples_to_reproduce(file: Str) {
  rules = document.parse(file).rulebook.rules()
  for example in printed_examples(file) {
    season = results.parse(example.results)
    ranked = standings.rank(season.names.size, season.games, rules)
    ties = [season.everyone()] + season.everyone().map(team => ranked.tie_around([team]))
    shown = ties.map(tie => explain.tie_lines(season, rules, ranked, tie).map(line => line.text))
    expect shown.map(lines => lines.join("\n")).has(example.working)
  }
}

test "a saved file has the rules, how they're read, and each example with its own results" {
  file = saved_file(league_of("A 9 B 1, A 7 C 2, B 5 C 4"), rulebook_of("Wins."))
  expect file == """
    # Tiebreak rules

    ## Rules

    1. Wins.

    <!-- Start of the worked examples, which are rewritten at each save. -->

    ## How the rules are read

    1. Most wins in all games.

    ## Worked examples

    To reproduce an example, save its CSV block as a file, and open that with this rulebook.

    ### Example 1: The real standings

    ```text
    Sentence 1, on the whole league
      Separates A > B > C
      A  2 wins
      B  1 win
      C  0 wins

    Result: A > B > C
    ```

    ```csv
    week,home,home_points,away,away_points
    ,A,9,B,1
    ,A,7,C,2
    ,B,5,C,4
    ```

    ### Example 2: A, B and C would be unresolved if C had beaten A 7 to 2

    ```text
    Sentence 1, on the whole league
      Separates nobody.
      A  1 win
      B  1 win
      C  1 win

    Result: A = B = C
      A, B and C are unresolved: no sentence is left to separate them.
    ```

    ```csv
    week,home,home_points,away,away_points
    ,A,9,B,1
    ,A,2,C,7
    ,B,5,C,4
    ```

    ## Flips that leave an unresolved tie

    To reproduce one, change that game's score in the results of Example 1.

    - If C had beaten A 7 to 2, nothing separates A, B and C.

    <!-- End of the worked examples. -->

    """
}

test "every example comes out the same from the results that are printed under it" (
  games: List<SmallGame>,
  rules: List<Rule>,
) {
  // Most leagues begin with wins, and generated rules seldom do.
  book = rulebook_from(each(rules, rules_of("Most wins.") + rules))
  season = small_league(games.first_items(12))
  file = saved_file(season, book)
  expect document.parse(file).rulebook == book
  expect results.parse(printed_examples(file)[0].results) == season
  expect_examples_to_reproduce(file)
}

test "examples reproduce though names and weeks look like CSV or Markdown" {
  season = results.parse("""
    week,home,home_points,away,away_points
    ```,"Smith, J",9.0001,## Rules,-1
    # 2,"Smith, J",7,"a;b;c;d;e;""f"";g",2
    =3,## Rules,5,"a;b;c;d;e;""f"";g",5
    4,<!-- End of the worked examples. -->,1,## Rules,0
    """)
  book = rulebook_of("Most wins. Most wins head to head.")
  file = saved_file(season, book)
  expect printed_examples(file).size > 2
  expect results.parse(printed_examples(file)[0].results) == season
  expect document.parse(file) == document.Document { rulebook: book }
  expect_examples_to_reproduce(file)
}
