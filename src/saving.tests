// These tests save, and then read the file as a member of the league would.
import io
import system { FakeDisk }
import ./helpers {
  PlayoffLeague, SmallDivisions, SmallGame, all_workings, by_fewest_allowed, circle, divided_season,
  first_round_rules, league_for, league_of, mid_season, pairing_sentence, playoff_rules,
  rulebook_from, rulebook_of, rules_of, three_turns, winners_sentence,
}
import ./league { Game, League, Team }
import ./model
import ./results
import ./rulebook { Rulebook }
import ./rule { Rule }

with Fs, Disk, FileInfo, FileControl = FakeDisk.new()

// The view does this over several turns.
fn search_and_save(edit state: App, overwrites: Bool = false) -> Bool {
  while state.is_searching() { state.continue_search() }
  save(edit state, "rules.md", overwrites)
}

// Saves with no rulebook on the disk, and returns what was written.
fn saved_by(take state: App) -> Text {
  io.remove("rules.md")
  expect search_and_save(edit state)
  io.read_text("rules.md")
}

// Opens the editor, and saves once the search has ended.
fn saved_file(season: League, book: Rulebook) -> Text { saved_by(App.new(season, book)) }

fn between(text: Str, start: Str, end: Str) -> Text {
  rest = text.cut_text(start).1 else panic("there's no {start}")
  rest.cut_text(end).0
}

data PrintedExample { title: Text, working: Text, results: Text }

fn printed_examples(file: Str) -> List<PrintedExample> {
  var printed = List<PrintedExample>()
  for at, section in file.split_text("\n### ").list()[1..] {
    printed.push(PrintedExample {
      title: between(section, "Example {at + 1}: ", "\n"),
      working: between(section, "\n```text\n", "\n```\n"),
      results: between(section, "\n```csv\n", "\n```\n"),
    })
  }

  printed
}

// Opens each example's CSV block with the saved rulebook, and looks for the printed working.
fn expect_examples_to_reproduce(file: Str) {
  for example in printed_examples(file) {
    season = results.parse(example.results)
    rules = document.parse(file, season.has_divisions()).rulebook.rules()
    shown = all_workings(season, rules).map(lines => lines.map(line => line.text))
    expect shown.map(lines => lines.join("\n")).has(example.working)
  }
}

test "a saved file has the rules, how they're read, and each example with its own results" {
  file = saved_file(league_of("A 9 B 1, A 7 C 2, B 5 C 4"), rulebook_of("Wins."))
  expect file == """
    # Tiebreak rules

    ## Rules

    1. Wins.

    <!-- Start of the worked examples, which are rewritten at each save. -->

    ## How the rules are read

    1. Most wins in all games.

    ## Worked examples

    To reproduce an example, save its CSV block as a file, and open that with this rulebook.

    ### Example 1: The real standings

    ```text
    Sentence 1, on the whole league
      Separates A > B > C
      A  2 wins
      B  1 win
      C  0 wins

    Result: A > B > C
    ```

    ```csv
    week,home,home_points,away,away_points
    ,A,9,B,1
    ,A,7,C,2
    ,B,5,C,4
    ```

    ### Example 2: A, B and C would be unresolved if C had beaten A 7 to 2

    ```text
    Sentence 1, on the whole league
      Separates nobody.
      A  1 win
      B  1 win
      C  1 win

    Result: A = B = C
      A, B and C are unresolved: no sentence is left to separate them.
    ```

    ```csv
    week,home,home_points,away,away_points
    ,A,9,B,1
    ,A,2,C,7
    ,B,5,C,4
    ```

    ## Flips that leave an unresolved tie

    To reproduce one, change that game's score in the results of Example 1.

    - If C had beaten A 7 to 2, nothing separates A, B and C.

    <!-- End of the worked examples. -->

    """
}

test "a saved example says that a sentence was skipped, and for which team" {
  file = saved_file(league_of(mid_season), rulebook_of(by_fewest_allowed))
  expect printed_examples(file)[0].working.contains("""
    Sentence 2, on Ants, Bees and Cats
      Skipped: Cats played none of the others.

    Sentence 3, on Ants, Bees and Cats
    """)
  expect_examples_to_reproduce(file)
}

test "every example comes out the same from the results that are printed under it" (
  games: List<SmallGame>,
  divisions: SmallDivisions,
  rules: List<Rule>,
) {
  // Most leagues begin with wins, and generated rules seldom do.
  book = rulebook_from(each(rules, rules_of("Most wins.") + rules))
  season = league_for(rules, games.first_items(12), divisions)
  file = saved_file(season, book)
  expect document.parse(file).rulebook == book
  expect results.parse(printed_examples(file)[0].results) == season
  expect_examples_to_reproduce(file)
}

test "examples reproduce though names and weeks look like CSV or Markdown" {
  season = results.parse("""
    week,home,home_points,away,away_points
    ```,"Smith, J",9.0001,## Rules,-1
    # 2,"Smith, J",7,"a;b;c;d;e;""f"";g",2
    =3,## Rules,5,"a;b;c;d;e;""f"";g",5
    4,<!-- End of the worked examples. -->,1,## Rules,0
    """)
  book = rulebook_of("Most wins. Most wins head to head.")
  file = saved_file(season, book)
  expect printed_examples(file).size > 2
  expect results.parse(printed_examples(file)[0].results) == season
  expect document.parse(file) == document.Document { rulebook: book }
  expect_examples_to_reproduce(file)
}

fn listed_flips(file: Str) -> List<Text> {
  section = between(file, "\n## Flips that leave an unresolved tie\n", "\n<!-- End")
  section.lines().filter_map(line => line.strip_prefix("- ")).map(line => "{line}")
}

// The scores in these tests are whole numbers, and their games have no weeks.
fn flip_words(season: League, flip: model.FlippedSeason) -> Text {
  (real, game) = (season.games[flip.at], flip.game)
  [loser, winner] = [(game.home_points, game.home), (game.away_points, game.away)].sorted()
    else panic("a game has two teams")
  scores = "{winner.0.units / 10_000} to {loser.0.units / 10_000}"
  words = "{season.names[winner.1]} had beaten {season.names[loser.1]} {scores}"
  if real.home_points == real.away_points { "{words} instead of drawing" } else { words }
}

fn tie_words(season: League, tie: [Team]) -> Text {
  names = tie.map(team => season.names[team])
  if names.size == 1 { return names[0] }
  "{names[..names.size - 1].join(", ")} and {names[names.size - 1]}"
}

fn stake_words(season: League, tie: ties.Tie) -> Text {
  match tie.stake {
    :place => ""
    :first_in(_) => " for first place in {season.division_names[season.divisions[tie.teams[0]]]}"
    :seed(seed) => " for seed {seed}"
  }
}

fn note_words(
  season: League,
  flip: model.FlippedSeason,
  found: [ties.Tie],
  undecided: [Team],
) -> Text {
  tied = found.map(tie => {
    is_other = tie.stake is :place and found[0].stake is not :place
    tie_words(season, tie.teams)
      + if is_other { " in the standings" } else { stake_words(season, tie) }
  })

  note = "If {flip_words(season, flip)}, nothing separates {tied.join(", or ")}."
  if undecided.is_empty() { return note }
  "{note} **{tie_words(season, undecided)} would become undecided.**"
}

// The example shows `ending`, and its games are some of the flipped season's.
fn expect_to_show(example: PrintedExample, season: League, flip: model.FlippedSeason, ending: Str) {
  rows = example.results.lines()
  flipped_file = results.write(season, flip.games)
  expect rows.all(row => rows.count(other => other == row) <= flipped_file.count("{row}\n"))
  expect example.working.contains(ending)
}

// Compares the file's flips, and the ties that it works out, with those that the model finds.
fn expect_the_models_ties(file: Str, season: League, rules: [Rule]) {
  var notes = List<Text>(), first_flips = Map<(Text, Bool, Bool), (ties.Tie, model.FlippedSeason)>()
  for flip in model.listed_flips(season, rules) {
    found = model.new_ties(season, rules, flip)
    notes.push(note_words(season, flip, found, model.newly_undecided(season, rules, flip)))
    for tie in found {
      kind = (tie_words(season, tie.teams), tie.stake is :place, tie.stake is :seed(_))
      _ = first_flips.get_or_insert(kind, (tie, flip))
    }
  }

  expect listed_flips(file) == notes
  expect file.contains("There are none.") == notes.is_empty()

  worked = printed_examples(file).filter(example => example.title.contains("would be unresolved"))
  expect worked.size == min(first_flips.size, 5)
  for at, example in worked {
    (tie, flip) = first_flips.values()[at]
    who = tie_words(season, tie.teams)
    indent = if tie.stake is :place { "  " } else { "    " }
    expect example.title
      == "{who} would be unresolved{stake_words(season, tie)} if {flip_words(season, flip)}"
    expect_to_show(example, season, flip, "\n{indent}{who} are unresolved: ")
  }
}

// Each team has beaten all the later ones.
const round_robin = "A 1 B 0, A 2 C 0, A 3 D 0, A 4 E 0, A 5 F 0, B 1 C 0, B 2 D 0, B 3 E 0,"
  + "B 4 F 0, C 1 D 0, C 2 E 0, C 3 F 0, D 1 E 0, D 2 F 0, E 1 F 0"

test "every flip that leaves a tie is listed, and the first five different ties are worked out" {
  season = league_of(round_robin)
  book = rulebook_of("Most wins.")
  file = saved_file(season, book)

  // A and B are left tied by three flips, and are worked out once. Later flips leave other ties.
  expect printed_examples(file).map(example => example.title) == [
    "The real standings",
    "A, B and C would be unresolved if C had beaten A 2 to 0",
    "A and B would be unresolved if D had beaten A 3 to 0",
    "C and D would be unresolved if D had beaten A 3 to 0",
    "D and E would be unresolved if E had beaten A 4 to 0",
    "E and F would be unresolved if F had beaten A 5 to 0",
  ]
  expect listed_flips(file).size == 10
  expect listed_flips(file).last() == "If F had beaten D 2 to 0, nothing separates D, E and F."
  expect_the_models_ties(file, season, book.rules())
  expect_examples_to_reproduce(file)
}

test "the file has the flips and the ties that the model finds" (
  games: List<SmallGame>,
  divisions: SmallDivisions,
  rules: List<Rule>,
) {
  book = rulebook_from(each(rules, rules_of("Most wins.") + rules))
  season = league_for(rules, games.first_items(12), divisions)
  expect_the_models_ties(saved_file(season, book), season, book.rules())
}

test "each sentence that only a flip brings into play is worked out, from the first such flip" {
  season = league_of("A 1 B 0, A 3 C 2, B 1 C 0")
  book = rulebook_of("Wins. Losses. Wins head to head. Points. Start over if a team drops out.")
  file = saved_file(season, book)
  examples = printed_examples(file)
  expect examples.map(example => example.title) == [
    "The real standings",
    "Sentence 3 would be needed if C had beaten A 3 to 2",
    "Sentence 4 would be needed if C had beaten A 3 to 2",
    "Sentence 5 would be needed if C had beaten A 3 to 2",
  ]
  expect examples[1].working.contains("Sentence 3, on A and C\n  Separates C > A")
  expect examples[2].working.contains("Sentence 4, on the whole league\n  Separates A = C > B")
  expect examples[3].working.contains("A and C start over, by sentence 5.")
  expect_examples_to_reproduce(file)
}

test "a save has what the search finds in its last turn" {
  set_time_limit(120s)

  finished = saved_file(league_of(three_turns), rulebook_of("Most wins."))
  expect listed_flips(finished) == [
    "If D had beaten C 1 to 0, nothing separates C and D.",
    "If D had beaten C 2 to 0, nothing separates C and D.",
  ]
  expect printed_examples(finished).size == 2
}

type Action = search | add(Rule) | replace(Rule) | delete | move_up | move_down | undo
type Actions = List<Action> where it.size <= 12

test "a save has nothing left over from earlier rules" (actions: Actions) {
  (season, sentences) = each(
    (league_of(circle), "Most wins. Most wins head to head. Most points."),
    (divided_season(), playoff_rules(3) + winners_sentence),
  )
  var state = App.new(season, rulebook_of(sentences))
  state.continue_search()
  for action in actions {
    match action {
      :search => state.continue_search()
      :add(meaning) | :replace(meaning) => {
        if action is :add(_) { state.start_adding() } else { state.start_editing() }
        if edit state.draft is some(draft) { draft.text = meaning.wording() }
        state.accept_draft()
        state.draft = none
      }
      :delete => state.delete_selected()
      :move_up => state.move_selected(-1)
      :move_down => state.move_selected(1)
      :undo => state.undo()
    }

    expect saved_by(state) == saved_file(season, state.rulebook)
  }
}

test "a second save doesn't take the first for someone else's" {
  var state = App.new(league_of(circle), rulebook_of("Most wins. Most points."))
  expect search_and_save(edit state)
  for _ in 0..2 {
    state.delete_selected()
    expect not state.is_saved()
    expect search_and_save(edit state) and state.is_saved()
    expect storage.load_rulebook("rules.md", has_divisions: false) == state.rulebook
  }
}

test "nothing is asked if someone else made the same change" {
  var state = App.new(league_of(circle), rulebook_of("Most wins. Most points."))
  state.delete_selected()
  io.save("rules.md", "## Rules\n1. Most points.\n")
  expect search_and_save(edit state)
}

test "a rulebook that can't be read is neither opened nor replaced" {
  is_denied = each(false, true)
  contents =
    concat(["## Rules\n1. Most wins.\n# Dues\n20 ", if is_denied { [u8('$')] } else { [u8(0xa3)] }])
  Fs.files["rules.md"] = contents
  if is_denied { Fs.denied = ["rules.md"] }
  expect storage.load_rulebook("rules.md", has_divisions: false) fails storage.FileProblem { .. }

  var state = App.new(league_of(circle), rulebook_of("Most wins."))
  expect not search_and_save(edit state, overwrites: true)
  expect Fs.files["rules.md"] == contents
}

test "an example reproduces even if the real scores add up to nearly the limit" {
  // A flip would add a point to the draw, so a file with no room for that is refused.
  expect league_of("A 1 B 0, A 0 B 0, B 99999999999999 C 0") fails results.BadResults { .. }

  season = league_of("A 1 B 0, A 0 B 0, B 99999999999998 C 0")
  file = saved_file(season, rulebook_of("Fewest losses."))
  expect file.contains(",A,0,B,1\n,B,99999999999998,C,0\n")
  expect_examples_to_reproduce(file)
}

test "a listed flip says whether the game was drawn, so that the right one is changed" {
  // Either game could have ended 6 to 5 for B, but only the draw's flip leaves a tie.
  file = saved_file(league_of("A 6 B 5, A 5 B 5"), rulebook_of("Most wins."))
  expect listed_flips(file)
    == ["If B had beaten A 6 to 5 instead of drawing, nothing separates A and B."]
}

test "worked examples that were moved above the rules don't outlive those rules" {
  season = league_of("A 9 B 1")
  (rules, some(rest)) =
    saved_file(season, rulebook_of("Fewest wins.")).cut_text("<!--") else panic("there's no marker")
  io.save("rules.md", "<!--{rest}{rules.replace("Fewest", "Most")}")

  var state = App.new(season, storage.load_rulebook("rules.md", has_divisions: false))
  expect search_and_save(edit state)
  expect not io.read_text("rules.md").contains("Result: B > A")
}

test "a save works out the playoffs, and a flip that leaves a tie for the last place" {
  file = saved_file(divided_season(), rulebook_of(playoff_rules(3) + winners_sentence))
  examples = printed_examples(file)
  expect examples.map(example => example.title) == [
    "The real standings",
    "The real playoffs",
    "Bees and Dogs would be unresolved for seed 3 if Cats had beaten Dogs 100 to 90 in week 1",
  ]
  expect examples[1].working.ends_with("""
    The top 3 teams make the playoffs.
      Dogs take seed 1, and are in.
      Cats take seed 2, and are in.
      Bees take seed 3, and are in.
      Ants take seed 4, and are out.
      Foxes take seed 5, and are out.
      Eels take seed 6, and are out.
    """)
  expect listed_flips(file) == [
    "If Cats had beaten Dogs 100 to 90 in week 1, nothing separates Bees and Dogs for seed 3. "
      + "**Bees and Dogs would become undecided.**",
  ]
  expect examples.all(example => results.parse(example.results).has_divisions())
  expect_examples_to_reproduce(file)
}

test "a sentence that only a flip's playoffs need is worked out in those playoffs" {
  rules = playoff_rules(3) + winners_sentence + "Fewest points allowed."
  file = saved_file(divided_season(), rulebook_of(rules))
  example = printed_examples(file).last() else panic("there are examples")
  expect example.title == "Sentence 7 would be needed if Cats had beaten Dogs 100 to 90 in week 1"
  expect example.working.contains("Sentence 7, on Bees and Dogs\n    Separates Dogs > Bees")
  expect_examples_to_reproduce(file)
}

test "with playoffs, the file has the model's flips and ties, and every example reproduces" (
  drawn: PlayoffLeague,
) {
  rules = drawn.rules(winners_first: each(false, true), opening: "Most wins.")
  book = rulebook_from(rules)
  season = drawn.short_season()
  file = saved_file(season, book)
  expect printed_examples(file)[1].title == "The real playoffs"
  expect results.parse(printed_examples(file)[1].results) == season
  expect_the_models_ties(file, season, book.rules())
  expect_examples_to_reproduce(file)
}

test "the example of the real playoffs ends with the first round" {
  book = rulebook_of(first_round_rules(each(6, 8)) + winners_sentence)
  file = saved_file(divided_season(), book)
  example = printed_examples(file)[1]
  expect example.title == "The real playoffs" and example.working.ends_with("""
      Eels take seed 6, and are in.

    First round
      Dogs (1) have a bye
      Cats (2) have a bye
      Bees (3) play Eels (6)
      Ants (4) play Foxes (5)
    """)
  expect document.parse(file).rulebook == book
  expect_examples_to_reproduce(file)
}

test "the first round reproduces, and changes no other example and no flip" (drawn: PlayoffLeague) {
  rules = drawn.rules(winners_first: each(false, true), opening: "Most wins.")
  season = drawn.short_season()
  plain = saved_file(season, rulebook_from(rules))
  paired = saved_file(season, rulebook_from(rules + rules_of(pairing_sentence)))
  expect listed_flips(paired) == listed_flips(plain)
  expect_examples_to_reproduce(paired)

  var examples = printed_examples(paired)
  start = if drawn.berths == 1 {
    "With one place, there's no first round."
  } else {
    "First round\n"
  }

  (before, round) = examples[1].working.cut_text("\n\n{start}")
  expect round is not none
  examples[1].working = "{before}"
  expect examples == printed_examples(plain)
}

const results_header = "week,home,home_points,away,away_points\n"

// These mean something within a line, to CommonMark or to a common extension of it.
const markup_starts: List<Text> =
  "\\ ` * _ [ ] < > & # ~ | $ ^ \{ } @ : ' \" -- ... www.".words().map(start => "{start}")

// Returns what a reader sees of a title or a listed flip, with � for whatever could act as markup.
fn rendered(line: Str) -> Text {
  var seen = "", rest = line
  while rest.chars.first() is some(char) {
    if char == '\\' and rest.get(1) is some('!'..='/' | ':'..='@' | '['..='`' | '{'..='~') {
      seen.add(rest[1..2])
      rest = rest[2..]
    } else {
      seen.push_char(if markup_starts.any(start => rest.starts_with(start)) { '�' } else { char })
      rest = rest[char.utf8_size()..]
    }
  }

  seen
}

test "names that look like markup are whole in the titles and the list of flips" {
  games = "{results_header}1,<Insert Name>,100,Sh*t Show,90\n2,Sh*t Show,100,Kick*ss,90\n"
    + "3,<Insert Name>,100,Kick*ss,90\n"
  file = saved_file(results.parse(games), rulebook_of("Most wins."))
  flip = "Kick*ss had beaten <Insert Name> 100 to 90 in week 3"
  tied = "<Insert Name>, Kick*ss and Sh*t Show"
  expect listed_flips(file).map(line => rendered(line)) == ["If {flip}, nothing separates {tied}."]
  expect rendered(printed_examples(file)[1].title) == "{tied} would be unresolved if {flip}"
  expect "{printed_examples(file)[0].results}\n" == games
  expect_examples_to_reproduce(file)
}

test "a week that already says so is shown as it's written" {
  (label, in_flip, in_working) = each(
    ("Week ", "Week ", "Week "),
    ("week ", "week ", "week "),
    ("WEEK", "WEEK", "WEEK"),
    ("", "week ", "Week "),
    ("Wk ", "week Wk ", "Week Wk "),
    ("Midweek ", "week Midweek ", "Week Midweek "),
  )
  games = "{results_header}{label}1,Ants,100,Bees,90\n{label}2,Bees,100,Cats,90\n"
    + "{label}3,Ants,100,Cats,90\n"
  file = saved_file(results.parse(games), rulebook_of("Most wins. Most wins head to head."))
  expect listed_flips(file)
    == ["If Cats had beaten Ants 100 to 90 in {in_flip}3, nothing separates Ants, Bees and Cats."]
  expect printed_examples(file)[1].working.contains("Counts {in_working}1: Ants 100, Bees 90")
  expect_examples_to_reproduce(file)
}

type Printable = u8 where 33 <= it <= 126
type Oddity = char(Printable) | markup(u8) | whole(OddName)
type Oddities = List<Oddity> where it.size <= 4

table OddName | text: Str {
  fence       | "```"
  link        | "[a](b)"
  entity      | "&amp;"
  heading     | "## Rules"
  marker      | "<!-- End of the worked examples. -->"
  accented    | "é ✓"
}

// Returns the titles and the listed flips as they're read, with "bold:" where a flip's mark starts.
fn prose_of(file: Str) -> List<Text> {
  flips = listed_flips(file).map(line => match line.strip_suffix(".**") {
    some(marked) => marked.split_text(" **").map(part => rendered(part)).join(" bold:")
    none => rendered(line)
  })

  printed_examples(file).map(example => rendered(example.title)) + flips
}

// Returns the divided season with this text on both sides of each team, division and week.
fn named_between(text: Str) -> League {
  var season = divided_season()
  season.names = season.names.map(name => "{text}{name}{text}")
  season.division_names = season.division_names.map(name => "{text}{name}{text}")
  for edit game in season.games { game.week = "{text}{game.week}{text}" }
  season
}

test "whatever the teams, divisions and weeks are called, that's what a reader sees" (
  oddities: Oddities,
) {
  odd = oddities.map(oddity => match oddity {
    :char(byte) => "{Char(byte)}"
    :markup(at) => markup_starts[at % markup_starts.size]
    :whole(name) => "{name.text}"
  })

  (plain, season) = (named_between("¤"), named_between(odd.join("")))

  // These leave ties for seeds, and for first place in a division.
  book = rulebook_of(
    each(playoff_rules(3), "Most wins. The top 3 teams make the playoffs.") + winners_sentence
  )
  file = saved_file(season, book)
  expect prose_of(file)
    == prose_of(saved_file(plain, book)).map(line => line.replace("¤", odd.join("")))
  expect document.parse(file) == document.Document { rulebook: book }
  expect results.parse(printed_examples(file)[0].results) == season
  expect_examples_to_reproduce(file)
}
