// A Session runs the view with no terminal.
import io
import system { FakeDisk }
import ./document
import ./helpers {
  by_fewest_allowed, circle, divided_results, first_round_rules, league_of, mid_season,
  pairing_sentence, playoff_rules, rulebook_of, three_turns, unresolved_east, winners_sentence,
}
import ./results
import ./rule { Rule }
import ./rulebook { Rulebook }

with Fs, Disk, FileInfo, FileControl = FakeDisk.new()

const down = "\x1b[B"
const page_up = "\x1b[5~"
const page_down = "\x1b[6~"
const escape = "\x1b"
const erase_line = "\x15"

type Editor { state: App, session: ui.Session }

// Every editor opens on the smallest screen that has to read well. A test that needs more resizes
// it.
fn Editor.open(take season: League, take book: Rulebook) -> Editor {
  Editor { state: App.new(season, book), session: ui.Session.new((80, 24)) }
}

fn Editor.new(sentences: Str, games: Str = circle) -> Editor {
  Editor.open(league_of(games), rulebook_of(sentences))
}

fn Editor.divided(sentences: Str, file: Str = divided_results) -> Editor {
  Editor.open(results.parse(file), rulebook_of(sentences))
}

// Types the keys, and returns the screen's text with each run of spaces as one.
fn Editor.press(edit self, keys: Str) -> Text {
  @session.send_keys(keys)
  frame = @session.render((edit provider) => with ui.View = edit provider {
    show(edit @state, "rules.md")
  })

  frame.text().lines().map(line => line.words().list().join(" ")).join("\n")
}

// Gives the search its turn, and returns the screen's text.
fn Editor.wait(edit self) -> Text {
  _ = @press("")
  @session.advance(10ms)
  @press("")
}

fn Editor.sentences(self) -> Text {
  @state.rulebook.sentences.map(sentence => sentence.text).join(" ")
}

test "the standings say which sentence settled each place, and show a tie as a tie" {
  var editor = Editor("Most wins. Most points.")
  screen = editor.press("2")
  expect screen.contains("2. Most points.")
  expect screen.contains("1 A 2-1 90 21 sentence 2")
  expect screen.contains("T-2 B 2-1 40 30 unresolved")
    and screen.contains("T-2 C 2-1 40 54 unresolved")
  expect screen.contains("4 D 1-2 9 61 sentence 1")
}

test "0-0 is a draw, and BYE is a team like any other" {
  screen = Editor("Best record.", games: "Ants 0 Bees 0, Ants 90 BYE 0").press("2")
  expect screen.contains("1 Ants 1-0-1") and screen.contains("2 Bees 0-0-1")
  expect screen.contains("3 BYE 0-1")
}

test "the selected sentence shows which teams it separates" {
  var editor = Editor("Most wins. Most wins head to head. Most points.")
  expect editor.press("").contains("Separates A = B = C > D > E")

  screen = editor.press(down + down)
  expect screen.contains("Reads as: Most points scored in all games.")
  expect screen.contains("Separates A > B = C")
  expect screen.contains("2. Most wins head to head. separates nobody")
}

test "a skipped sentence names a team that played none of the others" {
  var editor = Editor(by_fewest_allowed, games: mid_season)
  screen = editor.press(down)
  expect screen.contains("on Ants, Bees and Cats")
    and screen.contains("Skipped: Cats played none of the others.")
}

test "a sentence is previewed as it's typed, and added below the selected one" {
  var editor = Editor("")
  expect editor.press("").contains("No rules yet")
  _ = editor.press("aMost wins.\r")
  expect editor.press("aMost points.").contains("Separates A > B = C")
  expect editor.sentences() == "Most wins."
  _ = editor.press("\r")
  expect editor.sentences() == "Most wins. Most points."
    and editor.session.focused_name() == "rules"
}

test "a sentence that isn't understood can't be accepted" {
  var editor = Editor("Most wins.")
  expect editor.press("e{erase_line}Most quick goals\r").contains(`not "quick"`)
  expect not editor.session.has_quit()
  _ = editor.press(escape)
  expect editor.sentences() == "Most wins." and editor.state.draft is none
}

test "a draft that lists two tiebreaks stays open, and says how to mend it" {
  var editor = Editor("Most wins.")
  screen = editor.press("aMost points, head to head.\r")
  expect editor.sentences() == "Most wins." and editor.state.draft is not none
  expect screen.contains("Remove the comma") and screen.contains("write two sentences")
}

test "a sentence about divisions can't be accepted if the results give none" {
  var editor = Editor("Most wins.")
  sentence = each("Best division record.", "Most points, if they are all in the same division.")
  expect editor.press("a{sentence}\r").contains("The results give no divisions.")
  expect editor.sentences() == "Most wins."
}

test "the rulebook's restart can be changed, but not given twice" {
  var editor = Editor("When a team drops out, carry on.")
  expect editor.press("aStart over if a team drops out.\r")
    .contains("Another sentence already says")
  _ = editor.press(escape)
  _ = editor.press("e{erase_line}Start over if a team drops out.\r")
  expect editor.sentences() == "Start over if a team drops out."
}

test "sentences are moved and deleted, and each change can be undone" {
  var editor = Editor("Most wins. Most points.")
  expect editor.press("[]]").contains("1. Most points. splits 1 tie")
  _ = editor.press("d")
  expect editor.sentences() == "Most points."
  _ = editor.press("ddu")
  expect editor.sentences() == "Most points."
  _ = editor.press("uuu")
  expect editor.sentences() == "Most wins. Most points."
}

test "whatever is pressed, the standings follow the rulebook" (choices: List<u8>) {
  var editor = Editor("Most wins. Wins head to head. Most points. Start over if a team drops out.")
  _ = editor.press("")
  for choice in choices.first_items(40) {
    events = editor.session.active_events()
    editor.session.send_event(events[choice % events.size])
    _ = editor.press("")
    expect editor.state.outcome.value
      == Outcome.of(editor.state.league, editor.state.rulebook.rules())
  }
}

test "a screen of any size can be drawn" (columns: u8, rows: u8) {
  var editor = Editor("Most wins.")
  editor.session.resize((Int(columns), Int(rows)))
  for keys in ["", "2", "3", "4", "aMost"] { _ = editor.press(keys) }

  editor = Editor.divided(unresolved_east(3))
  editor.session.resize((Int(columns), Int(rows)))
  for keys in ["4", "d", "\r"] { _ = editor.press(keys) }
}

test "flips are searched again when the rules change" {
  var editor = Editor("Most wins. Most points. Fewest points allowed.")
  expect editor.wait().contains("no flip leaves a tie")

  _ = editor.press(down + down + "3d")
  screen = editor.wait()
  expect screen.contains("1 unresolved tie") and screen.contains("Tried 7 flips.")

  _ = editor.press("d")
  expect editor.wait().contains("If C had beaten A 30 to 10 │\n│ nothing separates A and D")
}

test "a tie that the real results have is in the title, and no flip is listed for it" {
  var editor = Editor("Most points.", games: "Ants 3 Bees 3, Cats 9 Dogs 8")
  expect editor.wait().contains("1 unresolved tie")
  expect editor.press("3").contains("Tried 3 flips. Those that leave a new unresolved tie: 0.")
  expect editor.press("s").contains("Saved")
  expect io.read_text("rules.md").contains("unresolved tie\n\nThere are none.\n")
}

test "Enter explains a team's place, or a flip" {
  var editor = Editor("Most wins.")
  screen = editor.press("2{down}\r")
  expect screen.contains("How the rules place B") and screen.contains("Result: A = B = C")

  _ = editor.press(escape)
  _ = editor.wait()
  expect editor.press("3\r").contains("A and D are unresolved: no sentence is left")
}

test "the standings are listed by place, and Enter explains the selected row" {
  var editor = Editor("Fewest wins. Most points.")
  screen = editor.press("2")
  expect screen.contains("1 E 0-2") and screen.contains("2 D 1-2") and screen.contains("3 A 2-1")
  expect editor.press("{down}\r").contains("How the rules place D")
}

test "the title never says that no flip leaves a tie before the search has ended" {
  var editor = Editor("Most wins.", games: "A 9 B 1, A 7 C 2, B 5 C 4")
  expect editor.press("").contains("flipping results…")
  expect editor.wait().contains("1 flip leaves a tie")
}

test "Enter explains each tie of the selected flip" {
  var editor = Editor("Most wins.", games: "A 1 B 0, A 2 C 0, A 3 D 0, B 1 C 0, B 2 D 0, C 1 D 0")
  _ = editor.wait()
  screen = editor.press("3{down}\r")
  expect screen.contains("If D had beaten A 3 to 0")
  expect screen.contains("Result: A = B") and screen.contains("Result: C = D")
}

test "a save during the search waits, and has all that the search finds" {
  set_time_limit(120s)

  var files = List<Text>()
  for turns_before in 0..=3 {
    io.remove("rules.md")
    var editor = Editor("Most wins.", games: three_turns)
    for _ in 0..turns_before { _ = editor.wait() }

    var screen = editor.press("s")
    for _ in turns_before..3 {
      expect screen.contains("Not saved yet") and not io.exists("rules.md")
      screen = editor.wait()
    }

    expect screen.contains("Saved rules.md") and not editor.session.has_quit()
    files.push_unique(io.read_text("rules.md"))
  }

  expect files.size == 1
}

test "a waiting save can be called off" {
  set_time_limit(120s)

  var editor = Editor("Most points. Most wins.", games: three_turns)
  _ = editor.press(each("ds", "dqs"))
  expect not editor.press(escape).contains("Not saved yet")
  for _ in 0..3 { _ = editor.wait() }
  expect not editor.state.is_searching()
  expect not io.exists("rules.md") and not editor.session.has_quit()
}

test "saving on the way out waits too, and no key changes the rules meanwhile" {
  set_time_limit(120s)

  var editor = Editor("Most points. Most wins.", games: three_turns)
  _ = editor.press("dqs")
  for key in ["d", "u", "q"] {
    _ = editor.press(key)
    expect not editor.session.has_quit() and editor.sentences() == "Most wins."
    _ = editor.wait()
  }

  expect editor.session.has_quit()
  expect io.read_text("rules.md").contains("## Rules\n\n1. Most wins.\n\n")
}

test "the Playoffs page gives each team's seed, division and record, and whether it's in" {
  var editor = Editor.divided(playoff_rules(3) + winners_sentence)
  expect editor.press("4").contains("""
    │ Seed Team Division Record Playoffs │
    │ 1 Dogs West winner 3-1 in │
    │ 2 Cats East winner 2-2 in │
    │ 3 Bees East 2-2 in │
    │ 4 Ants East 2-2 out │
    │ 5 Foxes West 2-2 out │
    │ 6 Eels West 1-3 out │
    """)

  screen = editor.press("{down}\r")
  expect screen.contains("Why Cats are in") and screen.contains("Division race: East")
}

test "a shared seed is marked as unresolved, with or without divisions" {
  var editor = Editor("Most wins. The top 2 teams make the playoffs.")
  screen = editor.press("4")
  expect screen.contains("Seed Team Record Playoffs") and screen.contains("4 D 1-2 out")
  expect screen.contains("T-1 unresolved B 2-1 undecided")
}

test "the Playoffs page names a tie for a division's first place, and gives no seeds" {
  var editor = Editor.divided(unresolved_east(3))
  screen = editor.press("4")
  expect screen.contains("No seeds: nothing separates Ants, Bees and Cats for first place in East.")
  expect screen.contains("- Dogs West winner 3-1 in")
    and screen.contains("- Eels West 1-3 undecided")
  expect screen.contains("- Bees East tied for first 2-2 undecided")
  expect editor.press("{down}\r").contains("Why Ants are undecided")
}

test "with places for all, every team is in though there are no seeds" {
  var editor = Editor.divided(unresolved_east(6))
  screen = editor.press("4")
  expect screen.contains("No seeds: nothing separates Ants, Bees and Cats for first place in East.")
  expect screen.contains("playoffs. 6 in") and screen.contains("- Bees East tied for first 2-2 in")
  expect editor.press("\t{down}e{erase_line}The top 5 teams make the playoffs.")
    .contains("Playoffs: Ants, Bees, Cats, Eels and Foxes go from in to undecided.")
}

test "with no playoff sentence, the page shows how to write one" {
  var editor = Editor.divided(each("", "Most wins.", winners_sentence))
  expect editor.press("4\r").contains("The top 6 teams make the playoffs.")
}

test "a draft, and then deleting it, names each team that it puts in or out" {
  var editor = Editor.divided(playoff_rules(3))
  expect editor.press("a{winners_sentence}")
    .contains("Playoffs: Ants go from in to out. Cats go from out to in.")

  _ = editor.press("\r")
  expect editor.press("d").contains("Playoffs: Ants go from out to in. Cats go from in to out.")
  expect not editor.press("aFewest losses.").contains("go from")
}

test "moving a sentence names the teams that it puts in or out, and only until the next change" {
  var editor = Editor.divided(playoff_rules(3))
  expect editor.press("{down}]")
    .contains("Playoffs: Bees go from in to out. Cats go from out to in.")
  expect not editor.press("]").contains("go from")
}

test "the playoff sentence itself changes every team" {
  var editor = Editor.divided("Most wins.")
  expect editor.press("aThe top 5 teams make the playoffs.\r")
    .contains("Playoffs: Ants, Bees, Cats, Dogs and Foxes are now in. Eels are now out.")
  expect editor.press("e{erase_line}The top 3 teams make the playoffs.")
    .contains("Playoffs: Ants, Bees, Cats and Foxes go from in to undecided.")
  expect editor.press("\rd").contains("Ants, Bees, Cats and Foxes are no longer undecided.")
}

test "a change that names many teams doesn't crowd out the page" {
  games = List.filled_by(100, game => "Home{game} 1 Away{game} 0").join(",")
  var editor = Editor("Most wins. The top 100 teams make the playoffs.", games)
  screen = editor.press("2d")
  expect screen.contains("Playoffs: Away0, Away1,") and screen.contains("T-1 Away11 0-1")
  expect editor.press("\t\x1b[F").contains("Home99 go from")
}

test "a sentence that only a division's race needs is shown as needed, with that working" {
  var editor = Editor.divided(playoff_rules(3))
  expect editor.press("").contains("3. Most points. not needed")
  _ = editor.press("{down}{down}{down}{down}a{winners_sentence}\r")

  screen = editor.press("\x1b[H{down}{down}")
  expect screen.contains("3. Most points. playoffs: splits 1 tie")
  expect screen.contains("Division race: East") and screen.contains("Separates Cats > Ants > Bees")
  expect screen.contains("playoffs. 3 in, 3 out") and screen.contains("top seeds. 2 winners")
  expect not screen.contains("No tie in these results needs")
}

test "division winners do nothing without a number of places, and the editor says so" {
  var editor = Editor.divided("Most wins.")
  expect editor.press("a{winners_sentence}")
    .contains("This does nothing without a sentence such as")
  screen = editor.press("\r")
  expect screen.contains("top seeds. does nothing") and screen.contains("This does nothing without")
}

test "a flip that makes teams undecided is marked, and Enter shows their races and seeding" {
  var editor = Editor.divided(playoff_rules(3) + winners_sentence)
  expect editor.wait().contains("1 flip leaves a tie")
  expect editor.press("3").contains("""
    │ ! If Cats had beaten Dogs 100 to 90 in week 1 │
    │ nothing separates Bees and Dogs for seed 3 │
    │ Bees and Dogs would become undecided │
    """)

  editor.session.resize((80, 100))
  screen = editor.press("\r")
  expect screen.contains("Cats win the division.") and screen.contains("Foxes win the division.")
  expect screen.contains("Skipped: Bees played none of the others.")
  expect screen.contains("Bees 350 scored") and screen.contains("Dogs 350 scored")
  expect screen.contains("Bees and Dogs share seed 3, and are undecided, with 1 place left")
}

test "a week that already says so is shown as it's written" {
  var editor = Editor.divided(
    playoff_rules(3) + winners_sentence,
    divided_results.replace("\n1,", "\nWeek 1,"),
  )
  expect editor.wait().contains("1 flip leaves a tie")
  expect editor.press("3").contains("If Cats had beaten Dogs 100 to 90 in Week 1")

  editor.session.resize((80, 100))
  expect editor.press("\r").contains("Counts Week 1: Ants 90, Bees 120")
}

test "the title counts a tie that only the playoffs have" {
  flipped = divided_results.replace("Cats,90,Dogs,100", "Cats,100,Dogs,90")
  expect not Editor.divided(playoff_rules(3), flipped).press("").contains("unresolved tie")
  expect Editor.divided(playoff_rules(3) + winners_sentence, flipped)
    .press("")
    .contains("1 unresolved tie")
}

test "the first round is previewed, and then shown as what its sentence does" {
  var editor = Editor.divided(playoff_rules(3))
  round = "│ First round │\n│ Dogs (1) have a bye │\n│ Bees (2) play Ants (3) │"
  expect editor.press("a{pairing_sentence}").contains(round)

  screen = editor.press("\r")
  expect screen.contains("What sentence 2 does") and screen.contains(round)
  expect screen.contains("plays the lowest. 1 bye, 1 game") and not screen.contains("Playoffs:")
  expect Editor.divided(first_round_rules(4)).press("").contains("plays the lowest. 2 games")
}

test "with one place, the editor says that there's no first round" {
  var editor = Editor.divided(first_round_rules(1))
  screen = editor.press(down.repeat(4))
  expect screen.contains("plays the lowest. no first round")
    and screen.contains("With one place, there's no first round.")
  expect editor.press("4").contains("1 Dogs West 3-1 in")
}

test "the first round's sentence does nothing without a number of places, and the editor says so" {
  var editor = Editor.divided(first_round_rules(4))
  screen = editor.press("{down.repeat(5)}d")
  expect screen.contains("plays the lowest. does nothing")
    and screen.contains("This does nothing without")
}

test "a second sentence about the first round is refused, and so is another pairing" {
  var editor = Editor.divided(first_round_rules(4))
  (sentence, problem) = each(
    (pairing_sentence, "Another sentence already says who plays whom in the first round."),
    ("The highest seed plays the second lowest.", `Expected "the lowest", not "second".`),
  )
  expect editor.press("a{sentence}\r").contains(problem)
    and editor.sentences() == first_round_rules(4)
}

test "Enter on a team gives its game, unless it's out" {
  var editor = Editor.divided(first_round_rules(4))
  var screen = editor.press("4{down.repeat(3)}\r")
  expect screen.contains("Why Cats are in") and screen.contains("Dogs (1) play Cats (4)")
  expect not screen.contains("Bees (2)")

  _ = editor.press(escape)
  editor.session.resize((80, 100))
  screen = editor.press("{down}\r")
  expect screen.contains("Foxes take seed 5, and are out.") and not screen.contains("First round")
}

const sample_results: [u8] = embed "../sample/results.csv"
const sample_rules: [u8] = embed "../sample/rules.md"

fn Editor.sample(more_rows: Str = "") -> Editor {
  book = document.parse(sample_rules.utf8_lossy()).rulebook
  Editor.open(results.parse(sample_results.utf8_lossy() + more_rows), book)
}

test "a repeated row is another game" {
  var editor = Editor.sample(more_rows: "3,Otters,106,Foxes,110,,\n")
  screen = editor.press("4")
  expect screen.contains("8 teams, 41 games") and screen.contains("4 Foxes East 6-5 in")
  expect screen.contains("5 Comets West 5-5 out")
}

test "undoing names the teams that it puts in or out" {
  var editor = Editor.sample()
  editor.session.resize((120, 24))
  _ = editor.press("{down}d")
  expect editor.press("u")
    .contains("Playoffs: Comets and Lynx go from out to in. Foxes and Otters go from in to out.")
}

fn above_preview(screen: Str) -> Text { screen.cut_text("╭ Preview").0 }

test "Page Down and Page Up scroll a draft's preview, and nothing else" {
  var editor = Editor.sample()
  top = editor.press("{down}e")
  expect top.contains("Reads as") and top.contains("Page Up") and top.contains("Page Down")

  screens = List.filled_by(5, _ => editor.press(page_down))
  expect screens.any(screen => screen.contains("Sentence 2, on Comets and Foxes"))
  expect screens.any(screen => screen.contains("Counts Week 7: Foxes 102, Comets 109"))
  expect screens.all(screen => above_preview(screen) == above_preview(top))
  expect editor.press(page_up.repeat(5)) == top
}

test "changing the draft, or opening it again, returns the preview to its top" {
  var editor = Editor.sample()
  _ = editor.press("{down}e")
  expect not editor.press(page_down).contains("Reads as")
  expect not editor.press("\x1b[D\x1b[C").contains("Reads as")
  expect editor.press(each(" ", "\x7f", "\x7f.", "\re")).contains("Reads as")
}

// With fewer, the sample's rules and a long draft leave no row for the preview.
type PreviewRows = Int where 19 <= it <= 40

test "every line of any preview can be reached, while the rest of the screen stays still" (
  meaning: Rule?,
  rows: PreviewRows,
  is_narrow: Bool,
) {
  var editor = Editor.sample()
  editor.session.resize((if is_narrow { 50 } else { 80 }, rows))
  top = editor.press("a{meaning?.wording() else "Most goals"}")
  var screens: List<Text> = [top, editor.press(page_down)]
  while screens[screens.size - 1] != screens[screens.size - 2] {
    screens.push(editor.press(page_down))
  }

  // A line may wrap, so its two ends are looked for.
  for line in preview_lines(editor.state, editor.state.draft else panic("it's still open")) {
    words = line.text.words().list()
    for end in [words.first_items(3).join(" "), words.last_items(1).join(" ")] {
      expect screens.any(screen => screen.cut_text("╭ Preview").1?.contains(end) == true)
    }
  }

  expect screens.all(screen => above_preview(screen) == above_preview(top))
  expect editor.press(page_up.repeat(screens.size)) == top
}
