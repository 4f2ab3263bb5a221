// These tests run the real main on a simulated machine.
import extra/tui
import server/scenarios {
  HostProcess, becomes_true, wait, read_file, run_command, set_disk_fault, start_command,
  write_file,
}
import ./document
import ./results

const command = "results.csv rules.md"
const two_games = "home,home_points,away,away_points\nOwls,90,Hawks,80\nHawks,95,Owls,70\n"

fn screen(editor: HostProcess) -> Text {
  var pane = tui.Pane.new(80, 24, 0)
  _ = pane.push(editor.terminal_output().bytes)
  pane.frame(0).text()
}

// Types the keys, and waits for the screen to show the text.
fn press(editor: HostProcess, keys: Str, expected: Str) {
  editor.type_text(keys)
  expect becomes_true(1s, () => screen(editor).contains(expected))
}

fn start_editor() -> HostProcess {
  editor = start_command(command, has_terminal: true)
  press(editor, "", "2 teams, 2 games")
  editor
}

test "q quits, and Ctrl-C isn't a success" with scenarios {
  (key, exit_code) = each(("q", 0), ("\x03", 130))
  scenarios.run(main, autostart: false, () => {
    write_file("results.csv", two_games)
    editor = start_editor()
    editor.type_text(key)
    expect editor.wait_for_exit(1s) == exit_code
  })
}

test "it says why it can't start" with scenarios {
  scenarios.run(main, autostart: false, () => {
    expect run_command(command).stderr.contains("results.csv: no such file")

    write_file("results.csv", two_games + "Owls,1,Owls,2\n")
    refused = run_command(command)
    expect refused.exit_code == 1
    expect refused.stderr == "tiebreak: results.csv, line 4: Owls can't play itself\n"

    write_file("results.csv", two_games)
    expect run_command(command).stderr.contains("can't use the terminal")
    expect run_command("results.csv results.csv").stderr.contains("this isn't a rulebook")

    write_file("rules.md", "## Rules\n1. Most wins.\n2. Most goals.\n")
    expect run_command(command).stderr.starts_with("tiebreak: rules.md, line 3: Expected wins")
  })
}

test "a rulebook that lists two tiebreaks in a sentence is refused, and left alone" with scenarios {
  scenarios.run(main, autostart: false, () => {
    listed = "## Rules\n1. Most wins.\n2. Most points, head to head.\n"
      + "3. When a team drops out, start over.\n"
    write_file("results.csv", two_games)
    write_file("rules.md", listed)
    refused = run_command(command)
    expect refused.stderr.starts_with("tiebreak: rules.md, line 3: ")
    expect refused.stderr.contains("Remove the comma")
    expect refused.exit_code == 1 and saved_file() == listed
  })
}

test "a rulebook that mentions divisions only opens with results that give them" with scenarios {
  scenarios.run(main, autostart: false, () => {
    write_file("results.csv", two_games)
    write_file("rules.md", "## Rules\n1. Most wins.\n2. Best division record.\n")
    refused = run_command(command)
    expect refused.exit_code == 1
    expect refused.stderr.starts_with("tiebreak: rules.md, line 3: The results give no divisions.")

    divided = "home,home_points,away,away_points,home_division\nA,1,B,2,East\nB,3,A,4,West\n"
    write_file("results.csv", divided)
    press(start_editor(), "", "2. Best division record.")
  })
}

const one_rule = "# Ours\n\n## Rules\n\n1. Most wins.\n\n## Dues\n$20\n"

fn start_on_one_rule() -> HostProcess {
  write_file("results.csv", two_games)
  write_file("rules.md", one_rule)
  start_editor()
}

fn saved_file() -> Text { read_file("rules.md") else panic("the rulebook is gone") }

fn saved_rules() -> Text {
  document.parse(saved_file()).rulebook.sentences.map(sentence => sentence.text).join(" ")
}

test "a new rulebook is saved with its examples, and opens again" with scenarios {
  scenarios.run(main, autostart: false, () => {
    write_file("results.csv", two_games)
    editor = start_editor()
    press(editor, "aMost wins.\rq", "changes that aren't saved")
    editor.type_text("s")
    expect editor.wait_for_exit(1s) == 0

    first = saved_file()
    expect first.contains("Hawks and Owls are unresolved")
    expect first.contains("```csv\nweek,home,home_points,away,away_points\n,Owls,90,Hawks,80\n")

    press(start_editor(), "s", "Saved")
    expect saved_file() == first and read_file("results.csv") == two_games
  })
}

test "the commissioner's own text is kept, even if it's added while the editor is open"
    with scenarios {
  scenarios.run(main, autostart: false, () => {
    editor = start_on_one_rule()
    write_file("rules.md", one_rule + "By August.\n")
    press(editor, "aMost points.\rs", "Saved")
    expect saved_file().starts_with("# Ours\n\n## Rules\n\n1. Most wins.\n2. Most points.\n")
    expect saved_file().ends_with("## Dues\n$20\nBy August.\n")
  })
}

test "of two editors that save at once, the later asks before it replaces the other's rules"
    with scenarios {
  scenarios.run(main, autostart: false, () => {
    first = start_on_one_rule()
    second = start_editor()
    first.type_text("aMost points.\rs")
    second.type_text("aFewest losses.\rs")
    wait(5s)

    first_won = saved_rules() == "Most wins. Most points."
    (winner, loser) = if first_won { (first, second) } else { (second, first) }
    expect screen(winner).contains("Saved") and screen(loser).contains("Someone else has changed")
    press(loser, "r", "Saved")
    expect saved_rules()
      == if first_won { "Most wins. Fewest losses." } else { "Most wins. Most points." }
  })
}

test "a file that has stopped being a rulebook is left alone" with scenarios {
  scenarios.run(main, autostart: false, () => {
    editor = start_on_one_rule()
    write_file("rules.md", "Shopping list")
    press(editor, "s", "isn't a rulebook")
    expect saved_file() == "Shopping list"
  })
}

const sample_results: [u8] = embed "../sample/results.csv"
const sample_rules: [u8] = embed "../sample/rules.md"

test "rules go by the order of their lines, and a save numbers them and writes LF" with scenarios {
  scenarios.run(main, autostart: false, () => {
    write_file("results.csv", sample_results)
    write_file("rules.md", "## Rules\r\n2. Most points.\r\n1. Most wins.\r\n")
    editor = start_command(command, has_terminal: true)
    press(editor, "", "1. Most points.")
    press(editor, "2", " 1 Foxes")
    press(editor, "s", "Saved")
    expect saved_file().starts_with("## Rules\n\n1. Most points.\n2. Most wins.\n")
    expect not saved_file().has('\r')
  })
}

test "a save has the results that were read at the start, and no note from among the examples"
    with scenarios {
  scenarios.run(main, autostart: false, () => {
    write_file("results.csv", sample_results)
    write_file("rules.md", sample_rules)
    editor = start_command(command, has_terminal: true)
    press(editor, "", "8 teams, 40 games")
    write_file("results.csv", sample_results.utf8_lossy() + "11,Otters,1,Foxes,2,,\n")
    press(editor, "s", "Saved")
    first = saved_file()
    example_1 = first.cut_text("```csv\n").1 else panic("it has examples")
    expect results.parse(example_1.cut_text("```").0).games.size == 40

    write_file("rules.md", first.replace("## Worked examples\n", "## Worked examples\nMine.\n"))
    expect saved_file() != first
    editor.type_text("s")
    expect becomes_true(1s, () => saved_file() == first)
  })
}

// Saves one rule, and returns the file. Its "## Rules" is on line 3.
fn last_season() -> Text {
  editor = start_on_one_rule()
  press(editor, "s", "Saved")
  editor.type_text("q")
  expect editor.wait_for_exit(1s) == 0
  saved_file()
}

test "a rulebook with last season's pasted below it, or quoted above it, isn't opened"
    with scenarios {
  is_quoted = each(false, true)
  scenarios.run(main, autostart: false, () => {
    (ours, theirs) = (sample_rules.utf8_lossy(), last_season())
    (both, lines) = if is_quoted {
      ("````\n{theirs}````\n{ours}", "lines 4 and {theirs.lines().size + 5}")
    } else {
      (ours + theirs, "lines 3 and 15")
    }

    write_file("results.csv", sample_results)
    write_file("rules.md", both)
    refused = run_command(command)
    expect refused.stderr.ends_with("on {lines}. Keep one rulebook in a file.\n")
    expect refused.exit_code == 1 and saved_file() == both
  })
}

test "if last season's is pasted in while the editor is open, nothing is saved" with scenarios {
  scenarios.run(main, autostart: false, () => {
    both = one_rule + last_season()
    editor = start_on_one_rule()
    write_file("rules.md", both)
    press(editor, "aMost points.\rs", "Couldn't save")
    expect screen(editor).words().list().join(" ").contains("lines 3 and 11. Keep one rulebook")
    expect saved_file() == both
  })
}

test "after a failed save the editor stays open, and prints the rules if it's stopped"
    with scenarios {
  scenarios.run(main, autostart: false, () => {
    editor = start_on_one_rule()
    set_disk_fault(:full)
    press(editor, "aMost points.\rqs", "Couldn't save")
    expect editor.exit_code() is none and saved_file() == one_rule

    editor.signal(:term)
    expect editor.wait_for_exit(10s) is not none
    expect screen(editor).contains("These rules weren't saved:")
      and screen(editor).contains("2. Most points.")
  })
}

test "whatever fails during a save, the file has the old rules or the new ones" with scenarios {
  scenarios.run(main, autostart: false, () => {
    editor = start_on_one_rule()
    press(editor, "aMost points.\r", "not saved")
    simulate(() => {
      editor.type_text("s")
      wait(5s)
    })

    is_new = saved_rules() == "Most wins. Most points."
    expect is_new or (saved_file() == one_rule and not screen(editor).contains("Saved"))
    expect saved_file().ends_with("## Dues\n$20\n")
  })
}

test "saving on the way out asks about changed rules too, and leaving them prints mine"
    with scenarios {
  scenarios.run(main, autostart: false, () => {
    editor = start_on_one_rule()
    theirs = one_rule.replace("Most wins", "Fewest losses")
    write_file("rules.md", theirs)
    press(editor, "aMost points.\rqs", "Someone else has changed")
    editor.type_text("\x1b")
    wait(1s)
    editor.type_text("qx")
    expect editor.wait_for_exit(1s) == 0 and saved_file() == theirs
    expect screen(editor).contains("These rules weren't saved:")
      and screen(editor).contains("2. Most points.")
  })
}
