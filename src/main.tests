// These tests run the real main on a simulated machine.
import extra/tui
import server/scenarios { HostProcess, becomes_true, run_command, start_command, write_file }

const command = "results.csv rules.md"
const two_games = "home,home_points,away,away_points\nOwls,90,Hawks,80\nHawks,95,Owls,70\n"

fn screen(editor: HostProcess) -> Text {
  var pane = tui.Pane.new(80, 24, 0)
  _ = pane.push(editor.terminal_output().bytes)
  pane.frame(0).text()
}

// Types the keys, and waits for the screen to show the text.
fn press(editor: HostProcess, keys: Str, expected: Str) {
  editor.type_text(keys)
  expect becomes_true(1s, () => screen(editor).contains(expected))
}

fn start_editor() -> HostProcess {
  editor = start_command(command, has_terminal: true)
  press(editor, "", "2 teams, 2 games")
  editor
}

test "q quits, and Ctrl-C isn't a success" with scenarios {
  (key, exit_code) = each(("q", 0), ("\x03", 130))
  scenarios.run(main, autostart: false, () => {
    write_file("results.csv", two_games)
    editor = start_editor()
    editor.type_text(key)
    expect editor.wait_for_exit(1s) == exit_code
  })
}

test "it says why it can't start" with scenarios {
  scenarios.run(main, autostart: false, () => {
    expect run_command(command).stderr.contains("results.csv: no such file")

    write_file("results.csv", two_games + "Owls,1,Owls,2\n")
    refused = run_command(command)
    expect refused.exit_code == 1
    expect refused.stderr == "tiebreak: results.csv, line 4: Owls can't play itself\n"

    write_file("results.csv", two_games)
    expect run_command(command).stderr.contains("can't use the terminal")
    expect run_command("results.csv results.csv").stderr.contains("this isn't a rulebook")

    write_file("rules.md", "## Rules\n1. Most wins.\n2. Most goals.\n")
    expect run_command(command).stderr.starts_with("tiebreak: rules.md, line 3: Expected wins")
  })
}
