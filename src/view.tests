// A Session runs the view with no terminal.
import ./helpers { circle, league_of, rulebook_of }

const down = "\x1b[B"

type Editor { state: App, session: ui.Session }

fn Editor.new(sentences: Str) -> Editor {
  Editor {
    state: App.new(league_of(circle), rulebook_of(sentences)),
    session: ui.Session.new((80, 30)),
  }
}

// Types the keys, and returns the screen's text with each run of spaces as one.
fn Editor.press(edit self, keys: Str) -> Text {
  @session.send_keys(keys)
  frame = @session.render((edit provider) => with ui.View = edit provider { show(edit @state) })
  frame.text().lines().map(line => line.words().list().join(" ")).join("\n")
}

test "the standings say which sentence settled each place, and show a tie as a tie" {
  var editor = Editor("Most wins. Most points.")
  screen = editor.press("2")
  expect screen.contains("2. Most points.")
  expect screen.contains("1 A 2-1 90 21 sentence 2")
  expect screen.contains("T-2 B 2-1 40 30 unresolved")
    and screen.contains("T-2 C 2-1 40 54 unresolved")
  expect screen.contains("4 D 1-2 9 61 sentence 1")
}

test "the selected sentence shows which teams it separates" {
  var editor = Editor("Most wins. Most wins head to head. Most points.")
  expect editor.press("").contains("Separates A = B = C > D > E")

  screen = editor.press(down + down)
  expect screen.contains("Reads as: Most points scored in all games.")
  expect screen.contains("Separates A > B = C")
  expect screen.contains("2. Most wins head to head. separates nobody")
}
