// What the screen shows, and what each key does.
import extra/term_ui as ui
import extra/tui { Style }
import ./app { App, Page }
import ./explain { Line, Tone }
import ./league { points_text }
import ./standings { Entry }
import ./tally { Tally }

const muted = Style { dim: true }
const warning = Style { color: :yellow, bold: true }

const max_rule_rows = 7

table tone_style(tone: Tone) -> Style {
  :heading    => Style { bold: true }
  :plain      => Style {}
  :muted      => muted
  :settled    => Style { color: :green }
  :unresolved => warning
}

const standings_columns = [
  ui.TableColumn { title: "Place", width: :fixed(5), align: :right },
  ui.TableColumn { title: "Team" },
  ui.TableColumn { title: "Record", width: :fit, align: :right },
  ui.TableColumn { title: "Scored", width: :fit, align: :right },
  ui.TableColumn { title: "Allowed", width: :fit, align: :right },
  ui.TableColumn { title: "Settled by" },
]

pub fn show(edit state: App) {
  title_line(state)
  ui.panel("Rules", height: :fit, padding: (1, 0), () => rules_list(edit state))
  page_tabs(edit state)
  current_page(edit state)
  if ui.is_pressed(:char('q'), help: "quit") { ui.quit() }
  ui.key_help()
}

fn title_line(state: App) {
  season = state.league
  ui.row(gap: 2, padding: (1, 0), () => {
    ui.label("League Tiebreak Writer", style: Style { bold: true })
    counts = "{season.names.size.with_noun("team")}, {season.games.size.with_noun("game")}"
    ui.label(counts, style: muted)
  })
}

fn rules_list(edit state: App) {
  sentences = state.rulebook.sentences
  rules = state.rulebook.rules()
  height = min(sentences.size + 1, max_rule_rows)
  state.selected = ui.list("rules", sentences.size, state.selected, height: :fixed(height), at => {
    ui.row(gap: 1, () => {
      ui.label("{at + 1}.")
      ui.text(sentences[at].text, width: :fill)
      ui.label(explain.sentence_summary(rules, state.standings, at), style: muted)
    })
  })
}

fn page_tabs(edit state: App) {
  titles = Page.all.map(page => "{Int(page) + 1} {page.title}")
  var chosen = Size(Int(state.page))
  ui.tabs("pages", titles.map(title => title[..]), edit chosen, takes_focus: false)
  state.page = Page.all[chosen]
  for page in Page.all {
    if ui.is_pressed(:char(Char(u8('1' + Int(page))))) { state.page = page }
  }
}

fn current_page(edit state: App) {
  match state.page {
    :sentence => sentence_page(state)
    :standings => ui.panel("Standings", height: :fill, () => standings_table(edit state))
  }
}

fn sentence_page(state: App) {
  sentence = state.rulebook.sentences.get(state.selected) else return ui.spacer()
  reads_as = Line { text: "Reads as: {sentence.rule.wording()}", tone: :muted }
  steps =
    explain.sentence_lines(state.league, state.rulebook.rules(), state.standings, state.selected)
  ui.panel("What sentence {state.selected + 1} does", height: :fill, padding: (1, 0), () => {
    scrolling_lines("sentence {state.selected}", [reads_as] + steps)
  })
}

fn scrolling_lines(name: Str, lines: [Line]) {
  ui.scroll_list(name, lines.size, at => indented_line(lines[at]))
}

// A line that wraps keeps its indent.
fn indented_line(line: Line) {
  words = line.text.trim_start()
  ui.row(() => {
    ui.label("", width: :fixed(line.text.size - words.size))
    ui.text(words, style: tone_style(line.tone), width: :fill)
  })
}

fn standings_table(edit state: App) {
  entries = state.standings.entries()
  totals = tally.schedules(state.league.names.size, state.league.games)
    .map(schedule => Tally.of(schedule, :all_games, []))
  state.selected_team = ui.table_list(
    "standings",
    standings_columns,
    entries.size,
    state.selected_team,
    (row, column) => {
      entry = entries[row]
      ui.label(
        standings_cell(state, entry, totals[entry.team], column),
        style: if entry.gap is none { Style {} } else { warning },
        align: standings_columns[column].align,
      )
    },
  )
}

fn standings_cell(state: App, entry: Entry, totals: Tally, column: Size) -> Text {
  match column {
    0 => if entry.gap is none { "{entry.position}" } else { "T-{entry.position}" }
    1 => state.league.names[entry.team]
    2 => totals.record()
    3 => points_text(totals.scored)
    4 => points_text(totals.allowed)
    _ if entry.gap is none and state.standings.deciding_sentence(entry.team) is some(sentence) =>
      "sentence {sentence + 1}"
    else => "unresolved"
  }
}
