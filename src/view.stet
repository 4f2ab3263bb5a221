// What the screen shows, and what each key does.
import extra/term_ui as ui
import extra/tui { Style }
import ./app { App }
import ./league { points_text }
import ./standings { Entry }
import ./tally { Tally }

const muted = Style { dim: true }
const warning = Style { color: :yellow, bold: true }

const standings_columns = [
  ui.TableColumn { title: "Place", width: :fixed(5), align: :right },
  ui.TableColumn { title: "Team" },
  ui.TableColumn { title: "Record", width: :fit, align: :right },
  ui.TableColumn { title: "Scored", width: :fit, align: :right },
  ui.TableColumn { title: "Allowed", width: :fit, align: :right },
  ui.TableColumn { title: "Settled by" },
]

pub fn show(edit state: App) {
  title_line(state)
  ui.panel("Rules", height: :at_most(10), () => rules_list(edit state))
  ui.panel("Standings", height: :fill, () => standings_table(edit state))
  if ui.is_pressed(:char('q'), help: "quit") { ui.quit() }
  ui.key_help()
}

fn title_line(state: App) {
  season = state.league
  ui.row(gap: 2, padding: (1, 0), () => {
    ui.label("League Tiebreak Writer", style: Style { bold: true })
    counts = "{season.names.size.with_noun("team")}, {season.games.size.with_noun("game")}"
    ui.label(counts, style: muted)
  })
}

fn rules_list(edit state: App) {
  sentences = state.rulebook.sentences
  state.selected = ui.list(
    "rules",
    sentences.size,
    state.selected,
    height: :fixed(min(sentences.size, 8)),
    at => ui.text("{at + 1}. {sentences[at].text}"),
  )
}

fn standings_table(edit state: App) {
  entries = state.standings.entries()
  totals = tally.schedules(state.league.names.size, state.league.games)
    .map(schedule => Tally.of(schedule, :all_games, []))
  state.selected_team = ui.table_list(
    "standings",
    standings_columns,
    entries.size,
    state.selected_team,
    (row, column) => {
      entry = entries[row]
      ui.label(
        standings_cell(state, entry, totals[entry.team], column),
        style: if entry.gap is none { Style {} } else { warning },
        align: standings_columns[column].align,
      )
    },
  )
}

fn standings_cell(state: App, entry: Entry, totals: Tally, column: Size) -> Text {
  match column {
    0 => if entry.gap is none { "{entry.position}" } else { "T-{entry.position}" }
    1 => state.league.names[entry.team]
    2 => totals.record()
    3 => points_text(totals.scored)
    4 => points_text(totals.allowed)
    _ if entry.gap is none and state.standings.deciding_sentence(entry.team) is some(sentence) =>
      "sentence {sentence + 1}"
    else => "unresolved"
  }
}
