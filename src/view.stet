// What the screen shows, and what each key does.
import extra/term_ui as ui
import extra/tui { Style }
import ./app { App, Draft, Page, SaveRequest }
import ./effect
import ./explain { Line, Tone }
import ./explain_playoffs
import ./league { League, points_text }
import ./outcome { Outcome }
import ./playoffs { Playoffs }
import ./saving
import ./standings { Entry, Standings }
import ./tally { Tally }
import ./ties

const muted = Style { dim: true }
const warning = Style { color: :yellow, bold: true }

const max_rule_rows = 7
const max_note_rows = 3

const wording_help = """
  Begin with  most, fewest, highest, lowest or best
  then        wins, losses, record, points, points allowed, point difference
  Optionally  in games between the tied teams, in division games,
              if only two teams are tied, if three or more teams are tied,
              if they have all played each other (equally often),
              if they are all in the same division
  At the end of a sentence, or as one for the whole rulebook:
              when a team drops out, start over (or carry on)
              place only the leaders, and start over with the rest
  Playoffs:   The top 6 teams make the playoffs.
              Division winners take the top seeds.
              The highest seed plays the lowest.
  """

const playoffs_help = """
  No sentence says who makes the playoffs. Press a, and write one such as:
    The top 6 teams make the playoffs.
  If the results give divisions, you can also add:
    Division winners take the top seeds.
  To say who plays whom in the first round, add:
    The highest seed plays the lowest.
  Those two do nothing without the first.
  """

table tone_style(tone: Tone) -> Style {
  :heading    => Style { bold: true }
  :plain      => Style {}
  :muted      => muted
  :settled    => Style { color: :green }
  :unresolved => warning
}

table StandingsColumn | title: Str   | width: ui.Length | align: ui.Align {
  place               | "Place"      | :fixed(5)        | :right
  team                | "Team"       | :fill            | :left
  record              | "Record"     | :fit             | :right
  scored              | "Scored"     | :fit             | :right
  allowed             | "Allowed"    | :fit             | :right
  settled_by          | "Settled by" | :fill            | :left
}

table SeedColumn | title: Str | width: ui.Length {
  seed           | "Seed"     | :fit
  team           | "Team"     | :weighted(3)
  division       | "Division" | :weighted(2)
  race           | ""         | :fit
  record         | "Record"   | :fit
  status         | "Playoffs" | :fit
}

// `file` is where the rulebook is saved.
pub fn show(edit state: App, file: Path) {
  // Whatever was pressed, the search only gets one turn here, so keys and signals are still heard.
  claim App.continue_search.calls.size <= 1

  title_line(state)
  title = if state.is_saved() { "Rules" } else { "Rules (not saved)" }
  ui.panel(title, height: :fit, padding: (1, 0), () => rules_list(edit state))
  if state.draft is none {
    page_tabs(edit state)
    current_page(edit state)
    if state.playoff_changes is some(changes) { short_note("changes", changes) }
    shortcuts(edit state)
  } else {
    // As one component, the draft and its preview get Page Up and Page Down before the rules do.
    ui.component("drafting", () => draft_editor(edit state))
  }

  if state.notice is some(notice) { indented_line(notice) }
  ui.key_help()
  working_dialog(edit state)
  question_dialog(edit state, file)
  if state.is_searching() and ui.every("search", 1ms) { state.continue_search() }
  save_when_ready(edit state, file)
}

fn shortcuts(edit state: App) {
  if ui.is_pressed(:char('a'), help: "add") { state.start_adding() }
  if not state.rulebook.sentences.is_empty() {
    if ui.is_pressed(:char('e'), help: "edit") { state.start_editing() }
    if ui.is_pressed(:char('d'), help: "delete") { state.delete_selected() }
    if ui.is_pressed(:char('['), help: "up") { state.move_selected(-1) }
    if ui.is_pressed(:char(']'), help: "down") { state.move_selected(1) }
  }

  if state.page is :standings and ui.is_pressed(:enter, help: "why") { state.explain_team() }
  if state.page is :flips and ui.is_pressed(:enter, help: "why") { state.explain_finding() }
  if state.page is :playoffs and ui.is_pressed(:enter, help: "why") { state.explain_seed() }
  if state.can_undo() and ui.is_pressed(:char('u'), help: "undo") { state.undo() }
  if ui.is_pressed(:char('s'), help: "save") { state.request_save(SaveRequest {}) }
  if ui.is_pressed(:char('q'), help: "quit") {
    if state.is_saved() { ui.quit() } else { state.question = :quit_unsaved }
  }
}

fn title_line(state: App) {
  season = state.league
  ui.row(gap: 2, padding: (1, 0), () => {
    ui.label("League Tiebreak Writer", style: Style { bold: true })
    counts = "{season.names.size.with_noun("team")}, {season.games.size.with_noun("game")}"
    ui.label(counts, style: muted)
    ui.spacer()
    verdict(state)
  })
}

fn verdict(state: App) {
  // The same teams may be tied both in the standings and in the playoffs.
  real_ties = Set.of(ties.all(state.outcome).map(tie => tie.teams)).size
  near_ties = state.search.findings.size
  if real_ties > 0 {
    ui.label(real_ties.with_noun("unresolved tie"), style: warning)
  } else if state.is_searching() {
    ui.label("flipping results…", style: muted)
  } else if near_ties > 0 {
    ui.label("{near_ties.with_noun("flip leaves", "flips leave")} a tie", style: warning)
  } else {
    ui.label("no flip leaves a tie", style: tone_style(:settled))
  }
}

fn rules_list(edit state: App) {
  sentences = state.rulebook.sentences
  rules = state.rulebook.rules()
  height = min(sentences.size + 1, max_rule_rows)
  if sentences.is_empty() {
    return ui.label("No rules yet. Press a to add one.", style: muted)
  }

  selected = ui.list(
    "rules",
    sentences.size,
    state.selected,
    takes_focus: state.draft is none,
    height: :fixed(height),
    at => ui.row(gap: 1, () => {
      ui.label("{at + 1}.")
      ui.text(sentences[at].text, width: :fill)
      ui.label(effect.summary(rules, state.outcome, at), style: muted)
    }),
  )
  if state.draft is none { state.selected = selected }
  ui.autofocus("rules")
}

// Shows what the draft would do as it's typed, or else why it isn't understood.
fn draft_editor(edit state: App) {
  edit draft = state.draft else return
  var is_entered = false
  ui.panel("Sentence {draft.at + 1} (Enter accepts it)", height: :fit, padding: (1, 0), () => {
    is_entered =
      ui.text_input("draft", edit draft.text, placeholder: "Type a sentence", max_rows: 3)
    ui.autofocus("draft")
  })

  if ui.has_changed("typed", draft.text) { ui.scroll_to("preview", 0) }

  preview = preview_lines(state, state.draft else panic("it's still open"))
  ui.panel("Preview (Page Up and Page Down scroll it)", height: :fill, padding: (1, 0), () => {
    ui.scroll_list("preview", preview.size, takes_focus: false, at => indented_line(preview[at]))
  })

  if is_entered { state.accept_draft() }
  if ui.is_pressed(:escape, help: "cancel") { state.draft = none }
}

fn preview_lines(state: App, draft: Draft) -> List<Line> {
  book = state.rulebook_with(draft) catch e {
    problem = Line { text: e.problem, tone: :unresolved }
    help = wording_help.lines().map(text => Line { text })
    return if draft.text.is_blank() { help } else { [problem] + help }
  }

  rules = book.rules()
  outcome = Outcome.of(state.league, rules)
  var lines: List<Line> = [effect.reading(rules[draft.at])]

  // This goes just below how the sentence is read, where it's seen without scrolling.
  if explain_playoffs.changes(state.league, state.outcome, outcome) is some(changes) {
    lines.push(changes)
  }

  lines + effect.lines(state.league, rules, outcome, draft.at)
}

fn page_tabs(edit state: App) {
  titles = Page.all.map(page => "{Int(page) + 1} {page.title}")
  var chosen = Size(Int(state.page))
  ui.row(() => {
    ui.tabs("pages", titles.map(title => title[..]), edit chosen, takes_focus: false)
    ui.spacer()
    ui.label("←→ page  Tab other pane ", style: muted)
  })

  state.page = Page.all[chosen]
  for page in Page.all {
    if ui.is_pressed(:char(Char(u8('1' + Int(page))))) { state.page = page }
  }
}

fn current_page(edit state: App) {
  match state.page {
    :sentence => sentence_page(state)
    :standings => ui.panel("Standings", height: :fill, () => standings_table(edit state))
    :flips =>
      ui.panel("Flipping one result", height: :fill, padding: (1, 0), () => flips_page(edit state))
    :playoffs =>
      ui.panel("Playoffs", height: :fill, padding: (1, 0), () => playoffs_page(edit state))
  }
}

fn sentence_page(state: App) {
  if state.rulebook.sentences.is_empty() {
    return ui.panel(
      "What a sentence can say",
      height: :fill,
      padding: (1, 0),
      () => ui.text(wording_help),
    )
  }

  rules = state.rulebook.rules()
  lines = [effect.reading(rules[state.selected])]
    + effect.lines(state.league, rules, state.outcome, state.selected)
  ui.panel("What sentence {state.selected + 1} does", height: :fill, padding: (1, 0), () => {
    scrolling_lines("sentence {state.selected}", lines)
  })
}

fn scrolling_lines(name: Str, lines: [Line]) {
  ui.scroll_list(name, lines.size, at => indented_line(lines[at]))
}

// A line that wraps keeps its indent.
fn indented_line(line: Line) {
  words = line.text.trim_start()
  ui.row(() => {
    ui.label("", width: :fixed(line.text.size - words.size))
    ui.text(words, style: tone_style(line.tone), width: :fill)
  })
}

fn standings_table(edit state: App) {
  ranked = state.outcome.standings
  entries = ranked.entries()
  columns = StandingsColumn.all
  totals = tally.season_totals(state.league)
  ui.autofocus("standings")
  state.selected_team = ui.table_list(
    "standings",
    columns.map(column => ui.TableColumn {
      title: column.title,
      width: column.width,
      align: column.align,
    }),
    entries.size,
    state.selected_team,
    (row, column) => {
      entry = entries[row]
      ui.label(
        standings_cell(state.league, ranked, entry, totals[entry.team], columns[column]),
        style: if entry.gap is none { Style {} } else { warning },
        align: columns[column].align,
      )
    },
  )
}

fn standings_cell(
  season: League,
  ranked: Standings,
  entry: Entry,
  totals: Tally,
  column: StandingsColumn,
) -> Text {
  match column {
    :place => if entry.gap is none { "{entry.position}" } else { "T-{entry.position}" }
    :team => season.names[entry.team]
    :record => totals.record()
    :scored => points_text(totals.scored)
    :allowed => points_text(totals.allowed)
    :settled_by if entry.gap is none and ranked.deciding_sentence(entry.team) is some(sentence) =>
      "sentence {sentence + 1}"
    :settled_by => "unresolved"
  }
}

fn playoffs_page(edit state: App) {
  playoffs = state.outcome.playoffs else return ui.text(playoffs_help)
  if explain_playoffs.hold_up(state.league, playoffs) is some(reason) {
    short_note("hold-up", reason)
  }

  columns =
    SeedColumn.all.filter(column => state.league.has_divisions() or column is not :division | :race)
  totals = tally.season_totals(state.league)
  ui.autofocus("playoffs")
  state.selected_seed = ui.table_list(
    "playoffs",
    columns.map(column => ui.TableColumn { title: column.title, width: column.width }),
    playoffs.entries.size,
    state.selected_seed,
    (row, column) => {
      entry = playoffs.entries[row]
      ui.label(
        seed_cell(state.league, playoffs, entry, totals[entry.team], columns[column]),
        style: status_style(entry.status),
      )
    },
  )
}

table status_style(status: playoffs.Status) -> Style {
  :qualified  => Style { color: :green }
  :eliminated => Style {}
  :undecided  => warning
}

fn seed_cell(
  season: League,
  playoffs: Playoffs,
  entry: playoffs.Entry,
  totals: Tally,
  column: SeedColumn,
) -> Text {
  match column {
    :seed => match entry.seed {
      some(seed) => if entry.is_shared { "T-{seed} unresolved" } else { "{seed}" }
      none => "-"
    }
    :team => season.names[entry.team]
    :division => season.division_name(entry.team) else panic("the column is only for divisions")
    :race if playoffs.winners.has(entry.team) => "winner"
    :race if entry.seed is none and playoffs.tie_around(entry.team).size > 1 => "tied for first"
    :race => ""
    :record => totals.record()
    :status => entry.status.word
  }
}

// A note that names many teams scrolls, so that it can't crowd out the page.
fn short_note(name: Str, note: Line) {
  ui.scroll(name, height: :at_most(max_note_rows), () => indented_line(note))
}

fn flips_page(edit state: App) {
  findings = state.search.findings
  if state.is_searching() {
    ui.progress_bar(state.search.games_done, state.league.games.size)
  } else {
    tried = state.search.flips_tried.with_noun("flip")
    ui.text("Tried {tried}. Those that leave a new unresolved tie: {findings.size}.", style: muted)
  }

  ui.autofocus("flips")
  state.selected_finding = ui.list("flips", findings.size, state.selected_finding, at => {
    finding = findings[at]
    tied = ties.describe(state.league, finding.ties)
    ui.text("{if finding.is_marked() { "! " } else { "" }}If {finding.flip.describe(state.league)}")
    indented_line(Line { text: "  nothing separates {tied}", tone: :unresolved })
    if finding.mark(state.league) is some(mark) {
      indented_line(Line { text: "  {mark}", tone: :unresolved })
    }
  })
}

fn working_dialog(edit state: App) {
  working = state.working else return
  ui.dialog("working", working.title, width: :percent(100), height: :percent(100), () => {
    scrolling_lines("steps", working.lines)
    if ui.is_pressed(:escape, help: "close") or ui.is_pressed(:enter) { state.working = none }
    ui.key_help()
  })
}

fn question_dialog(edit state: App, file: Path) {
  question = state.question else return
  ui.dialog("{question}", "Not saved", width: :fixed(60), gap: 1, () => {
    match question {
      :quit_unsaved => {
        ui.text("The rules have changes that aren't saved.")
        if ui.is_pressed(:char('s'), help: "save and quit") {
          state.request_save(SaveRequest { then_quits: true })
        }

        if ui.is_pressed(:char('x'), help: "quit without saving") { ui.quit() }
      }
      :replace_changed_file => {
        ui.text("Someone else has changed the rules in {file.display()}.")
        if ui.is_pressed(:char('r'), help: "replace theirs") {
          state.request_save(SaveRequest { overwrites: true })
        }
      }
    }

    if ui.is_pressed(:escape, help: "go back") { state.question = none }
    ui.key_help()
  })
}

// The dialog takes every key, so the rules that are saved are those that were asked for.
fn save_when_ready(edit state: App, file: Path) {
  request = state.save_request else return
  if state.is_searching() {
    return ui.dialog("saving", "Not saved yet", width: :fixed(60), gap: 1, () => {
      ui.text("The rules will be saved when every flip has been tried.")
      ui.progress_bar(state.search.games_done, state.league.games.size)
      if ui.is_pressed(:escape, help: "don't save") { state.save_request = none }
      ui.key_help()
    })
  }

  state.save_request = none
  if saving.save(edit state, file, request.overwrites) and request.then_quits { ui.quit() }
}
