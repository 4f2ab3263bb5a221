// The state of the editor, and what the commissioner can do to it. Nothing here uses a port.
import ./explain { Line }
import ./explain_playoffs
import ./flips { Search }
import ./league { League }
import ./outcome { Outcome }
import ./playoffs
import ./rulebook { Rulebook, Sentence }
import ./standings
import ./working { Working }

// How many games the search reads between one look at the keyboard and the next.
const games_per_turn = 500_000

// What the lower part of the screen shows.
pub table Page | title: Str {
  sentence     | "Sentence"
  standings    | "Standings"
  flips        | "Flips"
  playoffs     | "Playoffs"
}

// A sentence that's being typed. It goes in at `at`, either before what's there or in place of it.
pub data Draft { at: Size, is_replacement: Bool, text: Text }

// What the editor needs an answer to before it goes on.
pub type Question = quit_unsaved | replace_changed_file

// A save that's been asked for. It waits for the search, which the examples come from.
pub data SaveRequest { overwrites: Bool = false, then_quits: Bool = false }

data Version { rulebook: Rulebook, selected: Size }

// The state is copied for every key, so its large parts are frozen.
pub type App {
  pub readonly league: Frozen<League>,
  pub readonly rulebook: Rulebook,
  pub readonly outcome: Frozen<Outcome>,
  pub readonly search: Frozen<Search> = Frozen.of(Search.new()),
  // The rules that the file had when it was last read or saved.
  pub saved: Rulebook,
  history: List<Frozen<Version>> = [],
  pub draft: Draft? = none,
  pub working: Frozen<Working>? = none,
  pub question: Question? = none,
  pub save_request: SaveRequest? = none,
  pub notice: Line? = none,
  // Whose in, out or undecided the last change to the rules altered.
  pub readonly playoff_changes: Line? = none,
  pub page: Page = :sentence,
  pub selected: Size = 0,
  pub selected_team: Size = 0,
  pub selected_finding: Size = 0,
  pub selected_seed: Size = 0,
}
  // The standings and the playoffs on the screen are never those of an earlier rulebook.
  claim @outcome.standings == standings.rank(@league, @rulebook.rules())
  claim @outcome.playoffs == playoffs.decide(@league, @rulebook.rules())

pub fn App.new(take season: League, take book: Rulebook) -> App {
  outcome = Frozen.of(Outcome.of(season, book.rules()))
  App { league: Frozen.of(season), rulebook: book, saved: book, outcome }
}

pub fn App.is_searching(self) -> Bool { not @search.is_done(@league) }

pub fn App.continue_search(edit self) {
  // A flip takes about as many steps as the real results do, and each reads its teams' games.
  seasons_per_flip = max(@outcome.work() / @league.names.size, 1)
  game_count = games_per_turn.ceil_div(seasons_per_flip * @league.games.size)
  var search = @search.value
  search.advance(@league, @rulebook.rules(), @outcome, game_count)
  @search = Frozen.of(search)
}

pub fn App.is_saved(self) -> Bool { @rulebook == @saved }

pub fn App.request_save(edit self, request: SaveRequest) {
  @question = none
  @save_request = request
}

pub fn App.explain_team(edit self) {
  team = @outcome.standings.entries()[@selected_team].team
  @working = Frozen.of(Working.of_place(@league, @rulebook.rules(), @outcome.standings, team))
}

pub fn App.explain_seed(edit self) {
  playoffs = @outcome.playoffs else return
  entry = playoffs.entries[@selected_seed]
  @working = Frozen.of(Working.of_seed(@league, @rulebook.rules(), playoffs, entry))
}

pub fn App.explain_finding(edit self) {
  finding = @search.findings.get(@selected_finding) else return
  @working = Frozen.of(Working.of_flip(@league, @rulebook.rules(), finding))
}

pub fn App.start_adding(edit self) {
  at = if @rulebook.sentences.is_empty() { 0 } else { @selected + 1 }
  @draft = Draft { at, is_replacement: false, text: "" }
}

pub fn App.start_editing(edit self) {
  sentence = @rulebook.sentences.get(@selected) else return
  @draft = Draft { at: @selected, is_replacement: true, text: sentence.text }
}

// Returns the rulebook as it would be with the draft, or fails with the reason that it can't be.
pub fn App.rulebook_with(self, draft: Draft) -> Rulebook {
  var book = @rulebook
  if draft.is_replacement { book.remove(draft.at) }
  book.insert(draft.at, Sentence(draft.text, @league.has_divisions()))
  book
}

// A draft that isn't understood stays open, and the screen is already saying why.
pub fn App.accept_draft(edit self) {
  draft = @draft else return
  book = @rulebook_with(draft) catch _ { return }
  @change_to(book, draft.at)
  @draft = none
}

pub fn App.delete_selected(edit self) {
  if @rulebook.sentences.is_empty() { return }

  var book = @rulebook
  book.remove(@selected)
  @change_to(book, if @selected == book.sentences.size { max(@selected - 1, 0) } else { @selected })
}

pub fn App.move_selected(edit self, offset: Int) {
  target = @selected + offset
  if not (0 <= target < @rulebook.sentences.size) { return }

  var book = @rulebook
  book.swap(@selected, target)
  @change_to(book, target)
}

pub fn App.can_undo(self) -> Bool { not @history.is_empty() }

pub fn App.undo(edit self) {
  earlier = @history.pop() else return
  @show(earlier.rulebook, earlier.selected)
}

fn App.change_to(edit self, take book: Rulebook, selected: Size) {
  if book == @rulebook { return }

  @history.push(Frozen.of(Version { rulebook: @rulebook, selected: @selected }))
  @show(book, selected)
}

// Everything that follows from the rulebook is worked out again here.
fn App.show(edit self, take book: Rulebook, selected: Size) {
  outcome = Outcome.of(@league, book.rules())
  @playoff_changes = explain_playoffs.changes(@league, @outcome, outcome)
  @outcome = Frozen.of(outcome)
  @search = Frozen.of(Search.new())
  @notice = none
  @rulebook = book
  @selected = selected
}
