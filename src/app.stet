// The state of the editor, and what the commissioner can do to it. Nothing here uses a port.
import ./league { League }
import ./rulebook { Rulebook }
import ./standings { Standings }

// What the lower part of the screen shows.
pub table Page | title: Str {
  sentence     | "Sentence"
  standings    | "Standings"
}

// The state is copied for every key, so its large parts are frozen.
pub data App {
  league: Frozen<League>,
  rulebook: Rulebook,
  standings: Frozen<Standings>,
  page: Page = :sentence,
  selected: Size = 0,
  selected_team: Size = 0,
}

pub fn App.new(take season: League, take book: Rulebook) -> App {
  ranked = standings.rank(season.names.size, season.games, book.rules())
  App { league: Frozen.of(season), rulebook: book, standings: Frozen.of(ranked) }
}
