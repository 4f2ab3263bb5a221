// Puts the first round into words, for the screen and for saved examples.
import ./explain { Line, name_list }
import ./explain_playoffs { hold_up }
import ./first_round { Round, Slot }
import ./league { League }
import ./playoffs { Entry, Playoffs }
import ./ties

// Sums it up as in "2 byes, 2 games".
pub fn counts(playoffs: Playoffs) -> Text {
  round = first_round.draw(playoffs)
  if round.is_empty() { return "no first round" }

  games = round.games.size.with_noun("game")
  if round.byes.is_empty() { games } else { "{round.byes.size.with_noun("bye")}, {games}" }
}

pub fn whole(season: League, playoffs: Playoffs) -> List<Line> {
  round_lines(season, playoffs, first_round.draw(playoffs))
}

// Lists just the games and byes that this team has, or might have.
pub fn for_team(season: League, playoffs: Playoffs, entry: Entry) -> List<Line> {
  round_lines(season, playoffs, first_round.draw(playoffs).open_to(playoffs, entry))
}

// Lists the byes and then the games, below the reason for any place in them that has no team.
fn round_lines(season: League, playoffs: Playoffs, round: Round) -> List<Line> {
  if playoffs.berths == 1 {
    return [Line { text: "With one place, there's no first round." }]
  }

  var lines = reasons(season, playoffs, round.slots())
  for bye in round.byes {
    lines.push(Line { text: "{subject(season, bye, "have", "has")} a bye" })
  }

  for game in round.games {
    lines.push(Line {
      text: "{subject(season, game.higher, "play", "plays")} {slot_words(season, game.lower)}",
    })
  }

  [Line { text: "First round", tone: :heading }]
    + lines.map(line => Line { ..line, text: "  {line.text}" })
}

// Names the teams of each tie once, since there may be hundreds of them for hundreds of places.
fn reasons(season: League, playoffs: Playoffs, slots: [Slot]) -> List<Line> {
  if hold_up(season, playoffs) is some(reason) { return [reason] }

  ties.in_playoffs(playoffs).filter_map(tie => {
    :seed(first) = tie.stake else return none
    last = min(first + tie.teams.size - 1, playoffs.berths)
    if not slots.any(place => first <= place.seed <= last) { return none }

    seeds = if first == last { "Seed {first} is" } else { "Seeds {first} to {last} are" }
    text = "{seeds} unresolved: nothing separates {name_list(season, tie.teams)}."
    Line { text, tone: :unresolved }
  })
}

// Begins a line as in "Dogs (1) play", or "Seed 1 (unresolved) plays".
fn subject(season: League, place: Slot, plural: Str, singular: Str) -> Text {
  if place.team is none { return "Seed {place.seed} (unresolved) {singular}" }
  "{slot_words(season, place)} {plural}"
}

fn slot_words(season: League, place: Slot) -> Text {
  team = place.team else return "seed {place.seed} (unresolved)"
  "{season.names[team]} ({place.seed})"
}
