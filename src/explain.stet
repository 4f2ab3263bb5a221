// Puts the working behind the standings into words, for the screen and for saved examples.
import unicode
import ./league { League, Team, points_text }
import ./prose
import ./rule { Comparison, Measure, Rule, Scope }
import ./standings { Gap, Standings, Step }
import ./step { Row, Skip }
import ./tally { Tally }

pub type Tone = heading | plain | muted | settled | unresolved

pub data Line { text: Text, tone: Tone = :plain }

// Follows a tie from how it arose to how it ends. `teams` is one that `tie_around` returned.
pub fn tie_lines(season: League, rules: [Rule], ranked: Standings, teams: [Team]) -> List<Line> {
  var parts = List<List<Line>>()
  if teams.size < season.names.size and ranked.first_split() is some(split) {
    parts.push(origin_lines(season, rules, split, teams))
  }

  for tried in ranked.steps {
    if tried.tied.all(other => teams.has(other)) { parts.push(step_lines(season, rules, tried)) }
  }

  parts.push(result_lines(season, ranked, teams))
  paragraphs(parts)
}

fn origin_lines(season: League, rules: [Rule], split: Step, teams: [Team]) -> List<Line> {
  :compared(rows) = split.reading else panic("a skipped sentence separates nobody")
  heading = "Sentence {split.sentence + 1} leaves {name_list(season, teams)} tied"
  measure = comparison_at(rules, split.sentence).measure
  [Line { text: heading, tone: :heading }]
    + row_lines(season, measure, rows.filter(row => teams.has(row.team)))
    + next_lines(season, split, teams)
}

table gap_reason(gap: Gap) -> Str {
  :out_of_sentences => "no sentence is left to separate them"
  :restart_unstated => "the rules don't say whether to start over when a team drops out"
}

pub fn result_lines(season: League, ranked: Standings, teams: [Team]) -> List<Line> {
  places = ranked.places.filter(place => place.teams.all(team => teams.has(team)))
  finish = order(season, places.map(place => place.teams))
  var lines: List<Line> = [Line { text: "Result: {finish}", tone: :heading }]
  for place in places {
    gap = place.gap else continue
    text = "  {name_list(season, place.teams)} are unresolved: {gap_reason(gap)}."
    lines.push(Line { text, tone: :unresolved })
  }

  lines
}

pub fn paragraphs(parts: [List<Line>]) -> List<Line> { parts.join([Line { text: "" }]) }

pub fn step_lines(season: League, rules: [Rule], tried: Step) -> List<Line> {
  comparison = comparison_at(rules, tried.sentence)
  who = if tried.tied.size == season.names.size {
    "the whole league"
  } else {
    name_list(season, tried.tied)
  }

  var lines: List<Line> = [Line { text: "Sentence {tried.sentence + 1}, on {who}", tone: :heading }]
  match tried.reading {
    :skipped(skip) =>
      lines.push(Line { text: "  Skipped: {skip_reason(season, comparison.scope, skip)}." })
    :compared(rows) => {
      lines += verdict_lines(season, tried)
      lines += row_lines(season, comparison.measure, rows)
      lines += counted_games(season, comparison.scope, tried.tied)
    }
  }

  lines
}

fn comparison_at(rules: [Rule], sentence: Size) -> Comparison {
  :compare(comparison) = rules[sentence] else panic("only a comparison makes a step")
  comparison
}

fn skip_reason(season: League, scope: Scope, skip: Skip) -> Text {
  match skip {
    :unmet(condition) => "it applies {condition.wording}"
    :no_games(team) if scope is :own_division => "{season.names[team]} played no division game"
    :no_games(team) => "{season.names[team]} played none of the others"
  }
}

fn row_lines(season: League, measure: Measure, rows: [Row]) -> List<Line> {
  cells: List<List<Text>> = rows
    .sorted_by(row => -row.score)
    .map(row => [season.names[row.team], amount(measure, row.tally)])
  unicode.format_table(cells, []).lines().map(line => Line { text: "  {line}" })
}

fn amount(measure: Measure, totals: Tally) -> Text {
  match measure {
    :wins => totals.wins.with_noun("win")
    :losses => totals.losses.with_noun("loss", "losses")
    :win_percentage => {
      tenths = totals.win_share(1000) else panic("a team with no games isn't compared")
      "{totals.record()} ({tenths / 10}.{tenths % 10}%)"
    }
    :points_scored => "{points_text(totals.scored)} scored"
    :points_allowed => "{points_text(totals.allowed)} allowed"
    :point_difference => {
      sign = if totals.scored > totals.allowed { "+" } else { "" }
      "{sign}{points_text(totals.scored - totals.allowed)}"
    }
  }
}

// All games would be too many to list.
fn counted_games(season: League, scope: Scope, tied: [Team]) -> List<Line> {
  games = match scope {
    :all_games => return []
    :between_tied => season.games.filter(game => tied.has(game.home) and tied.has(game.away))
    :own_division => season.games.filter(game => {
      season.divisions.get(game.home) == season.divisions.get(game.away)
        and (tied.has(game.home) or tied.has(game.away))
    })
  }

  games.map(game => Line { text: "  Counts {season.describe(game)}", tone: :muted })
}

fn verdict_lines(season: League, tried: Step) -> List<Line> {
  if not tried.separates() { return [Line { text: "  Separates nobody." }] }

  level = tried.groups.filter(group => group.size > 1)
  split = if tried.next is :stated(:leaders_first, _) {
    tried.groups.map(group => name_list(season, group)).join(" > ")
  } else {
    order(season, tried.groups)
  }

  [Line { text: "  Separates {split}", tone: :settled }]
    + level.flat_map(group => next_lines(season, tried, group))
}

// Says what happens to a group that this step has left level.
fn next_lines(season: League, split: Step, group: [Team]) -> List<Line> {
  who = name_list(season, group)
  match split.next {
    :makes_no_difference => []
    :stated(:start_over, source) | :stated(:leaders_first, source) => [
      Line { text: "  {who} start over, by sentence {source + 1}." },
    ]
    :stated(:carry_on, source) => [Line { text: "  {who} carry on, by sentence {source + 1}." }]
    :unstated => [Line { text: "  Nothing says whether {who} start over.", tone: :unresolved }]
  }
}

// Writes groups of level teams as in "Hawks > Foxes = Owls".
fn order(season: League, groups: [List<Team>]) -> Text {
  groups.map(group => group.map(team => season.names[team]).join(" = ")).join(" > ")
}

// Writes teams as in "Foxes, Hawks and Owls".
pub fn name_list(season: League, teams: [Team]) -> Text {
  prose.list(teams.map(team => season.names[team]))
}
