// Puts the working behind the playoffs into words, for the screen and for saved examples.
import ./explain { Line, name_list }
import ./league { League, Team }
import ./outcome { Outcome }
import ./playoffs { Contest, Entry, Playoffs, Stage, Status }
import ./rule { Rule }
import ./standings { Step }
import ./ties

// Follows these teams through their divisions' races and the seeding, to whether they're in.
pub fn seed_lines(season: League, rules: [Rule], playoffs: Playoffs, teams: [Team]) -> List<Line> {
  var parts = List<List<Line>>()
  for contest in playoffs.contests {
    // A race that's unresolved holds up every team.
    if not (contest.teams.any(team => teams.has(team)) or contest.is_unresolved_race()) { continue }

    steps = contest.ranked.steps.filter(
      tried => contest.stage is :race(_) or tried.tied.any(team => teams.has(team))
    )
    parts.push(contest_lines(season, rules, contest, steps, contest_result(season, contest)))
  }

  parts.push(verdict_lines(season, playoffs, teams))
  explain.paragraphs(parts)
}

// Sums them up as in "4 in, 4 out".
pub fn status_counts(playoffs: Playoffs) -> Text {
  Status.all
    .map(status => (playoffs.entries.count(entry => entry.status == status), status))
    .filter(((count, _)) => count > 0)
    .map(((count, status)) => "{count} {status.word}")
    .join(", ")
}

// Puts some of a contest's steps under its title, with `ending` below them.
pub fn contest_lines(
  season: League,
  rules: [Rule],
  contest: Contest,
  steps: [Step],
  ending: [Line],
) -> List<Line> {
  lines = steps.flat_map(tried => explain.step_lines(season, rules, tried)) + ending
  [Line { text: title(season, contest.stage), tone: :heading }]
    + lines.map(line => Line { ..line, text: "  {line.text}" })
}

fn title(season: League, stage: Stage) -> Text {
  match stage {
    :whole_league => "Seeding, as in the standings"
    :race(division) => "Division race: {season.division_names[division]}"
    :winners => "Seeding the division winners"
    :others => "Seeding the other teams, below the winners"
  }
}

fn contest_result(season: League, contest: Contest) -> List<Line> {
  var lines = explain.result_lines(season, contest.ranked, contest.teams)
  if contest.stage is :race(_) and not contest.is_unresolved_race() {
    winner = name_list(season, contest.first_place().teams)
    lines.push(Line { text: "  {winner} win the division.", tone: :settled })
  }

  lines
}

// Says why there are no seeds, if there are none.
pub fn hold_up(season: League, playoffs: Playoffs) -> Line? {
  races = ties.in_playoffs(playoffs).filter(tie => tie.stake is :first_in(_))
  if races.is_empty() { return none }
  Line { text: "No seeds: nothing separates {ties.describe(season, races)}.", tone: :unresolved }
}

fn verdict_lines(season: League, playoffs: Playoffs, teams: [Team]) -> List<Line> {
  var lines: List<Line> = [Line { text: Rule.playoffs(playoffs.berths).wording(), tone: :heading }]
  if hold_up(season, playoffs) is some(reason) {
    lines.push(Line { ..reason, text: "  {reason.text}" })
  }

  shown = playoffs.entries.filter(entry => teams.has(entry.team))
  for alike in shown.chunks_by(entry => (entry.seed, playoffs.winners.has(entry.team))) {
    tone = if alike[0].status is :undecided { explain.Tone.unresolved } else { explain.Tone.plain }
    lines.push(Line { text: "  {verdict(season, playoffs, alike)}.", tone })
  }

  lines
}

// `alike` is teams that have one seed, or that have none and are all winners or all not.
fn verdict(season: League, playoffs: Playoffs, alike: [Entry]) -> Text {
  first = alike[0]
  who = name_list(season, alike.map(entry => entry.team))
  status = first.status.word
  match first.seed {
    some(seed) if first.status is :undecided => {
      left = (playoffs.berths - seed + 1).with_noun("place")
      "{who} share seed {seed}, and are {status}, with {left} left for them"
    }
    some(seed) if first.is_shared => "{who} share seed {seed}, and are {status}"
    some(seed) => "{who} take seed {seed}, and are {status}"
    none if playoffs.entries.size <= playoffs.berths => "{who} are in, as every team has a place"
    none if not playoffs.winners.has(first.team) => "{who} are {status}"
    none if first.status is :qualified => "{who} are in, as every division's winner has a place"
    none => "{who} are {status}, as there are fewer places than divisions"
  }
}

// Names each team whose in, out or undecided differs, or returns none if there's no such team.
pub fn changes(season: League, before: Outcome, after: Outcome) -> Line? {
  had = before.playoffs?.statuses() else []
  has = after.playoffs?.statuses() else []
  var by_change = Map<Text, List<Team>>()
  for team in season.everyone() {
    change = match (had.get(team), has.get(team)) {
      (some(was), some(now)) if was != now => "go from {was.word} to {now.word}"
      (none, some(now)) => "are now {now.word}"
      (some(was), none) => "are no longer {was.word}"
      else => continue
    }

    by_change.get_or_insert(change, []).push(team)
  }

  if by_change.is_empty() { return none }

  sentences = by_change.map((change, teams) => "{name_list(season, teams)} {change}.")
  Line { text: "Playoffs: {sentences.join(" ")}", tone: :unresolved }
}
