// Ranks a league by a rulebook, and keeps every step of the working.
import ./league { Game, Team }
import ./rule { Comparison, Restart, Rule }
import ./step { Reading }
import ./tally { Meeting }

// What the rulebook does with teams that are still level after a sentence has separated others.
pub type Next =
  // No sentence so far depends on who is tied, so starting over would only repeat them.
  | makes_no_difference
  | stated(restart: Restart, sentence: Size)
  | unstated

// One sentence, tried on one tie. `groups` has the best first, and is just `[tied]` if the sentence
// separated nobody.
pub data Step {
  sentence: Size,
  tied: List<Team>,
  reading: Reading,
  groups: List<List<Team>>,
  next: Next,
}

// Why the rules can't settle a tie.
pub type Gap = out_of_sentences | restart_unstated

// One team, or several that the rules can't separate, in which case `gap` says why.
pub data Place { teams: List<Team>, gap: Gap? }

pub data Standings { places: List<Place>, steps: List<Step> }

pub fn rank(team_count: Size, games: [Game], rules: [Rule]) -> Standings {
  everyone = List.filled_by(team_count, team => Team(team))
  settle(tally.schedules(team_count, games), rules, everyone, 0)
}

// Ranks the tied teams, beginning at the sentence `first`.
fn settle(schedules: [List<Meeting>], rules: [Rule], tied: [Team], first: Size) -> Standings {
  if tied.size <= 1 { return one_place(tied, none) }

  var steps = List<Step>()
  for sentence in first..rules.size {
    :compare(comparison) = rules[sentence] else continue
    tried = try_sentence(schedules, rules, sentence, comparison, tied)
    steps.push(tried)
    if tried.separates() {
      below = settle_groups(schedules, rules, tried)
      return Standings { places: below.places, steps: steps + below.steps }
    }
  }

  Standings { ..one_place(tied, :out_of_sentences), steps }
}

fn settle_groups(schedules: [List<Meeting>], rules: [Rule], split: Step) -> Standings {
  var all = Standings { places: [], steps: [] }
  for group in split.groups {
    ranked = match split.resumes_at() {
      some(sentence) => settle(schedules, rules, group, sentence)
      none => one_place(group, :restart_unstated)
    }

    all.places += ranked.places
    all.steps += ranked.steps
  }

  all
}

fn one_place(teams: [Team], gap: Gap?) -> Standings {
  Standings { places: [Place { teams, gap: if teams.size > 1 { gap } else { none } }], steps: [] }
}

fn try_sentence(
  schedules: [List<Meeting>],
  rules: [Rule],
  sentence: Size,
  comparison: Comparison,
  tied: [Team],
) -> Step {
  reading = step.compare(schedules, comparison, tied)
  next = next_after(rules, sentence, comparison)
  groups: List<List<Team>> = match reading {
    :skipped(_) => [copy tied]
    :compared(rows) if next is :stated(:leaders_first, _) => step.leaders_and_rest(rows)
    :compared(rows) => step.groups_by_score(rows)
  }

  Step { sentence, tied, reading, groups, next }
}

fn next_after(rules: [Rule], sentence: Size, comparison: Comparison) -> Next {
  if not rules[..sentence + 1].any(other => other.depends_on_who_is_tied()) {
    return :makes_no_difference
  }

  if comparison.restart is some(own) { return :stated(own, sentence) }
  for at, other in rules {
    if other is :restart(general) { return :stated(general, at) }
  }

  :unstated
}

pub fn Step.separates(self) -> Bool { @groups.size > 1 }

// Whether that sentence said what to do with teams that this step left level.
pub fn Step.restarts_by(self, sentence: Size) -> Bool {
  @separates()
    and @groups.any(group => group.size > 1)
    and @next is :stated(_, source)
    and source == sentence
}

// Whether that sentence had an effect in this step.
pub fn Step.relies_on(self, sentence: Size) -> Bool {
  (@separates() and @sentence == sentence) or @restarts_by(sentence)
}

// Returns the sentence that the teams who are still level go to, if the rulebook says.
fn Step.resumes_at(self) -> Size? {
  match @next {
    :stated(:start_over, _) | :stated(:leaders_first, _) => 0
    :stated(:carry_on, _) | :makes_no_difference => @sentence + 1
    :unstated => none
  }
}

pub fn Standings.unresolved(self) -> List<Place> { @places.filter(place => place.gap is not none) }

// A line of the standings. Teams in an unresolved tie have the same `position`.
pub data Entry { position: Size, team: Team, gap: Gap? }

pub fn Standings.entries(self) -> List<Entry> {
  var entries = List<Entry>()
  for place in @places {
    position = entries.size + 1
    for team in place.teams { entries.push(Entry { position, team, gap: place.gap }) }
  }

  entries
}

// Returns the last sentence that separated this team from another.
pub fn Standings.deciding_sentence(self, team: Team) -> Size? {
  @steps.last_where(tried => tried.separates() and tried.tied.has(team))?.sentence
}

// Returns the tie that these teams are left in by the first sentence to separate anyone. If they
// aren't in one, their places depend on the whole league, so this returns everyone.
pub fn Standings.tie_around(self, teams: [Team]) -> List<Team> {
  if @first_split() is some(split) {
    for group in split.groups {
      if group.size > 1 and teams.all(team => group.has(team)) { return group }
    }
  }

  @places.flat_map(place => place.teams).sorted()
}

pub fn Standings.first_split(self) -> Step? { @steps.first_where(tried => tried.separates()) }

pub fn Standings.relies_on(self, sentence: Size) -> Bool {
  @steps.any(tried => tried.relies_on(sentence))
}
