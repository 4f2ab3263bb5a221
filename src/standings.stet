// Ranks a league by a rulebook, and keeps every step of the working. guarantees.stet says what's
// proved of the result.
part proofs/standings

import ./guarantees { are_left_level, teams_above }
import ./league { League, Team }
import ./meaning { Finish, Schedules, tier }
import ./rule { Comparison, Restart, Rule }
import ./step { Reading, Row }
import ./tally

// What the rulebook does with teams that are still level after a sentence has separated others.
pub type Next =
  // No sentence so far depends on who is tied, so starting over would only repeat them.
  | makes_no_difference
  | stated(restart: Restart, sentence: Size)
  | unstated

// One sentence, tried on one tie. `groups` has the best first, and is just `[tied]` if the sentence
// separated nobody.
pub data Step {
  sentence: Size,
  tied: List<Team>,
  reading: Reading,
  groups: List<List<Team>>,
  next: Next,
}

// Why the rules can't settle a tie.
pub type Gap = out_of_sentences | restart_unstated

// One team, or several that the rules can't separate, in which case `gap` says why.
pub data Place { teams: List<Team>, gap: Gap? }

pub data Standings { places: List<Place>, steps: List<Step> }

pub fn rank(season: League, rules: [Rule]) -> Standings {
  spec everyone = meaning.everyone(season.names.size)

  // No rulebook starts over forever.
  claim terminates
  claim guarantees.hold(result, tally.schedules(season), rules, 0, everyone)
  claim guarantees.have_played(result.steps, season, rules)

  schedules = tally.schedules(season)
  ranked = rank_among(schedules, rules, season.everyone())
  proof guarantees.counted_games_were_played(ranked, season, schedules, rules, everyone)
  ranked
}

// Ranks some of the league's teams as if just they were tied, beginning at the sentence `first`.
pub fn rank_among(schedules: Schedules, rules: [Rule], tied: [Team], first: Size = 0) -> Standings {
  proved require step.is_ascending(tied)
  claim terminates
  claim guarantees.hold(result, schedules, rules, first, tied)
  decreases (tied.size, 1)

  if tied.size <= 1 { return one_place(tied, none) }

  var steps = List<Step>()
  for sentence in first..rules.size {
    invariant skips_to(schedules, rules, tied, first, sentence)
    invariant are_about(steps, schedules, rules, tied)

    :compare(comparison) = rules[sentence] else continue
    tried = try_sentence(schedules, rules, sentence, comparison, tied)
    steps.push(tried)
    if tried.separates() { return rank_groups(schedules, rules, tried, steps) }

    // A sentence that separates nobody changes nobody's finish.
    prove skips_to(schedules, rules, tied, sentence, sentence + 1)
  }

  Standings { ..one_place(tied, :out_of_sentences), steps }
}

// Ranks each group that `split` made. `steps` is the working of its tie, up to and including it.
fn rank_groups(
  schedules: Schedules,
  rules: [Rule],
  split: Step,
  take steps: List<Step>,
) -> Standings {
  proved require is_sound(split, schedules, rules) and split.groups.size > 1
  proved require steps.has(split) and are_about(steps, schedules, rules, split.tied)
  claim guarantees.hold(result, schedules, rules, split.sentence, split.tied)
  decreases (split.tied.size, 0)

  var all = Standings { places: [], steps }
  for done, group in split.groups {
    // The groups so far are in their final places.
    invariant are_ranked_up_to(all.places, all.steps, split, done, schedules, rules)

    // Starting over comes to an end, because it's always with fewer teams.
    proof groups_are_smaller(split, schedules, rules, done)
    ranked = match split.resumes_at() {
      some(sentence) => rank_among(schedules, rules, group, sentence)
      none => one_place(group, :restart_unstated)
    }

    proof group_comes_next(all, ranked, split, done, schedules, rules)
    all.places += ranked.places
    all.steps += ranked.steps
  }

  all
}

fn one_place(teams: [Team], gap: Gap?) -> Standings {
  Standings { places: [Place { teams, gap: if teams.size > 1 { gap } else { none } }], steps: [] }
}

fn try_sentence(
  schedules: Schedules,
  rules: [Rule],
  sentence: Size,
  comparison: Comparison,
  tied: [Team],
) -> Step {
  proved require sentence < rules.size and rules[sentence] == :compare(comparison)
  proved require step.is_ascending(tied) and tied.size > 0
  claim result.sentence == sentence and result.tied == tied and is_sound(result, schedules, rules)

  reading = step.compare(schedules, comparison, tied)
  next = next_after(rules, sentence, comparison)
  groups: List<List<Team>> = match reading {
    :skipped(_) => [copy tied]
    :compared(rows) if next is :stated(:leaders_first, _) => step.leaders_and_rest(rows)
    :compared(rows) => step.groups_by_score(rows)
  }

  prove are_left_level(groups, schedules, rules, sentence, tied) by {
    if reading is :compared(rows) {
      if next is :stated(:leaders_first, _) {
        leaders_are_a_tier(groups, rows, schedules, rules, sentence, tied)
      } else {
        scores_are_tiers(groups, rows, schedules, rules, sentence, tied)
      }
    } else {
      prove every team in tied {
        meaning.left_level(schedules, rules, sentence, tied, team) == tied
          and meaning.put_ahead(schedules, rules, sentence, tied, team) == 0
      } by {
        skipping_leaves_all_level(schedules, rules, sentence, tied, team)
      }
    }
  }

  prove every team: Team { step.times_in(groups, team) == tied.count_of(team) } by {
    if reading is :compared(rows) {
      rows_stand_for_teams(rows, tied, row => row.team == team, other => other == team)
    }
  }

  proof groups_are_ascending(groups, schedules, rules, sentence, tied)
  Step { sentence, tied, reading, groups, next }
}

// Whether this is what the rulebook says of the teams that the sentence leaves tied.
spec fn is_next(next: Next, rules: [Rule], sentence: Size) -> Bool {
  sentence < rules.size and match next {
    :makes_no_difference => meaning.restart_after(rules, sentence) == :carry_on
    :stated(restart, _) => meaning.restart_after(rules, sentence) == restart
    :unstated => meaning.restart_after(rules, sentence) is none
  }
}

fn next_after(rules: [Rule], sentence: Size, comparison: Comparison) -> Next {
  proved require sentence < rules.size and rules[sentence] == :compare(comparison)
  claim is_next(result, rules, sentence)

  if not rules[..sentence + 1].any(other => other.depends_on_who_is_tied()) {
    return :makes_no_difference
  }

  if comparison.restart is some(own) { return :stated(own, sentence) }
  for at, other in rules {
    if other is :restart(general) { return :stated(general, at) }
  }

  :unstated
}

pub fn Step.separates(self) -> Bool { @groups.size > 1 }

// Whether that sentence said what to do with teams that this step left level.
pub fn Step.restarts_by(self, sentence: Size) -> Bool {
  @separates()
    and @groups.any(group => group.size > 1)
    and @next is :stated(_, source)
    and source == sentence
}

// Whether that sentence had an effect in this step.
pub fn Step.relies_on(self, sentence: Size) -> Bool {
  (@separates() and @sentence == sentence) or @restarts_by(sentence)
}

// Whether this step tried that sentence, or went on as it says.
fn Step.involves(self, sentence: Size) -> Bool { @sentence == sentence or @restarts_by(sentence) }

// Returns the sentence that the teams who are still level go to, if the rulebook says.
fn Step.resumes_at(self) -> Size? {
  match @next {
    :stated(:start_over, _) | :stated(:leaders_first, _) => 0
    :stated(:carry_on, _) | :makes_no_difference => @sentence + 1
    :unstated => none
  }
}

pub fn Standings.unresolved(self) -> List<Place> { @places.filter(place => place.gap is not none) }

// A line of the standings. Teams in an unresolved tie have the same `position`.
pub data Entry { position: Size, team: Team, gap: Gap? }

// Whether each line has its team's place, counted from 1.
spec fn show_places(entries: [Entry], places: [Place]) -> Bool {
  every entry in entries {
    any at, place in places {
      place.teams.has(entry.team)
        and entry.position == teams_above(places, at) + 1
        and entry.gap == place.gap
    }
  }
}

pub fn Standings.entries(self) -> List<Entry> {
  claim result.map(entry => entry.team) == @places.flat_map(place => place.teams)
  claim show_places(result, @places)

  var entries = List<Entry>()
  for at, place in @places {
    invariant entries.size == teams_above(@places, at) and show_places(entries, @places)

    position = entries.size + 1
    entries += place.teams.map(team => Entry { position, team, gap: place.gap })
  }

  entries
}

// Returns the last sentence that separated this team from another.
pub fn Standings.deciding_sentence(self, team: Team) -> Size? {
  @steps.last_where(tried => tried.separates() and tried.tied.has(team))?.sentence
}

// Returns the tie that these teams are left in by the first sentence to separate anyone. If they
// aren't in one, their places depend on the whole league, so this returns everyone.
pub fn Standings.tie_around(self, teams: [Team]) -> List<Team> {
  if @first_split() is some(split) {
    for group in split.groups {
      if group.size > 1 and teams.all(team => group.has(team)) { return group }
    }
  }

  @places.flat_map(place => place.teams).sorted()
}

pub fn Standings.first_split(self) -> Step? { @steps.first_where(tried => tried.separates()) }

pub fn Standings.steps_involving(self, sentence: Size) -> List<Step> {
  @steps.filter(tried => tried.involves(sentence))
}

pub fn Standings.relies_on(self, sentence: Size) -> Bool {
  @steps.any(tried => tried.relies_on(sentence))
}

// How many times a step looked at a team.
pub fn Standings.work(self) -> Int { @steps.sum(tried => tried.tied.size) }
