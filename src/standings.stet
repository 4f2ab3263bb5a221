// Ranks a league by a rulebook, and keeps every step of the working.
part proofs/standings

import ./league { Game, League, Team }
import ./meaning { Finish, Schedules, tier }
import ./rule { Comparison, Restart, Rule }
import ./step { Reading, Row }
import ./tally

// What the rulebook does with teams that are still level after a sentence has separated others.
pub type Next =
  // No sentence so far depends on who is tied, so starting over would only repeat them.
  | makes_no_difference
  | stated(restart: Restart, sentence: Size)
  | unstated

// One sentence, tried on one tie. `groups` has the best first, and is just `[tied]` if the sentence
// separated nobody.
pub data Step {
  sentence: Size,
  tied: List<Team>,
  reading: Reading,
  groups: List<List<Team>>,
  next: Next,
}

// Why the rules can't settle a tie.
pub type Gap = out_of_sentences | restart_unstated

// One team, or several that the rules can't separate, in which case `gap` says why.
pub data Place { teams: List<Team>, gap: Gap? }

pub data Standings { places: List<Place>, steps: List<Step> }

// Whether some step gives `a` a better score than `b`.
spec fn is_justified(steps: [Step], a: Team, b: Team) -> Bool {
  any tried in steps {
    tried.reading is :compared(rows) and step.outscores(rows, a, b)
  }
}

spec fn are_justified(places: [Place], steps: [Step]) -> Bool {
  every j in 0..places.size {
    every i in 0..j {
      every a in places[i].teams {
        every b in places[j].teams { is_justified(steps, a, b) }
      }
    }
  }
}

// Whether the step applies a sentence of the rulebook, to the games that it says for its teams.
spec fn is_by_the_book(tried: Step, schedules: Schedules, rules: [Rule]) -> Bool {
  tried.sentence < rules.size
    and rules[tried.sentence] is :compare(comparison)
    and match tried.reading {
      :compared(rows) => step.are_right(rows, schedules, comparison, tried.tied)
      :skipped(skip) => step.is_the_reason(skip, schedules, comparison, tried.tied)
    }
}

// Whether each group is exactly the teams that the sentence leaves level with any one of them, and
// has before it as many teams as the sentence puts ahead.
spec fn are_left_level(
  groups: [List<Team>],
  schedules: Schedules,
  rules: [Rule],
  sentence: Size,
  tied: [Team],
) -> Bool {
  every at, group in groups {
    every team in group {
      group == meaning.left_level(schedules, rules, sentence, tied, team)
        and step.teams_before(groups, at)
          == meaning.put_ahead(schedules, rules, sentence, tied, team)
    }
  }
}

// Whether some step separated exactly these teams, as one group, from the rest of its tie.
spec fn was_left_tied(steps: [Step], teams: [Team]) -> Bool {
  any split in steps { split.groups.size > 1 and split.groups.has(teams) }
}

// Whether each step is about `tied`, or about a group that a step left tied.
spec fn follow_from(steps: [Step], tied: [Team]) -> Bool {
  every tried in steps { tried.tied == tied or was_left_tied(steps, tried.tied) }
}

spec fn has_played_within(games: [Game], tied: [Team], team: Team) -> Bool {
  any game in games {
    (game.home == team and tied.has(game.away)) or (game.away == team and tied.has(game.home))
  }
}

spec fn has_played_in_division(season: League, team: Team) -> Bool {
  any game in season.games {
    (game.home == team or game.away == team)
      and season.divisions.get(game.home) == season.divisions.get(game.away)
  }
}

spec fn is_placed(places: [Place], team: Team) -> Bool {
  any place in places { place.teams.has(team) }
}

pub spec fn times_placed(places: [Place], team: Team) -> Int {
  places.sum(place => place.teams.count_of(team))
}

// Whether each place is one team, or several that are marked as unresolved.
spec fn are_marked(places: [Place]) -> Bool {
  every place in places {
    if place.gap is none { place.teams.size == 1 } else { place.teams.size > 1 }
  }
}

pub spec fn teams_above(places: [Place], at: Int) -> Int {
  require 0 <= at <= places.size

  places[..at].sum(place => place.teams.size)
}

// Whether each team is where the rulebook puts it, from this sentence on.
pub spec fn are_finished(
  places: [Place],
  schedules: Schedules,
  rules: [Rule],
  sentence: Int,
  tied: [Team],
) -> Bool {
  every at, place in places {
    every team in place.teams {
      meaning.finish(schedules, rules, sentence, tied, team)
        == Finish { ahead: teams_above(places, at), gap: place.gap }
    }
  }
}

pub spec fn are_among(places: [Place], teams: [Team]) -> Bool {
  every place in places {
    every team in place.teams { teams.has(team) }
  }
}

pub fn rank(season: League, rules: [Rule]) -> Standings {
  // No rulebook starts over forever.
  claim terminates

  // Every team finishes where the rulebook puts it, and is only tied if the rulebook leaves it so.
  claim are_finished(
    result.places,
    tally.schedules(season),
    rules,
    0,
    meaning.everyone(season.names.size),
  )

  // Every team has one place, nobody else has any, and a tie is shown as a tie.
  claim every team: Team {
    times_placed(result.places, team) == if team < season.names.size { 1 } else { 0 }
  }

  claim are_among(result.places, meaning.everyone(season.names.size))
  claim if season.names.size > 0 { are_marked(result.places) }

  // Every team has a place, and is only behind those that a step scored higher.
  claim every team in 0..season.names.size { is_placed(result.places, team) }
  claim are_justified(result.places, result.steps)

  // Each of those scores comes from a written sentence, and from exactly the games that it names.
  claim every tried in result.steps {
    tried.sentence < rules.size
      and rules[tried.sentence] is :compare(comparison)
      and if tried.reading is :compared(rows) {
        every row in rows {
          tried.tied.has(row.team)
            and tally.adds_up(
              row.tally,
              tally.meetings_of(season.games, row.team),
              tally.schedules(season),
              comparison.scope,
              tried.tied,
              row.team,
            )
            and tally.is_score(row.score, row.tally, comparison)
        }
      } else {
        true
      }
  }

  // No team is placed by games that it never played. A tie is only scored on the games within it if
  // each of its teams was in one.
  claim every tried in result.steps {
    if tried.reading is :compared(_)
        and rules[tried.sentence] is :compare(comparison)
        and comparison.scope is :between_tied {
      every team in tried.tied { has_played_within(season.games, tried.tied, team) }
    }
  }

  // Nor is a tie scored on division games unless each of its teams has played one.
  claim every tried in result.steps {
    if tried.reading is :compared(_)
        and rules[tried.sentence] is :compare(comparison)
        and comparison.scope is :own_division {
      every team in tried.tied { has_played_in_division(season, team) }
    }
  }

  // A step that's skipped gives the right reason.
  claim every tried in result.steps {
    if tried.reading is :skipped(skip) and rules[tried.sentence] is :compare(comparison) {
      step.is_the_reason(skip, tally.schedules(season), comparison, tried.tied)
    }
  }

  // A group that a step leaves tied is exactly the teams that its sentence leaves level.
  claim every tried in result.steps {
    are_left_level(tried.groups, tally.schedules(season), rules, tried.sentence, tried.tied)
  }

  // The teams in a step are the whole league, or a group that a step left tied.
  claim every tried in result.steps {
    tried.tied == range_list(0, season.names.size) or was_left_tied(result.steps, tried.tied)
  }

  ranked = settle(tally.schedules(season), rules, season.everyone(), 0)

  // Each of a team's meetings comes from a game in the results.
  prove every tried in ranked.steps {
    every team in tried.tied {
      if any meeting in tally.meetings_of(season.games, team) { tried.tied.has(meeting.opponent) } {
        has_played_within(season.games, tried.tied, team)
      }
    }
  }

  ranked
}

// Whether each of these teams has one place, which is where the rulebook puts it among them.
pub spec fn is_placing(
  places: [Place],
  schedules: Schedules,
  rules: [Rule],
  teams: [Team],
) -> Bool {
  are_finished(places, schedules, rules, 0, teams)
    and are_among(places, teams)
    and teams_above(places, places.size) == teams.size
    and (every team in teams { is_placed(places, team) })
    and (every team: Team { times_placed(places, team) == teams.count_of(team) })
    and if teams.size > 0 { are_marked(places) } else { places.size == 1 and places[0].gap is none }
}

// Whether the steps account for the places, and each is by the book, as `rank` claims of its own.
pub spec fn is_working(
  ranked: Standings,
  schedules: Schedules,
  rules: [Rule],
  teams: [Team],
) -> Bool {
  opaque
  are_justified(ranked.places, ranked.steps)
    and follow_from(ranked.steps, teams)
    and every tried in ranked.steps {
      is_by_the_book(tried, schedules, rules)
        and are_left_level(tried.groups, schedules, rules, tried.sentence, tried.tied)
    }
}

// Ranks some of the league's teams from the first sentence, as if just they were tied.
pub fn rank_among(schedules: Schedules, rules: [Rule], teams: [Team]) -> Standings {
  proved require step.is_ascending(teams)
  claim terminates
  claim is_placing(result.places, schedules, rules, teams)
  claim is_working(result, schedules, rules, teams)

  settle(schedules, rules, teams, 0)
}

// Ranks the tied teams, beginning at the sentence `first`.
fn settle(schedules: Schedules, rules: [Rule], tied: [Team], first: Size) -> Standings {
  proved require step.is_ascending(tied)
  claim are_finished(result.places, schedules, rules, first, tied)
  claim teams_above(result.places, result.places.size) == tied.size
  claim every tried in result.steps {
    are_left_level(tried.groups, schedules, rules, tried.sentence, tried.tied)
  }

  claim every team in tied { is_placed(result.places, team) }
  claim are_among(result.places, tied)

  claim are_justified(result.places, result.steps)
  claim every tried in result.steps { is_by_the_book(tried, schedules, rules) }
  claim follow_from(result.steps, tied)
  claim every team: Team { times_placed(result.places, team) == tied.count_of(team) }
  claim if tied.size > 0 {
    are_marked(result.places)
  } else {
    result.places.size == 1 and result.places[0].gap is none
  }

  decreases (tied.size, 1)

  if tied.size <= 1 { return one_place(tied, none) }

  var steps = List<Step>()
  for sentence in first..rules.size {
    invariant skips_to(schedules, rules, tied, first, sentence)

    :compare(comparison) = rules[sentence] else continue
    tried = try_sentence(schedules, rules, sentence, comparison, tied)
    steps.push(tried)
    if tried.separates() {
      below = settle_groups(schedules, rules, tried)
      return Standings { places: below.places, steps: steps + below.steps }
    }

    // A sentence that separates nobody changes nobody's finish.
    prove skips_to(schedules, rules, tied, sentence, sentence + 1)
  }

  Standings { ..one_place(tied, :out_of_sentences), steps }
}

// Whether each team is ahead of those in later places by one of these steps, or by its group.
spec fn are_explained(places: [Place], steps: [Step], groups: [List<Team>]) -> Bool {
  every j in 0..places.size {
    every i in 0..j {
      every a in places[i].teams {
        every b in places[j].teams {
          is_justified(steps, a, b) or any later in 0..groups.size {
            groups[later].has(b) and any sooner in 0..later { groups[sooner].has(a) }
          }
        }
      }
    }
  }
}

fn settle_groups(schedules: Schedules, rules: [Rule], split: Step) -> Standings {
  proved require every group in split.groups { step.is_ascending(group) }
  proved require is_sound(split, schedules, rules) and split.groups.size > 1
  claim are_finished(result.places, schedules, rules, split.sentence, split.tied)
  claim teams_above(result.places, result.places.size) == split.tied.size
  claim every tried in result.steps {
    are_left_level(tried.groups, schedules, rules, tried.sentence, tried.tied)
  }

  claim every group in split.groups {
    every team in group { is_placed(result.places, team) }
  }

  claim every place in result.places {
    every team in place.teams {
      any group in split.groups { group.has(team) }
    }
  }

  claim are_explained(result.places, result.steps, split.groups)
  claim every tried in result.steps { is_by_the_book(tried, schedules, rules) }
  claim every tried in result.steps {
    split.groups.has(tried.tied) or was_left_tied(result.steps, tried.tied)
  }

  claim every team: Team {
    times_placed(result.places, team) == step.times_in(split.groups, team)
  }

  claim if every group in split.groups { group.size > 0 } { are_marked(result.places) }
  decreases (split.tied.size, 0)

  var all = Standings { places: [], steps: [] }
  for done, group in split.groups {
    invariant every place in all.places {
      every team in place.teams {
        any i in 0..done { split.groups[i].has(team) }
      }
    }

    // The groups so far are in their final places.
    invariant are_finished(all.places, schedules, rules, split.sentence, split.tied)
    invariant teams_above(all.places, all.places.size) == step.teams_before(split.groups, done)

    // Starting over comes to an end, because it's always with fewer teams.
    proof groups_are_smaller(split, schedules, rules, done)
    ranked = match split.resumes_at() {
      some(sentence) => settle(schedules, rules, group, sentence)
      none => one_place(group, :restart_unstated)
    }

    proof group_is_finished(split, schedules, rules, done, ranked.places)
    all.places += ranked.places
    all.steps += ranked.steps
  }

  all
}

fn one_place(teams: [Team], gap: Gap?) -> Standings {
  Standings { places: [Place { teams, gap: if teams.size > 1 { gap } else { none } }], steps: [] }
}

fn try_sentence(
  schedules: Schedules,
  rules: [Rule],
  sentence: Size,
  comparison: Comparison,
  tied: [Team],
) -> Step {
  proved require sentence < rules.size and rules[sentence] == :compare(comparison)
  proved require step.is_ascending(tied)
  claim are_left_level(result.groups, schedules, rules, sentence, tied)
  claim every group in result.groups { step.is_ascending(group) }
  claim is_next(result.next, rules, sentence)
  claim step.teams_before(result.groups, result.groups.size) == tied.size
  claim result.sentence == sentence and result.tied == tied
  claim if result.reading is :compared(rows) { step.are_right(rows, schedules, comparison, tied) }
  claim if result.reading is :skipped(skip) {
    step.is_the_reason(skip, schedules, comparison, tied)
  }

  claim if result.groups.size > 1 {
    result.reading is :compared(rows) and step.are_in_order(result.groups, rows)
  }

  claim every group in result.groups {
    every team in group { tied.has(team) }
  }

  claim every team in tied {
    any group in result.groups { group.has(team) }
  }

  claim if tied.size > 0 {
    every group in result.groups { group.size > 0 }
  }

  claim every team: Team { step.times_in(result.groups, team) == tied.count_of(team) }

  reading = step.compare(schedules, comparison, tied)
  next = next_after(rules, sentence, comparison)
  groups: List<List<Team>> = match reading {
    :skipped(_) => [copy tied]
    :compared(rows) if next is :stated(:leaders_first, _) => step.leaders_and_rest(rows)
    :compared(rows) => step.groups_by_score(rows)
  }

  prove are_left_level(groups, schedules, rules, sentence, tied) by {
    if reading is :compared(rows) {
      if next is :stated(:leaders_first, _) {
        leaders_are_a_tier(groups, rows, schedules, rules, sentence, tied)
      } else {
        scores_are_tiers(groups, rows, schedules, rules, sentence, tied)
      }
    } else {
      prove every team in tied {
        meaning.left_level(schedules, rules, sentence, tied, team) == tied
          and meaning.put_ahead(schedules, rules, sentence, tied, team) == 0
      } by {
        skipping_leaves_all_level(schedules, rules, sentence, tied, team)
      }
    }
  }

  prove every team: Team { step.times_in(groups, team) == tied.count_of(team) } by {
    if reading is :compared(rows) {
      rows_stand_for_teams(rows, tied, row => row.team == team, other => other == team)
    }
  }

  proof groups_are_ascending(groups, schedules, rules, sentence, tied)
  Step { sentence, tied, reading, groups, next }
}

// Whether this is what the rulebook says of the teams that the sentence leaves tied.
spec fn is_next(next: Next, rules: [Rule], sentence: Size) -> Bool {
  sentence < rules.size and match next {
    :makes_no_difference => meaning.restart_after(rules, sentence) == :carry_on
    :stated(restart, _) => meaning.restart_after(rules, sentence) == restart
    :unstated => meaning.restart_after(rules, sentence) is none
  }
}

fn next_after(rules: [Rule], sentence: Size, comparison: Comparison) -> Next {
  proved require sentence < rules.size and rules[sentence] == :compare(comparison)
  claim is_next(result, rules, sentence)

  if not rules[..sentence + 1].any(other => other.depends_on_who_is_tied()) {
    return :makes_no_difference
  }

  if comparison.restart is some(own) { return :stated(own, sentence) }
  for at, other in rules {
    if other is :restart(general) { return :stated(general, at) }
  }

  :unstated
}

pub fn Step.separates(self) -> Bool { @groups.size > 1 }

// Whether that sentence said what to do with teams that this step left level.
pub fn Step.restarts_by(self, sentence: Size) -> Bool {
  @separates()
    and @groups.any(group => group.size > 1)
    and @next is :stated(_, source)
    and source == sentence
}

// Whether that sentence had an effect in this step.
pub fn Step.relies_on(self, sentence: Size) -> Bool {
  (@separates() and @sentence == sentence) or @restarts_by(sentence)
}

// Whether this step tried that sentence, or went on as it says.
pub fn Step.involves(self, sentence: Size) -> Bool {
  @sentence == sentence or @restarts_by(sentence)
}

// Returns the sentence that the teams who are still level go to, if the rulebook says.
fn Step.resumes_at(self) -> Size? {
  match @next {
    :stated(:start_over, _) | :stated(:leaders_first, _) => 0
    :stated(:carry_on, _) | :makes_no_difference => @sentence + 1
    :unstated => none
  }
}

pub fn Standings.unresolved(self) -> List<Place> { @places.filter(place => place.gap is not none) }

// A line of the standings. Teams in an unresolved tie have the same `position`.
pub data Entry { position: Size, team: Team, gap: Gap? }

// Whether each line has its team's place, counted from 1.
spec fn show_places(entries: [Entry], places: [Place]) -> Bool {
  every entry in entries {
    any at, place in places {
      place.teams.has(entry.team)
        and entry.position == teams_above(places, at) + 1
        and entry.gap == place.gap
    }
  }
}

pub fn Standings.entries(self) -> List<Entry> {
  claim result.map(entry => entry.team) == @places.flat_map(place => place.teams)
  claim show_places(result, @places)

  var entries = List<Entry>()
  for at, place in @places {
    invariant entries.size == teams_above(@places, at) and show_places(entries, @places)

    position = entries.size + 1
    entries += place.teams.map(team => Entry { position, team, gap: place.gap })
  }

  entries
}

// Returns the last sentence that separated this team from another.
pub fn Standings.deciding_sentence(self, team: Team) -> Size? {
  @steps.last_where(tried => tried.separates() and tried.tied.has(team))?.sentence
}

// Returns the tie that these teams are left in by the first sentence to separate anyone. If they
// aren't in one, their places depend on the whole league, so this returns everyone.
pub fn Standings.tie_around(self, teams: [Team]) -> List<Team> {
  if @first_split() is some(split) {
    for group in split.groups {
      if group.size > 1 and teams.all(team => group.has(team)) { return group }
    }
  }

  @places.flat_map(place => place.teams).sorted()
}

pub fn Standings.first_split(self) -> Step? { @steps.first_where(tried => tried.separates()) }

pub fn Standings.relies_on(self, sentence: Size) -> Bool {
  @steps.any(tried => tried.relies_on(sentence))
}

// How many times a step looked at a team.
pub fn Standings.work(self) -> Int { @steps.sum(tried => tried.tied.size) }
