// Seeds the teams, and says who is in the playoffs. All its ranking is done as for the standings.
part proofs/playoffs

import ./guarantees { teams_above }
import ./league { Division, League, Team }
import ./meaning { Finish, Schedules }
import ./rule { Berths, Rule }
import ./standings { Place, Standings, Step }
import ./step
import ./tally

// Which teams are ranked together.
pub type Stage = whole_league | race(Division) | winners | others

// Some teams, ranked from the first sentence as if just they were tied.
pub data Contest { stage: Stage, teams: List<Team>, ranked: Standings }

pub table Status | word: Str {
  qualified      | "in"
  eliminated     | "out"
  undecided      | "undecided"
}

// A line of the playoffs. Teams in an unresolved tie share a seed.
pub data Entry { team: Team, seed: Size?, is_shared: Bool, status: Status }

pub data Playoffs {
  berths: Berths,
  // Any races come first, in the order of their divisions.
  contests: List<Contest>,
  winners: List<Team>,
  // There are none if a division's first place is unresolved.
  seeds: List<Place>,
  entries: List<Entry>,
}

// Whether the contest's places and working meet all that's claimed of the standings.
spec fn is_fair(contest: Contest, schedules: Schedules, rules: [Rule]) -> Bool {
  guarantees.hold(contest.ranked, schedules, rules, 0, contest.teams)
}

// Whether each team has the seed that the rulebook gives it, marked if it's shared.
spec fn are_seeded(entries: [Entry], schedules: Schedules, rules: [Rule], teams: [Team]) -> Bool {
  every entry in entries {
    entry.seed is some(seed)
      and seed == meaning.seeding(schedules, rules, teams, entry.team).ahead + 1
      and entry.is_shared == (meaning.seeding(schedules, rules, teams, entry.team).gap is not none)
  }
}

// A team is out if its seed is past the last place. It's in if there's a place for it and for every
// team that's level with it or ahead.
spec fn follow_seeds(entries: [Entry], berths: Int) -> Bool {
  every entry in entries {
    (entry.status is :eliminated) == (seed_of(entry) > berths)
      and (entry.status is :qualified) == (seeded_up_to(entries, seed_of(entry)) <= berths)
  }
}

pub spec fn seed_of(entry: Entry) -> Int { entry.seed else 0 }

pub spec fn seeded_up_to(entries: [Entry], seed: Int) -> Int {
  entries.count(other => seed_of(other) <= seed)
}

// With no seeds, a team is in if all the teams have places, or if it's a winner and each division
// has a place. Every other team is undecided.
spec fn are_held_up(playoffs: Playoffs, team_count: Int, division_count: Int) -> Bool {
  every entry in playoffs.entries {
    entry.seed is none
      and not entry.is_shared
      and entry.status is not :eliminated
      and (entry.status is :qualified)
        == (team_count <= playoffs.berths
          or (playoffs.winners.has(entry.team) and division_count <= playoffs.berths))
  }
}

pub spec fn is_by_the_book(
  playoffs: Playoffs,
  schedules: Schedules,
  rules: [Rule],
  teams: [Team],
  division_count: Int,
) -> Bool {
  playoffs.winners == teams.filter(team => meaning.wins_division(schedules, rules, teams, team))
    and if meaning.has_seeds(schedules, rules, teams) {
      are_seeded(playoffs.entries, schedules, rules, teams)
        and follow_seeds(playoffs.entries, playoffs.berths)
    } else {
      are_held_up(playoffs, teams.size, division_count)
    }
}

pub spec fn has_each_once(entries: [Entry], teams: [Team]) -> Bool {
  every team: Team {
    entries.count(entry => entry.team == team) == teams.count_of(team)
  }
}

// Whether each team that has a seed to itself is on that line, and is in just if that's a place.
pub spec fn are_in_order(entries: [Entry], berths: Int) -> Bool {
  every at, entry in entries {
    if entry.seed is some(seed) and not entry.is_shared {
      seed == at + 1 and (entry.status is :qualified) == (seed <= berths)
    }
  }
}

spec fn teams_in(entries: [Entry]) -> Int { entries.count(entry => entry.status is :qualified) }

pub fn decide(season: League, rules: [Rule]) -> Playoffs? {
  spec teams = meaning.everyone(season.names.size)

  // There are playoffs just if a sentence gives their places.
  claim (result is none) == every sentence in rules { sentence is not :playoffs(_) }
  claim if result is some(playoffs) {
    rules.find_where(sentence => sentence is :playoffs(_)) is some(at)
      and rules[at] == :playoffs(playoffs.berths)
  }

  // Every team is listed once, and there are never more teams in than places.
  claim if result is some(playoffs) { has_each_once(playoffs.entries, teams) }
  claim if result is some(playoffs) { teams_in(playoffs.entries) <= playoffs.berths }
  claim if result is some(playoffs) { are_in_order(playoffs.entries, playoffs.berths) }

  // A team only wins its division, has its seed, and is in or out as the rulebook says.
  claim if result is some(playoffs) {
    is_by_the_book(playoffs, tally.schedules(season), rules, teams, season.division_names.size)
  }

  // Each race and each part of the seeding is ranked as the standings are.
  claim if result is some(playoffs) {
    every contest in playoffs.contests { is_fair(contest, tally.schedules(season), rules) }
  }

  berths = try berths_in(rules)
  schedules = tally.schedules(season)
  everyone = season.everyone()
  prove everyone == teams
  if rules.has(:winners_first) {
    seed_winners_first(season, schedules, rules, everyone, berths)
  } else {
    seed_by_standings(schedules, rules, everyone, berths)
  }
}

fn berths_in(rules: [Rule]) -> Berths? {
  for sentence in rules {
    if sentence is :playoffs(berths) { return berths }
  }

  none
}

fn Contest.new(schedules: Schedules, rules: [Rule], stage: Stage, teams: [Team]) -> Contest {
  proved require step.is_ascending(teams)
  claim result.stage == stage and result.teams == teams and is_fair(result, schedules, rules)

  Contest { stage, teams, ranked: standings.rank_among(schedules, rules, teams) }
}

fn seed_by_standings(
  schedules: Schedules,
  rules: [Rule],
  everyone: [Team],
  berths: Berths,
) -> Playoffs {
  proved require step.is_ascending(everyone) and not rules.has(:winners_first)
  claim result.berths == berths and teams_in(result.entries) <= berths
  claim has_each_once(result.entries, everyone) and are_in_order(result.entries, berths)
  claim result.winners.size == 0 and follow_seeds(result.entries, berths)
  claim are_seeded(result.entries, schedules, rules, everyone)
  claim every contest in result.contests { is_fair(contest, schedules, rules) }

  all = Contest(schedules, rules, :whole_league, everyone)
  seeds = all.ranked.places
  prove everyone.filter(team => meaning.wins_division(schedules, rules, everyone, team)).size == 0
  Playoffs { berths, contests: [all], winners: [], seeds, entries: entries_by_seed(seeds, berths) }
}

fn seed_winners_first(
  season: League,
  schedules: Schedules,
  rules: [Rule],
  everyone: [Team],
  berths: Berths,
) -> Playoffs {
  proved require tally.are_schedules_of(schedules, season) and rules.has(:winners_first)
  proved require everyone == meaning.everyone(season.names.size)
  claim result.berths == berths and teams_in(result.entries) <= berths
  claim has_each_once(result.entries, everyone) and are_in_order(result.entries, berths)
  claim is_by_the_book(result, schedules, rules, everyone, season.division_names.size)
  claim every contest in result.contests { is_fair(contest, schedules, rules) }

  races = run_races(season, schedules, rules, everyone)
  winners = everyone.filter(team => races[season.divisions[team]].first_place().teams == [team])
  others = everyone.filter(team => not winners.has(team))

  proof races_decide(races, season, schedules, rules, everyone, winners)
  proof split_is_whole(
    everyone,
    winners,
    others,
    team => meaning.wins_division(schedules, rules, everyone, team),
  )
  if races.any(race => race.is_unresolved_race()) {
    all_fit = everyone.size <= berths
    winners_fit = all_fit or races.size <= berths
    entries = entries_without_seeds(winners, if winners_fit { :qualified } else { :undecided })
      + entries_without_seeds(others, if all_fit { :qualified } else { :undecided })
    return Playoffs { berths, contests: races, winners, seeds: [], entries }
  }

  top = Contest(schedules, rules, :winners, winners)
  rest = Contest(schedules, rules, :others, others)
  seeds = top.ranked.places + rest.ranked.places
  proof others_follow(
    top.ranked.places, rest.ranked.places, schedules, rules, everyone, winners, others,
  )
  Playoffs {
    berths,
    contests: races + [top, rest],
    winners,
    seeds,
    entries: entries_by_seed(seeds, berths),
  }
}

// Returns each division's race, by its number.
fn run_races(
  season: League,
  schedules: Schedules,
  rules: [Rule],
  everyone: [Team],
) -> List<Contest> {
  proved require step.is_ascending(everyone)
  claim result.size == season.division_names.size
  claim are_races(result, season, schedules, rules, everyone)

  var races = List<Contest>()
  for division in 0..season.division_names.size {
    teams = everyone.filter(team => season.divisions.get(team) == division)
    races.push(Contest(schedules, rules, :race(division), teams))
  }

  races
}

pub fn Contest.first_place(self) -> read Place { @ranked.places[0] }

// A tie further down a race doesn't matter, since the seeding ranks those teams afresh.
pub fn Contest.is_unresolved_race(self) -> Bool {
  @stage is :race(_) and @first_place().gap is not none
}

fn entries_without_seeds(teams: [Team], status: Status) -> List<Entry> {
  claim has_each_once(result, teams) and result.size == teams.size
  claim every entry in result {
    teams.has(entry.team) and entry.seed is none and not entry.is_shared and entry.status == status
  }

  teams.map(team => Entry { team, seed: none, is_shared: false, status })
}

fn entries_by_seed(seeds: [Place], berths: Berths) -> List<Entry> {
  proved require every place in seeds { place.gap is not none or place.teams.size <= 1 }
  claim are_in_order(result, berths)
  claim show_seeds(result, seeds) and follow_seeds(result, berths) and teams_in(result) <= berths
  claim every team: Team {
    result.count(entry => entry.team == team) == guarantees.times_placed(seeds, team)
  }

  var entries = List<Entry>()
  for at, place in seeds {
    invariant entries.size == teams_above(seeds, at) and show_seeds(entries, seeds)

    // Later teams have later seeds, so they can't change who is in so far.
    invariant every entry in entries { seed_of(entry) <= entries.size }
    invariant follow_seeds(entries, berths) and teams_in(entries) <= berths
    invariant every team: Team {
      entries.count(entry => entry.team == team) == guarantees.times_placed(seeds[..at], team)
    }

    ahead = entries.size
    status = status_of(ahead, place.teams.size, berths)
    level = place.teams.map(team => Entry {
      team,
      seed: ahead + 1,
      is_shared: place.gap is not none,
      status,
    })

    entries += level
  }

  entries
}

// `level` teams share a seed, and have `ahead` teams above them.
fn status_of(ahead: Size, level: Size, berths: Berths) -> Status {
  if ahead + level <= berths {
    :qualified
  } else if ahead < berths {
    :undecided
  } else {
    :eliminated
  }
}

// Returns the teams that share this one's seed or its division's first place, itself included.
pub fn Playoffs.tie_around(self, team: Team) -> List<Team> {
  if @seeds.first_where(place => place.teams.has(team)) is some(place) { return place.teams }

  race = @contests.first_where(contest => contest.first_place().teams.has(team)) else return [team]
  race.first_place().teams
}

// Returns each team's status, by its number.
pub fn Playoffs.statuses(self) -> List<Status> {
  @entries.sorted_by(entry => entry.team).map(entry => entry.status)
}

pub fn Playoffs.has_seeds(self) -> Bool { not @seeds.is_empty() }

pub fn Playoffs.follow_the_standings(self) -> Bool {
  @contests.any(contest => contest.stage is :whole_league)
}

pub fn Playoffs.steps_involving(self, sentence: Size) -> List<Step> {
  @contests.flat_map(contest => contest.ranked.steps_involving(sentence))
}

pub fn Playoffs.relies_on(self, sentence: Size) -> Bool {
  @contests.any(contest => contest.ranked.relies_on(sentence))
}

pub fn Playoffs.work(self) -> Int { @contests.sum(contest => contest.ranked.work()) }
