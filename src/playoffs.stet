// Seeds the teams, and says who is in the playoffs. All its ranking is done as for the standings.
import ./league { Division, League, Team }
import ./meaning { Schedules }
import ./rule { Berths, Rule }
import ./standings { Place, Standings, Step }
import ./step
import ./tally

// Which teams are ranked together.
pub type Stage = whole_league | race(Division) | winners | others

// Some teams, ranked from the first sentence as if just they were tied.
pub data Contest { stage: Stage, teams: List<Team>, ranked: Standings }

pub table Status | word: Str {
  qualified      | "in"
  eliminated     | "out"
  undecided      | "undecided"
}

// A line of the playoffs. Teams in an unresolved tie share a seed.
pub data Entry { team: Team, seed: Size?, is_shared: Bool, status: Status }

pub data Playoffs {
  berths: Berths,
  // Any races come first, in the order of their divisions.
  contests: List<Contest>,
  winners: List<Team>,
  // There are none if a division's first place is unresolved.
  seeds: List<Place>,
  entries: List<Entry>,
}

// Returns none if no sentence says how many teams make the playoffs.
pub fn decide(season: League, rules: [Rule]) -> Playoffs? {
  berths = try berths_in(rules)
  schedules = tally.schedules(season)
  if rules.has(:winners_first) { return seed_winners_first(season, schedules, rules, berths) }

  all = Contest(schedules, rules, :whole_league, season.everyone())
  seeds = all.ranked.places
  Playoffs { berths, contests: [all], winners: [], seeds, entries: seeded(seeds, berths) }
}

fn berths_in(rules: [Rule]) -> Berths? {
  for sentence in rules {
    if sentence is :playoffs(berths) { return berths }
  }

  none
}

fn Contest.new(schedules: Schedules, rules: [Rule], stage: Stage, teams: [Team]) -> Contest {
  proved require step.is_ascending(teams)

  Contest { stage, teams, ranked: standings.rank_among(schedules, rules, teams) }
}

fn seed_winners_first(
  season: League,
  schedules: Schedules,
  rules: [Rule],
  berths: Berths,
) -> Playoffs {
  everyone = season.everyone()
  var races = List<Contest>()
  for division in 0..season.division_names.size {
    teams = everyone.filter(team => season.divisions[team] == division)
    proof standings.filter_is_ascending(everyone, team => season.divisions[team] == division)
    races.push(Contest(schedules, rules, :race(division), teams))
  }

  winners = everyone.filter(team => races[season.divisions[team]].first_place().teams == [team])
  others = everyone.filter(team => not winners.has(team))
  if races.any(race => race.is_unresolved_race()) {
    has_room = races.size <= berths
    entries = unseeded(winners, if has_room { :qualified } else { :undecided })
      + unseeded(others, :undecided)
    return Playoffs { berths, contests: races, winners, seeds: [], entries }
  }

  top = Contest(schedules, rules, :winners, winners)
  rest = Contest(schedules, rules, :others, others)
  seeds = top.ranked.places + rest.ranked.places
  Playoffs { berths, contests: races + [top, rest], winners, seeds, entries: seeded(seeds, berths) }
}

pub fn Contest.first_place(self) -> read Place { @ranked.places[0] }

// A tie further down a race doesn't matter, since the seeding ranks those teams afresh.
pub fn Contest.is_unresolved_race(self) -> Bool {
  @stage is :race(_) and @first_place().gap is not none
}

fn unseeded(teams: [Team], status: Status) -> List<Entry> {
  teams.map(team => Entry { team, seed: none, is_shared: false, status })
}

fn seeded(seeds: [Place], berths: Berths) -> List<Entry> {
  var entries = List<Entry>()
  for place in seeds {
    ahead = entries.size
    status = status_of(ahead, place.teams.size, berths)
    entries += place.teams.map(team => Entry {
      team,
      seed: ahead + 1,
      is_shared: place.gap is not none,
      status,
    })
  }

  entries
}

// `level` teams share a seed, and have `ahead` teams above them.
fn status_of(ahead: Size, level: Size, berths: Berths) -> Status {
  if ahead + level <= berths {
    :qualified
  } else if ahead < berths {
    :undecided
  } else {
    :eliminated
  }
}

// Returns the teams that share this one's seed or its division's first place, itself included.
pub fn Playoffs.tie_around(self, team: Team) -> List<Team> {
  if @seeds.first_where(place => place.teams.has(team)) is some(place) { return place.teams }

  race = @contests.first_where(contest => contest.first_place().teams.has(team)) else return [team]
  race.first_place().teams
}

// Returns each team's status, by its number.
pub fn Playoffs.statuses(self) -> List<Status> {
  @entries.sorted_by(entry => entry.team).map(entry => entry.status)
}

pub fn Playoffs.follow_the_standings(self) -> Bool {
  @contests.any(contest => contest.stage is :whole_league)
}

pub fn Playoffs.steps_involving(self, sentence: Size) -> List<Step> {
  @contests.flat_map(contest => contest.ranked.steps.filter(tried => tried.involves(sentence)))
}

pub fn Playoffs.relies_on(self, sentence: Size) -> Bool {
  @contests.any(contest => contest.ranked.relies_on(sentence))
}

// Whether that sentence has an effect in the standings or in the playoffs.
pub fn is_needed(ranked: Standings, seeded: Playoffs?, sentence: Size) -> Bool {
  ranked.relies_on(sentence) or (seeded is some(found) and found.relies_on(sentence))
}
