// The unresolved ties that a commissioner is warned of, in the standings and in the playoffs.
import ./explain
import ./league { Division, League, Team }
import ./outcome { Outcome }
import ./playoffs { Playoffs }
import ./standings { Standings }

// What the teams are tied for.
pub type Stake = place | first_in(Division) | seed(Size)

pub data Tie { stake: Stake, teams: List<Team> }

pub fn in_standings(ranked: Standings) -> List<Tie> {
  ranked.unresolved().map(place => Tie { stake: :place, teams: place.teams })
}

// Leaves out teams that are level further down a race, or at a seed that's out of the playoffs.
pub fn in_playoffs(playoffs: Playoffs) -> List<Tie> {
  var found = List<Tie>()
  for race in playoffs.contests {
    if race.is_unresolved_race() and race.stage is :race(division) {
      found.push(Tie { stake: :first_in(division), teams: race.first_place().teams })
    }
  }

  var seed = 1
  for place in playoffs.seeds {
    if place.gap is not none and seed <= playoffs.berths {
      found.push(Tie { stake: :seed(seed), teams: place.teams })
    }

    seed += place.teams.size
  }

  found
}

// Those in the playoffs come first.
pub fn all(outcome: Outcome) -> List<Tie> {
  (outcome.playoffs.map(playoffs => in_playoffs(playoffs)) else [])
    + in_standings(outcome.standings)
}

// Whether it's none of these. Teams that are level at another seed are still in the same tie.
pub fn Tie.is_new(self, known: [Tie]) -> Bool {
  not known.any(other => {
    @teams == other.teams
      and (@stake == other.stake or (@stake, other.stake) is (:seed(_), :seed(_)))
  })
}

// Is empty for a place in the standings, and otherwise begins with a space.
pub fn Tie.stake_words(self, season: League) -> Text {
  match @stake {
    :place => ""
    :first_in(division) => " for first place in {season.division_names[division]}"
    :seed(seed) => " for seed {seed}"
  }
}

// Writes ties as in "Bees and Dogs for seed 3, or Ants and Cats in the standings".
pub fn describe(season: League, found: [Tie]) -> Text {
  is_mixed = found.any(tie => tie.stake is not :place)
  found
    .map(tie => {
      contrast = if is_mixed and tie.stake is :place { " in the standings" } else { "" }
      "{explain.name_list(season, tie.teams)}{tie.stake_words(season)}{contrast}"
    })
    .join(", or ")
}
