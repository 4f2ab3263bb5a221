// Says who plays whom in the first round. It only reads the playoffs, and so can't change them.
part proofs/first_round

import ./league { League, Team }
import ./meaning
import ./playoffs { Entry, Playoffs, are_in_order }
import ./rule { Rule }

// A playoff place. It has no team if the rules leave several level for it, or give no seeds.
pub data Slot { seed: Size, team: Team? }

pub data Pairing { higher: Slot, lower: Slot }

// Each list has the highest seed first. With one place, both are empty.
pub data Round { byes: List<Slot>, games: List<Pairing> }

spec fn is_power_of_two(count: Int) -> Bool {
  count == 1 or (count > 1 and count % 2 == 0 and is_power_of_two(count / 2))
}

// How many byes and games this seed has.
spec fn seed_appearances(round: Round, seed: Int) -> Int {
  round.byes.count(bye => bye.seed == seed)
    + round.games.count(game => game.higher.seed == seed)
    + round.games.count(game => game.lower.seed == seed)
}

spec fn team_appearances(round: Round, team: Team) -> Int {
  round.byes.count(bye => bye.team == team)
    + round.games.count(game => game.higher.team == team)
    + round.games.count(game => game.lower.team == team)
}

// The top seeds have the byes. Of the rest, the highest plays the lowest, and so on.
spec fn is_highest_against_lowest(round: Round, places: Int) -> Bool {
  (every at, bye in round.byes { bye.seed == at + 1 }) and every at, game in round.games {
    game.higher.seed == round.byes.size + at + 1 and game.lower.seed == places - at
  }
}

// Whether each place has the team that has its seed to itself, or else has none.
spec fn are_held(round: Round, entries: [Entry]) -> Bool {
  (every bye in round.byes { is_held(bye, entries) }) and every game in round.games {
    is_held(game.higher, entries) and is_held(game.lower, entries)
  }
}

spec fn is_held(place: Slot, entries: [Entry]) -> Bool {
  every team: Team {
    (place.team == team) == any entry in entries {
      entry.team == team and entry.seed == place.seed and not entry.is_shared
    }
  }
}

pub fn draw(playoffs: Playoffs) -> Round {
  spec size = min(playoffs.berths, playoffs.entries.size)

  // Every place has one game or one bye, unless it's the only one, and no other seed has any.
  claim every seed: Int {
    seed_appearances(result, seed) == if size > 1 and 1 <= seed <= size { 1 } else { 0 }
  }

  // There are as many byes as the places fall short of the next power of two.
  claim if size > 0 {
    is_power_of_two(size + result.byes.size) and result.byes.size < size
  }

  claim is_highest_against_lowest(result, size)

  // Nobody needs a bye in the second round.
  claim if size > 1 { is_power_of_two(result.byes.size + result.games.size) }

  claim if are_in_order(playoffs.entries, playoffs.berths) { are_held(result, playoffs.entries) }

  places = min(playoffs.berths, playoffs.entries.size)
  bye_count = next_power_of_two(places) - places
  round = Round {
    byes: List.filled_by(bye_count, at => slot(playoffs.entries, at + 1)),
    games: List.filled_by((places - bye_count) / 2, at => Pairing {
      higher: slot(playoffs.entries, bye_count + at + 1),
      lower: slot(playoffs.entries, places - at),
    }),
  }

  proof each_place_once(round, places)
  round
}

// A team that's in, with a seed to itself, has one game or one bye. No other team has either.
pub proof fn only_teams_that_are_in_play(season: League, rules: [Rule]) {
  claim if playoffs.decide(season, rules) returns some(playoffs) and draw(playoffs) returns round {
    every entry in playoffs.entries {
      team_appearances(round, entry.team)
        == if min(playoffs.berths, playoffs.entries.size) > 1
            and entry.status is :qualified
            and entry.seed is not none
            and not entry.is_shared {
              1
            } else {
              0
            }
    }
  }

  if playoffs.decide(season, rules) returns some(playoffs) and draw(playoffs) returns round {
    teams_follow_seeds(round, playoffs.entries, season.names.size)
  }
}

// Returns `count` itself if it's a power of two.
fn next_power_of_two(count: Size) -> Int {
  claim is_power_of_two(result) and count <= result < max(2 * count, 2)

  var power = 1
  while power < count { power *= 2 }
  power
}

// Teams that share a seed are listed by name, so their order says nothing about who has which
// place.
fn slot(entries: [Entry], seed: Size) -> Slot {
  entry = entries[seed - 1]
  Slot { seed, team: if entry.seed is none or entry.is_shared { none } else { entry.team } }
}

pub fn Round.is_empty(self) -> Bool { @byes.is_empty() and @games.is_empty() }

pub fn Round.slots(self) -> List<Slot> {
  @byes + @games.flat_map(game => [game.higher, game.lower])
}

// Keeps the byes and games that this team has or, if it shares a seed, might have. With no seeds,
// there are none.
pub fn Round.open_to(self, playoffs: Playoffs, entry: Entry) -> Round {
  seed = entry.seed else return Round { byes: [], games: [] }
  places = playoffs.entries.count(other => other.seed == seed)
  Round {
    byes: @byes.filter(bye => bye.is_among(seed, places)),
    games: @games.filter(
      game => game.higher.is_among(seed, places) or game.lower.is_among(seed, places)
    ),
  }
}

fn Slot.is_among(self, first: Size, places: Size) -> Bool { first <= @seed < first + places }
