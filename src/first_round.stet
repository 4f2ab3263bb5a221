// Says who plays whom in the first round. It only reads the playoffs, and so can't change them.
import ./league { Team }
import ./playoffs { Entry, Playoffs }

// A playoff place. It has no team if the rules leave several level for it, or give no seeds.
pub data Slot { seed: Size, team: Team? }

pub data Pairing { higher: Slot, lower: Slot }

// Each list has the highest seed first. With one place, both are empty.
pub data Round { byes: List<Slot>, games: List<Pairing> }

pub fn draw(seeded: Playoffs) -> Round {
  places = min(seeded.berths, seeded.entries.size)
  bye_count = next_power_of_two(places) - places
  Round {
    byes: List.filled_by(bye_count, at => slot(seeded.entries, at + 1)),
    games: List.filled_by((places - bye_count) / 2, at => Pairing {
      higher: slot(seeded.entries, bye_count + at + 1),
      lower: slot(seeded.entries, places - at),
    }),
  }
}

// Returns `count` itself if it's a power of two.
fn next_power_of_two(count: Size) -> Int {
  var power = 1
  while power < count { power *= 2 }
  power
}

// Teams that share a seed are listed by name, so their order says nothing about who has which
// place.
fn slot(entries: [Entry], seed: Size) -> Slot {
  entry = entries[seed - 1]
  Slot { seed, team: if entry.seed is none or entry.is_shared { none } else { entry.team } }
}

pub fn Round.is_empty(self) -> Bool { @byes.is_empty() and @games.is_empty() }

pub fn Round.slots(self) -> List<Slot> {
  @byes + @games.flat_map(game => [game.higher, game.lower])
}

// Keeps the byes and games that this team has or, if it shares a seed, might have. With no seeds,
// there are none.
pub fn Round.open_to(self, seeded: Playoffs, entry: Entry) -> Round {
  seed = entry.seed else return Round { byes: [], games: [] }
  places = seeded.entries.count(other => other.seed == seed)
  Round {
    byes: @byes.filter(bye => bye.is_among(seed, places)),
    games: @games.filter(
      game => game.higher.is_among(seed, places) or game.lower.is_among(seed, places)
    ),
  }
}

fn Slot.is_among(self, first: Size, places: Size) -> Bool { first <= @seed < first + places }
