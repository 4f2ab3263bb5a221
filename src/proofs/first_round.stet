// Lemmas that count a place's or a team's byes and games.
part of first_round

// Seeds that go up or down by one have each seed between their ends once.
proof fn run_has_each_once<T: Exact>(
  items: [T],
  seed_of: fn(T) -> Int,
  first: Int,
  rises: Bool,
  seed: Int,
) {
  require every at, item in items {
    seed_of(item) == if rises { first + at } else { first - at }
  }

  claim items.count(item => seed_of(item) == seed)
    == if 0 <= (if rises { seed - first } else { first - seed }) < items.size { 1 } else { 0 }

  if items.size > 0 {
    run_has_each_once(items[..items.size - 1], seed_of, first, rises, seed)
  }
}

proof fn each_place_once(round: Round, places: Int) {
  require is_highest_against_lowest(round, places)
  require round.games.size == 0 or round.byes.size + 2 * round.games.size == places
  claim every seed: Int {
    seed_appearances(round, seed)
      == if 1 <= seed <= round.byes.size + 2 * round.games.size { 1 } else { 0 }
  } by {
    run_has_each_once(round.byes, bye => bye.seed, 1, true, seed)
    run_has_each_once(round.games, game => game.higher.seed, round.byes.size + 1, true, seed)
    run_has_each_once(round.games, game => game.lower.seed, places, false, seed)
  }
}

// A team appears as often as its seed does if it has that to itself, and otherwise never.
proof fn team_follows_seed(round: Round, entries: [Entry], entry: Entry) {
  require are_held(round, entries), entries.has(entry)
  require every other in entries {
    if other.team == entry.team { other == entry }
  }

  claim team_appearances(round, entry.team)
    == if entry.seed is some(seed) and not entry.is_shared {
      seed_appearances(round, seed)
    } else {
      0
    }
}

proof fn teams_follow_seeds(round: Round, entries: [Entry], team_count: Size) {
  require are_held(round, entries), playoffs.has_each_once(entries, meaning.everyone(team_count))
  claim every entry in entries {
    team_appearances(round, entry.team)
      == if entry.seed is some(seed) and not entry.is_shared {
        seed_appearances(round, seed)
      } else {
        0
      }
  } by {
    prove meaning.everyone(team_count).count_of(entry.team) <= 1
    team_follows_seed(round, entries, entry)
  }
}
