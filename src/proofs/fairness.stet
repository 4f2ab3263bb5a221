// Lemmas that follow one tie through two results files, `a` and `b`, from games up to places.
part of fairness

spec fn renamed_meetings(meetings: [Meeting], rename: fn(Team) -> Team) -> [Meeting] {
  meetings.map(meeting => Meeting { ..meeting, opponent: rename(meeting.opponent) })
}

spec fn are_same_divisions(a: Schedules, b: Schedules, rename: fn(Team) -> Team) -> Bool {
  every one: Team {
    every other: Team {
      (division_of(a, one) == division_of(a, other))
        == (division_of(b, rename(one)) == division_of(b, rename(other)))
    }
  }
}

// Whether `in_a` and `in_b` are one tie, whose teams have played the same games in `a` as in `b`.
spec fn is_same_tie(
  a: Schedules,
  b: Schedules,
  in_a: [Team],
  in_b: [Team],
  rename: fn(Team) -> Team,
) -> Bool {
  keeps_apart(rename)
    and are_same_divisions(a, b, rename)
    and are_same_teams(in_a, in_b, rename)
    and every team in in_a {
      is_permutation(
        renamed_meetings(meaning.games_of(a, team), rename),
        meaning.games_of(b, rename(team)),
      )
    }
}

proof fn same_league(
  season: League,
  renamed: League,
  a: Schedules,
  b: Schedules,
  rename: fn(Team) -> Team,
) {
  require is_same_league(season, renamed, rename)
  require tally.are_schedules_of(a, season), tally.are_schedules_of(b, renamed)

  spec everyone = meaning.everyone(season.names.size)
  claim is_same_tie(a, b, everyone, everyone, rename)

  prove every team in everyone {
    is_permutation(
      renamed_meetings(meaning.games_of(a, team), rename),
      meaning.games_of(b, rename(team)),
    )
  } by {
    meetings_are_renamed(season.games, team, rename)
    tally.meetings_are_shuffled(renamed_games(season.games, rename), renamed.games, rename(team))
  }
}

proof fn meetings_are_renamed(games: [Game], team: Team, rename: fn(Team) -> Team) {
  require keeps_apart(rename)
  claim renamed_meetings(tally.meetings_of(games, team), rename)
    == tally.meetings_of(renamed_games(games, rename), rename(team))

  if games.size > 0 { meetings_are_renamed(games[..games.size - 1], team, rename) }
}

proof fn same_members(in_a: [Team], in_b: [Team], rename: fn(Team) -> Team) {
  require keeps_apart(rename), are_same_teams(in_a, in_b, rename)
  claim in_a.size == in_b.size
  claim every team: Team { in_a.has(team) == in_b.has(rename(team)) }
  claim every other in in_b {
    any team in in_a { rename(team) == other }
  }
}

// Items that pass a test before they're mapped are those that pass its counterpart after.
proof fn same_matches<T: Exact>(
  xs: [T],
  ys: [T],
  change: fn(T) -> T,
  before: fn(T) -> Bool,
  after: fn(T) -> Bool,
) {
  require is_permutation(xs.map(change), ys), every x in xs { before(x) == after(change(x)) }
  claim is_permutation(xs.filter(before).map(change), ys.filter(after))
  claim xs.count(before) == ys.count(after)
}

proof fn same_score(
  a: Schedules,
  b: Schedules,
  comparison: Comparison,
  in_a: [Team],
  in_b: [Team],
  rename: fn(Team) -> Team,
  team: Team,
) {
  require is_same_tie(a, b, in_a, in_b, rename), in_a.has(team)

  spec scope = comparison.scope
  claim meaning.counted(a, scope, in_a, team).size
    == meaning.counted(b, scope, in_b, rename(team)).size
  claim meaning.score(a, comparison, in_a, team) == meaning.score(b, comparison, in_b, rename(team))

  same_matches(
    meaning.games_of(a, team),
    meaning.games_of(b, rename(team)),
    meeting => Meeting { ..meeting, opponent: rename(meeting.opponent) },
    meeting => meaning.counts(a, scope, in_a, team, meeting.opponent),
    meeting => meaning.counts(b, scope, in_b, rename(team), meeting.opponent),
  )
  same_totals(
    meaning.counted(a, scope, in_a, team),
    meaning.counted(b, scope, in_b, rename(team)),
    rename,
  )
}

proof fn same_totals(xs: [Meeting], ys: [Meeting], rename: fn(Team) -> Team) {
  require is_permutation(renamed_meetings(xs, rename), ys)
  claim xs.size == ys.size
  claim xs.count(game => game.scored > game.allowed) == ys.count(game => game.scored > game.allowed)
  claim xs.count(game => game.scored < game.allowed) == ys.count(game => game.scored < game.allowed)
  claim xs.count(game => game.scored == game.allowed)
    == ys.count(game => game.scored == game.allowed)
  claim xs.sum(game => game.scored.units) == ys.sum(game => game.scored.units)
  claim xs.sum(game => game.allowed.units) == ys.sum(game => game.allowed.units)

  same_count(xs, ys, rename, game => game.scored > game.allowed)
  same_count(xs, ys, rename, game => game.scored < game.allowed)
  same_count(xs, ys, rename, game => game.scored == game.allowed)
  same_sum(xs, ys, rename, game => game.scored.units)
  same_sum(xs, ys, rename, game => game.allowed.units)
}

proof fn same_count(
  xs: [Meeting],
  ys: [Meeting],
  rename: fn(Team) -> Team,
  counts: fn(Meeting) -> Bool,
) {
  require is_permutation(renamed_meetings(xs, rename), ys)
  require every x in xs {
    counts(x) == counts(Meeting { ..x, opponent: rename(x.opponent) })
  }

  claim xs.count(counts) == ys.count(counts)

  same_matches(
    xs,
    ys,
    meeting => Meeting { ..meeting, opponent: rename(meeting.opponent) },
    counts,
    counts,
  )
}

proof fn same_sum(
  xs: [Meeting],
  ys: [Meeting],
  rename: fn(Team) -> Team,
  amount: fn(Meeting) -> Int,
) {
  require is_permutation(renamed_meetings(xs, rename), ys)
  require every x in xs {
    amount(x) == amount(Meeting { ..x, opponent: rename(x.opponent) })
  }

  claim xs.sum(amount) == ys.sum(amount)

  permutation_sum(renamed_meetings(xs, rename), ys, amount)
}

proof fn same_condition(
  a: Schedules,
  b: Schedules,
  condition: Condition,
  in_a: [Team],
  in_b: [Team],
  rename: fn(Team) -> Team,
) {
  require is_same_tie(a, b, in_a, in_b, rename)
  claim meaning.holds(a, condition, in_a) == meaning.holds(b, condition, in_b)

  same_members(in_a, in_b, rename)
  prove every one in in_a {
    every other in in_a {
      meaning.times_played(a, one, other) == meaning.times_played(b, rename(one), rename(other))
    }
  } by {
    same_matches(
      meaning.games_of(a, one),
      meaning.games_of(b, rename(one)),
      meeting => Meeting { ..meeting, opponent: rename(meeting.opponent) },
      meeting => meeting.opponent == other,
      meeting => meeting.opponent == rename(other),
    )
  }
}

proof fn same_tiers(
  a: Schedules,
  b: Schedules,
  rules: [Rule],
  sentence: Int,
  in_a: [Team],
  in_b: [Team],
  rename: fn(Team) -> Team,
) {
  require is_same_tie(a, b, in_a, in_b, rename), 0 <= sentence < rules.size
  claim every team in in_a {
    meaning.tier(a, rules, sentence, in_a, team)
      == meaning.tier(b, rules, sentence, in_b, rename(team))
  }

  :compare(comparison) = rules[sentence] else return
  same_members(in_a, in_b, rename)
  if comparison.condition is some(condition) { same_condition(a, b, condition, in_a, in_b, rename) }
  prove every team in in_a {
    meaning.counted(a, comparison.scope, in_a, team).size
        == meaning.counted(b, comparison.scope, in_b, rename(team)).size
      and meaning.score(a, comparison, in_a, team)
        == meaning.score(b, comparison, in_b, rename(team))
  } by {
    same_score(a, b, comparison, in_a, in_b, rename, team)
  }

  prove meaning.applies(a, comparison, in_a) == meaning.applies(b, comparison, in_b)
}

proof fn same_finish(
  a: Schedules,
  b: Schedules,
  rules: [Rule],
  sentence: Int,
  in_a: [Team],
  in_b: [Team],
  rename: fn(Team) -> Team,
  team: Team,
) {
  require is_same_tie(a, b, in_a, in_b, rename), in_a.has(team)
  claim meaning.finish(a, rules, sentence, in_a, team)
    == meaning.finish(b, rules, sentence, in_b, rename(team))
  decreases (in_a.size, max(rules.size - sentence, 0))

  same_members(in_a, in_b, rename)
  if in_a.size <= 1 or not (0 <= sentence < rules.size) { return }

  same_split(a, b, rules, sentence, in_a, in_b, rename, team)
  spec level_a = meaning.left_level(a, rules, sentence, in_a, team)
  spec level_b = meaning.left_level(b, rules, sentence, in_b, rename(team))
  if level_a.size == in_a.size {
    same_finish(a, b, rules, sentence + 1, in_a, in_b, rename, team)
  } else {
    same_finish(a, b, rules, 0, level_a, level_b, rename, team)
    same_finish(a, b, rules, sentence + 1, level_a, level_b, rename, team)
  }
}

proof fn same_split(
  a: Schedules,
  b: Schedules,
  rules: [Rule],
  sentence: Int,
  in_a: [Team],
  in_b: [Team],
  rename: fn(Team) -> Team,
  team: Team,
) {
  require is_same_tie(a, b, in_a, in_b, rename), in_a.has(team), 0 <= sentence < rules.size

  spec level_a = meaning.left_level(a, rules, sentence, in_a, team)
  spec level_b = meaning.left_level(b, rules, sentence, in_b, rename(team))
  claim is_same_tie(a, b, level_a, level_b, rename)
    and level_a.has(team)
    and level_a.size == level_b.size
  claim meaning.put_ahead(a, rules, sentence, in_a, team)
    == meaning.put_ahead(b, rules, sentence, in_b, rename(team))

  same_tiers(a, b, rules, sentence, in_a, in_b, rename)
  spec own = meaning.tier(a, rules, sentence, in_a, team)
  same_matches(
    in_a,
    in_b,
    rename,
    other => meaning.tier(a, rules, sentence, in_a, other) == own,
    other => meaning.tier(b, rules, sentence, in_b, other) == own,
  )
  same_matches(
    in_a,
    in_b,
    rename,
    other => meaning.tier(a, rules, sentence, in_a, other) > own,
    other => meaning.tier(b, rules, sentence, in_b, other) > own,
  )
}

// Some of a tie's teams are one tie too, if the same ones are picked from each side.
proof fn same_part(
  a: Schedules,
  b: Schedules,
  rules: [Rule],
  teams: [Team],
  picks_in_a: fn(Team) -> Bool,
  picks_in_b: fn(Team) -> Bool,
  rename: fn(Team) -> Team,
  team: Team,
) {
  require is_same_tie(a, b, teams, teams, rename), teams.has(team)
  require every other in teams { picks_in_a(other) == picks_in_b(rename(other)) }

  spec in_a = teams.filter(picks_in_a)
  spec in_b = teams.filter(picks_in_b)
  claim in_a.size == in_b.size and in_a.has(team) == in_b.has(rename(team))
  claim if picks_in_a(team) {
    meaning.finish(a, rules, 0, in_a, team) == meaning.finish(b, rules, 0, in_b, rename(team))
  }

  same_matches(teams, teams, rename, picks_in_a, picks_in_b)
  if picks_in_a(team) { same_finish(a, b, rules, 0, in_a, in_b, rename, team) }
}

proof fn same_seeding(
  a: Schedules,
  b: Schedules,
  rules: [Rule],
  teams: [Team],
  rename: fn(Team) -> Team,
) {
  require is_same_tie(a, b, teams, teams, rename)
  claim meaning.has_seeds(a, rules, teams) == meaning.has_seeds(b, rules, teams)
  claim every team in teams {
    meaning.wins_division(a, rules, teams, team)
      == meaning.wins_division(b, rules, teams, rename(team))
  }

  claim every team in teams {
    meaning.seeding(a, rules, teams, team) == meaning.seeding(b, rules, teams, rename(team))
  }

  prove every team in teams {
    meaning.race_finish(a, rules, teams, team) == meaning.race_finish(b, rules, teams, rename(team))
  } by {
    same_part(
      a,
      b,
      rules,
      teams,
      other => division_of(a, other) == division_of(a, team),
      other => division_of(b, other) == division_of(b, rename(team)),
      rename,
      team,
    )
  }

  prove every team in teams {
    meaning.seeding(a, rules, teams, team) == meaning.seeding(b, rules, teams, rename(team))
  } by {
    same_part(
      a,
      b,
      rules,
      teams,
      other => meaning.wins_division(a, rules, teams, other),
      other => meaning.wins_division(b, rules, teams, other),
      rename,
      team,
    )
    same_part(
      a,
      b,
      rules,
      teams,
      other => not meaning.wins_division(a, rules, teams, other),
      other => not meaning.wins_division(b, rules, teams, other),
      rename,
      team,
    )
  }
}

// Counting lines by their seeds is counting teams by the seeds that the rulebook gives them.
proof fn lines_count_teams(entries: [Entry], teams: [Team], ahead: fn(Team) -> Int, seed: Int) {
  require playoffs.has_each_once(entries, teams)
  require every entry in entries { playoffs.seed_of(entry) == ahead(entry.team) + 1 }
  claim playoffs.seeded_up_to(entries, seed) == teams.count(team => ahead(team) < seed)

  spec listed = entries.map(entry => entry.team)

  prove is_permutation(listed, teams)
  prove listed.count(team => ahead(team) < seed) == teams.count(team => ahead(team) < seed)
}

proof fn same_playoffs(
  before: Playoffs,
  after: Playoffs,
  a: Schedules,
  b: Schedules,
  rules: [Rule],
  teams: [Team],
  division_count: Int,
  rename: fn(Team) -> Team,
) {
  require is_same_tie(a, b, teams, teams, rename), before.berths == after.berths
  require is_by_the_book(before, a, rules, teams, division_count)
  require is_by_the_book(after, b, rules, teams, division_count)
  require playoffs.has_each_once(before.entries, teams),
    playoffs.has_each_once(after.entries, teams)
  claim qualify_alike(before, after, rename)

  same_seeding(a, b, rules, teams, rename)
  prove every was in before.entries { teams.has(was.team) }
  prove every team in teams { before.winners.has(team) == after.winners.has(rename(team)) }
  if not meaning.has_seeds(a, rules, teams) { return }

  prove every seed: Int {
    playoffs.seeded_up_to(before.entries, seed) == playoffs.seeded_up_to(after.entries, seed)
  } by {
    lines_count_teams(
      before.entries,
      teams,
      team => meaning.seeding(a, rules, teams, team).ahead,
      seed,
    )
    lines_count_teams(
      after.entries,
      teams,
      team => meaning.seeding(b, rules, teams, team).ahead,
      seed,
    )
  }
}
