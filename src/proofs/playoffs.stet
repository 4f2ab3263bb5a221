// Lemmas that tie the races and the seeds to what the rulebook means.
part of playoffs

// Whether each race, by its number, ranks exactly that division's teams.
spec fn are_races(
  races: [Contest],
  season: League,
  schedules: Schedules,
  rules: [Rule],
  everyone: [Team],
) -> Bool {
  every division, race in races {
    race.stage is :race(_)
      and race.teams == everyone.filter(team => season.divisions.get(team) == division)
      and is_fair(race, schedules, rules)
      and race.ranked.places.size > 0
  }
}

// Whether each team is at the seed that the rulebook gives it.
spec fn are_seeds(seeds: [Place], schedules: Schedules, rules: [Rule], everyone: [Team]) -> Bool {
  every at, place in seeds {
    every team in place.teams {
      meaning.seeding(schedules, rules, everyone, team)
        == Finish { ahead: teams_above(seeds, at), gap: place.gap }
    }
  }
}

// Whether each line has its team's seed, counted from 1.
spec fn show_seeds(entries: [Entry], seeds: [Place]) -> Bool {
  every entry in entries {
    any at, place in seeds {
      place.teams.has(entry.team)
        and entry.seed is some(seed)
        and seed == teams_above(seeds, at) + 1
        and entry.is_shared == (place.gap is not none)
    }
  }
}

// A race's first place is the teams with nobody ahead of them.
proof fn first_place_leads(race: Contest, schedules: Schedules, rules: [Rule], team: Team) {
  require is_fair(race, schedules, rules), race.teams.has(team)

  spec own = meaning.finish(schedules, rules, 0, race.teams, team)
  claim race.ranked.places.size > 0
  claim own.ahead >= 0 and race.ranked.places[0].teams.has(team) == (own.ahead == 0)
  claim (race.ranked.places[0].teams == [team]) == (own == Finish { ahead: 0, gap: none })
  claim if own.ahead == 0 { own.gap == race.ranked.places[0].gap }

  spec places = race.ranked.places
  guarantees.places_are_the_teams(places, race.teams)
  prove every at in 1..places.size { teams_above(places, at) > 0 }
}

proof fn races_decide(
  races: [Contest],
  season: League,
  schedules: Schedules,
  rules: [Rule],
  everyone: [Team],
  winners: [Team],
) {
  require tally.are_schedules_of(schedules, season), rules.has(:winners_first)
  require everyone == meaning.everyone(season.names.size)
  require are_races(races, season, schedules, rules, everyone)
  require every team in everyone {
    team < season.divisions.size and season.divisions[team] < races.size
  }

  require winners
    == everyone.filter(team => races[season.divisions[team]].ranked.places[0].teams == [team])
  claim winners == everyone.filter(team => meaning.wins_division(schedules, rules, everyone, team))
  claim winners.size <= races.size
  claim meaning.has_seeds(schedules, rules, everyone)
    == every race in races { race.ranked.places[0].gap is none }

  prove every team in everyone {
    races[season.divisions[team]].teams.has(team)
      and meaning.race_finish(schedules, rules, everyone, team)
        == meaning.finish(schedules, rules, 0, races[season.divisions[team]].teams, team)
  } by {
    filter_same(
      everyone,
      other => season.divisions.get(other) == season.divisions[team],
      other => tally.division_of(schedules, other) == tally.division_of(schedules, team),
    )
  }

  prove every team in everyone {
    (races[season.divisions[team]].ranked.places[0].teams == [team])
      == meaning.wins_division(schedules, rules, everyone, team)
  } by {
    first_place_leads(races[season.divisions[team]], schedules, rules, team)
  }

  standings.filter_is_ascending(
    everyone,
    team => meaning.wins_division(schedules, rules, everyone, team),
  )
  pigeonhole_in_range(winners, team => season.divisions.get(team) else 0, 0, races.size)

  prove every team in everyone {
    meaning.race_finish(schedules, rules, everyone, team).ahead > 0
      or meaning.race_finish(schedules, rules, everyone, team).gap
        == races[season.divisions[team]].ranked.places[0].gap
  } by {
    first_place_leads(races[season.divisions[team]], schedules, rules, team)
  }

  prove every division, race in races {
    if race.ranked.places[0].gap is not none { not meaning.has_seeds(schedules, rules, everyone) }
  } by {
    if race.ranked.places[0].gap is not none {
      spec leader = race.ranked.places[0].teams[0]
      prove race.teams.has(leader)
      prove everyone.has(leader) and season.divisions[leader] == division
    }
  }
}

proof fn split_is_whole(everyone: [Team], winners: [Team], others: [Team], wins: fn(Team) -> Bool) {
  require step.is_ascending(everyone), winners == everyone.filter(wins)
  require others == everyone.filter(team => not winners.has(team))
  claim others == everyone.filter(team => not wins(team))
  claim step.is_ascending(winners) and step.is_ascending(others)
  claim every team: Team {
    winners.count_of(team) + others.count_of(team) == everyone.count_of(team)
  }
}

proof fn others_follow(
  top: [Place],
  rest: [Place],
  schedules: Schedules,
  rules: [Rule],
  everyone: [Team],
  winners: [Team],
  others: [Team],
) {
  require winners
    == everyone.filter(team => meaning.wins_division(schedules, rules, everyone, team))
  require others
    == everyone.filter(team => not meaning.wins_division(schedules, rules, everyone, team))
  require guarantees.is_placing(top, schedules, rules, 0, winners)
  require guarantees.is_placing(rest, schedules, rules, 0, others)
  claim are_seeds(top + rest, schedules, rules, everyone)
  claim every team: Team {
    guarantees.times_placed(top + rest, team) == winners.count_of(team) + others.count_of(team)
  }

  guarantees.places_are_the_teams(top, winners)
  guarantees.places_are_the_teams(rest, others)

  prove every at, place in top + rest {
    every team in place.teams {
      meaning.seeding(schedules, rules, everyone, team)
        == Finish { ahead: teams_above(top + rest, at), gap: place.gap }
    }
  } by {
    if at >= top.size {
      prove place == rest[at - top.size] and others.has(team) and not winners.has(team)
    }
  }
}
