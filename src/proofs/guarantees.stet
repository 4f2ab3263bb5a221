// Lemmas about what follows from the guarantees.
part of guarantees

// If each team has one place, then the places have all the teams and no others.
pub proof fn places_are_the_teams(places: [Place], tied: [Team]) {
  require place_each_once(places, tied)
  claim teams_above(places, places.size) == tied.size
  claim every team in tied {
    any place in places { place.teams.has(team) }
  }

  claim every place in places {
    every team in place.teams { tied.has(team) }
  }

  spec listed = places.flat_map(place => place.teams)
  listing_counts_alike(places)
  prove is_permutation(listed, tied)
}

proof fn listing_counts_alike(places: [Place]) {
  spec listed = places.flat_map(place => place.teams)
  claim listed.size == teams_above(places, places.size)
  claim every team: Team { listed.count_of(team) == times_placed(places, team) }

  if places.size > 0 { listing_counts_alike(places[..places.size - 1]) }
}

pub proof fn counted_games_were_played(
  ranked: Standings,
  season: League,
  schedules: Schedules,
  rules: [Rule],
  tied: [Team],
) {
  require tally.are_schedules_of(schedules, season), hold(ranked, schedules, rules, 0, tied)
  claim have_played(ranked.steps, season, rules)

  // Each of a team's meetings comes from a game in the results.
  prove every tried in ranked.steps {
    every team in tried.tied {
      if any meeting in tally.meetings_of(season.games, team) { tried.tied.has(meeting.opponent) } {
        has_played_within(season.games, tried.tied, team)
      }
    }
  }
}
