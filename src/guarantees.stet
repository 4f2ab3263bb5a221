// What's guaranteed of every ranking: the standings, a division's race or a part of the seeding.
// standings.stet is proved to meet all of it, and calls none of it.
part proofs/guarantees

import ./league { Game, League, Team }
import ./meaning { Finish, Schedules }
import ./rule { Rule }
import ./standings { Place, Standings, Step }
import ./step
import ./tally

// Whether `ranked` is right for the teams in `tied`, when they begin at the sentence `first`.
pub spec fn hold(
  ranked: Standings,
  schedules: Schedules,
  rules: [Rule],
  first: Int,
  tied: [Team],
) -> Bool {
  is_placing(ranked.places, schedules, rules, first, tied)
    and is_working(ranked.places, ranked.steps, schedules, rules, tied)
}

pub spec fn is_placing(
  places: [Place],
  schedules: Schedules,
  rules: [Rule],
  first: Int,
  tied: [Team],
) -> Bool {
  place_each_once(places, tied)
    and are_finished(places, schedules, rules, first, tied)
    and if tied.size > 0 { are_marked(places) } else { is_empty(places) }
}

pub spec fn is_working(
  places: [Place],
  steps: [Step],
  schedules: Schedules,
  rules: [Rule],
  tied: [Team],
) -> Bool {
  opaque
  are_justified(places, steps)
    and follow_from(steps, tied)
    and every tried in steps { is_by_the_book(tried, schedules, rules) }
}

// Each of the teams has one place, and no other team has any.
pub spec fn place_each_once(places: [Place], tied: [Team]) -> Bool {
  every team: Team { times_placed(places, team) == tied.count_of(team) }
}

pub spec fn times_placed(places: [Place], team: Team) -> Int {
  places.sum(place => place.teams.count_of(team))
}

// Each team finishes where the rulebook puts it, and is only tied if the rulebook leaves it so.
pub spec fn are_finished(
  places: [Place],
  schedules: Schedules,
  rules: [Rule],
  first: Int,
  tied: [Team],
) -> Bool {
  every at, place in places {
    every team in place.teams {
      meaning.finish(schedules, rules, first, tied, team)
        == Finish { ahead: teams_above(places, at), gap: place.gap }
    }
  }
}

pub spec fn teams_above(places: [Place], at: Int) -> Int {
  require 0 <= at <= places.size

  places[..at].sum(place => place.teams.size)
}

// A tie is shown as a tie: each place is one team, or several that are marked as unresolved.
pub spec fn are_marked(places: [Place]) -> Bool {
  every place in places {
    if place.gap is none { place.teams.size == 1 } else { place.teams.size > 1 }
  }
}

// With no teams to rank, as when all of them win their divisions, there's one place with nobody.
spec fn is_empty(places: [Place]) -> Bool {
  places.size == 1 and places[0].teams.size == 0 and places[0].gap is none
}

// A team is only behind those that some step gave a better score.
pub spec fn are_justified(places: [Place], steps: [Step]) -> Bool {
  every j in 0..places.size {
    every i in 0..j {
      every a in places[i].teams {
        every b in places[j].teams { is_justified(steps, a, b) }
      }
    }
  }
}

pub spec fn is_justified(steps: [Step], a: Team, b: Team) -> Bool {
  any tried in steps {
    tried.reading is :compared(rows) and step.outscores(rows, a, b)
  }
}

// Each step is about all of `tied`, or about exactly a group that a step left tied.
pub spec fn follow_from(steps: [Step], tied: [Team]) -> Bool {
  every tried in steps { tried.tied == tied or was_left_tied(steps, tried.tied) }
}

spec fn was_left_tied(steps: [Step], teams: [Team]) -> Bool {
  any split in steps { split.groups.size > 1 and split.groups.has(teams) }
}

// A step applies a written sentence to exactly the games that it names, or else gives the right
// reason for skipping it.
pub spec fn is_by_the_book(tried: Step, schedules: Schedules, rules: [Rule]) -> Bool {
  tried.sentence < rules.size
    and rules[tried.sentence] is :compare(comparison)
    and are_left_level(tried.groups, schedules, rules, tried.sentence, tried.tied)
    and match tried.reading {
      :compared(rows) => step.are_right(rows, schedules, comparison, tried.tied)
      :skipped(skip) => step.is_the_reason(skip, schedules, comparison, tried.tied)
    }
}

// Each group is exactly the teams that the sentence leaves level with any one of them, and has
// before it as many teams as the sentence puts ahead.
pub spec fn are_left_level(
  groups: [List<Team>],
  schedules: Schedules,
  rules: [Rule],
  sentence: Size,
  tied: [Team],
) -> Bool {
  every at, group in groups {
    every team in group {
      group == meaning.left_level(schedules, rules, sentence, tied, team)
        and step.teams_before(groups, at)
          == meaning.put_ahead(schedules, rules, sentence, tied, team)
    }
  }
}

// No team is placed by games that it never played. This is the harm that skipping a sentence is
// there to prevent, so it's worded from the results themselves, with none of the words above.
pub spec fn have_played(steps: [Step], season: League, rules: [Rule]) -> Bool {
  every tried in steps {
    if tried.reading is :compared(_) and rules.get(tried.sentence) is some(:compare(comparison)) {
      every team in tried.tied {
        match comparison.scope {
          :all_games => true
          :between_tied => has_played_within(season.games, tried.tied, team)
          :own_division => has_played_in_division(season, team)
        }
      }
    }
  }
}

spec fn has_played_within(games: [Game], tied: [Team], team: Team) -> Bool {
  any game in games {
    (game.home == team and tied.has(game.away)) or (game.away == team and tied.has(game.home))
  }
}

spec fn has_played_in_division(season: League, team: Team) -> Bool {
  any game in season.games {
    (game.home == team or game.away == team)
      and season.divisions.get(game.home) == season.divisions.get(game.away)
  }
}
