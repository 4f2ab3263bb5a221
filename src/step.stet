// Applies one sentence to one group of tied teams.
part proofs/step

import ./league { Team }
import ./meaning { Schedules }
import ./rule { Comparison, Condition }
import ./tally { Tally }

pub data Row { team: Team, tally: Tally, score: Int }

// Why a sentence doesn't apply to a tie.
pub type Skip = unmet(Condition) | no_games(Team)

pub type Reading = skipped(Skip) | compared(List<Row>)

// Whether there's a row for each tied team, with that team's totals and the score that they give.
// Totals between the tied teams, or within a division, are of at least one game.
pub spec fn are_right(
  rows: [Row],
  schedules: Schedules,
  comparison: Comparison,
  tied: [Team],
) -> Bool {
  rows.size == tied.size and every at, row in rows {
    row.team == tied[at]
      and row.team < schedules.size
      and tally.adds_up(
        row.tally,
        schedules[row.team].meetings,
        schedules,
        comparison.scope,
        tied,
        row.team,
      )
      and tally.is_score(row.score, row.tally, comparison)
      and if comparison.scope is not :all_games {
        any meeting in schedules[row.team].meetings {
          meaning.counts(schedules, comparison.scope, tied, row.team, meeting.opponent)
        }
      }
  }
}

// A team is only named if it has no games that count, and a condition that fails comes first.
pub spec fn is_the_reason(
  skip: Skip,
  schedules: Schedules,
  comparison: Comparison,
  tied: [Team],
) -> Bool {
  if comparison.condition is some(condition) and not meaning.holds(schedules, condition, tied) {
    return skip == :unmet(condition)
  }

  skip is :no_games(team)
    and tied.has(team)
    and meaning.counted(schedules, comparison.scope, tied, team).size == 0
}

// Whether these rows give `a` a better score than `b`.
pub spec fn outscores(rows: [Row], a: Team, b: Team) -> Bool {
  any first in rows {
    first.team == a and any second in rows { second.team == b and first.score > second.score }
  }
}

// Whether each team outscores all those in later groups.
pub spec fn are_in_order(groups: [List<Team>], rows: [Row]) -> Bool {
  every j in 0..groups.size {
    every i in 0..j {
      every a in groups[i] {
        every b in groups[j] { outscores(rows, a, b) }
      }
    }
  }
}

pub spec fn times_in(groups: [List<Team>], team: Team) -> Int {
  groups.sum(group => group.count_of(team))
}

// A tie lists its teams by number, and so has none twice.
pub spec fn is_ascending(teams: [Team]) -> Bool {
  every j in 0..teams.size {
    every i in 0..j { teams[i] < teams[j] }
  }
}

pub fn compare(schedules: Schedules, comparison: Comparison, tied: [Team]) -> Reading {
  claim if is_ascending(tied) {
    (result is :compared(_)) == meaning.applies(schedules, comparison, tied)
  }

  claim if result is :compared(rows) {
    every row in rows {
      row.score == meaning.score(schedules, comparison, tied, row.team)
    }
  }

  claim if result is :compared(rows) { are_right(rows, schedules, comparison, tied) }

  claim if is_ascending(tied) and result is :skipped(skip) {
    is_the_reason(skip, schedules, comparison, tied)
  }

  if comparison.condition is some(condition) and not is_met(schedules, condition, tied) {
    return :skipped(:unmet(condition))
  }

  var rows = List<Row>()
  for team in tied {
    totals = Tally.of(schedules, comparison.scope, tied, team)
    if comparison.scope is not :all_games and totals.games() == 0 {
      return :skipped(:no_games(team))
    }

    score = totals.score(comparison) else return :skipped(:no_games(team))
    rows.push(Row { team, tally: totals, score })
  }

  :compared(rows)
}

fn is_met(schedules: Schedules, condition: Condition, tied: [Team]) -> Bool {
  claim if is_ascending(tied) { result == meaning.holds(schedules, condition, tied) }

  match condition {
    :two_tied => tied.size == 2
    :three_or_more => tied.size >= 3
    :all_played => every_pair_met(schedules, tied, times => times > 0)
    :played_equally => {
      usual = times_met(schedules, tied[0], tied[1])
      usual > 0 and every_pair_met(schedules, tied, times => times == usual)
    }
    :same_division => tied.all(team => schedules[team].division == schedules[tied[0]].division)
  }
}

fn every_pair_met(schedules: Schedules, tied: [Team], is_enough: fn(Int) -> Bool) -> Bool {
  tied.all(a => tied.all(b => a == b or is_enough(times_met(schedules, a, b))))
}

fn times_met(schedules: Schedules, a: Team, b: Team) -> Int {
  schedules[a].meetings.count(meeting => meeting.opponent == b)
}

pub spec fn teams_before(groups: [List<Team>], at: Int) -> Int {
  require 0 <= at <= groups.size

  groups[..at].sum(group => group.size)
}

// Whether each group is all the teams with some score, and comes after all those with a better one.
pub spec fn are_by_score(groups: [List<Team>], rows: [Row]) -> Bool {
  every at, group in groups {
    any member in rows {
      group == rows.filter(row => row.score == member.score).map(row => row.team)
        and teams_before(groups, at) == rows.count(row => row.score > member.score)
    }
  }
}

// Whether the first group is all the teams with this score, and any second is all those below it.
pub spec fn are_split_at(groups: [List<Team>], rows: [Row], best: Int) -> Bool {
  1 <= groups.size <= 2
    and groups[0] == rows.filter(row => row.score == best).map(row => row.team)
    and (groups.size == 1 or groups[1] == rows.filter(row => row.score < best).map(row => row.team))
}

// Returns the teams in groups of equal score, with the best group first.
pub fn groups_by_score(rows: [Row]) -> List<List<Team>> {
  claim are_by_score(result, rows)
  claim teams_before(result, result.size) == rows.size
  claim are_in_order(result, rows)
  claim every group in result {
    every team in group {
      any row in rows { row.team == team }
    }
  }

  claim every row in rows {
    any group in result { group.has(row.team) }
  }

  claim every group in result { group.size > 0 }
  claim every team: Team {
    times_in(result, team) == rows.count(row => row.team == team)
  }

  var groups = List<List<Team>>(), left = copy rows
  while left.map(row => row.score).max() is some(best) {
    invariant every row in left { rows.has(row) }
    invariant are_in_order(groups, rows)
    invariant every group in groups {
      every team in group {
        any row in rows {
          row.team == team and every later in left { row.score > later.score }
        }
      }
    }

    invariant every row in rows {
      left.has(row) or any group in groups { group.has(row.team) }
    }

    invariant every group in groups { group.size > 0 }
    invariant every team: Team {
      times_in(groups, team) + left.count(row => row.team == team)
        == rows.count(row => row.team == team)
    }

    invariant are_by_score(groups, rows)
    invariant teams_before(groups, groups.size) + left.size == rows.size
    invariant come_next(left, groups, rows)

    proof best_and_rest_are_all(left, best)
    proof best_come_next(left, groups, rows, best)
    groups.push(left.filter(row => row.score == best).map(row => row.team))
    left.retain(row => row.score < best)
  }

  groups
}

// Returns the teams with the best score, and then any others as one group.
pub fn leaders_and_rest(rows: [Row]) -> List<List<Team>> {
  claim if rows.map(row => row.score).max() is some(best) {
    are_split_at(result, rows, best)
  } else {
    result.size == 0
  }

  claim teams_before(result, result.size) == rows.size
  claim are_in_order(result, rows)
  claim every group in result {
    every team in group {
      any row in rows { row.team == team }
    }
  }

  claim every row in rows {
    any group in result { group.has(row.team) }
  }

  claim every group in result { group.size > 0 }
  claim every team: Team {
    times_in(result, team) == rows.count(row => row.team == team)
  }

  best = rows.map(row => row.score).max() else return []
  proof best_and_rest_are_all(rows, best)
  leaders = rows.filter(row => row.score == best).map(row => row.team)
  rest = rows.filter(row => row.score < best).map(row => row.team)
  prove every team: Team {
    times_in([leaders, rest], team) == leaders.count_of(team) + rest.count_of(team)
  }

  if rest.is_empty() { [leaders] } else { [leaders, rest] }
}
