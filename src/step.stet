// Applies one sentence to one group of tied teams.
import ./league { Team }
import ./rule { Comparison, Condition }
import ./tally { Meeting, Tally }

pub data Row { team: Team, tally: Tally, score: Int }

// Why a sentence doesn't apply to a tie.
pub type Skip = unmet(Condition) | no_games(Team)

pub type Reading = skipped(Skip) | compared(List<Row>)

pub fn compare(schedules: [List<Meeting>], comparison: Comparison, tied: [Team]) -> Reading {
  if comparison.condition is some(condition) and not is_met(schedules, condition, tied) {
    return :skipped(:unmet(condition))
  }

  var rows = List<Row>()
  for team in tied {
    totals = Tally.of(schedules[team], comparison.scope, tied)
    score = totals.score(comparison) else return :skipped(:no_games(team))
    rows.push(Row { team, tally: totals, score })
  }

  :compared(rows)
}

fn is_met(schedules: [List<Meeting>], condition: Condition, tied: [Team]) -> Bool {
  match condition {
    :two_tied => tied.size == 2
    :three_or_more => tied.size >= 3
    :all_played => every_pair_met(schedules, tied, times => times > 0)
    :played_equally => {
      usual = times_met(schedules, tied[0], tied[1])
      usual > 0 and every_pair_met(schedules, tied, times => times == usual)
    }
  }
}

fn every_pair_met(schedules: [List<Meeting>], tied: [Team], is_enough: fn(Int) -> Bool) -> Bool {
  tied.all(a => tied.all(b => a == b or is_enough(times_met(schedules, a, b))))
}

fn times_met(schedules: [List<Meeting>], a: Team, b: Team) -> Int {
  schedules[a].count(meeting => meeting.opponent == b)
}

// Returns the teams in groups of equal score, with the best group first.
pub fn groups_by_score(rows: [Row]) -> List<List<Team>> {
  var groups = List<List<Team>>(), left = copy rows
  while left.map(row => row.score).max() is some(best) {
    groups.push(left.filter(row => row.score == best).map(row => row.team))
    left.retain(row => row.score < best)
  }

  groups
}

// Returns the teams with the best score, and then any others as one group.
pub fn leaders_and_rest(rows: [Row]) -> List<List<Team>> {
  best = rows.map(row => row.score).max() else return []
  leaders = rows.filter(row => row.score == best).map(row => row.team)
  rest = rows.filter(row => row.score < best).map(row => row.team)
  if rest.is_empty() { [leaders] } else { [leaders, rest] }
}
