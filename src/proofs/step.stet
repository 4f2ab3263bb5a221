// Lemmas about taking the best score's teams out of some rows.
part of step

proof fn best_and_rest_are_all(rows: [Row], best: Int) {
  require every row in rows { row.score <= best }
  claim rows.filter(row => row.score == best).size + rows.filter(row => row.score < best).size
    == rows.size
  claim every team: Team {
    rows.filter(row => row.score == best).map(row => row.team).count_of(team)
        + rows.filter(row => row.score < best).count(row => row.team == team)
      == rows.count(row => row.team == team)
  }

  claim every team: Team {
    rows.filter(row => row.score < best).map(row => row.team).count_of(team)
      == rows.filter(row => row.score < best).count(row => row.team == team)
  }

  if rows.size > 0 { best_and_rest_are_all(rows[..rows.size - 1], best) }
}

proof fn rest_is_unchanged(rows: [Row], best: Int, score: Int) {
  require score < best, every row in rows { row.score <= best }

  spec rest = rows.filter(row => row.score < best)
  claim rest.filter(row => row.score == score) == rows.filter(row => row.score == score)
  claim rows.filter(row => row.score == best).size + rest.count(row => row.score > score)
    == rows.count(row => row.score > score)

  if rows.size > 0 { rest_is_unchanged(rows[..rows.size - 1], best, score) }
}

// Whether `left` has all the teams with each of its scores, and any better ones are in `groups`.
spec fn come_next(left: [Row], groups: [List<Team>], rows: [Row]) -> Bool {
  every member in left {
    left.filter(row => row.score == member.score) == rows.filter(row => row.score == member.score)
      and teams_before(groups, groups.size) + left.count(row => row.score > member.score)
        == rows.count(row => row.score > member.score)
  }
}

proof fn best_come_next(left: [Row], groups: [List<Team>], rows: [Row], best: Int) {
  require are_by_score(groups, rows), come_next(left, groups, rows)
  require every row in left { rows.has(row) and row.score <= best }
  require any row in left { row.score == best }

  spec leaders = left.filter(row => row.score == best).map(row => row.team)
  spec rest = left.filter(row => row.score < best)
  claim are_by_score(groups + [leaders], rows)
  claim come_next(rest, groups + [leaders], rows)

  prove every at in 0..=groups.size {
    teams_before(groups + [leaders], at) == teams_before(groups, at)
  }

  prove every member in rest {
    rest.filter(row => row.score == member.score) == left.filter(row => row.score == member.score)
      and leaders.size + rest.count(row => row.score > member.score)
        == left.count(row => row.score > member.score)
  } by {
    rest_is_unchanged(left, best, member.score)
  }
}
