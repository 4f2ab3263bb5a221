// Lemmas that tie the ranking's rows and groups to what the rulebook means.
part of standings

// Whether these are the rows of a sentence that applies, each with the score that it means.
spec fn are_scored(
  rows: [Row],
  schedules: Schedules,
  rules: [Rule],
  sentence: Size,
  tied: [Team],
) -> Bool {
  sentence < rules.size
    and rules[sentence] is :compare(comparison)
    and meaning.applies(schedules, comparison, tied)
    and rows.size == tied.size
    and every at, row in rows {
      row.team == tied[at] and row.score == meaning.score(schedules, comparison, tied, row.team)
    }
}

proof fn rows_stand_for_teams(
  rows: [Row],
  tied: [Team],
  by_row: fn(Row) -> Bool,
  by_team: fn(Team) -> Bool,
) {
  require rows.size == tied.size
  require every at, row in rows { row.team == tied[at] and by_row(row) == by_team(tied[at]) }
  claim rows.filter(by_row).map(row => row.team) == tied.filter(by_team)
  claim rows.count(by_row) == tied.count(by_team)

  if rows.size > 0 {
    rows_stand_for_teams(rows[..rows.size - 1], tied[..tied.size - 1], by_row, by_team)
  }
}

proof fn skipping_leaves_all_level(
  schedules: Schedules,
  rules: [Rule],
  sentence: Size,
  tied: [Team],
  team: Team,
) {
  require sentence < rules.size
  require if rules[sentence] is :compare(comparison) {
    not meaning.applies(schedules, comparison, tied)
  }

  claim meaning.left_level(schedules, rules, sentence, tied, team) == tied
  claim meaning.put_ahead(schedules, rules, sentence, tied, team) == 0
}

proof fn scores_are_tiers(
  groups: [List<Team>],
  rows: [Row],
  schedules: Schedules,
  rules: [Rule],
  sentence: Size,
  tied: [Team],
) {
  require are_scored(rows, schedules, rules, sentence, tied), step.are_by_score(groups, rows)
  require meaning.restart_after(rules, sentence) != :leaders_first
  claim are_left_level(groups, schedules, rules, sentence, tied)

  prove every row in rows {
    row.score == tier(schedules, rules, sentence, tied, row.team)
  }

  prove every team: Team {
    rows
          .filter(row => row.score == tier(schedules, rules, sentence, tied, team))
          .map(row => row.team)
        == meaning.left_level(schedules, rules, sentence, tied, team)
      and rows.count(row => row.score > tier(schedules, rules, sentence, tied, team))
        == meaning.put_ahead(schedules, rules, sentence, tied, team)
  } by {
    rows_stand_for_teams(
      rows,
      tied,
      row => row.score == tier(schedules, rules, sentence, tied, team),
      other => tier(schedules, rules, sentence, tied, other)
        == tier(schedules, rules, sentence, tied, team),
    )
    rows_stand_for_teams(
      rows,
      tied,
      row => row.score > tier(schedules, rules, sentence, tied, team),
      other => tier(schedules, rules, sentence, tied, other)
        > tier(schedules, rules, sentence, tied, team),
    )
  }

  prove every member in rows {
    every team in rows.filter(row => row.score == member.score).map(row => row.team) {
      tier(schedules, rules, sentence, tied, team) == member.score
    }
  }

  prove every at, group in groups {
    every team in group {
      group == meaning.left_level(schedules, rules, sentence, tied, team)
        and step.teams_before(groups, at)
          == meaning.put_ahead(schedules, rules, sentence, tied, team)
    }
  } by {
    spec own = tier(schedules, rules, sentence, tied, team)
    prove group == rows.filter(row => row.score == own).map(row => row.team)
      and step.teams_before(groups, at) == rows.count(row => row.score > own)
  }
}

proof fn leaders_are_a_tier(
  groups: [List<Team>],
  rows: [Row],
  schedules: Schedules,
  rules: [Rule],
  sentence: Size,
  tied: [Team],
) {
  require are_scored(rows, schedules, rules, sentence, tied)
  require if rows.map(row => row.score).max() is some(best) {
    step.are_split_at(groups, rows, best)
  } else {
    groups.size == 0
  }

  require meaning.restart_after(rules, sentence) == :leaders_first
  claim are_left_level(groups, schedules, rules, sentence, tied)

  best = rows.map(row => row.score).max() else return
  prove every row in rows { row.score <= best }
  prove any row in rows { row.score == best }
  prove every row in rows {
    tier(schedules, rules, sentence, tied, row.team) == if row.score == best { 1 } else { 0 }
  }

  rows_stand_for_teams(
    rows,
    tied,
    row => row.score == best,
    other => tier(schedules, rules, sentence, tied, other) == 1,
  )
  rows_stand_for_teams(
    rows,
    tied,
    row => row.score < best,
    other => tier(schedules, rules, sentence, tied, other) == 0,
  )
  rows_stand_for_teams(
    rows,
    tied,
    row => row.score == best,
    other => tier(schedules, rules, sentence, tied, other) > 0,
  )
  prove tied.count(other => tier(schedules, rules, sentence, tied, other) > 1) == 0
  prove every team in groups[0] { tier(schedules, rules, sentence, tied, team) == 1 }
  prove if groups.size == 2 {
    every team in groups[1] { tier(schedules, rules, sentence, tied, team) == 0 }
  }

  prove every team in groups[0] {
    meaning.put_ahead(schedules, rules, sentence, tied, team) == 0
  }

  prove step.teams_before(groups, 0) == 0 and step.teams_before(groups, 1) == groups[0].size
  prove if groups.size == 2 {
    every team in groups[1] {
      meaning.put_ahead(schedules, rules, sentence, tied, team) == groups[0].size
    }
  }
}

proof fn groups_are_ascending(
  groups: [List<Team>],
  schedules: Schedules,
  rules: [Rule],
  sentence: Size,
  tied: [Team],
) {
  require step.is_ascending(tied), are_left_level(groups, schedules, rules, sentence, tied)
  claim every group in groups { step.is_ascending(group) } by {
    if group.size > 0 {
      spec own = tier(schedules, rules, sentence, tied, group[0])
      filter_is_ascending(tied, other => tier(schedules, rules, sentence, tied, other) == own)
    }
  }
}

pub proof fn filter_is_ascending(teams: [Team], keeps: fn(Team) -> Bool) {
  require step.is_ascending(teams)
  claim step.is_ascending(teams.filter(keeps))

  if teams.size > 0 { filter_is_ascending(teams[..teams.size - 1], keeps) }
}

// Whether the step puts each of its teams in one group, best first, as its sentence means.
spec fn is_sound(tried: Step, schedules: Schedules, rules: [Rule]) -> Bool {
  groups = tried.groups
  guarantees.is_by_the_book(tried, schedules, rules)
    and is_next(tried.next, rules, tried.sentence)
    and (every group in groups { group.size > 0 and step.is_ascending(group) })
    and step.teams_before(groups, groups.size) == tried.tied.size
    and (every team: Team { step.times_in(groups, team) == tried.tied.count_of(team) })
    and if groups.size > 1 {
      tried.reading is :compared(rows) and step.are_in_order(groups, rows)
    }
}

// Whether each step is by the book, and is about just these teams.
spec fn are_about(steps: [Step], schedules: Schedules, rules: [Rule], tied: [Team]) -> Bool {
  every tried in steps {
    tried.tied == tied and guarantees.is_by_the_book(tried, schedules, rules)
  }
}

// Whether the sentences before `sentence` make no difference to where these teams finish.
spec fn skips_to(
  schedules: Schedules,
  rules: [Rule],
  tied: [Team],
  first: Int,
  sentence: Int,
) -> Bool {
  every team in tied {
    meaning.finish(schedules, rules, first, tied, team)
      == meaning.finish(schedules, rules, sentence, tied, team)
  }
}

proof fn groups_are_smaller(split: Step, schedules: Schedules, rules: [Rule], at: Int) {
  require is_sound(split, schedules, rules), split.groups.size > 1, 0 <= at < split.groups.size
  claim split.groups[at].size < split.tied.size
}

// A group's places, which come after those of the groups before it.
proof fn group_is_finished(
  split: Step,
  schedules: Schedules,
  rules: [Rule],
  at: Int,
  ranked: [Place],
) {
  require is_sound(split, schedules, rules), split.groups.size > 1, 0 <= at < split.groups.size
  require every place in ranked {
    every team in place.teams { split.groups[at].has(team) }
  }

  require match split.resumes_at() {
    some(sentence) => guarantees.are_finished(ranked, schedules, rules, sentence, split.groups[at])
    none => ranked.size == 1
      and ranked[0].gap == if split.groups[at].size > 1 { some(Gap.restart_unstated) } else { none }
  }

  claim every i, place in ranked {
    every team in place.teams {
      meaning.finish(schedules, rules, split.sentence, split.tied, team) == Finish {
        ahead: step.teams_before(split.groups, at) + teams_above(ranked, i),
        gap: place.gap,
      }
    }
  }

  groups_are_smaller(split, schedules, rules, at)
}

// Whether these are the final places of the first `done` groups, with their working.
spec fn are_ranked_up_to(
  places: [Place],
  steps: [Step],
  split: Step,
  done: Int,
  schedules: Schedules,
  rules: [Rule],
) -> Bool {
  0 <= done <= split.groups.size
    and steps.has(split)
    and guarantees.is_working(places, steps, schedules, rules, split.tied)
    and guarantees.are_finished(places, schedules, rules, split.sentence, split.tied)
    and guarantees.are_marked(places)
    and teams_above(places, places.size) == step.teams_before(split.groups, done)
    and (every team: Team {
      guarantees.times_placed(places, team) == step.times_in(split.groups[..done], team)
    })
    and are_from_groups(places, split.groups, done)
}

spec fn are_from_groups(places: [Place], groups: [List<Team>], done: Int) -> Bool {
  done <= groups.size and every place in places {
    every team in place.teams {
      any i in 0..done { groups[i].has(team) }
    }
  }
}

// Adding the next group's ranking keeps all of that true.
proof fn group_comes_next(
  all: Standings,
  ranked: Standings,
  split: Step,
  done: Int,
  schedules: Schedules,
  rules: [Rule],
) {
  require is_sound(split, schedules, rules), split.groups.size > 1, 0 <= done < split.groups.size
  require are_ranked_up_to(all.places, all.steps, split, done, schedules, rules)

  spec group = split.groups[done]

  require match split.resumes_at() {
    some(sentence) => guarantees.hold(ranked, schedules, rules, sentence, group)
    none => ranked.steps.size == 0
      and ranked.places.size == 1
      and ranked.places[0].teams == group
      and ranked.places[0].gap == if group.size > 1 { some(Gap.restart_unstated) } else { none }
  }

  spec places = all.places + ranked.places
  spec steps = all.steps + ranked.steps
  claim are_ranked_up_to(places, steps, split, done + 1, schedules, rules)

  guarantees.places_are_the_teams(ranked.places, group)
  group_is_finished(split, schedules, rules, done, ranked.places)
  working_goes_on(all, ranked, split, done, schedules, rules)
}

// The split itself justifies putting this group's teams behind those of the groups before it.
proof fn working_goes_on(
  all: Standings,
  ranked: Standings,
  split: Step,
  done: Int,
  schedules: Schedules,
  rules: [Rule],
) {
  require split.groups.size > 1, 0 <= done < split.groups.size, all.steps.has(split)
  require split.reading is :compared(rows) and step.are_in_order(split.groups, rows)
  require guarantees.is_working(all.places, all.steps, schedules, rules, split.tied)
  require guarantees.is_working(ranked.places, ranked.steps, schedules, rules, split.groups[done])
  require are_from_groups(all.places, split.groups, done)
  require every place in ranked.places {
    every team in place.teams { split.groups[done].has(team) }
  }

  spec places = all.places + ranked.places
  spec steps = all.steps + ranked.steps
  claim guarantees.is_working(places, steps, schedules, rules, split.tied)

  prove guarantees.are_justified(places, steps)
}
