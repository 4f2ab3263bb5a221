// Lemmas that follow one team through a rulebook, with and without the first round's sentence.
part of fairness

// The position of a sentence once another has been put in at `at`.
spec fn moved(sentence: Int, at: Int) -> Int {
  if sentence < at { sentence } else { sentence + 1 }
}

proof fn paired_restart(rules: [Rule], paired: [Rule], at: Int, sentence: Int) {
  require is_paired(rules, paired, at), 0 <= sentence < rules.size
  claim paired[moved(sentence, at)] == rules[sentence]
  claim meaning.restart_after(paired, moved(sentence, at)) == meaning.restart_after(rules, sentence)
}

proof fn paired_finish(
  schedules: Schedules,
  rules: [Rule],
  paired: [Rule],
  at: Int,
  sentence: Int,
  tied: [Team],
  team: Team,
) {
  require is_paired(rules, paired, at), 0 <= sentence <= rules.size

  spec own = meaning.finish(schedules, rules, sentence, tied, team)
  claim meaning.finish(schedules, paired, moved(sentence, at), tied, team) == own
  claim if sentence == at { meaning.finish(schedules, paired, at, tied, team) == own }

  decreases (tied.size, rules.size - sentence)

  if tied.size <= 1 { return }

  // The new sentence leaves them all level.
  prove meaning.left_level(schedules, paired, at, tied, team).size == tied.size
  if sentence == rules.size { return }

  paired_restart(rules, paired, at, sentence)
  prove every other: Team {
    meaning.tier(schedules, paired, moved(sentence, at), tied, other)
      == meaning.tier(schedules, rules, sentence, tied, other)
  }

  spec level = meaning.left_level(schedules, rules, sentence, tied, team)
  prove meaning.left_level(schedules, paired, moved(sentence, at), tied, team) == level
  prove meaning.put_ahead(schedules, paired, moved(sentence, at), tied, team)
    == meaning.put_ahead(schedules, rules, sentence, tied, team)
  if level.size == tied.size {
    paired_finish(schedules, rules, paired, at, sentence + 1, tied, team)
  } else {
    paired_finish(schedules, rules, paired, at, 0, level, team)
    paired_finish(schedules, rules, paired, at, sentence + 1, level, team)
  }
}

proof fn paired_seeding(
  schedules: Schedules,
  rules: [Rule],
  paired: [Rule],
  at: Int,
  teams: [Team],
) {
  require is_paired(rules, paired, at)
  claim meaning.has_seeds(schedules, paired, teams) == meaning.has_seeds(schedules, rules, teams)
  claim every team: Team {
    meaning.wins_division(schedules, paired, teams, team)
      == meaning.wins_division(schedules, rules, teams, team)
  }

  claim every team: Team {
    meaning.seeding(schedules, paired, teams, team)
      == meaning.seeding(schedules, rules, teams, team)
  }

  prove paired.has(:winners_first) == rules.has(:winners_first)
  prove every team: Team {
    meaning.race_finish(schedules, paired, teams, team)
      == meaning.race_finish(schedules, rules, teams, team)
  } by {
    spec rivals =
      teams.filter(other => division_of(schedules, other) == division_of(schedules, team))
    paired_finish(schedules, rules, paired, at, 0, rivals, team)
  }

  spec winners = teams.filter(other => meaning.wins_division(schedules, rules, teams, other))
  spec others = teams.filter(other => not meaning.wins_division(schedules, rules, teams, other))
  prove winners == teams.filter(other => meaning.wins_division(schedules, paired, teams, other))
  prove others == teams.filter(other => not meaning.wins_division(schedules, paired, teams, other))
  prove every team: Team {
    meaning.seeding(schedules, paired, teams, team)
      == meaning.seeding(schedules, rules, teams, team)
  } by {
    paired_finish(schedules, rules, paired, at, 0, winners, team)
    paired_finish(schedules, rules, paired, at, 0, others, team)
  }
}

proof fn paired_playoffs(
  playoffs: Playoffs,
  schedules: Schedules,
  rules: [Rule],
  paired: [Rule],
  at: Int,
  teams: [Team],
  division_count: Int,
) {
  require is_paired(rules, paired, at)
  require is_by_the_book(playoffs, schedules, paired, teams, division_count)
  claim is_by_the_book(playoffs, schedules, rules, teams, division_count)

  paired_seeding(schedules, rules, paired, at, teams)
}
