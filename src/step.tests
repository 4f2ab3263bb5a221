import ./helpers { league_of }
import ./grammar
import ./rule { Measure }

// A has played B twice, and C once. D has only played A.
const games = "A 10 B 5, B 7 A 7, C 9 A 8, B 3 C 1, D 50 A 0"

fn reading(sentence: Str, tied: [Team]) -> Reading {
  season = league_of(games)
  :compare(comparison) = grammar.parse(sentence) else panic("that isn't a comparison")
  compare(tally.schedules(season), comparison, tied)
}

fn groups(sentence: Str, tied: [Team]) -> List<List<Team>> {
  :compared(rows) = reading(sentence, tied) else panic("it was skipped")
  groups_by_score(rows)
}

test "each measure orders the teams" {
  expect groups("Most wins", [0, 1, 2, 3]) == [[0, 1, 2, 3]]
  expect groups("Fewest losses", [0, 1, 2, 3]) == [[3], [1, 2], [0]]
  expect groups("Best record", [0, 1, 2, 3]) == [[3], [1, 2], [0]]
  expect groups("Most points", [0, 1, 2, 3]) == [[3], [0], [1], [2]]
  expect groups("Most points allowed", [0, 1, 2, 3]) == [[0], [1], [2], [3]]
  expect groups("Lowest point difference", [0, 1, 2]) == [[0], [1], [2]]
}

test "games between the tied teams leave out every other opponent" {
  :compared(three) = reading("Most wins head to head", [0, 1, 2]) else panic("it was skipped")
  expect three[0].tally == Tally { wins: 1, losses: 1, draws: 1, scored: 25, allowed: 21 }

  :compared(two) = reading("Most wins head to head", [0, 2]) else panic("it was skipped")
  expect two[0].tally == Tally { losses: 1, scored: 8, allowed: 9 }
}

test "a sentence is skipped unless its condition holds" {
  expect reading("Wins if two teams are tied", [0, 1]) is :compared(_)
  expect reading("Wins if two teams are tied", [0, 1, 2]) == :skipped(:unmet(:two_tied))
  expect reading("Wins if three or more teams are tied", [0, 1, 2]) is :compared(_)
  expect reading("Wins if three or more teams are tied", [0, 1]) is :skipped(_)
  expect reading("Wins if they have all played each other", [0, 1, 2]) is :compared(_)
  expect reading("Wins if they have all played each other", [0, 1, 3]) is :skipped(_)

  equally = "Wins if they have all played each other equally often"
  expect reading(equally, [0, 1]) is :compared(_)
  expect reading(equally, [0, 1, 2]) is :skipped(_) and reading(equally, [1, 3]) is :skipped(_)
}

test "a team with no games among the tied teams has nothing to compare, whatever the measure" {
  sentence = "{each("Highest", "Lowest")} {each(Measure.all).noun} head to head"
  expect reading(sentence, [1, 2, 3]) == :skipped(:no_games(3))
}

test "a condition that fails is the reason given, though a team has played none of the others" {
  expect reading("Most wins head to head if two teams are tied", [1, 2, 3])
    == :skipped(:unmet(:two_tied))
  expect reading("Most wins head to head if they have all played each other", [1, 2, 3])
    == :skipped(:unmet(:all_played))
}

test "percentages are compared as exact fractions" (a: (u16, u16, u16), b: (u16, u16, u16)) {
  by_record = Comparison { direction: :highest, measure: :win_percentage }
  first = Tally { wins: a.0, losses: Int(a.1) + 1, draws: a.2 }
  second = Tally { wins: b.0, losses: Int(b.1) + 1, draws: b.2 }
  first_score = first.score(by_record) else panic("it has played")
  second_score = second.score(by_record) else panic("it has played")
  cross = (2 * first.wins + first.draws) * second.games()
    - (2 * second.wins + second.draws) * first.games()
  expect (first_score - second_score).sign() == cross.sign()
}
