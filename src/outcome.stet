// All that a rulebook makes of a season.
import ./league { League }
import ./playoffs { Playoffs }
import ./rule { Rule }
import ./standings { Standings }

// There are playoffs only if a sentence gives their places.
pub data Outcome { standings: Standings, playoffs: Playoffs? }

pub fn Outcome.of(season: League, rules: [Rule]) -> Outcome {
  Outcome { standings: standings.rank(season, rules), playoffs: playoffs.decide(season, rules) }
}

// Whether that sentence has an effect in the standings or in the playoffs.
pub fn Outcome.relies_on(self, sentence: Size) -> Bool {
  @standings.relies_on(sentence) or (@playoffs is some(playoffs) and playoffs.relies_on(sentence))
}

// How many times a step looked at a team, in working all of it out.
pub fn Outcome.work(self) -> Int { @standings.work() + (@playoffs?.work() else 0) }
