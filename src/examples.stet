// Chooses the worked examples for a rulebook, and the results that each one needs.
import ./explain { Line }
import ./explain_playoffs
import ./explain_round
import ./flips { Flip, Search }
import ./league { League, Team }
import ./outcome { Outcome }
import ./playoffs { Playoffs }
import ./results
import ./rule { Rule }
import ./standings { Standings }
import ./ties { Tie }

// A weak rulebook leaves a tie after almost any flip, and nobody would read them all.
const max_flipped_ties = 5

// `results` is a whole results file, from which the rules give this `working`.
pub data Example { title: Text, working: List<Line>, results: Text }

// Works out the real standings and playoffs, each sentence that only a flip brings into play, and
// the first few ties that a flip leaves unresolved. `real` is the outcome of the real results.
pub fn choose(season: League, rules: [Rule], real: Outcome, search: Search) -> List<Example> {
  proved require search.is_done(season)

  var examples: List<Example> = [whole_standings(season, rules, real.standings)]
  if real.playoffs is some(playoffs) { examples.push(whole_playoffs(season, rules, playoffs)) }

  for sentence in 0..rules.size {
    if not real.relies_on(sentence) and search.first_uses.get(sentence) is some(flip) {
      examples.push(sentence_at_work(season, rules, flip, sentence))
    }
  }

  var shown = List<Tie>()
  for finding in search.findings {
    for tie in finding.ties {
      if shown.size < max_flipped_ties and tie.is_new(shown) {
        shown.push(tie)
        examples.push(unresolved_tie(season, rules, finding.flip, tie))
      }
    }
  }

  examples
}

fn whole_standings(season: League, rules: [Rule], ranked: Standings) -> Example {
  Example {
    title: "The real standings",
    working: explain.tie_lines(season, rules, ranked, season.everyone()),
    results: results.write(season, season.games),
  }
}

fn whole_playoffs(season: League, rules: [Rule], playoffs: Playoffs) -> Example {
  var parts: List<List<Line>> = [
    explain_playoffs.seed_lines(season, rules, playoffs, season.everyone()),
  ]
  if rules.has(:highest_plays_lowest) { parts.push(explain_round.whole(season, playoffs)) }

  Example {
    title: "The real playoffs",
    working: explain.paragraphs(parts),
    results: results.write(season, season.games),
  }
}

fn sentence_at_work(season: League, rules: [Rule], flip: Flip, sentence: Size) -> Example {
  flipped = flip.applied_to(season)
  ranked = standings.rank(flipped, rules)
  title = "Sentence {sentence + 1} would be needed if {flip.describe(season)}"

  // The search saw it used, so if that wasn't in the standings, it was in the playoffs.
  tried = ranked.steps.first_where(candidate => candidate.relies_on(sentence))
    else return playoff_example(title, flipped, rules, flipped.everyone())
  tie_example(title, flipped, rules, ranked, tried.tied)
}

fn unresolved_tie(season: League, rules: [Rule], flip: Flip, tie: Tie) -> Example {
  flipped = flip.applied_to(season)
  who = explain.name_list(season, tie.teams)
  title = "{who} would be unresolved{tie.stake_words(season)} if {flip.describe(season)}"
  if tie.stake is not :place { return playoff_example(title, flipped, rules, tie.teams) }

  tie_example(title, flipped, rules, standings.rank(flipped, rules), tie.teams)
}

// Whether a team is in depends on all the others, so this has every game.
fn playoff_example(title: Str, season: League, rules: [Rule], teams: [Team]) -> Example {
  playoffs = playoffs.decide(season, rules) else panic("the rules have playoffs")
  Example {
    title,
    working: explain_playoffs.seed_lines(season, rules, playoffs, teams),
    results: results.write(season, season.games),
  }
}

// The tied teams' own games are usually enough. But an opponent with half a season can land in the
// tie, so they're tried as a reader would try them, and otherwise the example gets every game.
fn tie_example(
  title: Str,
  season: League,
  rules: [Rule],
  ranked: Standings,
  teams: [Team],
) -> Example {
  tie = ranked.tie_around(teams)
  working = explain.tie_lines(season, rules, ranked, tie)
  own_games = season.games.filter(game => tie.has(game.home) or tie.has(game.away))
  short = results.write(season, own_games)
  is_enough = working_from(short, rules, tie.map(team => season.names[team])) == working
  Example {
    title,
    working,
    results: if is_enough { short } else { results.write(season, season.games) },
  }
}

// Returns what the editor would show about these teams if it were opened on this results file.
fn working_from(file: Str, rules: [Rule], names: [Text]) -> List<Line>? {
  season = results.parse(file) catch _ { return none }
  ranked = standings.rank(season, rules)
  teams: List<Team> =
    names.map(name => season.names.find(name) else panic("its games are in the file"))
  explain.tie_lines(season, rules, ranked, ranked.tie_around(teams))
}
