// Puts together what Enter shows: the steps behind one place, one seed or one flip.
import ./explain { Line }
import ./explain_playoffs
import ./explain_round
import ./flips { Finding }
import ./league { League, Team }
import ./playoffs { Entry, Playoffs }
import ./rule { Rule }
import ./standings { Standings }

pub data Working { title: Text, lines: List<Line> }

pub fn Working.of_place(season: League, rules: [Rule], ranked: Standings, team: Team) -> Working {
  Working {
    title: "How the rules place {season.names[team]}",
    lines: explain.tie_lines(season, rules, ranked, ranked.tie_around([team])),
  }
}

// Any game or bye comes first, where it's seen without scrolling.
pub fn Working.of_seed(season: League, rules: [Rule], playoffs: Playoffs, entry: Entry) -> Working {
  var parts = List<List<Line>>()
  if rules.has(:highest_plays_lowest) and entry.status is not :eliminated {
    parts.push(explain_round.for_team(season, playoffs, entry))
  }

  parts.push(explain_playoffs.seed_lines(season, rules, playoffs, playoffs.tie_around(entry.team)))
  Working {
    title: "Why {season.names[entry.team]} are {entry.status.word}",
    lines: explain.paragraphs(parts),
  }
}

// Explains the flip's ties in the playoffs, and then those in the standings.
pub fn Working.of_flip(season: League, rules: [Rule], finding: Finding) -> Working {
  flipped = finding.flip.applied_to(season)
  var parts = List<List<Line>>()
  in_playoffs = finding.ties.filter(tie => tie.stake is not :place).flat_map(tie => tie.teams)
  if not in_playoffs.is_empty() and playoffs.decide(flipped, rules) is some(playoffs) {
    parts.push(
      explain_playoffs.seed_lines(flipped, rules, playoffs, in_playoffs + finding.undecided)
    )
  }

  // Two unresolved ties may have come from one larger tie, which is only explained once.
  ranked = standings.rank(flipped, rules)
  for tie in finding.ties {
    if tie.stake is :place {
      parts.push_unique(explain.tie_lines(flipped, rules, ranked, ranked.tie_around(tie.teams)))
    }
  }

  Working { title: "If {finding.flip.describe(season)}", lines: explain.paragraphs(parts) }
}
