// Says what one sentence of the rulebook does, whatever its kind: in full, or in a few words.
import ./explain { Line }
import ./explain_playoffs
import ./explain_round
import ./league { League }
import ./outcome { Outcome }
import ./rule { Rule }
import ./standings { Step }

pub fn reading(meaning: Rule) -> Line {
  Line { text: "Reads as: {meaning.wording()}", tone: :muted }
}

pub fn lines(season: League, rules: [Rule], outcome: Outcome, sentence: Size) -> List<Line> {
  if rules[sentence] is :compare(_) | :restart(_) {
    return tiebreak_lines(season, rules, outcome, sentence)
  }

  playoffs = outcome.playoffs else {
    text = "This does nothing without a sentence such as \"The top 6 teams make the playoffs.\""
    return [Line { text, tone: :unresolved }]
  }

  if rules[sentence] is :highest_plays_lowest {
    explain_round.whole(season, playoffs)
  } else {
    explain_playoffs.seed_lines(season, rules, playoffs, season.everyone())
  }
}

// Explains each step in which the sentence was tried, or said what to do next: in the standings,
// and then in the playoffs, unless those would only repeat them.
fn tiebreak_lines(season: League, rules: [Rule], outcome: Outcome, sentence: Size) -> List<Line> {
  var parts = outcome.standings.steps_involving(sentence)
    .map(tried => explain.step_lines(season, rules, tried))
  if outcome.playoffs is some(playoffs) and not playoffs.follow_the_standings() {
    for contest in playoffs.contests {
      steps = contest.ranked.steps_involving(sentence)
      if not steps.is_empty() {
        parts.push(explain_playoffs.contest_lines(season, rules, contest, steps, []))
      }
    }
  }

  if parts.is_empty() {
    return [Line { text: "No tie in these results needs this sentence." }]
  }

  explain.paragraphs(parts)
}

pub fn summary(rules: [Rule], outcome: Outcome, sentence: Size) -> Text {
  if rules[sentence] is :compare(_) | :restart(_) {
    return tiebreak_summary(rules, outcome, sentence)
  }

  playoffs = outcome.playoffs else return "does nothing"
  match rules[sentence] {
    :playoffs(_) => explain_playoffs.status_counts(playoffs)
    :winners_first => playoffs.winners.size.with_noun("winner")
    else => explain_round.counts(playoffs)
  }
}

// The playoffs are only looked at for a sentence that the standings don't need.
fn tiebreak_summary(rules: [Rule], outcome: Outcome, sentence: Size) -> Text {
  ranked = outcome.standings
  if outcome.playoffs is some(playoffs) and not ranked.relies_on(sentence) {
    steps = ranked.steps_involving(sentence) + playoffs.steps_involving(sentence)
    uses = count_uses(rules, steps, sentence)
    return if playoffs.relies_on(sentence) { "playoffs: {uses}" } else { uses }
  }

  count_uses(rules, ranked.steps, sentence)
}

fn count_uses(rules: [Rule], steps: [Step], sentence: Size) -> Text {
  times = steps.count(tried => tried.relies_on(sentence))
  if times == 0 {
    is_tried = steps.any(tried => tried.sentence == sentence)
    return if is_tried { "separates nobody" } else { "not needed" }
  }

  match rules[sentence] {
    :compare(_) => "splits {times.with_noun("tie")}"
    else => "used {times.with_noun("time")}"
  }
}
