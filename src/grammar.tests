fn reading(sentence: Str) -> Text {
  meaning = parse(sentence) catch e { return e.problem }
  meaning.wording()
}

test "everyday wordings are understood" {
  expect reading("Most wins") == "Most wins in all games."
  expect reading("Then the fewest losses.") == "Fewest losses in all games."
  expect reading("Head-to-head record") == "Highest win percentage in games between the tied teams."
  expect reading("If still tied, rank by points for.") == "Most points scored in all games."
  expect reading("MOST POINTS AGAINST") == "Most points allowed in all games."
  expect reading("Most points scored against each other")
    == "Most points scored in games between the tied teams."
  expect reading("If two teams are tied, best point differential among the tied teams.")
    == "Highest point difference in games between the tied teams, if only two teams are tied."
  expect reading("Wins head to head if they’ve all played each other equally often")
    == "Most wins in games between the tied teams, if they have all played each other equally often."
}

test "starting over is stated for the rulebook or for one sentence" {
  expect parse("Start over when one team drops out.") == :restart(:start_over)
  expect parse("If a team drops out, don't start over.") == :restart(:carry_on)
  expect reading("Most wins; carry on if a team drops out")
    == "Most wins in all games; when a team drops out, carry on."
}

// Every phrase that's accepted, under what it means in English. These are written out, and not
// taken from the grammar, so that a phrase which moves to another meaning there is noticed.
const direction_meanings: List<(Direction, Text)> = [
  (:highest, "most|more|highest|higher|greatest"),
  (:lowest, "fewest|fewer|least|lowest|lower"),
]

const measure_meanings: List<(Measure, Text)> = [
  (:wins, "wins|total wins"),
  (:losses, "losses|total losses"),
  (:win_percentage, "win percentage|winning percentage|record"),
  (:points_scored, "points|points scored|points for|total points"),
  (:points_allowed, "points allowed|points against|points conceded"),
  (:point_difference, "point difference|points difference|point differential"),
]

const scope_meanings: List<(Scope, Text)> = [
  (:all_games, "overall|in all games"),
  (:between_tied, "head-to-head|in head-to-head games|against each other"),
  (:between_tied, "in games between the tied teams|in games among the tied teams"),
  (:between_tied, "between the tied teams|among the tied teams"),
  (:own_division, "in division games"),
]

const condition_meanings: List<(Condition, Text)> = [
  (:two_tied, "if only two teams are tied|if exactly two teams are tied|if two teams are tied"),
  (:three_or_more, "if three or more teams are tied|if more than two teams are tied"),
  (:all_played, "if they have all played each other|if they've all played each other"),
  (:played_equally, "if they have all played each other equally often"),
  (:played_equally, "if they've all played each other equally often"),
  (:same_division, "if they are all in the same division|if they're all in the same division"),
]

const action_meanings: List<(Restart, Text)> = [
  (:start_over, "start over|start again|restart"),
  (:carry_on, "carry on|continue|keep going|do not start over|don't start over"),
]

const leaders_wordings: List<Text> = [
  "place only the leaders, and start over with the rest",
  "place only the leader, and start over with the rest",
]

const drop_out_wordings: List<Text> = [
  "when a team drops out",
  "if a team drops out",
  "when one team drops out",
  "if one team drops out",
  "whenever a team drops out",
]

const lead_in_wordings: List<Text> = [
  "then", "next", "if still tied", "rank by", "rank teams by", "break ties by",
]

// Gives each phrase a row of its own.
fn wordings<T: Copy + Owned>(meanings: [(T, Text)]) -> List<(T, Text)> {
  meanings.flat_map(row => row.1.split('|').map(phrase => (row.0, "{phrase}")))
}

const most_wins = Comparison { direction: :highest, measure: :wins }

test "each wording of a direction and a measure means what it says" {
  for (direction, end) in wordings(direction_meanings) {
    for (measure, noun) in wordings(measure_meanings) {
      expect parse("{end} {noun}") == :compare(Comparison { direction, measure })
    }
  }
}

test "best is the most, or the fewest losses, and is never guessed for points allowed" {
  best = each("best", "better", "")
  for (measure, noun) in wordings(measure_meanings) {
    if measure is :points_allowed {
      expect parse("{best} {noun}") fails Misread { .. }
    } else {
      direction = if measure is :losses { Direction.lowest } else { Direction.highest }
      expect parse("{best} {noun}") == :compare(Comparison { direction, measure })
    }
  }
}

test "each wording of which games count means what it says, before or after the measure" {
  for (scope, games) in wordings(scope_meanings) {
    expect parse("Most wins {games}") == :compare(Comparison { ..most_wins, scope })
    expect parse("Most {games} wins") == :compare(Comparison { ..most_wins, scope })
  }
}

test "division, before any measure, counts only division games" {
  expect division_adjectives == ["division"]
  for (measure, noun) in wordings(measure_meanings) {
    expect parse("Most division {noun}")
      == :compare(Comparison { direction: :highest, measure, scope: :own_division })
  }
}

test "each wording of a condition means what it says, at either end" {
  for (condition, clause) in wordings(condition_meanings) {
    expect parse("Most wins, {clause}") == :compare(Comparison { ..most_wins, condition })
    expect parse("{clause}, most wins") == :compare(Comparison { ..most_wins, condition })
  }
}

test "each wording of what happens next means what it says, alone or after a comparison" {
  var clauses = leaders_wordings.map(clause => (Restart.leaders_first, clause))
  for (restart, action) in wordings(action_meanings) {
    for drop_out in drop_out_wordings {
      clauses += [(restart, "{drop_out}, {action}"), (restart, "{action} {drop_out}")]
    }
  }

  for (restart, clause) in clauses {
    expect parse(clause) == :restart(restart)
    expect parse("Most wins; {clause}") == :compare(Comparison { ..most_wins, restart })
  }
}

test "a lead-in changes nothing" {
  for lead_in in lead_in_wordings { expect parse("{lead_in}, most wins") == :compare(most_wins) }
}

test "the grammar has no phrase whose meaning isn't fixed above" {
  accepted = Direction.all.flat_map(direction_phrases)
    + Measure.all.flat_map(measure_phrases)
    + Scope.all.flat_map(scope_phrases)
    + Condition.all.flat_map(condition_phrases)
    + start_overs
    + carry_ons
    + leaders_first
    + drop_outs
    + lead_ins
  fixed = wordings(direction_meanings).map(row => row.1)
    + wordings(measure_meanings).map(row => row.1)
    + wordings(scope_meanings).map(row => row.1)
    + wordings(condition_meanings).map(row => row.1)
    + wordings(action_meanings).map(row => row.1)
    + leaders_wordings
    + drop_out_wordings
    + lead_in_wordings
  expect accepted.map(phrase => phrase.replace("'", "")).sorted()
    == fixed.map(phrase => Words.of(phrase).plain.join(" ")).sorted()
}

test "the number of playoff places is in digits, or in words up to sixteen" {
  spelled = "one two three four five six seven eight nine ten eleven twelve thirteen fourteen "
    + "fifteen sixteen"
  for at, word in spelled.words().list() {
    expect parse("The top {word} teams make the playoffs.") == :playoffs(at + 1)
    expect parse("The top {at + 1} teams make the playoffs.") == :playoffs(at + 1)
  }

  expect reading("TOP-100 teams make playoffs") == "The top 100 teams make the playoffs."
  expect reading("The top one team makes the playoffs") == "The top 1 team makes the playoffs."
  expect parse("Division winners take the top seeds.") == :winners_first
}

test "any other number of places is refused, and never read as one that's near it" {
  number = each(
    "0",
    "zero",
    "-3",
    "-three",
    "- 3",
    "+3",
    "3-4",
    "3 4",
    "1,000",
    "1'2",
    "3.5",
    "3%",
    "3rd",
    "seventeen",
    "twenty-one",
    "one hundred",
    "",
    "99999999999999999999",
  )
  expect parse("The top {number} teams make the playoffs.") fails Misread { .. }
}

test "a number of places that's refused is told what's wrong with it" {
  (number, problem) = each(
    ("-3", "Write the number of teams with no sign or punctuation."),
    ("0", "At least 1 team has to make the playoffs."),
    ("9".repeat(20), "That number is too large."),
  )
  expect reading("The top {number} teams make the playoffs.") == problem
}

test "the highest seed plays the lowest, and no other pairing is accepted" {
  expect parse("The highest seed plays the lowest.") == :highest_plays_lowest
  expect reading("The highest seed plays the second lowest.")
    == `Expected "the lowest", not "second".`
  sentence = each(
    "The highest seed plays.",
    "The highest seed plays the highest.",
    "The second highest seed plays the lowest.",
    "The highest seed plays the lowest but one.",
  )
  expect parse(sentence) fails Misread { .. }
}

test "a playoff sentence takes nothing more" {
  sentence = each(
    "The top 3 teams make the playoffs",
    "Division winners take the top seeds",
    "The highest seed plays the lowest",
  )
  more = each(", if two teams are tied", " head to head", "; when a team drops out, start over")
  expect parse("{sentence}{more}.") fails Misread { .. }
}

test "a refusal says what was expected" {
  expect reading("Most goals")
    == `Expected wins, losses, record, points, points allowed or point difference, not "goals".`
  expect reading("When a team drops out")
    == `The sentence ends too soon. Expected "start over" or "carry on" next.`
  expect reading("Best points allowed")
    == "Say whether the most or the fewest points allowed go ahead."
}

test "a refusal names the first word that can't be there" {
  (sentence, wanted, word) = each(
    ("The top 4 teams qualify for the playoffs.", "make", "qualify"),
    ("The top 2 teams get a bye.", "make", "get"),
    ("The top two teams are tied.", "make", "are"),
    ("The top three or more teams.", "teams make the playoffs", "or"),
    ("Division winners get the top seeds.", "take", "get"),
    ("Most wins in games between the top teams.", "tied", "top"),
    ("Most wins, if they have all beaten each other.", "played", "beaten"),
  )
  expect reading(sentence) == "Expected \"{wanted}\", not \"{word}\"."
}

test "a word that's only wrong after a comma, or after a condition, is refused for that" {
  expect reading("Most wins, in the playoffs.") == `A comma can't come before "in".`
  expect reading("Most wins, if two teams are tied, start over.")
    == `Expected a semicolon or the end of the sentence, not "start".`
}

test "a sentence that stops within a phrase ends too soon" {
  expect reading("The top 4 teams make") == `The sentence ends too soon. Expected "playoffs" next.`
}

test "points against each other has to say which points" {
  expect reading(each("Most points against each other.", "Then fewest points against each other"))
    .contains(`Write "points scored" or "points allowed"`)
  expect reading("Most points scored against each other.")
    == "Most points scored in games between the tied teams."
  expect reading("Most points allowed against each other.")
    == "Most points allowed in games between the tied teams."
  expect reading("Fewest points against.") == "Fewest points allowed in all games."
}

test "with no direction either, points against each other is first asked for that" {
  expect reading("Points against each other.")
    == "Say whether the most or the fewest points allowed go ahead."
}

test "a no-break space is a space" {
  expect reading("Most\u{a0}wins.") == "Most wins in all games."
}

test "a sentence that could mean something else is refused" {
  sentence = each(
    "",
    "Most wins and points",
    "Most wins, then most points",
    "Most away wins",
    "Most wins in the division",
    "Most points against the division",
    "Best division record head to head.",
    "Best head-to-head division record",
    "Most head-to-head wins overall",
    "Most points against each other",
    "Not most wins",
    "Most points / wins",
    "Most 2 wins",
    "Most wins (3)",
    "Most wins?",
    "Most wins, if two teams are tied, start over",
    "If two teams are tied, most wins, if they have all played each other",
    "When a team drops out, start over, most wins",
    "Most wins\n2. Most points",
  )
  expect parse(sentence) fails Misread { .. }
}

test "two sentences, or a restart with a condition, aren't read as one comparison" {
  sentence = each(
    "Most wins. Head to head.",
    "Most wins. When a team drops out, start over.",
    "Head-to-head record; if three or more teams are tied, start over when one team drops out.",
    "Head-to-head record, if three or more teams are tied, start over when one team drops out.",
  )
  expect parse(sentence) fails Misread { .. }
}

const ways_out = "Remove the comma if this is one rule, or write two sentences."

test "a list of two tiebreaks is refused, with both ways out" {
  sentence = each(
    "Most points, head to head.",
    "Head to head, total points.",
    "Best record, head to head.",
    "Most points, allowed.",
    "Points, allowed.",
    "Most points, in division games.",
    "Best division, record.",
    "Head to head, most points.",
    "Most wins, the most points.",
  )
  expect reading(sentence).ends_with(ways_out)
}

test "other commas, and colons, are only pauses" {
  between = "Most points scored in games between the tied teams"
  expect reading("Head to head: total points.") == "{between}."
  expect reading("If only two teams are tied, most points head to head.")
    == "{between}, if only two teams are tied."
  expect reading("Most wins, when a team drops out, start over.")
    == "Most wins in all games; when a team drops out, start over."
  expect reading(
    "Then, most points head to head, if only two teams are tied; when a team drops out, carry on."
  ) == "{between}, if only two teams are tied; when a team drops out, carry on."
}

test "a rule's full wording reads back as that rule" (meaning: Rule) {
  expect parse(meaning.wording()) == meaning
}

test "an unknown word is never skipped" (meaning: Rule, position: u8) {
  var words = meaning.wording().words().map(word => "{word}")
  words.insert(position % (words.size + 1), "never")
  expect parse(words.join(" ")) fails Misread { .. }
}

test "nothing after a full stop changes a rule, and only a restart follows a semicolon" (
  meaning: Rule,
) {
  words = meaning.wording().replace(",", "").replace(";", "").words().map(word => "{word}")
  for at in 1..words.size {
    (head, tail) = (words[..at].join(" "), words[at..].join(" "))
    expect parse("{head}. {tail}") fails Misread { .. }

    // Each side of a semicolon means what it would mean alone.
    whole = parse("{head}; {tail}") catch _ { continue }
    expect parse(head) is :compare(comparison)
      and parse(tail) is :restart(restart)
      and whole == :compare(Comparison { ..comparison, restart })
  }
}

// Which wording each part of a sentence has. A part that's none is left out.
data Choices {
  lead_in: u8?,
  direction: u8?,
  measure: u8,
  scope: u8?,
  is_scope_first: Bool,
  condition: u8?,
  is_condition_first: Bool,
  restart: Restart?,
}

fn chosen_words(phrases: [Text], choice: u8?) -> List<Text> {
  at = choice else return []
  phrases[at % phrases.size].replace("-", " ").words().map(word => "{word}")
}

fn phrases_of<T: Copy + Owned>(meanings: [(T, Text)]) -> List<Text> {
  wordings(meanings).map(row => row.1)
}

// Returns the words that say what's compared and which games count, between those on either side.
fn Choices.parts(self) -> (List<Text>, List<Text>, List<Text>) {
  lead_in = chosen_words(lead_in_wordings, @lead_in)
  direction = chosen_words(phrases_of(direction_meanings) + ["best", "better"], @direction)
  measure = chosen_words(phrases_of(measure_meanings), @measure)
  scope = chosen_words(phrases_of(scope_meanings), @scope)
  condition = chosen_words(phrases_of(condition_meanings), @condition)
  ending = if @restart is some(restart) { "; {restart.wording}" } else { "" }
  restart = ending.words().map(word => "{word}")

  compared = direction + if @is_scope_first { scope + measure } else { measure + scope }
  if @is_condition_first {
    (lead_in + condition, compared, restart)
  } else {
    (lead_in, compared, condition + restart)
  }
}

test "a comma is refused within what's compared, and no other pause changes a rule" (
  choices: Choices,
) {
  (before, compared, after) = choices.parts()
  words = before + compared + after
  meaning: Rule? = parse(words.join(" ")) catch _ { none }
  for at in 0..=words.size {
    is_within = before.size < at < before.size + compared.size
    for pause in [", ", ",", " , the ", " the,, ", ": ", "-"] {
      sentence = "{words[..at].join(" ")}{pause}{words[at..].join(" ")}"
      if meaning is not some(meant) {
        expect parse(sentence) fails Misread { .. }
      } else if is_within and pause.has(',') {
        expect reading(sentence).ends_with(ways_out)
      } else {
        expect parse(sentence) == meant
      }
    }
  }
}

test "a condition is accepted only where it's plainly the comparison's" (
  condition: Condition,
  restart: Restart,
) {
  meant = Rule.compare(Comparison { ..most_wins, condition, restart })
  for pause in ["", ",", ":", " -"] {
    expect parse("Most wins{pause} {condition.wording}; {restart.wording}") == meant
    expect parse("{condition.wording}, most wins{pause} {restart.wording}") == meant
    expect parse("Most wins, {condition.wording}{pause} {restart.wording}") fails Misread { .. }
  }
}

test "a sentence may end like any item of a list" (meaning: Rule) {
  for ending in ["", ".", ";", ",", " .", "..."] {
    expect parse("{meaning.wording().trim_suffix(".")}{ending}") == meaning
  }
}

test "no text causes a panic" (sentence: Text) { _ = reading(sentence) }

test "any space may be a no-break one, but a sentence never has two lines" (meaning: Rule) {
  words = "{meaning.wording().trim_suffix(".")} .".words().list()
  for at in 1..words.size {
    (head, tail) = (words[..at].join(" "), words[at..].join(" "))
    for space in ["\u{a0}", "\u{2007}", "\u{202f}", " \u{a0}"] {
      expect parse("{head}{space}{tail}") == meaning
    }

    expect parse("{head}\n{tail}") fails Misread { .. }
  }
}

// Every phrase that a sentence can have, as it's typed. The places are given in each number word
// that another phrase has.
const all_wordings: List<Text> = phrases_of(direction_meanings)
  + phrases_of(measure_meanings)
  + phrases_of(scope_meanings)
  + phrases_of(condition_meanings)
  + phrases_of(action_meanings)
  + leaders_wordings
  + drop_out_wordings
  + lead_in_wordings
  + [
    "best",
    "better",
    "division",
    ";",
    "top 4 teams make the playoffs",
    "top one team makes the playoffs",
    "top two teams make the playoffs",
    "top three teams make the playoffs",
    "division winners take the top seeds",
    "highest seed plays the lowest",
  ]

// Splits a text into the words that a refusal could name. A comma goes with the word after it.
fn nameable_words(text: Str) -> List<Text> {
  spaced = text.lower_ascii().trim_suffix(".").replace("-", " ").replace(";", " ;").replace("'", "")
  spaced.replace(" the ", " ").trim_prefix("the ").replace(", ", " ,").words().map(word => "{word}")
}

const all_phrases: List<List<Text>> = all_wordings.map(wording => nameable_words(wording))

// Finds whether an accepted sentence starts with these words, by trying each way to finish the last
// one's phrase and then the sentence. It doesn't read any refusal.
fn can_start_a_sentence(words: [Text]) -> Bool {
  last = words[words.size - 1].trim_prefix(",")
  for phrase in all_phrases {
    for at, word in phrase {
      if word.trim_prefix(",") != last { continue }

      start = (words + phrase[at + 1..]).join(" ")
      for end in ["", "wins", "start over", "if a team drops out", "restart if a team drops out"] {
        // "The" keeps a semicolon from being taken for the sentence's end.
        _ = parse("{start} {end} the") catch _ { continue }
        return true
      }
    }
  }

  false
}

// A sentence is cut short, and goes on with some other phrase from any of its words.
data Slip { cut: u8, has_comma: Bool, phrase: u8, skipped: u8 }

test "a refusal for wording names the first word that no accepted sentence could have there" (
  meaning: Rule,
  choices: Choices,
  slip: Slip,
) {
  (before, compared, after) = choices.parts()
  usual = if meaning is :playoffs(_) { Rule.playoffs(4) } else { meaning }
  whole = nameable_words(each(usual.wording(), (before + compared + after).join(" ")))
  phrase = all_phrases[slip.phrase % all_phrases.size]
  var rest = each([], ["never", "wins"], phrase, copy phrase[slip.skipped % phrase.size..])
  if slip.has_comma and not rest.is_empty() { rest[0] = ",{rest[0].trim_prefix(",")}" }
  var words = whole[..slip.cut % (whole.size + 1)] + rest
  while words.last()?.ends_with(";") == true { _ = words.pop() }

  problem = reading(words.join(" "))
  if not problem.contains("Expected") and not problem.contains("can't come before") { return }

  for at, word in words {
    if not can_start_a_sentence(words[..at + 1]) {
      named = "\"{word.trim_prefix(",")}\"."
      expect problem.ends_with(", not {named}") or problem == "A comma can't come before {named}"
      return
    }
  }

  expect problem.starts_with("The sentence ends too soon.")
}
