fn reading(sentence: Str) -> Text {
  meaning = parse(sentence) catch e { return e.problem }
  meaning.wording()
}

test "everyday wordings are understood" {
  expect reading("Most wins") == "Most wins in all games."
  expect reading("Then the fewest losses.") == "Fewest losses in all games."
  expect reading("Head-to-head record") == "Highest win percentage in games between the tied teams."
  expect reading("If still tied, rank by points for.") == "Most points scored in all games."
  expect reading("MOST POINTS AGAINST") == "Most points allowed in all games."
  expect reading("Most points scored against each other")
    == "Most points scored in games between the tied teams."
  expect reading("If two teams are tied, best point differential among the tied teams.")
    == "Highest point difference in games between the tied teams, if only two teams are tied."
  expect reading("Wins head to head if they’ve all played each other equally often")
    == "Most wins in games between the tied teams, if they have all played each other equally often."
}

test "starting over is stated for the rulebook or for one sentence" {
  expect parse("Start over when one team drops out.") == :restart(:start_over)
  expect parse("If a team drops out, don't start over.") == :restart(:carry_on)
  expect reading("Most wins; carry on if a team drops out")
    == "Most wins in all games; when a team drops out, carry on."
}

test "a refusal says what was expected" {
  expect reading("Most goals")
    == `Expected wins, losses, record, points, points allowed or point difference, not "goals".`
  expect reading("When a team drops out") == `Expected "start over" or "carry on" next.`
  expect reading("Best points allowed")
    == "Say whether the most or the fewest points allowed go ahead."
}

test "a sentence that could mean something else is refused" {
  sentence = each(
    "",
    "Most wins and points",
    "Most wins, then most points",
    "Most away wins",
    "Most wins in the division",
    "Most head-to-head wins overall",
    "Most points against each other",
    "Not most wins",
    "Most wins, if two teams are tied, start over",
    "If two teams are tied, most wins, if they have all played each other",
    "When a team drops out, start over, most wins",
    "Most wins\n2. Most points",
  )
  expect parse(sentence) fails Misread { .. }
}

test "a rule's full wording reads back as that rule" (meaning: Rule) {
  expect parse(meaning.wording()) == meaning
}

test "an unknown word is never skipped" (meaning: Rule, position: u8) {
  var words = meaning.wording().words().map(word => "{word}")
  words.insert(position % (words.size + 1), "never")
  expect parse(words.join(" ")) fails Misread { .. }
}

test "no text causes a panic" (sentence: Text) { _ = reading(sentence) }
