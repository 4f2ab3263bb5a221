fn problem_with(text: Str) -> Text {
  _ = parse(text) catch e { return "{e.line}: {e.problem}" }
  "accepted"
}

test "the rules are read, and the commissioner's own text is set aside" {
  found = parse(
    "# Ours\r\n## Rules\r\n\r\n1. Most wins.\r\n7. Most points\r\n"
      + "{examples_start}\r\n## Worked examples\r\n1. Old\r\n{examples_end}\r\n## Dues\r\n$20\r\n"
  )
  expect found.rulebook.sentences.map(sentence => sentence.text) == ["Most wins.", "Most points"]
  expect found.surroundings == Surroundings { before: ["# Ours"], after: ["## Dues", "$20"] }
}

test "an empty file is an empty rulebook" { expect parse("\n") == Document {} }

test "a mistake is reported with its line" {
  expect problem_with("Shopping list").starts_with("1: this isn't a rulebook")
  expect problem_with("## Rules\n1. Most wins\n   head to head.").starts_with("3: Expected a rule")
  expect problem_with("## Rules\n\n1. Most goals").starts_with("3: Expected wins")
  expect problem_with("## Rules\n{examples_start}\nMine")
    .starts_with("2: the worked examples don't")
}
