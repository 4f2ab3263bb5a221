fn problem_with(text: Str) -> Text {
  _ = parse(text) catch e { return "{e.line}: {e.problem}" }
  "accepted"
}

test "the rules are read, and the commissioner's own text is set aside" {
  found = parse(
    "# Ours\r\n## Rules\r\n\r\n1. Most wins.\r\n7. Most points\r\n"
      + "{examples_start}\r\n## Worked examples\r\n1. Old\r\n{examples_end}\r\n## Dues\r\n$20\r\n"
  )
  expect found.rulebook.sentences.map(sentence => sentence.text) == ["Most wins.", "Most points"]
  expect found.surroundings == Surroundings { before: ["# Ours"], after: ["## Dues", "$20"] }
}

test "an empty file is an empty rulebook" { expect parse("\n") == Document {} }

test "a mistake is reported with its line" {
  expect problem_with("Shopping list").starts_with("1: this isn't a rulebook")
  expect problem_with("## Rules\n1. Most wins\n   head to head.").starts_with("3: Expected a rule")
  expect problem_with("## Rules\n\n1. Most goals").starts_with("3: Expected wins")
  expect problem_with("## Rules\n{examples_start}\nMine")
    .starts_with("2: the worked examples don't")
}

test "a byte-order mark doesn't hide the rules" {
  expect parse("\u{feff}## Rules\n1. Most wins.\n").rulebook.sentences.size == 1
}

test "a list that's pasted with no-break spaces opens, and is saved with the same rules" {
  file = "## Rules\n\u{a0}\n\u{a0}1.\u{a0}Most\u{a0}wins.\n"
  expect parse(file).rulebook.rules() == parse("## Rules\n1. Most wins.").rulebook.rules()
  expect parse(resaved(file)) == parse(file)
}

test "a rulebook that says twice whether to start over is refused" {
  expect problem_with("## Rules\n1. Restart if a team drops out.\n2. Continue if a team drops out.")
    == "3: Another sentence already says whether to start over."
}

test "a second list of rules is refused, naming both headings" {
  expect problem_with("## Rules\n1. Most wins.\n# Last season\n## Rules\n1. Most points.")
    == `4: there's a "## Rules" heading on lines 1 and 4. Keep one rulebook in a file.`
}

test "a second set of worked examples is refused, naming where each starts" {
  examples = "{examples_start}\nOld\n{examples_end}\n"
  expect problem_with("## Rules\n1. Most wins.\n{examples}# Last season\n{examples}")
    == "7: a set of worked examples starts on lines 3 and 7. Keep one rulebook in a file."
}

const stray_advice = `Move it into the list, or under a "##" heading.`

test "a rule below a subheading is refused" {
  problem = problem_with("## Rules\n1. Most wins.\n### If still tied\n2. Most points.")
  expect problem.starts_with("4: ") and problem.ends_with(stray_advice)
}

test "a second heading is reported before a bad sentence, and that before a stranded rule" {
  file = "## Rules\n1. Most goals.\n### More\n2. Most points.\n"
  expect problem_with(file).starts_with("2: ") and problem_with(file).ends_with(`not "goals".`)
  expect problem_with("{file}## Rules").starts_with(`5: there's a "## Rules" heading on lines 1`)
}

test "any line that starts with # ends the list" {
  expect parse("## Rules\n1. Most wins.\n#1 seed picks first.").rulebook.sentences.size == 1
}

test "a rule below the worked examples is refused" {
  added = each("", "### If still tied\n")
  file = resaved("## Rules\n1. Most wins.") + added + "2. Most points.\n"
  problem = problem_with(file)
  expect problem.starts_with("{file.lines().size}: ") and problem.ends_with(stray_advice)
}

test "a subheading, and a numbered list under another heading, are the commissioner's own" {
  own = "### Why\nWe voted on it.\n## Prizes\n1. A trophy.\n"
  file = "## Rules\n1. Most wins.\n{own}"
  expect parse(file).rulebook.sentences.size == 1
  expect resaved(file).ends_with(own) and parse(resaved(file)) == parse(file)
}

table OwnLine | text: Str {
  blank       | ""
  heading     | "## Dues"
  indented    | "    $20 by August  "
  numbered    | "1. Most points."
  like_ours   | "## Worked examples"
  fence       | "```"
}

test "saving keeps each of the commissioner's lines, wherever it is" (
  above: List<OwnLine>,
  between: List<OwnLine>,
  below: List<OwnLine>,
) {
  before = above.map(line => "{line.text}")
  middle = ["# Notes"] + between.map(line => "{line.text}")
  after = below.map(line => "{line.text}")
  lines =
    before + ["## Rules", "1. Most wins."] + middle + [examples_start, "Old", examples_end] + after
  found = parse("{lines.join("\n")}\n")
  expect found.surroundings == Surroundings { before, after: middle + after }
  expect parse(write(found.surroundings, found.rulebook, [], [])) == found
}

type Piece = own(OwnLine) | old_examples | other_rules

fn lines_of(pieces: [Piece]) -> List<Text> {
  var lines = List<Text>()
  for piece in pieces {
    match piece {
      :own(line) => lines.push(line.text)
      :old_examples =>
        lines += [examples_start, "## How the rules are read", "1. Old", examples_end]
      :other_rules => lines += ["## Rules", "1. Fewest wins.", "# Notes"]
    }
  }

  lines
}

fn file_of(above: [Piece], below: [Piece]) -> Text {
  lines = lines_of(above) + ["## Rules", "1. Most wins.", "# Notes"] + lines_of(below)
  "{lines.join("\n")}\n"
}

fn resaved(file: Str) -> Text {
  found = parse(file)
  write(found.surroundings, found.rulebook, [], [])
}

// Returns the numbers of the lines that are `text`, as in "1, 4 and 9".
fn lines_with(file: Str, text: Str) -> Text {
  var numbers = List<Text>()
  for at, line in file.lines() {
    if line == text { numbers.push("{at + 1}") }
  }

  "{numbers[..numbers.size - 1].join(", ")} and {numbers[numbers.size - 1]}"
}

test "a file with two of either part is refused, and old examples never change a save" (
  above: List<Piece>,
  below: List<Piece>,
) {
  // Short files are tried too, since a long one nearly always has two of something.
  size = each(1, 2, above.size + below.size)
  (top, bottom) = (above.first_items(size), below.first_items(size))
  file = file_of(top, bottom)
  repeated = if (top + bottom).has(:other_rules) {
    "## Rules"
  } else if (top + bottom).count(piece => piece is :old_examples) > 1 {
    examples_start
  } else {
    plain = file_of(top.filter(piece => piece is :own(_)), bottom.filter(piece => piece is :own(_)))
    expect resaved(file) == resaved(plain)
    return
  }

  expect problem_with(file)
    .ends_with("on lines {lines_with(file, repeated)}. Keep one rulebook in a file.")
}

test "a marker without its partner is refused, since either side could be the commissioner's" {
  var lines = lines_of(each([], [Piece.old_examples]))
    + ["## Rules", "1. Most wins."]
    + lines_of(each([], [Piece.old_examples]))
  lines.insert(each(0..=lines.size), each(examples_start, examples_end))
  expect parse(lines.join("\n")) fails BadDocument { .. }
}

// What a reader of the rendered file takes some text for.
type Look = a_rule | a_new_section | neither

table Below        | text: Str                           | look: Look {
  rule             | "2. Most points."                   | :a_rule
  indented_rule    | "    10. A coin toss."              | :a_rule
  pasted_rule      | "\u{a0}2.\u{a0}Most points."        | :a_rule
  cramped_rule     | "2.Most points."                    | :a_rule
  bracketed_rule   | "2) Most points."                   | :a_rule
  nested_rule      | "1.1. Most points."                 | :a_rule
  title            | "# Prizes"                          | :a_new_section
  heading          | "## Prizes"                         | :a_new_section
  indented_heading | "   ##\tPrizes"                     | :a_new_section
  empty_heading    | "##"                                | :a_new_section
  subheading       | "### If still tied"                 | :neither
  hash             | "#1 seed picks first."              | :neither
  code             | "    # Prizes"                      | :neither
  fenced           | "```sh\n# Prizes\n~~~\n# Dues\n```" | :neither
  nested_fences    | "~~~~\n~~~\n## Prizes\n~~~~ x\n# Dues\n~~~~~" | :neither
  inline_code      | "```wins``` are what count."        | :neither
  blank            | ""                                  | :neither
  decimal          | "2.5 points decided it."            | :neither
  year             | "2026 was close."                   | :neither
}

test "whatever a reader would take for a rule is either applied or refused" (below: List<Below>) {
  var lines = below.map(line => "{line.text}")
  lines.insert(each(0..=min(lines.size, 3)), lines_of([:old_examples]).join("\n"))
  if not lines[0].starts_with(examples_start) { lines.insert(0, each("### Why", "#why")) }
  file = "## Rules\n1. Most wins.\n{lines.join("\n")}\n"

  if below.first_where(line => line.look is not :neither) is some(stray) and stray.look is :a_rule {
    at = file.lines().find(stray.text) else panic("it's in the file")
    expect problem_with(file).starts_with("{at + 1}: ")
    expect problem_with(file).ends_with(stray_advice)
  } else {
    expect parse(file).rulebook.sentences.map(sentence => sentence.text) == ["Most wins."]
    expect parse(resaved(file)) == parse(file)
  }
}
