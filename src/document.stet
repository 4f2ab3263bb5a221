// The rulebook's file, which is Markdown. The editor owns the numbered list under "## Rules" and
// the worked examples between two markers. It keeps whatever else the commissioner has written.
import unicode
import ./examples { Example }
import ./markup
import ./prose
import ./rulebook { Rulebook, Sentence }

const rules_heading = "## Rules"
const examples_start = "<!-- Start of the worked examples, which are rewritten at each save. -->"
const examples_end = "<!-- End of the worked examples. -->"

const reproducing =
  "To reproduce an example, save its CSV block as a file, and open that with this rulebook."

const flipping = "To reproduce one, change that game's score in the results of Example 1."

// The commissioner's own lines, from before and after the editor's part.
pub data Surroundings { before: List<Text> = ["# Tiebreak rules", ""], after: List<Text> = [] }

pub data Document {
  rulebook: Rulebook = Rulebook.new(),
  surroundings: Surroundings = Surroundings {},
}

pub data BadDocument { line: Size, problem: Text }

// `has_divisions` is whether the results that it's opened with give any.
pub fn parse(text: Str, has_divisions: Bool = true) -> Document {
  if text.is_blank() { return Document {} }

  lines = text.trim_prefix("\u{feff}").lines()
  expect_one_rulebook(lines)
  heading = lines.find_where(line => line.trim() == rules_heading) else fail BadDocument {
    line: 1,
    problem: "this isn't a rulebook, since it has no line \"{rules_heading}\"",
  }

  var book = Rulebook.new(), at = heading + 1
  while at < lines.size and not lines[at].starts_with("#") and lines[at].trim() != examples_start {
    if not unicode.trim(lines[at]).is_empty() {
      add_sentence(edit book, lines[at], at + 1, has_divisions)
    }

    at += 1
  }

  before = own_lines(lines[..heading], 0).map(own => "{lines[own]}")
  below = own_lines(lines, at)
  after = below.map(own => "{lines[own]}")

  // Until the next section starts, a reader would take a numbered line for a rule.
  section = below[..markup.section_size(after)]
  if section.first_where(own => markup.is_numbered(lines[own])) is some(stray) {
    fail BadDocument {
      line: stray + 1,
      problem: "this numbered line comes after the list of rules has ended. "
        + "Move it into the list, or under a \"##\" heading.",
    }
  }

  Document { rulebook: book, surroundings: Surroundings { before, after } }
}

// Code fences are searched too, since a rulebook that's quoted in one would be taken for ours.
fn expect_one_rulebook(lines: [Str]) {
  headings = line_numbers(lines, rules_heading)
  if headings.size > 1 {
    fail repeated("there's a \"{rules_heading}\" heading", headings)
  }

  // With only one end, what's wrong is that a marker has no partner.
  starts = line_numbers(lines, examples_start)
  if starts.size > 1 and line_numbers(lines, examples_end).size > 1 {
    fail repeated("a set of worked examples starts", starts)
  }
}

fn line_numbers(lines: [Str], text: Str) -> List<Size> {
  var numbers = List<Size>()
  for at, line in lines {
    if line.trim() == text { numbers.push(at + 1) }
  }

  numbers
}

fn repeated(what: Str, numbers: [Size]) -> BadDocument {
  listed = prose.list(numbers.map(number => "{number}"))
  BadDocument {
    line: numbers[1],
    problem: "{what} on lines {listed}. Keep one rulebook in a file.",
  }
}

// A line with no number is refused, as it may be the second half of the sentence above it.
fn add_sentence(edit book: Rulebook, line: Str, line_number: Size, has_divisions: Bool) {
  typed = without_number(line) else fail BadDocument {
    line: line_number,
    problem: "Expected a rule such as \"1. Most wins.\"",
  }

  book.insert(book.sentences.size, Sentence(typed, has_divisions)) catch e {
    fail BadDocument { line: line_number, problem: e.problem }
  }
}

fn without_number(line: Str) -> Str? {
  (number, rest) = unicode.trim(line).cut('.')
  _ = try number.parse_digits(10)
  rest
}

// Returns the positions of the lines from `first` on, without the worked examples.
fn own_lines(lines: [Str], first: Size) -> List<Size> {
  var own = List<Size>(), at = first
  while at < lines.size {
    if lines[at].trim() == examples_start {
      at = end_of_examples(lines, at)
    } else if lines[at].trim() == examples_end {
      fail BadDocument {
        line: at + 1,
        problem: "the worked examples don't start with \"{examples_start}\"",
      }
    } else {
      own.push(at)
    }

    at += 1
  }

  own
}

// Returns the position of the marker that closes the one at `start`.
fn end_of_examples(lines: [Str], start: Size) -> Size {
  for at in start + 1..lines.size {
    if lines[at].trim() == examples_end { return at }
    if lines[at].trim() == examples_start { break }
  }

  fail BadDocument {
    line: start + 1,
    problem: "the worked examples don't end with \"{examples_end}\"",
  }
}

// What's said of a flip that leaves an unresolved tie. Both parts are plain text, and not Markdown.
pub data TieNote { text: Text, mark: Text? }

pub fn write(
  around: Surroundings,
  book: Rulebook,
  worked: [Example],
  tie_notes: [TieNote],
) -> Text {
  var lines = around.before + [rules_heading, ""]
  for at, sentence in book.sentences { lines.push("{at + 1}. {sentence.text}") }
  lines += ["", examples_start, "", "## How the rules are read", ""]
  for at, sentence in book.sentences { lines.push("{at + 1}. {sentence.rule.wording()}") }
  lines += ["", "## Worked examples", "", reproducing, ""]
  for at, example in worked { lines += example_lines(at + 1, example) }
  lines += ["## Flips that leave an unresolved tie", ""]
  lines += if tie_notes.is_empty() {
    ["There are none."]
  } else {
    [flipping, ""] + tie_notes.map(note => tie_line(note))
  }

  lines += ["", examples_end]
  "{(lines + around.after).join("\n")}\n"
}

fn tie_line(note: TieNote) -> Text {
  mark = if note.mark is some(words) { " **{markup.escaped(words)}.**" } else { "" }
  "- {markup.escaped(note.text)}{mark}"
}

fn example_lines(number: Int, example: Example) -> List<Text> {
  working = example.working.map(line => line.text).join("\n")
  [
    "### Example {number}: {markup.escaped(example.title)}",
    "",
    "```text\n{working}\n```",
    "",
    "```csv\n{example.results}```",
    "",
  ]
}
