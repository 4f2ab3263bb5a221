// The rulebook's file, which is Markdown. The editor owns the numbered list under "## Rules" and
// the worked examples between two markers. It keeps whatever else the commissioner has written.
import unicode
import ./examples { Example }
import ./markup
import ./prose
import ./rulebook { Rulebook, Sentence }

const rules_heading = "## Rules"
const examples_start = "<!-- Start of the worked examples, which are rewritten at each save. -->"
const examples_end = "<!-- End of the worked examples. -->"

const reproducing =
  "To reproduce an example, save its CSV block as a file, and open that with this rulebook."

const flipping = "To reproduce one, change that game's score in the results of Example 1."

// The commissioner's own lines, from before and after the editor's part.
pub data Surroundings { before: List<Text> = ["# Tiebreak rules", ""], after: List<Text> = [] }

pub data Document {
  rulebook: Rulebook = Rulebook.new(),
  surroundings: Surroundings = Surroundings {},
}

pub data BadDocument { line: Size, problem: Text }

// Each line is compared with the heading and the markers just once, when the file is split.
type Kind = heading | start_marker | end_marker | other

data FileLine { number: Size, text: Str, kind: Kind }

// The list of rules, and all that's above its heading or below its end.
data Parts { above: [FileLine], list: [FileLine], below: [FileLine] }

// `has_divisions` is whether the results that it's opened with give any.
pub fn parse(text: Str, has_divisions: Bool = true) -> Document {
  if text.is_blank() { return Document {} }

  lines = lines_in(text)
  expect_one_rulebook(lines)

  parts = Parts.of(lines)
  book = read_rules(parts.list, has_divisions)
  before = without_examples(parts.above)
  after = without_examples(parts.below)
  expect_no_stranded_rule(after)
  Document {
    rulebook: book,
    surroundings: Surroundings { before: texts_of(before), after: texts_of(after) },
  }
}

fn lines_in(file: Str) -> List<FileLine> {
  var lines = List<FileLine>()
  for at, text in file.trim_prefix("\u{feff}").lines() {
    lines.push(FileLine { number: at + 1, text, kind: kind_of(text.trim()) })
  }

  lines
}

fn kind_of(text: Str) -> Kind {
  if text == rules_heading { return :heading }
  if text == examples_start { return :start_marker }
  if text == examples_end { :end_marker } else { :other }
}

fn texts_of(lines: [FileLine]) -> List<Text> { lines.map(line => "{line.text}") }

// Code fences are searched too, since a rulebook that's quoted in one would be taken for ours.
fn expect_one_rulebook(lines: [FileLine]) {
  headings = lines.filter(line => line.kind is :heading)
  if headings.size > 1 {
    fail repeated("there's a \"{rules_heading}\" heading", headings)
  }

  // With only one end, what's wrong is that a marker has no partner.
  starts = lines.filter(line => line.kind is :start_marker)
  if starts.size > 1 and lines.count(line => line.kind is :end_marker) > 1 {
    fail repeated("a set of worked examples starts", starts)
  }
}

fn repeated(what: Str, lines: [FileLine]) -> BadDocument {
  listed = prose.list(lines.map(line => "{line.number}"))
  BadDocument {
    line: lines[1].number,
    problem: "{what} on lines {listed}. Keep one rulebook in a file.",
  }
}

fn Parts.of(lines: [FileLine]) -> Parts {
  heading = lines.find_where(line => line.kind is :heading) else fail BadDocument {
    line: 1,
    problem: "this isn't a rulebook, since it has no line \"{rules_heading}\"",
  }

  rest = lines[heading + 1..]
  end = rest.find_where(line => line.ends_the_list()) else rest.size
  Parts { above: lines[..heading], list: rest[..end], below: rest[end..] }
}

// Any # will do, even in "#1 seed picks first.", since such a line can't be a rule and is kept as
// the commissioner's own. Ending the list too soon hides no rule: one that's stranded is refused.
fn FileLine.ends_the_list(self) -> Bool { @text.starts_with("#") or @kind is :start_marker }

// Until the next section starts, a reader would take a numbered line for a rule. Starting one lifts
// this check, so that takes a true heading of the rules' own rank or above, and not just any #.
fn expect_no_stranded_rule(below: [FileLine]) {
  section = below[..markup.section_size(below.map(line => line.text))]
  if section.first_where(line => markup.is_numbered(line.text)) is some(stranded) {
    fail BadDocument {
      line: stranded.number,
      problem: "this numbered line comes after the list of rules has ended. "
        + "Move it into the list, or under a \"##\" heading.",
    }
  }
}

// A line with no number is refused, as it may be the second half of the sentence above it.
fn read_rules(list: [FileLine], has_divisions: Bool) -> Rulebook {
  var book = Rulebook.new()
  for line in list {
    if unicode.trim(line.text).is_empty() { continue }

    typed = without_number(line.text) else fail BadDocument {
      line: line.number,
      problem: "Expected a rule such as \"1. Most wins.\"",
    }

    book.insert(book.sentences.size, Sentence(typed, has_divisions)) catch e {
      fail BadDocument { line: line.number, problem: e.problem }
    }
  }

  book
}

fn without_number(line: Str) -> Str? {
  (number, rest) = unicode.trim(line).cut('.')
  _ = try number.parse_digits(10)
  rest
}

// Returns the commissioner's own lines, which are those outside any pair of markers.
fn without_examples(lines: [FileLine]) -> List<FileLine> {
  var own = List<FileLine>(), open_since: Size? = none
  for line in lines {
    match (line.kind, open_since) {
      (:start_marker, none) => open_since = line.number
      (:start_marker, some(start)) => fail never_closed(start)
      (:end_marker, some(_)) => open_since = none
      (:end_marker, none) => fail never_opened(line.number)
      (_, some(_)) => {}
      (_, none) => own.push(line)
    }
  }

  if open_since is some(start) { fail never_closed(start) }
  own
}

fn never_closed(line: Size) -> BadDocument {
  BadDocument { line, problem: "the worked examples don't end with \"{examples_end}\"" }
}

fn never_opened(line: Size) -> BadDocument {
  BadDocument { line, problem: "the worked examples don't start with \"{examples_start}\"" }
}

// What's said of a flip that leaves an unresolved tie. Both parts are plain text, and not Markdown.
pub data TieNote { text: Text, mark: Text? }

pub fn write(
  around: Surroundings,
  book: Rulebook,
  worked: [Example],
  tie_notes: [TieNote],
) -> Text {
  var lines = around.before + [rules_heading, ""]
  for at, sentence in book.sentences { lines.push("{at + 1}. {sentence.text}") }
  lines += ["", examples_start, "", "## How the rules are read", ""]
  for at, sentence in book.sentences { lines.push("{at + 1}. {sentence.rule.wording()}") }
  lines += ["", "## Worked examples", "", reproducing, ""]
  for at, example in worked { lines += example_lines(at + 1, example) }
  lines += ["## Flips that leave an unresolved tie", ""]
  lines += if tie_notes.is_empty() {
    ["There are none."]
  } else {
    [flipping, ""] + tie_notes.map(note => tie_line(note))
  }

  lines += ["", examples_end]
  "{(lines + around.after).join("\n")}\n"
}

fn tie_line(note: TieNote) -> Text {
  mark = if note.mark is some(words) { " **{markup.escaped(words)}.**" } else { "" }
  "- {markup.escaped(note.text)}{mark}"
}

fn example_lines(number: Int, example: Example) -> List<Text> {
  working = example.working.map(line => line.text).join("\n")
  [
    "### Example {number}: {markup.escaped(example.title)}",
    "",
    "```text\n{working}\n```",
    "",
    "```csv\n{example.results}```",
    "",
  ]
}
