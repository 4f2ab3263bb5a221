// The commissioner's sentences, in the order that they're tried.
import unicode
import ./grammar
import ./refusal { Misread }
import ./rule { Rule }

// A sentence as it was typed, with its meaning.
pub type Sentence { pub readonly text: Text, pub readonly rule: Rule }

// `has_divisions` is whether the results that it's for give any.
pub fn Sentence.new(typed: Str, has_divisions: Bool = true) -> Sentence {
  text = unicode.trim(typed)
  meaning = grammar.parse(text)
  if meaning.mentions_divisions() and not has_divisions {
    fail Misread {
      problem: "The results give no divisions. "
        + "Add the columns home_division and away_division to that file.",
    }
  }

  Sentence { text, rule: meaning }
}

pub type Rulebook { pub readonly sentences: List<Sentence> = [] }

pub fn Rulebook.new() -> Rulebook { Rulebook {} }

pub fn Rulebook.rules(self) -> List<Rule> { @sentences.map(sentence => sentence.rule) }

// A second sentence on the same subject is refused, since it could contradict the first.
pub fn Rulebook.insert(edit self, at: Size, take sentence: Sentence) {
  require at <= @sentences.size

  if sentence.rule.subject() is some(subject)
      and @sentences.any(other => other.rule.subject() == subject) {
    fail Misread { problem: "Another sentence already says {subject}." }
  }

  @sentences.insert(at, sentence)
}

pub fn Rulebook.remove(edit self, at: Size) { @sentences.remove(at) }

pub fn Rulebook.swap(edit self, a: Size, b: Size) { @sentences.swap(a, b) }

test "a rulebook says only once whether to start over" {
  var book = Rulebook.new()
  book.insert(0, Sentence("When a team drops out, start over."))
  book.insert(0, Sentence(" Most wins; carry on if a team drops out. "))
  expect book.insert(each(0..3), Sentence("When a team drops out, carry on.")) fails Misread { .. }
  expect book.sentences.map(sentence => sentence.text)
    == ["Most wins; carry on if a team drops out.", "When a team drops out, start over."]
}

test "a rulebook has at most one of each playoff sentence" {
  var book = Rulebook.new()
  book.insert(0, Sentence("The top 3 teams make the playoffs."))
  book.insert(0, Sentence("Division winners take the top seeds."))
  book.insert(0, Sentence("When a team drops out, start over."))
  book.insert(0, Sentence("The highest seed plays the lowest."))
  second = Sentence(
    each(
      "The top 4 teams make the playoffs.",
      "Division winners take top seeds.",
      "Highest seed plays lowest",
    )
  )
  expect book.insert(each(0..=4), second) fails Misread { .. }
}

test "division winners need divisions, but the playoffs don't" {
  expect Sentence("Division winners take the top seeds.", has_divisions: false) fails Misread { .. }
  expect Sentence("The top 3 teams make the playoffs.", has_divisions: false).rule == :playoffs(3)
  expect Sentence("The highest seed plays the lowest.", has_divisions: false).rule
    == :highest_plays_lowest
}
