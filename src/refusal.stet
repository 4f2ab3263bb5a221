// Works out which word to blame when the grammar can't go on.
import ./prose
import ./reader { Reader }

pub data Misread { problem: Text }

// Names the first word that no sentence could have. That's the next one, where `wanted` should be,
// unless it starts a phrase that only goes wrong later, or a barred comma comes first.
pub fn expected(reader: Reader, wanted: Str) -> Misread {
  words = reader.words.plain
  at = max(reader.at, reader.furthest_miss())
  if reader.barred_comma is some(comma) and comma < at {
    return Misread { problem: "A comma can't come before \"{words[comma]}\"." }
  }

  what = if at == reader.at { "{wanted}" } else { ways_on(reader, at) }
  problem = match words.get(at) {
    some(word) => "Expected {what}, not \"{word}\"."
    none => "The sentence ends too soon. Expected {what} next."
  }

  Misread { problem }
}

// Lists what the phrases that broke off at this word could have had there.
fn ways_on(reader: Reader, at: Size) -> Text {
  var wanted = List<Text>()
  for miss in reader.near_misses {
    if miss.at == at { wanted.push_unique("\"{miss.wanted}\"") }
  }

  prose.list(wanted, "or")
}
