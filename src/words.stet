// Splits a typed sentence into the words that the grammar reads.

const separators = ascii_set(" :-")
const endings = ascii_set(" .,;:-")

pub data Words {
  // These are in lower case, without "the", hyphens or apostrophes. A semicolon counts as a word,
  // so that no phrase is read across one.
  plain: List<Text>,
  // The position of each plain word that follows a comma.
  after_commas: List<Size>,
  // What follows each "top", with any sign or other punctuation that it was typed with. Among the
  // plain words, -3 would pass for 3, and 1'2 for 12.
  counts: List<Text>,
}

pub fn Words.of(typed: Str) -> Words {
  // Each kind of no-break space is a space. A line break isn't, since a saved rule has one line.
  sentence =
    typed.replace("\u{a0}", " ").replace("\u{2007}", " ").replace("\u{202f}", " ").lower_ascii()
  body = sentence.trim_end_chars(endings).replace("'", "").replace("’", "")
  var plain = List<Text>(), after_commas = List<Size>()
  for word in body.replace(";", " ; ").replace(",", " , ").split_in(separators) {
    match word {
      "," => after_commas.push(plain.size)
      "" | "the" => {}
      else => plain.push(word)
    }
  }

  Words { plain, after_commas, counts: counts_in(sentence) }
}

// The hyphen in "top-6" isn't a sign, and a comma or a colon is only a pause.
fn counts_in(sentence: Str) -> List<Text> {
  spaced = sentence.replace("top-", "top ").replace(",", " ").replace(":", " ")
  var counts = List<Text>(), follows_top = false
  for word in spaced.words() {
    if follows_top { counts.push(word) }
    follows_top = word.ends_with("top")
  }

  counts
}

// Returns the first word between these two positions that follows a comma.
pub fn Words.comma_between(self, start: Size, end: Size) -> Size? {
  @after_commas.first_where(at => start < at < end)
}

test "splitting drops the pauses, but says where the commas were" {
  words = Words.of("Then, the Head-to-head record: if they've met;carry on.")
  expect words.plain.join(" ") == "then head to head record if theyve met ; carry on"
  expect words.after_commas == [1]
}

test "a count keeps its sign" {
  expect Words.of("The top -3 teams").counts == ["-3"] and Words.of("TOP-3 teams").counts == ["3"]
}
