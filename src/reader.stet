// Matches phrases against a sentence's words, from left to right. It knows no grammar.
import ./words { Words }

// A phrase that started well, but needed `wanted` in place of the word at `at`.
pub data NearMiss { at: Size, wanted: Text }

// Some words that are still to be read. Up to `end` they're whole phrases, and `reach` is as far as
// any phrase among them got before it broke off.
pub data Stretch { start: Size, end: Size, reach: Size }

pub type Reader {
  pub readonly words: Words,
  // The position of the next word.
  pub readonly at: Size = 0,
  // These two change nothing that's read. They're kept for refusal.stet.
  pub readonly near_misses: List<NearMiss> = [],
  pub readonly barred_comma: Size? = none,
}

pub fn Reader.new(take words: Words) -> Reader { Reader { words } }

pub fn Reader.next_word(self) -> read Text? { @words.plain.get(@at) }

pub fn Reader.skip_word(edit self) { @at += 1 }

// Takes the longest of the phrases that comes next, so that "points allowed" isn't read as
// "points". Returns whether there was one.
pub fn Reader.eat(edit self, phrases: [Text]) -> Bool {
  for phrase in phrases {
    shared = @shared_size(phrase)
    if shared > 0 and phrase.words().get(shared) is some(wanted) {
      @near_misses.push(NearMiss { at: @at + shared, wanted })
    }
  }

  size = @match_size(phrases)
  @at += size
  size > 0
}

// Is `eat` for all the choices' phrases, and returns the choice that was meant.
pub fn Reader.choose<T: Copy + Owned>(edit self, choices: [T], phrases: fn(T) -> List<Text>) -> T? {
  best = try choices.max_by(choice => @match_size(phrases(choice)))
  if @eat(choices.flat_map(phrases)) { best } else { none }
}

// Looks ahead over any number of these phrases, in any order.
pub fn Reader.look_over(self, phrases: [Text]) -> Stretch {
  var ahead = Reader { words: @words, at: @at }
  while ahead.eat(phrases) {}
  Stretch { start: @at, end: ahead.at, reach: ahead.furthest_miss() }
}

// Notes that no comma may come within the stretch, even in a phrase of it that's left unfinished.
pub fn Reader.bar_commas(edit self, stretch: Stretch) {
  @barred_comma = @words.comma_between(stretch.start, stretch.reach)
}

// Is 0 if no phrase has broken off.
pub fn Reader.furthest_miss(self) -> Size { @near_misses.map(miss => miss.at).max() else 0 }

// Returns how many words the longest matching phrase has, or 0 if none of them comes next.
fn Reader.match_size(self, phrases: [Text]) -> Size {
  var longest = 0
  for phrase in phrases {
    size = phrase.words().count()
    if @shared_size(phrase) == size { longest = max(longest, size) }
  }

  longest
}

// Returns how many of the phrase's words come next, before one that doesn't.
fn Reader.shared_size(self, phrase: Str) -> Size {
  var size = 0
  for word in phrase.replace("'", "").words() {
    if @words.plain.get(@at + size) != word { break }
    size += 1
  }

  size
}
