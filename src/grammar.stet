// Reads a typed sentence as a rule. Every word has to belong to a known phrase, so a sentence is
// either understood in full or refused.
//
//     sentence   = restart | playoffs | winners-first | pairing | [lead-in] comparison [[";"] restart]
//     comparison = [condition] [direction] [scope] measure [scope] [condition]
//     restart    = drop-out action | action drop-out | leaders-first
//     playoffs   = "top" number make-playoffs
//     pairing    = "highest seed plays" "lowest"
//
// A restart always names the drop-out. Otherwise "most wins, if two teams are tied, start over"
// could be read in two ways. For the same reason, a condition needs the semicolon to part it from a
// restart. A comma is only a pause, except among the words of the direction, measure and scope,
// where it could make a list of two tiebreaks.
import ./prose
import ./rule { Berths, Comparison, Condition, Direction, Measure, Restart, Rule, Scope }

pub data Misread { problem: Text }

const separators = ascii_set(" :-")
const endings = ascii_set(" .,;:-")

// Phrases are in lower case, without "the".
const lead_ins: List<Text> = [
  "then", "next", "if still tied", "rank by", "rank teams by", "break ties by",
]

const drop_outs: List<Text> = [
  "when a team drops out",
  "if a team drops out",
  "when one team drops out",
  "if one team drops out",
  "whenever a team drops out",
]

table direction_phrases(direction: Direction) -> List<Text> {
  :highest => ["most", "more", "highest", "higher", "greatest"]
  :lowest  => ["fewest", "fewer", "least", "lowest", "lower"]
}

const bests: List<Text> = ["best", "better"]

table measure_phrases(measure: Measure) -> List<Text> {
  :wins             => ["wins", "total wins"]
  :losses           => ["losses", "total losses"]
  :win_percentage   => ["win percentage", "winning percentage", "record"]
  :points_scored    => ["points", "points scored", "points for", "total points"]
  :points_allowed   => ["points allowed", "points against", "points conceded"]
  :point_difference => ["point difference", "points difference", "point differential"]
}

table scope_phrases(scope: Scope) -> List<Text> {
  :all_games    => ["overall", "in all games"]
  :between_tied => [
    "head to head",
    "in head to head games",
    "in games between tied teams",
    "in games among tied teams",
    "between tied teams",
    "among tied teams",
    "against each other",
  ]
  :own_division => ["in division games"]
}

// This only comes before the measure. After it, "points against the division" would be read as
// points allowed.
const division_adjectives: List<Text> = ["division"]

table condition_phrases(condition: Condition) -> List<Text> {
  :two_tied       => [
    "if only two teams are tied",
    "if exactly two teams are tied",
    "if two teams are tied",
  ]
  :three_or_more  => ["if three or more teams are tied", "if more than two teams are tied"]
  :all_played     => ["if they have all played each other", "if they've all played each other"]
  :played_equally => [
    "if they have all played each other equally often",
    "if they've all played each other equally often",
  ]
  :same_division  => ["if they are all in same division", "if they're all in same division"]
}

// All the phrases that say what's compared, or which games count.
const comparing: List<Text> = Direction.all.flat_map(direction_phrases)
  + bests
  + Measure.all.flat_map(measure_phrases)
  + Scope.all.flat_map(scope_phrases)
  + division_adjectives

const start_overs: List<Text> = ["start over", "start again", "restart"]

const carry_ons: List<Text> = [
  "carry on", "continue", "keep going", "do not start over", "don't start over",
]

const leaders_first: List<Text> = [
  "place only leaders and start over with rest",
  "place only leader and start over with rest",
]

const make_playoffs: List<Text> = ["teams make playoffs", "team makes playoffs"]
const winners_first: List<Text> = ["division winners take top seeds"]

const number_words: List<Text> = [
  "zero", "one", "two", "three", "four", "five", "six", "seven", "eight", "nine", "ten", "eleven",
  "twelve", "thirteen", "fourteen", "fifteen", "sixteen",
]

// Leagues disagree about whether allowing many points is good, so that has to be spelled out.
table best_direction(measure: Measure) -> Direction? {
  :losses         => :lowest
  :points_allowed => none
  else            => :highest
}

pub fn parse(typed: Str) -> Rule {
  // Each kind of no-break space is a space. A line break isn't, since a saved rule has one line.
  sentence = typed.replace("\u{a0}", " ").replace("\u{2007}", " ").replace("\u{202f}", " ")
  var words = Words.of(sentence)
  if words.rule_for_whole_book(sentence) is some(meaning) {
    words.expect_end("the end of the sentence")
    return meaning
  }

  while words.eat(lead_ins) {}
  :compare(words.comparison())
}

// `after_commas` has the position of each word that follows a comma.
type Words {
  words: List<Text>,
  after_commas: List<Size>,
  at: Size = 0,
  near_miss: NearMiss = NearMiss {},
  // The first word that goes on saying what's compared after a comma, as no sentence may.
  after_bad_comma: Size? = none,
}

// The furthest word at which a phrase broke off after starting well, and what could have been
// there.
data NearMiss { at: Size = 0, wanted: List<Text> = [] }

// A semicolon counts as a word, so that no phrase is read across one.
fn Words.of(sentence: Str) -> Words {
  body = sentence.trim_end_chars(endings)
  if body.has('.') {
    fail Misread { problem: "A full stop ends a sentence. Make the rest a sentence of its own." }
  }

  plain = body.lower_ascii().replace("'", "").replace("’", "").replace(";", " ; ")
  var words = List<Text>(), after_commas = List<Size>()
  for word in plain.replace(",", " , ").split_in(separators) {
    match word {
      "," => after_commas.push(words.size)
      "" | "the" => {}
      else => words.push(word)
    }
  }

  Words { words, after_commas }
}

fn Words.rule_for_whole_book(edit self, sentence: Str) -> Rule? {
  if @eat(winners_first) { return :winners_first }
  if @eat(["highest seed plays"]) {
    if not @eat(["lowest"]) { fail @expected("\"the lowest\"") }
    return :highest_plays_lowest
  }

  if not @eat(["top"]) { return :restart(try @restart()) }

  berths = @berths(sentence)
  if not @eat(make_playoffs) { fail @expected("\"teams make the playoffs\"") }
  :playoffs(berths)
}

fn Words.berths(edit self, sentence: Str) -> Berths {
  wanted = "a number of teams, in digits or in words up to sixteen"
  word = @words.get(@at) else fail @expected(wanted)
  number: Int = if word.bytes.all(byte => byte.is_digit()) {
    word.to_int() else fail Misread { problem: "That number is too large." }
  } else {
    number_words.find(word) else fail @expected(wanted)
  }

  // The words have lost their hyphens and apostrophes, so -3 would pass for 3, and 1'2 for 12.
  typed = sentence.lower_ascii().replace("top-", "top ").replace(",", " ").replace(":", " ")
  if not "{typed.words().list().join(" ")} ".contains("top {word} ") {
    fail Misread { problem: "Write the number of teams with no sign or punctuation." }
  }

  @at += 1
  Berths.of(number) else fail Misread { problem: "At least 1 team has to make the playoffs." }
}

fn Words.comparison(edit self) -> Comparison {
  leading_condition = @choose(Condition.all, condition_phrases)
  @expect_no_list()

  stated = @choose(Direction.all, direction_phrases)
  if stated is none { _ = @eat(bests) }

  leading_scope: Scope? = if @eat(division_adjectives) {
    :own_division
  } else {
    @choose(Scope.all, scope_phrases)
  }

  measure = @choose(Measure.all, measure_phrases)
    else fail @expected("wins, losses, record, points, points allowed or point difference")
  direction = stated
    else best_direction(measure)
    else fail Misread { problem: "Say whether the most or the fewest {measure.noun} go ahead." }

  if leading_scope is none { @expect_against_once() }

  scope = leading_scope else @choose(Scope.all, scope_phrases) else Scope.all_games
  condition = leading_condition else @choose(Condition.all, condition_phrases)
  follows_condition = leading_condition is none and condition is not none
  restart = @closing_restart(follows_condition)
  @expect_end(
    if restart is not none {
      "the end of the sentence"
    } else if follows_condition {
      "a semicolon or the end of the sentence"
    } else {
      "which games count, a condition or \"when a team drops out\""
    }
  )
  Comparison { direction, measure, scope, condition, restart }
}

// Looks ahead over the words that say what's compared and which games count, whatever their order,
// so that "head to head, most points" is refused as a list too.
fn Words.expect_no_list(edit self) {
  var ahead = Words { ..copy self, near_miss: NearMiss {} }
  while ahead.eat(comparing) {}
  if @after_commas.any(at => @at < at < ahead.at) {
    fail Misread {
      problem: "This could be a list of two tiebreaks. "
        + "Remove the comma if this is one rule, or write two sentences.",
    }
  }

  @after_bad_comma = @after_commas.first_where(at => @at < at < ahead.near_miss.at)
}

// In "points against each other", the measure that's just been read has taken the scope's first
// word.
fn Words.expect_against_once(self) {
  if @words[@at - 1..].first_items(3).join(" ") == "against each other" {
    fail Misread {
      problem: "This could mean either kind of points. "
        + "Write \"points scored\" or \"points allowed\" before \"against each other\".",
    }
  }
}

fn Words.closing_restart(edit self, follows_condition: Bool) -> Restart? {
  if @eat([";"]) {
    return @restart() else fail @expected("\"when a team drops out\" after the semicolon")
  }

  if not follows_condition { return @restart() }

  // No restart can go here, so a part of one is wrong from its first word.
  var ahead = copy self
  if (ahead.restart() catch _ { none }) is not none {
    fail Misread {
      problem: "Starting over can't have a condition. "
        + "If the condition is for what's compared, put a semicolon after it.",
    }
  }

  none
}

fn Words.restart(edit self) -> Restart? {
  if @eat(leaders_first) { return :leaders_first }
  if @eat(drop_outs) {
    return @action() else fail @expected("\"start over\" or \"carry on\"")
  }

  action = try @action()
  if not @eat(drop_outs) { fail @expected("\"when a team drops out\"") }
  action
}

fn Words.action(edit self) -> Restart? {
  if @eat(start_overs) { :start_over } else if @eat(carry_ons) { :carry_on } else { none }
}

// Takes the longest phrase that comes next, so that "points allowed" isn't read as "points".
fn Words.choose<T: Copy + Owned>(edit self, choices: [T], phrases: fn(T) -> List<Text>) -> T? {
  best = try choices.max_by(choice => @match_size(phrases(choice)))
  if @eat(choices.flat_map(phrases)) { best } else { none }
}

fn Words.eat(edit self, phrases: [Text]) -> Bool {
  for phrase in phrases { @note_near_miss(phrase) }

  size = @match_size(phrases)
  @at += size
  size > 0
}

// Returns how many words the longest matching phrase has, or 0 if none of them comes next.
fn Words.match_size(self, phrases: [Text]) -> Size {
  var longest = 0
  for phrase in phrases {
    size = phrase.words().count()
    if @shared_size(phrase) == size { longest = max(longest, size) }
  }

  longest
}

// Returns how many of the phrase's words come next, before one that doesn't.
fn Words.shared_size(self, phrase: Str) -> Size {
  var size = 0
  for word in phrase.replace("'", "").words() {
    if @words.get(@at + size) != word { break }
    size += 1
  }

  size
}

fn Words.note_near_miss(edit self, phrase: Str) {
  size = @shared_size(phrase)
  wanted = phrase.words().get(size) else return
  if size == 0 or @at + size < @near_miss.at { return }

  if @at + size > @near_miss.at { @near_miss = NearMiss { at: @at + size } }
  @near_miss.wanted.push_unique("\"{wanted}\"")
}

fn Words.expect_end(self, wanted: Str) {
  if @at < @words.size { fail @expected(wanted) }
}

// Names the first word that no sentence could have. That's the next one, where `wanted` should be,
// unless it starts a phrase that only goes wrong later.
fn Words.expected(self, wanted: Str) -> Misread {
  at = max(@at, @near_miss.at)
  if @after_bad_comma is some(word) and word < at {
    return Misread { problem: "A comma can't come before \"{@words[word]}\"." }
  }

  what = if at == @at { "{wanted}" } else { prose.list(@near_miss.wanted, "or") }
  problem = match @words.get(at) {
    some(word) => "Expected {what}, not \"{word}\"."
    none => "The sentence ends too soon. Expected {what} next."
  }

  Misread { problem }
}
