// Reads a typed sentence as a rule. Every word has to belong to a known phrase, so a sentence is
// either understood in full or refused.
//
//     sentence   = restart | playoffs | winners-first | pairing | [lead-in] comparison [[";"] restart]
//     comparison = [condition] [direction] [scope] measure [scope] [condition]
//     restart    = drop-out action | action drop-out | leaders-first
//     playoffs   = "top" number make-playoffs
//     pairing    = "highest seed plays" "lowest"
//
// A restart always names the drop-out. Otherwise "most wins, if two teams are tied, start over"
// could be read in two ways. For the same reason, a condition needs the semicolon to part it from a
// restart. A comma is only a pause, except among the words of the direction, measure and scope,
// where it could make a list of two tiebreaks.
import ./reader { Reader, Stretch }
import ./refusal { Misread, expected }
import ./rule { Berths, Comparison, Condition, Direction, Measure, Restart, Rule, Scope }
import ./words { Words }

// Phrases are in lower case, without "the".
const lead_ins: List<Text> = [
  "then", "next", "if still tied", "rank by", "rank teams by", "break ties by",
]

const drop_outs: List<Text> = [
  "when a team drops out",
  "if a team drops out",
  "when one team drops out",
  "if one team drops out",
  "whenever a team drops out",
]

table direction_phrases(direction: Direction) -> List<Text> {
  :highest => ["most", "more", "highest", "higher", "greatest"]
  :lowest  => ["fewest", "fewer", "least", "lowest", "lower"]
}

const bests: List<Text> = ["best", "better"]

table measure_phrases(measure: Measure) -> List<Text> {
  :wins             => ["wins", "total wins"]
  :losses           => ["losses", "total losses"]
  :win_percentage   => ["win percentage", "winning percentage", "record"]
  :points_scored    => ["points", "points scored", "points for", "total points"]
  :points_allowed   => ["points allowed", "points against", "points conceded"]
  :point_difference => ["point difference", "points difference", "point differential"]
}

table scope_phrases(scope: Scope) -> List<Text> {
  :all_games    => ["overall", "in all games"]
  :between_tied => [
    "head to head",
    "in head to head games",
    "in games between tied teams",
    "in games among tied teams",
    "between tied teams",
    "among tied teams",
    "against each other",
  ]
  :own_division => ["in division games"]
}

// This only comes before the measure. After it, "points against the division" would be read as
// points allowed.
const division_adjectives: List<Text> = ["division"]

table condition_phrases(condition: Condition) -> List<Text> {
  :two_tied       => [
    "if only two teams are tied",
    "if exactly two teams are tied",
    "if two teams are tied",
  ]
  :three_or_more  => ["if three or more teams are tied", "if more than two teams are tied"]
  :all_played     => ["if they have all played each other", "if they've all played each other"]
  :played_equally => [
    "if they have all played each other equally often",
    "if they've all played each other equally often",
  ]
  :same_division  => ["if they are all in same division", "if they're all in same division"]
}

// All the phrases that say what's compared, or which games count.
const comparing: List<Text> = Direction.all.flat_map(direction_phrases)
  + bests
  + Measure.all.flat_map(measure_phrases)
  + Scope.all.flat_map(scope_phrases)
  + division_adjectives

const start_overs: List<Text> = ["start over", "start again", "restart"]

const carry_ons: List<Text> = [
  "carry on", "continue", "keep going", "do not start over", "don't start over",
]

const leaders_first: List<Text> = [
  "place only leaders and start over with rest",
  "place only leader and start over with rest",
]

const make_playoffs: List<Text> = ["teams make playoffs", "team makes playoffs"]
const winners_first: List<Text> = ["division winners take top seeds"]

const number_words: List<Text> = [
  "zero", "one", "two", "three", "four", "five", "six", "seven", "eight", "nine", "ten", "eleven",
  "twelve", "thirteen", "fourteen", "fifteen", "sixteen",
]

// Leagues disagree about whether allowing many points is good, so that has to be spelled out.
table best_direction(measure: Measure) -> Direction? {
  :losses         => :lowest
  :points_allowed => none
  else            => :highest
}

pub fn parse(typed: Str) -> Rule {
  words = Words.of(typed)
  if words.plain.any(word => word.has('.')) {
    fail Misread { problem: "A full stop ends a sentence. Make the rest a sentence of its own." }
  }

  var reader = Reader(words)
  if read_whole_book_rule(edit reader) is some(meaning) {
    expect_end(reader, "the end of the sentence")
    return meaning
  }

  while reader.eat(lead_ins) {}
  :compare(read_comparison(edit reader))
}

fn read_whole_book_rule(edit reader: Reader) -> Rule? {
  if reader.eat(winners_first) { return :winners_first }
  if reader.eat(["highest seed plays"]) {
    if not reader.eat(["lowest"]) { fail expected(reader, "\"the lowest\"") }
    return :highest_plays_lowest
  }

  if not reader.eat(["top"]) { return :restart(try read_restart(edit reader)) }

  berths = read_berths(edit reader)
  if not reader.eat(make_playoffs) { fail expected(reader, "\"teams make the playoffs\"") }
  :playoffs(berths)
}

fn read_berths(edit reader: Reader) -> Berths {
  wanted = "a number of teams, in digits or in words up to sixteen"
  word = reader.next_word() else fail expected(reader, wanted)
  number: Int = if word.bytes.all(byte => byte.is_digit()) {
    word.to_int() else fail Misread { problem: "That number is too large." }
  } else {
    number_words.find(word) else fail expected(reader, wanted)
  }

  if not reader.words.counts.has(word) {
    fail Misread { problem: "Write the number of teams with no sign or punctuation." }
  }

  reader.skip_word()
  Berths.of(number) else fail Misread { problem: "At least 1 team has to make the playoffs." }
}

fn read_comparison(edit reader: Reader) -> Comparison {
  leading_condition = reader.choose(Condition.all, condition_phrases)
  compared = reader.look_over(comparing)
  expect_no_list(reader.words, compared)
  reader.bar_commas(compared)

  stated = reader.choose(Direction.all, direction_phrases)
  if stated is none { _ = reader.eat(bests) }

  leading_scope: Scope? = if reader.eat(division_adjectives) {
    :own_division
  } else {
    reader.choose(Scope.all, scope_phrases)
  }

  measure = reader.choose(Measure.all, measure_phrases)
    else fail expected(reader, "wins, losses, record, points, points allowed or point difference")
  direction = stated
    else best_direction(measure)
    else fail Misread { problem: "Say whether the most or the fewest {measure.noun} go ahead." }

  if leading_scope is none { expect_against_once(reader) }

  scope = leading_scope else reader.choose(Scope.all, scope_phrases) else Scope.all_games
  condition = leading_condition else reader.choose(Condition.all, condition_phrases)
  follows_condition = leading_condition is none and condition is not none
  restart = read_closing_restart(edit reader, follows_condition)
  expect_end(
    reader,
    if restart is not none {
      "the end of the sentence"
    } else if follows_condition {
      "a semicolon or the end of the sentence"
    } else {
      "which games count, a condition or \"when a team drops out\""
    },
  )
  Comparison { direction, measure, scope, condition, restart }
}

// `compared` is the words that say what's compared and which games count, whatever their order, so
// that "head to head, most points" is refused as a list too.
fn expect_no_list(words: Words, compared: Stretch) {
  if words.comma_between(compared.start, compared.end) is not none {
    fail Misread {
      problem: "This could be a list of two tiebreaks. "
        + "Remove the comma if this is one rule, or write two sentences.",
    }
  }
}

// In "points against each other", the measure that's just been read has taken the scope's first
// word.
fn expect_against_once(reader: Reader) {
  if reader.words.plain[reader.at - 1..].first_items(3).join(" ") == "against each other" {
    fail Misread {
      problem: "This could mean either kind of points. "
        + "Write \"points scored\" or \"points allowed\" before \"against each other\".",
    }
  }
}

fn read_closing_restart(edit reader: Reader, follows_condition: Bool) -> Restart? {
  if reader.eat([";"]) {
    return read_restart(edit reader)
      else fail expected(reader, "\"when a team drops out\" after the semicolon")
  }

  if not follows_condition { return read_restart(edit reader) }

  // No restart can go here, so a part of one is wrong from its first word.
  var ahead = copy reader
  if (read_restart(edit ahead) catch _ { none }) is not none {
    fail Misread {
      problem: "Starting over can't have a condition. "
        + "If the condition is for what's compared, put a semicolon after it.",
    }
  }

  none
}

fn read_restart(edit reader: Reader) -> Restart? {
  if reader.eat(leaders_first) { return :leaders_first }
  if reader.eat(drop_outs) {
    return read_action(edit reader) else fail expected(reader, "\"start over\" or \"carry on\"")
  }

  action = try read_action(edit reader)
  if not reader.eat(drop_outs) { fail expected(reader, "\"when a team drops out\"") }
  action
}

fn read_action(edit reader: Reader) -> Restart? {
  if reader.eat(start_overs) {
    :start_over
  } else if reader.eat(carry_ons) {
    :carry_on
  } else {
    none
  }
}

fn expect_end(reader: Reader, wanted: Str) {
  if reader.next_word() is not none { fail expected(reader, wanted) }
}
