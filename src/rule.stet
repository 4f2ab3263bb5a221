// What a sentence in the rulebook can mean.

pub table Measure  | noun: Str          | highest: Str | lowest: Str {
  wins             | "wins"             | "most"       | "fewest"
  losses           | "losses"           | "most"       | "fewest"
  win_percentage   | "win percentage"   | "highest"    | "lowest"
  points_scored    | "points scored"    | "most"       | "fewest"
  points_allowed   | "points allowed"   | "most"       | "fewest"
  point_difference | "point difference" | "highest"    | "lowest"
}

// Which end of the measure goes ahead.
pub type Direction = highest | lowest

pub table Scope | wording: Str {
  all_games     | "in all games"
  between_tied  | "in games between the tied teams"
  // Each team's games against its own division, whoever it's tied with.
  own_division  | "in division games"
}

pub table Condition | wording: Str {
  two_tied          | "if only two teams are tied"
  three_or_more     | "if three or more teams are tied"
  all_played        | "if they have all played each other"
  played_equally    | "if they have all played each other equally often"
  same_division     | "if they are all in the same division"
}

// What happens to the teams that are still level after a sentence has separated others from them.
pub table Restart | wording: Str {
  start_over      | "when a team drops out, start over"
  carry_on        | "when a team drops out, carry on"
  // Only the best score drops out, and the other teams stay tied however they scored.
  leaders_first   | "place only the leaders, and start over with the rest"
}

pub data Comparison {
  direction: Direction,
  measure: Measure,
  scope: Scope = :all_games,
  condition: Condition? = none,
  // For this sentence, it overrides what the rulebook says as a whole.
  restart: Restart? = none,
}

// How many teams make the playoffs.
pub type Berths = Int where it >= 1

// Only comparisons are tried in order. The others apply to the whole rulebook, wherever they stand.
pub type Rule =
  | compare(Comparison)
  | restart(Restart)
  | playoffs(Berths)
  | winners_first
  | highest_plays_lowest

// Words the rule in full, leaving nothing implied.
pub fn Rule.wording(self) -> Text {
  words = match self {
    :compare(comparison) => comparison.wording()
    :restart(restart) => "{restart.wording}"
    :playoffs(berths) =>
      "the top {berths} {if berths == 1 { "team makes" } else { "teams make" }} the playoffs"
    :winners_first => "division winners take the top seeds"
    :highest_plays_lowest => "the highest seed plays the lowest"
  }

  "{words[..1].upper_ascii()}{words[1..]}."
}

fn Comparison.wording(self) -> Text {
  direction = match @direction {
    :highest => @measure.highest
    :lowest => @measure.lowest
  }

  var words = "{direction} {@measure.noun} {@scope.wording}"
  if @condition is some(condition) { words.add(", {condition.wording}") }
  if @restart is some(restart) { words.add("; {restart.wording}") }
  words
}

// Whether the rule could treat two teams differently once a third has dropped out of their tie.
pub fn Rule.depends_on_who_is_tied(self) -> Bool {
  self is :compare(comparison)
    and (comparison.scope is not :all_games or comparison.condition is not none)
}

pub fn Rule.mentions_divisions(self) -> Bool {
  match self {
    :compare(comparison) =>
      comparison.scope is :own_division or comparison.condition == :same_division
    :winners_first => true
    :restart(_) | :playoffs(_) | :highest_plays_lowest => false
  }
}

// What the rule settles for the whole rulebook, if anything. Only one sentence may settle each.
pub fn Rule.subject(self) -> Str? {
  match self {
    :compare(_) => none
    :restart(_) => "whether to start over"
    :playoffs(_) => "how many teams make the playoffs"
    :winners_first => "that division winners take the top seeds"
    :highest_plays_lowest => "who plays whom in the first round"
  }
}
