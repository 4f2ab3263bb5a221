# League Tiebreak Writer

A full-screen editor for a fantasy league's tiebreak rules. You type the rules as simple sentences,
and it shows which teams each one separates in your real results. It flips every result in turn to
find ties that the rules wouldn't settle, and saves the rules as Markdown with worked examples.

    stet build
    cp sample/rules.md tmp/rules.md
    tmp/main sample/results.csv tmp/rules.md

Press 3 to see the two flips that the sample's rules can't settle. If the rulebook doesn't exist
yet, saving creates it.

| Key | What it does |
|-|-|
| a, e, d | Add a sentence below the selected one, edit it or delete it. A draft is previewed as you type |
| [, ], u | Move the sentence up or down, or undo |
| 1, 2, 3 or ←, → | Show what the sentence does, the standings or the flips |
| ↑, ↓, Tab | Select or scroll, and go to the other pane |
| Enter | Explain the selected team or flip, step by step |
| s, q | Save, or quit |

## Results
A CSV file with a row for each game that's been played. `week` is optional, other columns are
ignored, and a score may have up to four decimals.

    week,home,home_points,away,away_points
    1,Otters,97,Ravens,127.5

## Sentences
They're tried from the top, and the first is tried on the whole league.

    Most wins.
    Best record in games between the tied teams, if they have all played each other.
    If only two teams are tied, most points head to head.
    Fewest points allowed; when a team drops out, carry on.
    When a team drops out, start over.

- **What's compared:** most, fewest, highest, lowest or best, and then wins, losses, record (win
  percentage, with a draw as half a win), points, points allowed or point difference.
- **Which games:** all of them, unless it says "in games between the tied teams" or "head to head".
- **When:** always, unless it says "if only two teams are tied", "if three or more teams are tied",
  "if they have all played each other" or "if they have all played each other equally often".
- **What next:** "when a team drops out, start over", "when a team drops out, carry on" or "place
  only the leaders, and start over with the rest". As a sentence of its own, that covers the whole
  rulebook. At the end of a sentence, it covers that one, and needs a semicolon before it if it
  follows a condition.

A sentence about games between the tied teams is skipped if any team that's still tied has played
none of the others, whatever it compares. The same teams go on to the next sentence, and the working
names such a team. One game against any of the others is enough, even a draw. To demand that every
pair has met, add "if they have all played each other".

Each rule is one sentence, with no full stop inside it and no other semicolon. A comma among the
words that say what's compared and which games count is refused, since "Most points, head to head"
could be one rule or two. Remove the comma, or write two sentences.

To reproduce a saved example, copy its CSV block to a file, and open that with the rulebook.

## What's proved, and what's tested
Proved of the ranking, for any games and rules:
- Every team has exactly one place, which is where the rulebook puts it. Sentences are tried in
  order, are skipped only if they don't apply, and start over or carry on as the rulebook says.
  src/meaning.stet states that for one team at a time.
- Until some sentence depends on who is tied, the working just carries on. Starting over there, or
  placing only the leaders, would give the same places, so long as every team has played a game.
- Teams only share a place if no sentence is left to separate them, or the rulebook doesn't say
  whether to start over. A shared place is always marked as unresolved.
- A team is behind another only if a step of the working scored the other higher. Each step applies
  one of the rules, and its scores are the amounts that the rule names.
- A step is about the whole league, or about a group that some step left tied. That group is exactly
  the teams that the sentence left level, and its games between the tied teams are exactly the games
  within it.
- Games between the tied teams are only compared if each of those teams was in one. A team that's
  named as the reason for a skip has no games that count, and a condition that fails comes first.
- Putting the games in another order, or renaming the teams, changes nobody's place.
- Rounding never changes how two records compare, with up to 100 million games for a team.
- No rulebook starts over forever.

Proved of the editor:
- The standings that it holds are always those of its current rules.
- Examples are only chosen once the search has reached the last game.
- Handling a key, even a save, never gives the search more than one turn at a time. That a turn is
  short is only tested.

The proofs begin with games and rules that have been read, and end with places and their numbers.
They don't rule out a panic.

Only tested:
- That swapping home and away moves nobody.
- Reading sentences and files. Every accepted phrase has its meaning written out in a test.
- The screen, the order of the working's steps, and the wording of explanations.
- That the search finds every flip that leaves a tie, and that the saved file lists them all and
  works out the first five ties. Both are compared with the model. A save during the search, or
  after edits, has to write the same file as one after a fresh search.
- That each example in the saved file comes out the same from the results printed under it. One that
  has only some of the games is also checked at each save, and gets all of them if it differs.
- Saving, including your own text, two editors at once, a full disk, a crash and a power cut.

Flipping 2,430 games takes about 0.2 s. The time grows with the square of the games, up to about a
minute for 10,000 among 2,000 teams. Placing only the leaders is far slower where hundreds of teams
are tied. You can edit during a search. A save waits for it, and Esc calls the save off.
