# League Tiebreak Writer

This is a full-screen editor for a fantasy league's tiebreak rules. You type the rules as simple
sentences, and it shows which teams each one separates in your real results, who makes the playoffs
and who plays whom in the first round. It flips every result in turn to find ties that the rules
wouldn't settle, and saves the rules as Markdown with worked examples.

To try it on the sample league, run this in a terminal:

    stet build
    cp sample/rules.md tmp/rules.md
    tmp/main sample/results.csv tmp/rules.md

Press 2 for the standings, 3 for the two flips that its rules can't settle, and 4 for the playoffs.
Press s to save, and q to quit. For your own league, name your results and a rulebook. If the
rulebook doesn't exist yet, saving creates it.

| Key | What it does |
|-|-|
| a, e, d | Add a sentence below the selected one, edit it or delete it |
| Page Up, Page Down | Scroll the preview of a sentence that you're typing |
| [, ], u | Move the sentence up or down, or undo |
| 1, 2, 3, 4 or ←, → | Show what the sentence does, the standings, the flips or the playoffs |
| ↑, ↓, Tab | Select or scroll, and go to the other pane |
| Enter | Show the working for the selected team or flip, step by step |
| s, q | Save, or quit |

## Results
The results are a CSV file with a row for each game that's been played. The week and the divisions
are optional, a team's division need only be on one of its rows, and other columns are ignored.

    week,home,home_points,away,away_points,home_division,away_division
    1,Otters,97,Ravens,127.5,West,East
    2,Ravens,102,Otters,101,,

## Sentences
Sentences are tried from the top, and the first is tried on the whole league. One that isn't
understood in full is refused, with the reason.

    Most wins.
    Best record in games between the tied teams, if they have all played each other.
    If only two teams are tied, most points head to head.
    Best division record, if they are all in the same division.
    Fewest points allowed; when a team drops out, carry on.
    When a team drops out, start over.

- A sentence begins with most, fewest, highest, lowest or best. It compares wins, losses, record
  (win percentage, with a draw as half a win), points, points allowed or point difference.
- It counts all games, unless it says "in games between the tied teams", "head to head" or "in
  division games". Then it's skipped if any team that's still tied has played no such game.
- It always applies, unless it says "if only two teams are tied", "if three or more teams are tied",
  "if they have all played each other", "if they have all played each other equally often" or "if
  they are all in the same division".
- To say what happens to the teams that are left level, write "when a team drops out, start over",
  "when a team drops out, carry on" or "place only the leaders, and start over with the rest". As a
  sentence of its own, that covers the whole rulebook. At the end of a sentence, it covers that one.

## Playoffs
A rulebook may have one of each of these sentences, in any position. The other two do nothing
without the first.

    The top 6 teams make the playoffs.
    Division winners take the top seeds.
    The highest seed plays the lowest.

Alone, the first seeds the teams as the standings place them. With the second, each division is
ranked as if just its teams were tied, and its first team wins it. The winners are ranked among
themselves and take the top seeds. All the other teams are ranked together, and follow.

Teams that the rules leave level share a seed. If there are places for only some of them, they're
all undecided. If a division's first place is unresolved, there are no seeds and nobody is out. All
the teams are then in if there are places for all. Otherwise the other divisions' winners are in if
there are at least as many places as divisions, and every other team is undecided.

The third sentence makes a first round, counting no more places than the league has teams. The top
seeds have as many byes as the places fall short of a power of two, so six places give two byes. Of
the rest, the highest plays the lowest, and so on. With one place there's no first round. A place
whose seed is shared, or that has no seed, keeps its game or bye but is given to no team.

A flip is listed if it leaves a new tie in the standings, for a division's first place or for a seed
within the playoffs. Those that make a team newly undecided come first, and are marked by ! on the
screen and in bold when saved.

## The rulebook's file
The rules are the numbered list under "## Rules". A save rewrites that list and the worked examples,
and keeps the rest of your text. To reproduce an example, copy its CSV block to a file, and open
that with the rulebook.

## Limits
- Results are read once, at the start, and taken as given. A repeated row is another game, a
  misspelled team or "BYE" is another team, and 0-0 is a draw. Two stray ditto marks can swallow a
  row.
- A score may have up to four decimals, and all the scores may add up to 100 trillion.
- The number of playoff places is 1 or more, in words up to sixteen or in digits up to about 9
  quintillion. It may exceed the number of teams.
- A file holds one rulebook, with its rules in one list. It's refused if it has a second "## Rules"
  heading or a second set of worked examples, or a numbered line that's stranded below the list.
  Move that line into the list, or under a "##" heading.
- Rules go by the order of their lines, and not by their numbers. A save drops notes typed among the
  examples, and writes LF line ends.
- Only flips are tried, and not corrected scores. A flip isn't listed just for leaving a tie that
  the real results have.
- Flipping 2,430 games takes about 0.2 s. The time grows with the square of the games, up to about a
  minute for 10,000 among 2,000 teams, and playoffs make it two or three times as long. You can edit
  during the search, but a save waits for it, and Esc calls the save off.
- Placing only the leaders can make a save wait a minute or more with a few hundred teams.

## What's proved, and what's only tested
The proofs hold for any games and rules, once those have been read, and are about the answers that
the editor works out. None of them rules out a crash. It's proved that:
- Every team has exactly one place, which is where the rulebook puts it, as src/meaning.stet
  defines. A shared place is always marked as unresolved, and no rulebook starts over forever.
- A team is behind another only if a step of the working put it there, by a written sentence and
  exactly the games that it names. The reason given for skipping a sentence is true. That also holds
  within each division's race, among the winners, and among the other teams.
- The division winners, the seeds, and who is in, out or undecided are as described above, and there
  are never more teams in than places.
- The first round's byes and games are as described above. With two or more places, a team that's
  in, with a seed to itself, has that seed's game or bye, and no other team has either.
- Reordering the games, renaming the teams or divisions, or adding the sentence about the first
  round changes nobody's place or seed, or who wins a division or is in.
- Rounding never changes how two records compare, with up to 100 million games for a team.
- The editor's standings and playoffs are always those of its current rules, and the examples are
  only chosen once the search has reached the last game.

These are only tested:
- Reading sentences and files, and the word that a refusal names.
- The screen, how quickly it answers keys, and the wording and order of each working, including
  which races it shows.
- That the search finds and marks the right flips for the current rules, and that the saved file
  lists them. Both are compared with a simpler version written for the tests.
- That the other two playoff sentences, or swapping home and away, move nobody in the standings, and
  that the first round changes no listed flip.
- That each saved example comes out the same from the results printed under it, and that names never
  act as markup.
- Saving, including your own text, two editors at once, a full disk, a crash and a power cut.
