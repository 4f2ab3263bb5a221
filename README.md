# League Tiebreak Writer

A full-screen editor for a fantasy league's tiebreak rules. You type the rules as simple sentences,
and it shows which teams each one separates in your real results, who makes the playoffs and who
plays whom in the first round. It flips every result in turn to find ties that the rules wouldn't
settle, and saves the rules as Markdown with worked examples.

    stet build
    cp sample/rules.md tmp/rules.md
    tmp/main sample/results.csv tmp/rules.md

Select the sample's last sentence to see its first round. Press 4 for its playoffs, and 3 for the
two flips that its rules can't settle. If the rulebook doesn't exist yet, saving creates it.

| Key | What it does |
|-|-|
| a, e, d | Add a sentence below the selected one, edit it or delete it. A draft is previewed as you type |
| Page Up, Page Down | Scroll a draft's preview |
| [, ], u | Move the sentence up or down, or undo |
| 1, 2, 3, 4 or ←, → | Show what the sentence does, the standings, the flips or the playoffs |
| ↑, ↓, Tab | Select or scroll, and go to the other pane |
| Enter | Explain the selected team or flip, step by step |
| s, q | Save, or quit |

## Results
A CSV file with a row for each game that's been played. `week` and the divisions are optional, other
columns are ignored, and a score may have up to four decimals.

    week,home,home_points,away,away_points,home_division,away_division
    1,Otters,97,Ravens,127.5,West,East
    2,Ravens,102,Otters,101,,

A team's division need only be on one of its rows. A file is refused if it puts a team in two
divisions, gives only some teams one, or spells a division in two ways. A week is only a label, and
is shown after the word "week" unless it already begins with that, in any case.

## Sentences
They're tried from the top, and the first is tried on the whole league.

    Most wins.
    Best record in games between the tied teams, if they have all played each other.
    If only two teams are tied, most points head to head.
    Best division record, if they are all in the same division.
    Fewest points allowed; when a team drops out, carry on.
    When a team drops out, start over.

- **What's compared:** most, fewest, highest, lowest or best, and then wins, losses, record (win
  percentage, with a draw as half a win), points, points allowed or point difference.
- **Which games:** all of them, unless it says "in games between the tied teams" or "head to head".
  "Best division record" or "most points in division games" counts only each team's games against
  its own division, with any measure.
- **When:** always, unless it says "if only two teams are tied", "if three or more teams are tied",
  "if they have all played each other", "if they have all played each other equally often" or "if
  they are all in the same division".
- **What next:** "when a team drops out, start over", "when a team drops out, carry on" or "place
  only the leaders, and start over with the rest". As a sentence of its own, that covers the whole
  rulebook. At the end of a sentence, it covers that one, and needs a semicolon before it if it
  follows a condition.

A sentence about games between the tied teams is skipped if any team that's still tied has played
none of the others, whatever it compares. The same teams go on to the next sentence, and the working
names such a team. One game against any of the others is enough, even a draw. To demand that every
pair has met, add "if they have all played each other".

A sentence about division games is likewise skipped if a tied team has played none, so it depends on
who is tied. Any sentence that mentions divisions is refused if the results give none.

Each rule is one sentence, with no full stop inside it and no other semicolon. A comma among the
words that say what's compared and which games count is refused, since "Most points, head to head"
could be one rule or two. Remove the comma, or write two sentences.

A refusal for wording names the first word that no accepted sentence could have there, or says that
the sentence ends too soon. "Most points against each other" is refused, so write "points scored" or
"points allowed" there. A no-break space counts as a space.

To reproduce a saved example, copy its CSV block to a file, and open that with the rulebook.

## The rulebook's file
The rules are the numbered list under "## Rules". A save rewrites that list and the worked examples,
and keeps the rest of your text. A file that's refused is never changed, even if it only became so
while the editor was open.

- Keep one rulebook in a file. It's refused if it has more than one "## Rules" heading, even in a
  code fence, or more than one set of worked examples.
- Keep the rules in one list, which a subheading or the worked examples would end. A file is refused
  if it has a numbered line after that, but before the next heading with one or two #s. The worked
  examples' own lines and headings don't count. Move the line into the list, or under a "##"
  heading.

## Playoffs
A rulebook may have one of each of these, in any position. None changes the standings.

    The top 6 teams make the playoffs.
    Division winners take the top seeds.
    The highest seed plays the lowest.

The number is 1 or more, in digits or in words up to sixteen, and may exceed the number of teams.
Alone, the first sentence seeds the teams as the standings place them. The others do nothing
without it.

With the second too, each division is ranked apart, from the first sentence, as if just its teams
were tied, and its first team wins it. The winners are ranked among themselves in the same way, and
take the top seeds. All the other teams are ranked together, and follow. "All games" is still the
whole season.

- Teams that the rules leave level share a seed, which is marked as unresolved. If there are places
  for only some of them, they're all undecided.
- If a division's first place is unresolved, no seeds are given. If there are places for all the
  league's teams, they're all in. Otherwise the other divisions' winners are in if there are at
  least as many places as divisions, and every other team is undecided.

As you type a sentence, and after you move or delete one, the editor names each team whose in, out
or undecided changes. A sentence that only a division's race or the seeding needs has "playoffs"
beside it.

A flip is also listed if it leaves a new tie for a division's first place or for a seed within the
playoffs. Those that make a team newly undecided come first, and are marked by ! on the screen and
in bold when saved. A save also works out the playoffs.

## The first round
"The highest seed plays the lowest." makes a first round from the playoff places, counting no more
places than the league has teams. It changes no seed or flip, and puts no team in or out.

- If their number isn't a power of two, the top seeds have byes: as many as it falls short of the
  next power of two. So six places give two byes.
- Of the rest, the highest seed plays the lowest, the next highest plays the next lowest, and so on.
- With one place there's no first round.

The byes and then the games are listed as what the sentence does, and at the end of the saved
example of the real playoffs. On the Playoffs page, Enter on a team also gives its own.

    Dogs (1) have a bye
    Cats (2) have a bye
    Bees (3) play Eels (6)
    Ants (4) play Foxes (5)

If a seed is shared, or there are no seeds, those places keep their games and byes but are given to
no team, as in "Dogs (1) play seed 4 (unresolved)". A line above the list names the tied teams.

## What's proved, and what's tested
The proofs hold for any games and rules, once those have been read, and are about the answers that
the editor works out. Reading the files, and showing or saving those answers, is only tested. No
proof rules out a crash.

"The working" is the explanation that Enter shows, and each of its steps tries one sentence on one
tie. A sentence "depends on who is tied" if it has a condition, or counts only some games.

Proved of the standings:
- Every team has exactly one place, which is where the rulebook puts it. Sentences are tried in
  order, are skipped only if they don't apply, and start over or carry on as the rulebook says.
  src/meaning.stet defines that.
- Until some sentence depends on who is tied, the working just carries on. Starting over there, or
  placing only the leaders, would give the same places, so long as every team has played a game.
- Teams only share a place if no sentence is left to separate them, or the rulebook doesn't say
  whether to start over. A shared place is always marked as unresolved.
- A team is behind another only if a step put it behind, by the amount that its sentence names.
- Each step is about the whole league, or exactly the teams that another step left tied. "Games
  between the tied teams" counts all the games among those teams, and no others.
- Games between the tied teams, or division games, are only compared if each tied team has played
  one. The reason given for skipping a sentence is true.
- Putting the games in another order, or renaming the teams or divisions, changes nobody's place.
- Rounding never changes how two records compare, with up to 100 million games for a team.
- No rulebook starts over forever.

Proved of the playoffs:
- There are playoffs if a sentence gives the number of places, and not otherwise. Every team is
  listed once, and there are never more teams in than places.
- The division winners and the seeds are those that the rulebook gives. A shared seed is marked.
- A team is in if there are places for it and for all the teams that are level with it or ahead.
  It's out if its seed is past the last place. Otherwise it's undecided.
- Seeds are given unless a division's first place is unresolved. In that case nobody is out. If all
  the teams have places, they're all in. If not, only the division winners are in, and only if there
  are at least as many places as divisions.
- The steps of a division's race, or of the seeding, obey the same rules as those of the standings.
  That the working shows the right race, with the right teams in it, is only tested.
- Putting the games in another order, or renaming the teams or divisions, changes nobody's seed, or
  who wins a division, or who is in, out or undecided.

Proved of the first round, counting no more places than the league has teams:
- With two or more places, each has one game or one bye, and no other seed has either.
- The top seeds have as many byes as the places fall short of a power of two, and the rest are
  paired highest with lowest. So nobody would need a bye in a second round.
- With two or more places, a team that's in, and has a seed to itself, gets that seed's game or bye.
  No team gets one if it's out, shares a seed or has no seed.
- Putting "The highest seed plays the lowest." anywhere in a rulebook changes nobody's place or
  seed, or who wins a division, or who is in, out or undecided.

Proved of the editor:
- Its standings and playoffs are always those of its current rules. That its flips are too is only
  tested.
- Examples are only chosen once the search for flips has reached the last game.
- The search runs in batches, and drawing the screen runs at most one, even during a save. That the
  editor stays quick to answer keys is only tested.

Only tested:
- That swapping home and away moves nobody.
- That the sentences about the number of places and division winners don't change the standings, and
  that the one about the first round changes no listed flip.
- Reading sentences and files. Every accepted phrase has its meaning written out in a test. The word
  that a refusal names is compared with a search for the sentences that are accepted.
- That names and weeks never act as markup in the saved file, whatever punctuation they have.
- The screen, the order of the working's steps, and the wording of explanations. That includes which
  teams are named when the rules change, the first round's lines, and which of them Enter gives.
- That the search finds and marks the flips that it should, and that the saved file lists them all
  and works out the first five ties. Both are compared with a simpler version written for the tests.
  A save during the search, or after edits, has to write the same file as one after a fresh search.
- That each example in the saved file comes out the same from the results printed under it. One that
  has only some of the games is also checked at each save, and gets all of them if it differs.
- Saving, including your own text, two editors at once, a full disk, a crash and a power cut.

Flipping 2,430 games takes about 0.2 s. The time grows with the square of the games, up to about a
minute for 10,000 among 2,000 teams. Playoffs make it two or three times as long. Placing only the
leaders is far slower where hundreds of teams are tied. You can edit during a search. A save waits
for it, and Esc calls the save off.
