# Notes

## Open questions about the spec
None.

## Rules that must always hold
1. A team is only placed or seeded behind another, or put in or out, by a sentence in the rulebook.
   A tie that no sentence settles is shown as a tie.
2. The order of the results file, and the names of teams and divisions, never change who finishes
   where.
3. Games between the tied teams are the games between exactly the teams still tied at that step.
   They never separate a tie in which some team has played none of the others.
4. We start over when the rulebook says so, and carry on when it says so.
5. Every rule that holds of the standings holds of division races and seeding too.
6. There are never more teams in than places. Every place in a first round has one game or one bye,
   and a team that's out has neither.
7. No playoff sentence changes the standings. "The highest seed plays the lowest." also changes no
   seed or listed flip, and puts no team in or out. Without divisions or the playoff sentences,
   nothing about them shows in the standings, the flips or the saved file.
8. A sentence is either understood in full or refused. No word of it is guessed at.
9. Every saved example comes out the same from the results printed in it.
10. Saving never loses the rules or damages another file. A file that's refused is left untouched,
    and every file that's saved opens again, with the same rules.

## Other rules
These are the ones that neither SPEC.md nor README.md gives.

### Ranking
- A sentence orders all the teams that it can tell apart, and only those still level start over or
  carry on. If it places only the leaders and several are level, they start over among themselves.
- A rulebook has at most one sentence of its own about starting over, in any position. If nothing
  says whether to start over, the teams left level are unresolved once any sentence so far has a
  condition or counts only some games, even one that was skipped. Until then, they go on to the
  next.
- One game against any of the other tied teams, even a draw, is enough to be compared head to head.
  Division games are each team's games against its own division, whoever it's tied with. In a race
  or the seeding, "all games" is still the whole season.
- The working gives a failed condition as the reason for a skip. Otherwise it names the first team,
  by name, that has played none of the games that count.
- A percentage is shown cut to one decimal, as in 66.6%, but is compared in full.

### Wording
- "Points" means points scored. "Best" means the most, or the fewest losses. For points allowed, a
  sentence has to say most or fewest.
- "Division" alone only comes before what's compared, since "most points against the division" could
  be misread as points allowed. "Most points against each other" has to say which points.
- Each rule is one sentence, with no full stop inside it. Its only semicolon comes before what
  happens next, and is needed there after a condition.
- A comma among the words that say what's compared and which games count is refused, since "Most
  points, head to head" could be one rule or two. A no-break space is a space.
- A sentence that mentions divisions is refused if the results give none.
- A refusal for wording names the first word that no accepted sentence could have there, or says
  that the sentence ends too soon. The word is in lower case, without apostrophes, and a semicolon
  counts as one. "Most wins, in the playoffs" is refused at "in", for the comma before it.
- A number of places is refused if it has a sign or other punctuation.

### Playoffs and flips
- The first round lists the byes and then the games, as what its sentence does and at the end of the
  saved example of the real playoffs. A line above them names the teams tied for any of its places.
- Enter on a team gives its game or bye above the working. If it shares a seed, that's each one that
  it might have, and with no seeds there's only the reason. A flip's working has no first round.
- A sentence that only a division's race or the seeding needs has "playoffs" beside it, even if it
  only separates teams below a race's first place.
- A draft's preview, and every change to the rules or undo, names each team whose in, out or
  undecided it changes.
- A flip swaps a game's two scores. A draw has two flips, in which one side or the other scores one
  more point.
- A tie that the real results have isn't new at another playoff seed. But a flip that makes a team
  newly undecided is always listed and marked, as when two level teams slip from seed 2 to the last
  place. Marked flips, and then the others, are in the order of their games.

### The rulebook's file
- A save works out the real standings, the real playoffs, each sentence that only a flip brings into
  play, and the first five different ties that the listed flips leave, of whatever kind. All the
  listed flips go below those. An example about the playoffs has every game.
- A save asks before replacing rules that someone else changed.
- The list of rules ends at the first line that starts with #, or at the examples. A save puts the
  examples just below it, wherever they were. One of their markers without its partner is refused.
- A numbered line is stranded if it's below the list but before the next heading with one or two #s.
  The examples' own lines and headings don't count, and nor does a heading in code or "#1 seed". A
  line is numbered if it starts like "2.", "2)" or "2.1.", but not like "2.5".
- A stranded line, or a second "## Rules", is refused even in a code fence, and even if it was only
  added while the editor was open.
- In the saved titles and list of flips, a backslash goes before any punctuation that Markdown could
  act on or restyle, quotes included, so that names read exactly as the results give them.
- Rules that aren't saved when the editor ends are printed on the terminal.

### The results file
- It may be separated by commas, semicolons, tabs or bars, and its header decides which. Blank rows
  are passed over.
- It's refused if it spells a team or a division in two ways (Owls and OWLS), has a team play
  itself, has a game with no score, puts a team in two divisions or gives only some teams one.
- The limit on the scores' total counts the point that a flip would add to each draw.
- A week is only a label. It's shown after the word "week", unless it begins with that, in any case.
- Two names are spellings of one team, or of one division, if they differ only in case, in the kind
  or number of spaces between words, in straight or curly quotes, or in invisible characters.
- It may have just one of the division columns. If they're blank, it gives no divisions.
