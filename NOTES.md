# Notes

## Open questions about the spec
None.

## Rules that must always hold
1. My team is only ever placed behind another by a sentence in the rulebook. A tie that no sentence
   settles is shown as a tie.
2. The order of the results file, and the teams' names, never change who finishes where.
3. Games between the tied teams are the games between exactly the teams still tied at that step.
   They never separate a tie in which some team has played none of the others.
4. We start over when the rulebook says so, and carry on when it says so.
5. A sentence is either understood in full or refused. No word of it is guessed at.
6. Every saved example comes out the same when I run the results printed in it.
7. Saving never loses my rules or damages another file. A file that's refused is left untouched, and
   every file that's saved opens again, with the same rules.
8. A team is only in, out or seeded ahead of another because the written rules put it there. There
   are never more teams in than places.
9. Every rule that holds of the standings holds of division races and seeding too. Divisions' names
   never matter.
10. Without divisions or the playoff sentences, nothing about them shows in the standings, the flips
    or the saved file. The playoff sentences never change the standings.
11. Every playoff place in a first round has one game or one bye, and a team that's out has neither.
12. "The highest seed plays the lowest." changes no standing, seed or listed flip, and puts no team
    in or out.

## Other rules
- A sentence orders all the teams that it can tell apart, unless the rulebook places only the
  leaders. Only those still level start over or carry on.
- If the rulebook doesn't say whether to start over, neither is assumed. If any sentence so far
  depends on who is tied, the teams left level are unresolved. If none does, starting over would
  change nothing, and they go on to the next sentence.
- A flip swaps a game's two scores. A draw has two flips, in which one side or the other scores one
  more point.
- "Points" means points scored. "Best" means the most, or the fewest losses. For points allowed, a
  sentence has to say most or fewest.
- If several tied teams have played none of the others, or no division game, the working names the
  first by name. If the sentence's own condition fails too, the working gives that reason instead.
- "Division" alone only comes before what's compared, since "most points against the division" could
  be misread as points allowed.
- A refusal names its word in lower case, without apostrophes, and a semicolon counts as a word. The
  punctuation before a word counts against it, so "Most wins, in the playoffs" is refused at "in",
  for its comma.
- A number of places is refused if it has a sign or other punctuation, or is too large to hold,
  which is over 9 quintillion.
- Divisions only have races and winners if the rulebook gives the number of places, and says that
  they take the top seeds.
- If a division's first place is unresolved but there are places for all the league's teams, they're
  all in, with no seeds.
- The first round is made from the playoff places, counting no more than the league has teams. The
  top seeds have as many byes as that falls short of a power of two. Of the rest, the highest plays
  the lowest, and so on inwards. One place has no first round.
- If a seed is shared, or there are no seeds, each place still has its game or bye, since a name
  mustn't decide. One that the rules give to no single team is written as in "Dogs (1) play seed 4
  (unresolved)", below a line that names the tied teams. That's so even if they would all have byes,
  or would play each other.
- Enter on a team gives its game or bye above the working. If it shares a seed, that's each one that
  it might have, and with no seeds there's only the reason. A flip's working has no first round.
- A sentence is needed if it separates any teams in a division's race, even below its first place.
- A skipped sentence still counts as one that depends on who is tied, since it might apply to fewer.
- A rulebook has at most one sentence of its own about starting over, and its position doesn't
  matter.
- If several leaders are level when only the leaders are placed, they start over among themselves.
- A percentage is shown cut to one decimal, as in 66.6%, but is compared in full.
- A flip is listed if it leaves an unresolved tie that the real results don't have: in the
  standings, for a division's first place or for a playoff seed. The same teams at another playoff
  seed are the same tie. Marked flips come first, and otherwise flips are in the order of their
  games.
- A seed below the last place isn't a playoff seed, so a flip isn't listed for leaving teams level
  in the seeding if they're all out.
- A flip that makes a team newly undecided is listed and marked, even if the real results have the
  same tie, as when two level teams slip from seed 2 to the last place.
- A save works out the real standings, the real playoffs, each sentence that only a flip brings into
  play, and the first five different ties that the listed flips leave, of whatever kind. Every flip
  that leaves a tie is listed below those. An example about the playoffs has every game.
- Adding, editing or undoing also names the teams whose in, out or undecided it changes.
- A save rewrites the list under "## Rules" and what's between the examples' markers, and keeps the
  rest of the file. It asks before replacing rules that someone else changed. A file that can't be
  read as a rulebook is never opened or overwritten.
- The list of rules ends at the first line that starts with #, or at the examples. A save puts the
  examples just below it, wherever they were. A marker without its partner is refused.
- Below the list, a line is numbered if it starts like "2.", "2)" or "2.1.", but not like "2.5",
  even in a code fence. A line of code, or one like "#1 seed", isn't a heading that lets it stay.
- In the saved titles and list of flips, a backslash goes before any punctuation that Markdown could
  act on or restyle, quotes included, so that names read exactly as the results give them.
- Rules that aren't saved when the editor ends are printed on the terminal.
- A results file may be separated by commas, semicolons, tabs or bars, and its header decides which.
- A results file is refused if it spells a team in two ways (Owls and OWLS), has a team play itself,
  has a game with no score, or has scores that add up to over 100 trillion, counting the point that
  a flip would add to each draw. Blank rows are passed over, and a repeated row is another game.
- Two names are spellings of one team, or of one division, if they differ only in case, in the kind
  or number of spaces between words, in straight or curly quotes, or in invisible characters.
- A results file may have just one of the division columns. If they're blank, it gives no divisions.
