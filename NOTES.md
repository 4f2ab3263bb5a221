# Notes

## Open questions about the spec
- **What does "drops out" mean when a sentence tells three or more teams apart at once?** We order
  all the teams that it can tell apart, and only those still level start over or carry on. Some
  leagues place only the leaders and start over with everyone else, so a rulebook can say that too.
- **What if the rulebook doesn't say whether to start over?** We assume neither. If any sentence so
  far depends on who is tied, the teams left level are reported as unresolved. If none does, starting
  over would change nothing, and they go on to the next sentence.
- **What is a "flip"?** We swap one game's two scores. A drawn game has two flips, in which one side
  or the other scores one more point.

## Rules that must always hold
1. My team is only ever placed behind another by a sentence in the rulebook. A tie that no sentence
   settles is shown as a tie.
2. The order of the results file, and the teams' names, never change who finishes where.
3. Games between the tied teams are the games between exactly the teams still tied at that step.
4. We start over when the rulebook says so, and carry on when it says so.
5. A sentence is either understood in full or refused. No word of it is guessed at.
6. Every saved example comes out the same when I run the results printed in it.
7. Saving never loses my rules or damages another file.
