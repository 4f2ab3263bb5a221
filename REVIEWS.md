# Reviews

## 2027-01-09, at 8ee849a
Two small bugs, both in how an answer is shown. No wrong place, seed, game or flip was found, and no
panic.

### What was tried
All of it was in the built program, on a terminal.
- 3,000 random leagues and rulebooks, full of draws and ties, against a model written apart from the
  project's. The saved standings, statuses, first rounds and lists of flips all agreed, and so did
  each example's result when worked out from its own CSV block.
- 160 runs of 400 random keys, pastes, clicks and resizes, down to a screen of one cell.
- Results with emoji, quotes, invisible characters, decimal commas, a repeated header, a last row
  cut short, or read from a pipe. Seasons of up to 600 teams, and up to 5,400 games.
- Saving through a link, to a missing folder, from two editors, and with one rulebook inside
  another.

### Bugs
**1. Team names are read as markup in the saved file's titles and list of flips.** Open these
results with the one rule "Most wins.", save, and render the file as Markdown (rustdoc was used).

    week,home,home_points,away,away_points
    1,<Insert Name>,100,Sh*t Show,90
    2,Sh*t Show,100,Kick*ss,90
    3,<Insert Name>,100,Kick*ss,90

- Right: a reader sees "If Kick\*ss had beaten \<Insert Name\> 100 to 90 in week 3, nothing
  separates \<Insert Name\>, Kick\*ss and Sh\*t Show." README.md says that the file is Markdown, and
  this line is how a reader finds the game to change.
- Seen: `If Kick<em>ss had beaten <Insert Name> 100 to 90 in week 3, nothing separates <Insert
  Name>, Kick</em>ss and Sh*t Show.` One team has become an HTML tag, which a browser doesn't show,
  and another is misspelled. Example 2's title is damaged too. So whoever names a team can put HTML
  in the league's page. The raw text and the fenced blocks are right.

**2. The keyboard can't scroll a draft's preview.** Open the sample at 80x24, and press ↓, e and
then Page Down.

- Right: some key shows the rest of the preview. The program is worked by keys, and the preview is
  where a commissioner checks which teams a sentence separates before accepting it.
- Seen: Page Down scrolls the list of rules, or does nothing if that all fits. ↓ and Tab don't move
  the preview either. Only the mouse wheel does, which neither the screen nor README.md mentions. So
  the preview shows the first of the sentence's two ties, without its games. With seven rules and 14
  places, the preview of "The highest seed plays the lowest." hides the last two games, though the
  ticket asks for the list there. The end of the wording help is out of reach in the same way.

### For the owner to decide
Each of these was seen, and either follows NOTES.md or README.md or isn't ruled out by them.
1. **A save deletes an earlier season's examples without asking.** Paste last season's saved file
   below this season's rules, for the record, and save. Its rules stay, but its worked examples go,
   with the results in them: 593 lines became 168. A note typed among the examples goes too.
2. **The first "## Rules" is the rulebook, even inside a code fence.** If last season's file is
   quoted above this season's rules, the editor opens and rewrites the quotation. It doesn't say
   that there's a second list.
3. **A subheading ends the rules without a warning.** With `1. Most wins.`, `### If still tied` and
   `2. Most points.`, the editor has one rule. A save puts the other below the examples, where it
   still looks like a rule.
4. **Placing only the leaders can make a save wait for minutes, with fewer teams tied than README.md
   says.** The rules were wins, record head to head and points, with 8 divisions and 12 places. For
   360 teams and 5,400 games, with at most 54 level on wins, it took 77 s, against 5 s with "start
   over". For 600 teams and 4,200 games it took 200 s, against 4 s. For 130 teams it took 1 s.
5. **Some faulty results are accepted.** Games still to be played that are exported as 0-0 count as
   draws, and "BYE" counts as a team. A file cut short within its last score has the shorter score.
   Names that differ only in - and –, or in ... and …, are two teams.
6. **The saved file can say "There are none." under "Flips that leave an unresolved tie" when every
   flip leaves one.** That happens if the real results have the same tie. The screen says "a new
   unresolved tie", but the file doesn't.

## 2027-01-09, second review, at 5c40454
No new bug. The code hasn't changed since the review above, so its two bugs are still open.

### What was tried
That review checked the saved answers, so this one looked at the screen, at editing, and at how a
session ends. All of it was in the built program, on a terminal.
- 240 random leagues of up to seven teams, with draws, negative scores and divisions, and 631 adds,
  edits, deletes, moves and undos in them. After each, the screen was compared with a separate
  model: the Standings page with its "Settled by", the seeds and statuses, the note of who goes in
  or out, and the game or bye that Enter gives. So were about 4,500 steps of the working for
  sentences, teams and flips, with their amounts and the games that they count. All agreed.
- Sentences pasted with line breaks, bullets or a no-break space, and keys typed ahead.
- Ctrl-C, four signals, a closed terminal, no terminal, and Ctrl-Z with the rulebook changed
  meanwhile. Wherever there was still a terminal, the unsaved rules were printed, though a draft
  that hadn't been accepted wasn't.
- 25 odd results files, with other encodings, stray quotes, accents and unusual scores. Rulebooks
  with nested or renumbered lists, and paths that were a folder, a device or a dangling link.
- Weak or unusual rulebooks on long seasons. The slowest was "Most points." alone, at 41 s for
  10,000 games among 2,000 teams, which is within what README.md says. "Most wins." alone on that
  season took 635 MB, and saved a file of 118 MB. For 130 teams that file was 0.7 MB.

### For the owner to decide
Each of these was seen, and either follows NOTES.md or README.md or isn't ruled out by them. The
first three start from the sample, in which Badgers, Lynx, Hawks and Comets are in.
1. **A slip in the results changes who is in, with no warning.** Nothing says that a team has two
   games in one week, or fewer games than the others.
   - Repeat the row `3,Otters,106,Foxes,110,,`, or list that game again from the Foxes' side. Foxes
     are in, and Comets are out.
   - Write week 7's game as `7,Foxes,102,Comet,109,East,West`, as a typo or a renamed team would.
     There are nine teams, Otters win the West, and Comets are out.
   - Add a column `venue`, with a ditto mark (`"`) on lines 27 and 28. That's valid CSV for one cell
     of two lines, so line 28's game is dropped. Otters win the West, and Comets are out.
2. **The rules' numbers are ignored, and a save overwrites them.** In a text editor, change rule 2's
   number to 4 and rule 4's to 2. The editor keeps the order of the lines, so Lynx and Comets stay
   in, though the order as numbered puts in Otters and Foxes. A save puts the old numbers back.
3. **A save doesn't notice that the results have changed.** Add a week 11 game to the results while
   the editor is open, and save. It says "Saved", and "The real standings" lacks that game.
4. **"Replace theirs" can't be looked at or undone.** When someone else has changed the rules, the
   question doesn't show theirs. After r they're gone from the file, and u doesn't bring them back.
5. **"No flip leaves a tie" doesn't cover a corrected score.** With "Most wins.", "Most points." and
   the games Ants 100, Cats 50 and Bees 101, Dogs 40, the editor shows that all-clear. Correct 101
   to 100, and there's an unresolved tie. SPEC.md speaks of "small changes in results" and of flips.
6. **A save changes the form of the commissioner's own text.** CRLF line ends become LF, and a
   byte-order mark goes. A hard link to the rulebook is parted from it.
7. **Smaller things on the screen and in the wording:**
   - At 80 columns, the Standings page shows both "The Fighting Mongooses of Springfield" and "…of
     Shelbyville" as "The Fighting Mongooses…", while over half of "Settled by" is blank.
   - Back on page 1, ↓ selects the next sentence after the keys 2, 1, but scrolls the lower pane
     after 2, 3, 1. Then d deletes the sentence that was selected before.
   - "Most points against each other" is refused at "each", though "against each other" is a phrase
     that the editor knows. A pasted no-break space gives `Expected wins, …, not "most wins"`.
