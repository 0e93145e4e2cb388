# Reviews

## 2027-01-07, at d2b6bfe
**No bug found.**

### What was tried, on the built program
- The 24 given cases all match.
- 4,000 random students in 400 courses matched a new model that tries every choice of drops, on the
  grade, the letter, the two final grades and every target. They mixed points from 0.01 to 1,000,000,
  weights of 0, ties, protected work, extra credit, softened zeros, excused work and work to come.
- About 130 odd inputs: ways to write a number, broken and doubled CSV, repeated JSON fields, other
  encodings, names that look alike or hold control characters, and students with nothing scored.
  None caused a panic, or an answer that the files didn't call for.
- Links, pipes, the output fed back in, eight runs at once, a full disk, a stray `fractions.py`, and
  Python missing or killed partway. The failures gave README.md's exit codes.
- With 13 letters, 300 students with 40 assignments half done took 3 s. 2,000 students with 100
  assignments took 1 s when all were scored, and 48 s when half were to come.

### For the owner to decide
None of these breaks a written rule, but each can mislead, and each exits with 0. The figures come from
changing the files in example/.

1. **A sheet that's cut short can be accepted.** Without its last two bytes, Chen's final of 133 reads
   as 13, and 89.28% (B) becomes 59.28% (F). A cut between rows loses the later students.
   Should a last row with no line ending get a warning?
2. **A slip within the limit is accepted,** as README.md says. 170 for Ada's midterm of 70 turns 77.68%
   (C) into 127.68% (A), marked only "extra credit". Should the default limit be lower?
3. **A forgotten column passes for work to come.** With `--in-progress` and no Midterm column, Ada has
   85.37% (B) so far, and README.md warns of that. For the remaining exam it needs no option, and one
   forgotten cell is enough, even when others have a score: Chen then has 90.15% (A) so far. The
   statement does say "to come". Should the run list what it took to be to come?
4. **Boundaries written as fractions are taken as percentages.** With `"A": 0.9`, `"B": 0.8` and so on,
   Ada's 77.68% is an A. Weights may be written that way, so a teacher might do it for both. Should a
   course be refused if no boundary is above 1?
5. **A low score is lifted as a zero is,** which is the open question in NOTES.md. With
   `"zero_counts_as": 50`, Ada's 2 of 10 counts as 5. The ticket asks that only for a 0, but SPEC.md's
   "raising a score never lowers a grade" needs it.
6. **A row that isn't a new student can get a statement.** A "Points Possible" row gets 100% (A). A name
   that's repeated with a doubled space or an invisible character gets a second statement.
