# Reviews
The owner has since answered every question below. README.md and NOTES.md say what holds today.

## 2027-01-07, at d2b6bfe
**No bug found.**

### What was tried, on the built program
- The 24 given cases all match.
- 4,000 random students in 400 courses matched a new model that tries every choice of drops, on the
  grade, the letter, the two final grades and every target. They mixed points from 0.01 to 1,000,000,
  weights of 0, ties, protected work, extra credit, softened zeros, excused work and work to come.
- About 130 odd inputs: ways to write a number, broken and doubled CSV, repeated JSON fields, other
  encodings, names that look alike or hold control characters, and students with nothing scored.
  None caused a panic, or an answer that the files didn't call for.
- Links, pipes, the output fed back in, eight runs at once, a full disk, a stray `fractions.py`, and
  Python missing or killed partway. The failures gave README.md's exit codes.
- With 13 letters, 300 students with 40 assignments half done took 3 s. 2,000 students with 100
  assignments took 1 s when all were scored, and 48 s when half were to come.

### For the owner to decide
None of these breaks a written rule, but each can mislead, and each exits with 0. The figures come from
changing the files in example/.

1. **A sheet that's cut short can be accepted.** Without its last two bytes, Chen's final of 133 reads
   as 13, and 89.28% (B) becomes 59.28% (F). A cut between rows loses the later students.
   Should a last row with no line ending get a warning?
2. **A slip within the limit is accepted,** as README.md says. 170 for Ada's midterm of 70 turns 77.68%
   (C) into 127.68% (A), marked only "extra credit". Should the default limit be lower?
3. **A forgotten column passes for work to come.** With `--in-progress` and no Midterm column, Ada has
   85.37% (B) so far, and README.md warns of that. For the remaining exam it needs no option, and one
   forgotten cell is enough, even when others have a score: Chen then has 90.15% (A) so far. The
   statement does say "to come". Should the run list what it took to be to come?
4. **Boundaries written as fractions are taken as percentages.** With `"A": 0.9`, `"B": 0.8` and so on,
   Ada's 77.68% is an A. Weights may be written that way, so a teacher might do it for both. Should a
   course be refused if no boundary is above 1?
5. **A low score is lifted as a zero is,** which is the open question in NOTES.md. With
   `"zero_counts_as": 50`, Ada's 2 of 10 counts as 5. The ticket asks that only for a 0, but SPEC.md's
   "raising a score never lowers a grade" needs it.
6. **A row that isn't a new student can get a statement.** A "Points Possible" row gets 100% (A). A name
   that's repeated with a doubled space or an invisible character gets a second statement.

## 2027-01-07, at 5f6cbda
**No bug found.** This review looked where the one above didn't.

### What was tried, on the built program
- 1,500 random students in courses too large for a model, with up to 30 assignments in a category and
  allowances up to 50. Each category's printed rows add up to its printed total and percentage. Each of
  1,087 targets, written back into the sheet, earns its letter, and one point or percent less doesn't.
  Reordering the rows, columns or course, scaling the weights, and `--student` change no grade or target.
- What spreadsheets export: byte-order marks, CR line endings, semicolons, tabs, `sep=,`, trailing
  commas, stray quotes and names on several lines. Each is read rightly or refused, but for item 4 below.
- Names in Persian, Hebrew, Sinhala and Japanese, odd file names, and 17 odd command lines.
- Closed standard streams, an empty or misleading environment, starting through a link, Ctrl-C and other
  signals, a pause of 15 s, a reader that waits 45 s, and the sheet replaced during a run. No run
  exited with 0 without its whole output, and Python ended when the program was killed.
- 300 students with 40 assignments half done and ten letters took at most 5 s however the categories
  were divided, and 9 s on a busy machine. 100,000 students with 20 scores each took 22 s and 300 MB.
  20,000 assignments in a category, or 5,000 categories, took under 1 s for three students.

### For the owner to decide
None of these breaks a written rule, and each exits with 0. The figures in 1 to 4 come from changing the
files in example/.

1. **Zeros that stand for unmarked work give final grades.** If an export fills the Final column with 0,
   all three students get a final D or F and no targets, even with `--in-progress`. Ada's 77.68% (C) so
   far becomes "Grade: 56.68% (F)". NOTES.md does say that a 0 is a number. Should a column of nothing
   but zeros get a warning?
2. **Boundaries in the wrong order are accepted.** With `"A": 75` typed for 95, Ada's 77.68% is an A and
   Chen's 89.28% is a B. With `"B+": 80, "B": 83, "B-": 87`, Chen gets a B-. Should the letters have to
   be listed in rising or falling order of their boundaries?
3. **A slip in a weight is accepted,** since weights are relative. With 5 typed for the exams' 50, Ada's
   77.68% (C) becomes 83.97% (B). The only sign is "(weight 5)". Should weights that add up to neither
   100 nor 1 get a warning?
4. **Two stray quotes can swallow a student.** With one before `Ada Okafor` and one after `Ben Ruiz`, the
   sheet is still valid CSV. Ada gets no statement, and her row is printed as part of Ben's name, so he'd
   see her scores. Should a name with a line break be refused?
5. **A very large class is slow in the middle of term.** With 50 assignments half done and 13 letters,
   1,000 students took 25 s and 5,000 took 104 s. The ticket asked only for 300. Is that enough?

### Harmless
- NOTES.md says that a mark of text direction in a name is printed as U+FFFD. In the tables of scores and
  targets, U+200E is left out instead, so one name can be printed in two ways in a statement.
- With the size of files limited to 200 KB (`ulimit -f`), the first call of Python panics, with "too many
  open files", exit code 101 and no statement. A limit of 1 MB is enough for the example.
