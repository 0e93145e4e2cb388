# Gradebook

Works out weighted course grades. It drops the scores that help each student most, which needn't be
the lowest percentages, and says what each letter would take on the work that's still to come.

Building needs Python 3.11 or later and a C compiler. Keep tmp/main.foreign beside the program.

    stet build
    tmp/main example/course.json example/scores.csv
    tmp/main --student "Ada Okafor" example/course.json example/scores.csv

The first run prints [the whole class](example/statements.txt), and the second just this:

    Ada Okafor, Physics 101
    Grade so far: 77.68% (C)

    Homework (weight 30): 137 of 160, 85.62%
      Warm-up       2 of 10
      Motion      50 of 100  dropped
      Energy      90 of 100
      Lab report   45 of 50  protected

    Quizzes (weight 20): 17 of 20, 85.00%
      Quiz 1  17 of 20
      Quiz 2   excused

    Exams (weight 50): 70 of 100, 70.00%
      Midterm  70 of 100
      Final      to come

    Final grade with 0 on all that's to come: 56.68% (F)
    Final grade with full marks on it: 86.68% (B)

    Score needed on Final:
      D     17 of 150
      C     67 of 150
      B    117 of 150
      A  out of reach

Dropping Ada's lowest percentage, the warm-up, would have left her homework at 74%.

## In the middle of term
With `--in-progress`, an assignment for which nobody has a number may have blanks, or no column, as
in [example/mid-term.csv](example/mid-term.csv). It's then to come, for all who aren't excused.

    tmp/main --in-progress --student "Ada Okafor" example/course.json example/mid-term.csv

That prints:

    Ada Okafor, Physics 101
    Grade so far: 67.00% (D)

    Homework (weight 30): 50 of 100, 50.00%
      Warm-up       2 of 10  dropped
      Motion      50 of 100
      Energy        to come
      Lab report    to come  protected

    Quizzes (weight 20): 17 of 20, 85.00%
      Quiz 1  17 of 20
      Quiz 2   excused

    Exams (weight 50): 70 of 100, 70.00%
      Midterm  70 of 100
      Final      to come

    Final grade with 0 on all that's to come: 40.75% (F)
    Final grade with full marks on it: 89.50% (B)

    Score needed on each of the 3 assignments to come:
      D           48%
      C           67%
      B           84%
      A  out of reach

Once anyone has a number in a column, a blank there is a mistake, unless it's the remaining exam's.
All rows decide this, even with `--student`. But **a whole column that was forgotten isn't caught**
with this option, since it looks like work to come.

## The two files
**The course** is JSON, as in [example/course.json](example/course.json).

| Field | Meaning |
|-|-|
| `name` | The course's name. |
| `categories` | Each has a `name`, a `weight`, its `assignments`, and optionally the most `drops` allowed and `zero_counts_as` (see below). |
| `assignments` | Each has a `name` and its `points`. With `"protected": true`, it's never dropped. An optional `max_score` sets its limit (see below). |
| `remaining_exam` | Optional: the name of an assignment that may always be blank or have no column. |
| `letters` | The percentage at which each letter begins. One has to begin at 0. |

List the letters with their boundaries all falling or all rising, so B+, B, B- and not B, B+, B-.
Write a boundary as 90, and not as 0.9 or a number of points. With two or more letters, at least one
boundary has to be above 1 and at most 100.

**The scores** are CSV in UTF-8, as in [example/scores.csv](example/scores.csv). The first column has
the students' names, and there's one for each assignment. A cell is a number of points, `excused`
(`ex` for short), or `to come` for an extension or a make-up. Write 0 for missing work. Without
`--in-progress`, only the remaining exam may be blank or have no column. A sheet with no students, or
no columns of scores, is a mistake. So is a line break inside a student's name, which usually means
that stray quotes have joined two rows.

**Names are matched** without regard to case or the white space around them, and any run of white space
inside one counts as a single space, no-break spaces included. That goes for every kind of name, and
for `--student`. "AdaOkafor" and "Ada Okafor" are still two names. Names are printed as written.

Numbers have up to two decimal places, and points, scores and weights go up to 1,000,000.

**Each assignment has a limit,** which is twice its points. A score above it is a mistake, and stops
the run, even if `--student` asked for someone else. To choose another limit, give the assignment a
`max_score`, from its points to 1,000,000. So `"max_score": 5` allows 5 on a 1-point bonus, and
`"max_score": 100` allows no extra credit on a 100-point exam. The limit only decides what's
accepted, and changes no grade, drop or target.

**A slip within the limit isn't caught.** Out of 100 points, 700 typed for 70 is refused, but 170 is
taken as extra credit, and 7 as a low score.

**Nor are these,** since the files can't settle them, and there are no warnings:
- a slip in a weight, such as 5 for 50
- a slip in a boundary that keeps the order, such as 85 for 95
- zeros that stand for unmarked work, which count as scores
- a row such as "Points Possible", which is taken for a student
- a name that's repeated with a zero-width character in it, which is taken for another name.

## Softening a zero
A category may have `zero_counts_as`, a whole percentage from 0 to 100. A score of 0 there counts as
that percentage of the assignment's points, rounded up to a hundredth of a point, so 33% of 12.5 is
4.13. With `"zero_counts_as": 50`:

    Homework (weight 40): 230 of 300, 76.66%
      Cells    0 of 100  counts as 50
      Genes   90 of 100
      Plants  90 of 100

**No score there counts as less than a 0 does,** so 20 of 100 also counts as 50, with the same note.
Otherwise a student would lose by handing work in. This goes for protected work too, but not for work
that's excused or to come. A score that's dropped says only "dropped".

The total, the drops, the grade and the targets all go by what a score counts as. So does "Final grade
with 0 on all that's to come".

## How a grade is worked out
A category's average is the points earned over the points possible, without the work that's excused,
dropped or to come. The grade is the weighted mean of those averages. Weights are relative, so they
needn't add up to 100, and a category with no scores is left out along with its weight. The arithmetic
is exact, and a percentage is rounded down to be shown.

Each letter above the one that zeros would earn has a target, or is out of reach. With one assignment
to come, that's the lowest whole number of points that earns the letter, or else full marks. With
more, it's the lowest whole percentage that earns it when scored on each of them, with each score
rounded up to a hundredth of a point. The targets and the two final grades use the drops that would
then be best.

The exit code is 1 for a mistake in a file or an unknown student, 2 for a wrong command line or a
file that can't be read as UTF-8 text, 3 if output was lost, and 4 if the search's answer failed its
check. It's also 2 if Python can't start, and 101 if Python stops partway. No statement is printed
then.

## What's proved
**Reading the files.** Whenever both are accepted, it's proved that:
- The course is what its JSON says. One letter begins at 0, no two share a name or a boundary, no
  two assignments share a name, and the remaining exam is one of them. No `max_score` is below its
  assignment's points.
- The letters' boundaries all fall or all rise, so each lies between those listed on either side of
  it. A lower grade never gets a better letter, which is one listed further from the letter at 0.
- With two or more letters, a grade of 1% and one of 100% get different ones.
- Empty rows are skipped. The first row that's left has the headings, and each of the others gives
  one student, in order. There's at least one, no two share a name, and no name has a line break
  (LF or CR) in it.
- A student's work has the course's weights, allowances, points and protections. Each mark comes from
  that student's row and that assignment's column, and an excused cell is excused. The first column
  isn't an assignment's, and every other is. There's at least one other.
- A zero counts as its category's `zero_counts_as` percent of the assignment's points, rounded up to
  a hundredth. If that field is 0, a zero stays 0.
- No student's score is above its assignment's limit. Each is the number in its cell, so none is cut
  down to fit.
- Work is to come when its cell says so or is blank, or when it has no column, and never otherwise.
- Only the remaining exam may be blank or have no column. With `--in-progress`, so may an assignment
  for which no row has a number.
- A run that succeeds makes one statement for each student, in order. With `--student`, it makes one
  for the student with that name, and for nobody else. It always makes at least one, and what it
  prints is never empty.
- In all of these, two names are the same just when they have the same words, apart from case.

These rest on Stet's libraries for what JSON, CSV and a number mean, and for a name's case and words.

**The drops.** Python finds them (src/search.py), and nothing is proved about it. Its answer is
**checked on every call**, and the command stops without a statement if that fails. The check is
proved to pass only drops that, going by what each score counts as:
- give as high an average as any other choice that's allowed
- take no protected work, keep to the allowance, and leave at least one score
- take only scores below the average that's left, and the first of two that fall equally short.

**The statement.** For every one that is made, it's proved that:
- It's made from a student who was read, and by the course's letters.
- The grade is the exact weighted mean of the categories' averages after the drops, rounded down to
  two places. Every grade has a letter, which is the highest one that it reaches.
- A score below what a zero counts as is lifted to that, and any other counts as it's written. So if
  a zero counts as 50, writing 0 or 50 gives exactly the same grade.
- Raising scores never lowers the grade, even from 0. Nor does raising what a zero counts as.
- Excused work never counts as zero, and nor does work to come in the grade so far. The grade is the
  same as if that work had never been set. So a student with 80% or more on everything that was
  scored has a grade of 80% or more, and likewise for any other percentage.
- With work to come, any scores on it from 0 to full marks give a final grade between the two that are
  stated. Zeros give exactly the first, and full marks the second.
- Each letter above the one that zeros would earn is listed, lowest first, with a target or as out of
  reach. "Out of reach" means that full marks on all that's to come wouldn't earn it.
- Scoring at least the target on each assignment to come earns that letter or a better one.
- With one assignment to come, the target is a whole number of points, or full marks. One point less
  isn't enough, and nor is any whole number below the target.
- With several, it's a whole percentage. One percent less on each of them isn't enough, even with each
  score rounded up to a hundredth.

The proofs start at the two files' text, and stop at a statement's numbers, before they're written
out. They don't say that a run succeeds, or that it can't panic. Nor can they tell that a file is
complete: a sheet that was cut short, even within its last score, may be accepted as it stands.

**Only tested:**
- that valid files are accepted, that the other mistakes in them are refused, and the messages
- that a `max_score`, or a `zero_counts_as` of 0, changes no word of a statement
- that Python's answers do pass the check
- that every statement is printed, with the right numbers and notes, such as "dropped" and "counts
  as", and with the right percentage beside each category
- that a name is printed in the same way throughout a statement, with the columns lined up
- reading the command line, opening the right files, and the exit codes.

The tests compare drops, grades and targets with a model that tries every choice of drops.
test/classes.py does the same for every word that the built program prints for random classes.

A class of 300, with 40 assignments half done and ten letters, took 1 to 4 seconds when timed by hand.
