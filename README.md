# Gradebook

Gradebook is a command for teachers. It reads a course's rules and a sheet of scores, and prints a
statement for each student. The statement gives the weighted grade, the scores that were dropped, and
what each letter would take on the work that's still to come.

When assignments are worth different points, dropping the lowest percentage can be the wrong choice.
Gradebook finds the drops that help each student most.

## Running it
You need Stet, Python 3.11 or later, and a C compiler. These commands, run in this folder, build the
program and print one student's statement:

    stet build
    tmp/main --student "Ada Okafor" example/course.json example/scores.csv

The second command prints this:

    Ada Okafor, Physics 101
    Grade so far: 77.68% (C)

    Homework (weight 30): 137 of 160, 85.62%
      Warm-up       2 of 10
      Motion      50 of 100  dropped
      Energy      90 of 100
      Lab report   45 of 50  protected

    Quizzes (weight 20): 17 of 20, 85.00%
      Quiz 1  17 of 20
      Quiz 2   excused

    Exams (weight 50): 70 of 100, 70.00%
      Midterm  70 of 100
      Final      to come

    Final grade with 0 on all that's to come: 56.68% (F)
    Final grade with full marks on it: 86.68% (B)

    Score needed on Final:
      D     17 of 150
      C     67 of 150
      B    117 of 150
      A  out of reach

Motion was dropped, although the warm-up has the lower percentage. Dropping the warm-up would have left
Ada's homework at 74%.

Leave out `--student` to print [the whole class](example/statements.txt), in the order of the rows. If
you move the program, keep tmp/main.foreign beside it.

## Writing the two files
Numbers in both files have up to two decimal places. Points, scores and weights go up to 1,000,000.

### The course
The course is a JSON file, such as [example/course.json](example/course.json). It has a `name`, a list
of `categories` and its `letters`.

| Field | Belongs to | Meaning |
|-|-|-|
| `letters` | the course | This gives the percentage at which each letter begins. |
| `remaining_exam` | the course, optionally | This names an assignment that may always be blank or have no column. |
| `name`, `weight`, `assignments` | each category | The weight says how much the category counts beside the others. |
| `drops` | a category, optionally | Up to this many of its scores may be dropped. |
| `zero_counts_as` | a category, optionally | This [softens a zero](#softening-a-zero). |
| `name`, `points` | each assignment | The points are its full marks. |
| `protected` | an assignment, optionally | If this is `true`, the assignment is never dropped. |
| `max_score` | an assignment, optionally | This sets its [limit](#mistakes). |

List the letters with their boundaries all falling or all rising, so write B+, B, B- and not B, B+, B-.
One letter has to begin at 0, and no two may share a boundary. Write a boundary as 90, and not as 0.9 or
a number of points. With two or more letters, at least one boundary has to be above 1 and at most 100.

### The scores
The scores are a CSV file in UTF-8, such as [example/scores.csv](example/scores.csv). The first column
has the students' names, under any heading but an assignment's name. Each other column is headed by the
name of one of the assignments. Empty rows are skipped.

A cell holds a number of points, `excused` (`ex` for short), or `to come` for an extension or a make-up.
Write 0 for missing work. Only the remaining exam may be blank or have no column, unless you're
[in the middle of term](#in-the-middle-of-term).

### Names
Names are matched without regard to case or the white space around them, and any run of white space
inside one counts as a single space, no-break spaces included. That goes for every kind of name, and for
`--student`. "AdaOkafor" and "Ada Okafor" are still two names. No two students, assignments or letters
may have the same name. Names are printed as they're written.

## How a grade is worked out
A category's average is the points earned over the points possible, without the work that's excused,
dropped or to come. The grade is the weighted mean of those averages. Weights are relative, so they
needn't add up to 100, and a category with no scores is left out along with its weight.

The drops are the ones that leave the highest average. A score is dropped only if it's below the average
that's left, so some of the allowance may go unused, and one score always stays. Of two that fall short
by the same number of points, the one that the course lists first is dropped.

The arithmetic is exact, and a percentage is rounded down to be shown. If you want 89.5% to round up to
an A, put the boundary at 89.5.

While work is to come, the statement gives the final grades for zeros and for full marks on it. Each
letter above the one that zeros would earn has a target, or is out of reach. With one assignment to
come, the target is the lowest whole number of points that earns the letter, or else full marks. With
more, it's the lowest whole percentage that earns it when scored on each of them, with each score
rounded up to a hundredth of a point. The final grades and the targets use the drops that would then be
best.

### In the middle of term
With `--in-progress`, an assignment for which nobody has a number may have blanks, or no column, as in
[example/mid-term.csv](example/mid-term.csv). It's then to come, for all who aren't excused.

    tmp/main --in-progress --student "Ada Okafor" example/course.json example/mid-term.csv

That prints:

    Ada Okafor, Physics 101
    Grade so far: 67.00% (D)

    Homework (weight 30): 50 of 100, 50.00%
      Warm-up       2 of 10  dropped
      Motion      50 of 100
      Energy        to come
      Lab report    to come  protected

    Quizzes (weight 20): 17 of 20, 85.00%
      Quiz 1  17 of 20
      Quiz 2   excused

    Exams (weight 50): 70 of 100, 70.00%
      Midterm  70 of 100
      Final      to come

    Final grade with 0 on all that's to come: 40.75% (F)
    Final grade with full marks on it: 89.50% (B)

    Score needed on each of the 3 assignments to come:
      D           48%
      C           67%
      B           84%
      A  out of reach

Once anyone has a number in a column, a blank there is a mistake, unless it's the remaining exam's. All
of the rows decide this, even with `--student`.

### Softening a zero
A category's `zero_counts_as` is a whole percentage from 0 to 100. A score of 0 there counts as that
percentage of the assignment's points, rounded up to a hundredth of a point, so 33% of 12.5 is 4.13.
With `"zero_counts_as": 50`, a statement may say:

    Homework (weight 40): 230 of 300, 76.66%
      Cells    0 of 100  counts as 50
      Genes   90 of 100
      Plants  90 of 100

No score there counts as less than a 0 does, or a student would lose by handing work in. So 20 of 100
also counts as 50, with the same note. A score that counts as it's written has no such note, and one
that's dropped says only "dropped". Protected work is softened too, but work that's excused or to come
isn't. The totals, the drops, the targets and all of the grades go by what a score counts as, including
the final grade with 0 on all that's to come.

## Mistakes
A file that breaks one of the rules above stops the run with a message, and no statement is printed,
even if `--student` asked for someone else. These mistakes stop it too:
- The sheet has no students, or no columns of scores.
- A student's name has a line break inside it, which usually means that stray quotes have joined two rows.
- A score is above its assignment's limit, which is twice its points.

To choose another limit, give the assignment a `max_score`, from its points to 1,000,000. So
`"max_score": 5` allows 5 on a 1-point bonus, and `"max_score": 100` allows no extra credit on a
100-point exam. The limit only decides what's accepted, and changes no grade, drop or target.

### Slips that aren't caught
The files can't settle these, so there's no warning for them:
- A wrong score within the limit counts as it's written. Out of 100 points, 700 typed for 70 is refused,
  but 170 is taken as extra credit, and 7 as a low score.
- A wrong weight is accepted, such as 5 for 50. So is a wrong boundary that keeps the order, such as 85
  for 95.
- Zeros that stand for unmarked work count as scores.
- With `--in-progress`, a whole column that was forgotten looks like work to come. So does a forgotten
  score on the remaining exam, even without that option.
- A sheet that was cut short, even within its last score, may be accepted as it stands.
- A row such as "Points Possible" is taken for a student.
- A name that's repeated with a zero-width character in it is taken for another name.

### Exit codes
| Code | Meaning |
|-|-|
| 0 | The statements were printed. |
| 1 | A file has a mistake, or `--student` names nobody in the sheet. |
| 2 | The command line is wrong, a file can't be read as UTF-8 text, or Python can't start. |
| 3 | Some of the output was lost. |
| 4 | The drops that Python found failed their check, which is a bug. No statement is printed. |
| 101 | Python stopped partway. No statement is printed. |

## What's proved, and what's only tested
In short, it's proved that when a statement is made, its grades, letters and targets follow from the two
files by the rules below. It's only tested that valid files do get statements, and that those are written
out correctly.

The proofs start at the files' text, and stop at a statement's numbers. They don't say that a run
succeeds, or that it can't panic. They rest on Stet's libraries for what JSON, CSV and a number mean,
and for a name's case and words.

### Proved
**The grade is fair.**
- It's the exact weighted mean of the averages after the drops, rounded down to two places.
- Raising scores never lowers it, even from 0. Nor does raising what a zero counts as.
- It's the same as if excused work had never been set, and the grade so far leaves out work to come in the
  same way. So a student with 80% or more on everything that was scored has a grade of 80% or more, and
  likewise for any other percentage.
- A zero counts as its category's `zero_counts_as` percent of the points, rounded up to a hundredth. Any
  score below that is lifted to it, and any other counts as it's written.

**The letter follows the grade.**
- Every grade gets the highest of the course's letters that it reaches.
- A lower grade never gets a better letter, which is one listed further from the letter at 0.
- With two or more letters, 1% and 100% get different ones.

**The final grades and the targets can be relied on.**
- Any scores from 0 to full marks on the work to come give a grade between the two final grades. Zeros
  give exactly the first, and full marks the second.
- Each letter above the one that zeros would earn is listed, lowest first. If it's out of reach, full
  marks wouldn't earn it.
- Scoring at least the target on each assignment to come earns that letter or a better one.
- A target in points is a whole number or full marks. One point less isn't enough, and nor is any whole
  number below it. For a target in percent, one percent less on each assignment isn't enough.

**Files that are accepted are read as they're written.**
- The course is what its JSON says, and its letters keep to [the rules above](#the-course). The remaining
  exam is one of its assignments, and no `max_score` is below its assignment's points.
- The headings are the names' and then only assignments', of which there's at least one. Each later row
  that isn't empty gives one student, whose name has no line break (LF or CR) in it.
- Each mark comes from its own student's row and its own assignment's column, with the course's weights,
  allowances, points and protections. An excused cell is excused, and a score is the number in its cell.
  None is above its limit.
- Work is to come just when its cell says so, is blank or is missing. Only the remaining exam may be blank
  or have no column, or with `--in-progress`, an assignment for which no row has a number.
- No two students, assignments or letters share a name. Two names are the same just when they have the
  same words, apart from case.
- A run that succeeds makes one statement for each student, in order, or just for the one that `--student`
  names. It makes at least one, and its output is never empty.

### Checked on every call
Python finds the drops (src/search.py), and nothing is proved about it. Its answer is checked on every
call, and the run stops without a statement if that fails. The check is proved to pass only drops that
keep to all of these rules, going by what each score counts as:
- They give as high an average as any other choice that's allowed.
- They take no protected work, keep to the allowance, and leave at least one score.
- They take only scores below the average that's left, and the first of two that fall equally short.

### Only tested
- Valid files are accepted, the other mistakes are refused, and the right message is given.
- Python's answers do pass the check.
- Every statement is printed with the right numbers and notes, such as "dropped" and "counts as", and
  with the right percentage beside each category.
- A name is printed in the same way throughout a statement, with the columns lined up.
- A `max_score`, or a `zero_counts_as` of 0, changes no word of a statement.
- The command line is read correctly, the right files are opened, and the exit code is right.

The tests compare drops, grades and targets with a model that tries every choice of drops.
test/classes.py does the same for every word that the built program prints for small random classes. To
run the proofs and the tests, use `stet prove --thorough` and `stet test --thorough --scripts`.

Speed was only measured by hand. A class of 300, with 40 assignments half done and ten letters, took 1 to
4 seconds.
