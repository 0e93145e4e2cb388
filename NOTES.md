# Notes

## Open questions for the owner
SPEC.md is silent on these. Each has the answer that the program gives today.

- **Must every allowed drop be used?** No. Beside a protected assignment, a drop can lower the
  average, so an allowance of 2 means "up to 2".
- **Does excused work use up a drop?** No.
- **Is a grade rounded before it gets its letter?** No, so 89.999% is below a boundary of 90. A
  teacher who rounds can put the boundary at 89.5.
- **What does the remaining exam count for until it's taken?** Nothing. It's left out of the grade
  so far, like excused work.
- **May a score be above its assignment's points?** Yes, as extra credit. That could hide a typing
  mistake, so the statement points it out. But there's no cap, so 800 typed for 80 can give an A
  without stopping the run. A target never counts on extra credit on the exam.
- **What if a letter's target earns a higher letter too?** It's listed for both. On an exam of few
  points, B and A may both need 4 of 4, which earns the A. The alternative is to leave out the B.
- **Is a sheet with headings but no students a mistake?** No. Nothing is printed, and the exit code
  is 0.

## Rules that must always hold
1. No other choice of drops that I'm allowed would give me a higher average.
2. A protected assignment is never dropped, and I never get more drops than the allowance.
3. Raising one of my scores never lowers my grade.
4. Work that I was excused from never counts as zero. My grade is as if it had never been set.
5. My letter is the highest one whose boundary my exact grade reaches.
6. If I get the exam score that my statement names, I get that letter or a better one. With one
   point less, I don't.
7. My grade comes from my own row, with each score under its own assignment and the course's rules.
8. Only the remaining exam can be still to come.

## Other rules that a user would notice
- A score is dropped only if it's below the average that's left. Of two that fall short of it by the
  same number of points, the one that the course lists first goes.
- The remaining exam can be dropped like any other score, unless it's protected.
- A student whose exam is scored or excused gets a final grade, and no targets.
- A student with no scores in any weighted category has no grade. While the exam is to come, every
  letter then counts as higher.
- An assignment is worth more than 0 points. A category may have a weight of 0, but not all may.
- Names are matched without regard to case or the spaces around them. Two students, assignments,
  categories or letters with the same name are refused, as are two letters with the same boundary.
- Any other difference makes another name, even a doubled space or an invisible character inside it.
- A control character or a mark of text direction in a name is printed as U+FFFD.
- If `--student` is given twice, the last one counts.
- An unknown field in the course, or an unknown column in the scores, is refused.
- The column of students' names may have any heading but an assignment's name.
- The first mistake in either file stops the run, and no statement is printed.
- Statements come in the order of the rows. Empty rows are skipped, even above the headings, however
  many cells they have.
