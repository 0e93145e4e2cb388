# Notes

## Rules that must always hold
1. No other choice of drops that I'm allowed would give me a higher average.
2. A protected assignment is never dropped, and I never get more drops than the allowance.
3. Raising one of my scores never lowers my grade.
4. Work that I was excused from never counts as zero. My grade is as if it had never been set.
5. My letter is the highest one whose boundary my exact grade reaches.
6. If I get the points that my statement names, I get that letter or a better one. With one point
   less, I don't. If it names a percentage, and I get at least that on each assignment to come, I get
   that letter or a better one. With the scores for one percent less, I don't.
7. My grade comes from my own row, with each score under its own assignment and the course's rules.
8. Work to come never counts as zero in my grade so far. Except on the remaining exam, a blank in a
   column where anyone has a number is always refused.
9. No statement is made from a sheet that has a score above its assignment's limit, and no score is
   ever cut down to fit. The limit is the assignment's `max_score`, or else twice its points.
10. A limit only decides what's accepted. Files with at least one student and no score over its limit
    give exactly the statements that they would if there were no limits.
11. A run that reads the two files and exits with 0 has printed at least one statement.
12. Whatever I score on my work to come, from 0 to full marks, my final grade is no lower than the
    first grade in my statement's ending, and no higher than the second. Zeros give exactly the first,
    and full marks the second.
13. In a category with `zero_counts_as`, a 0 gives me exactly the grade that I'd get if the score that
    it counts as were written in its place. That's the percentage of the assignment's points, rounded
    up to a hundredth of a point. No score there counts as less, and any higher one counts as itself.
14. A course without `zero_counts_as`, or with it set to 0, counts every score as it's written, and its
    statements never say "counts as".
15. No student's name in a statement spans lines of the sheet.
16. In an accepted course, each letter's boundary lies between those of the letters listed on either
    side of it. So a weaker student never gets a better letter.
17. A course with two or more letters has a boundary above 1 and no higher than 100. So a grade of 1%
    and one of 100% get different letters.
18. No two statements are for names that differ only in case, or in the length or kind of their spaces.

## Other rules that a user would notice
- An allowance of 2 means "up to 2", since beside a protected assignment a drop can lower the average.
- Excused work uses no drop.
- A grade isn't rounded before it gets its letter, so 89.999% is below a boundary of 90. A teacher
  who rounds can put the boundary at 89.5.
- Work to come is left out of the grade so far and uses no drop, like excused work. In the two final
  grades and the targets, it can be dropped like any other score, unless it's protected.
- Work to come in a category of weight 0 counts toward "each of the 4 assignments to come".
- A target that earns a higher letter too is listed for both, so B and A may both need 4 of 4.
- A score above the points, and within the limit, is marked "extra credit". A target never goes above
  full marks, whatever the assignment's limit. So extra credit can beat the grade for full marks.
- A `max_score` may be in quotes, as `points` may. One of `null` is refused.
- `zero_counts_as` is written as `drops` is, with no point or quotes. So 50.0 is refused, as is `null`.
- A score above 1,000,000 is reported as out of range, and not as over its limit, since no
  `max_score` could allow it.
- A sheet with no students is a mistake, which is reported at the headings' line, and only if the
  headings are right.
- A score is dropped only if what it counts as is below the average that's left. Of two that fall short
  of it by the same number of points, the one that the course lists first goes.
- A score is marked "counts as" only if it counts as more than was written, and isn't dropped.
- A student with nothing to come gets a final grade, and no targets.
- A student with no scores in any weighted category has no grade. If zeros on the work to come would
  give none either, every letter is listed, as out of reach.
- `to come` has one space in it. Like `excused`, it isn't a number, so with `--in-progress` the rest
  of its column may be blank. A 0 is a number.
- With `--in-progress`, a blank is reported at its own line, even if the number that rules it out is
  further down. A row with the wrong number of cells rules out no blank, and nor does one after broken
  CSV. Those are mistakes themselves.
- "There are no columns of scores" is the message for a sheet with only the names' column. If it has
  other columns, and none is an assignment's, the message names the first of them instead.
- An assignment is worth more than 0 points. A category may have a weight of 0, but not all may.
- Letters that are out of order are reported by the first three in a row that neither rise nor fall.
  A repeated name, a shared boundary or the lack of a letter at 0 is reported before that, and
  boundaries that aren't percentages after it.
- Two students, assignments, categories or letters with the same name are refused, as are two letters
  with the same boundary.
- White space in a name is Unicode's, so it includes tabs, and a line break in a heading. It doesn't
  include zero-width characters.
- Case is by Unicode's default rules, so STRASSE is Straße, but the Turkish IŞIK isn't Işık. An accent
  makes another name, but é is the same whether it's typed as one character or two.
- Only LF and CR are line breaks in a student's name. They're accepted at either end of it, and in a
  heading. The mistake is reported at the line where the row starts, and without the name, which may
  hold whole rows. If the row also has the wrong number of cells, that's reported instead.
- A control character or a mark of text direction in a name is printed as U+FFFD, wherever it is in a
  statement. A message about a mistake writes it as an escape, so that it can be found.
- If `--student` is given twice, the last one counts.
- An unknown field in the course, or an unknown column in the scores, is refused.
- The column of students' names may have any heading but an assignment's name.
- The first mistake in either file stops the run, and no statement is printed.
- Statements come in the order of the rows. Empty rows are skipped, even above the headings, however
  many cells they have.
