# Notes

## Rules that must always hold
1. My drops keep to the allowance and take no protected work, and no other choice that does so would
   give me a higher average.
2. Raising one of my scores never lowers my grade.
3. Work that I was excused from never counts as zero, and nor does work to come in my grade so far.
   The grade is as if that work had never been set, so it uses no drop.
4. In a category with `zero_counts_as`, a 0 gives me exactly the grade that I'd get if the score that
   it counts as were written in its place. That's the percentage of the assignment's points, rounded
   up to a hundredth of a point. No score there counts as less, and any higher one counts as itself.
5. My letter is the highest one whose boundary my exact grade reaches, so 89.999% is below 90.
6. A course's letters tell students apart, and a weaker student never gets a better one. Each boundary
   lies between those listed on either side of it. With two or more letters, one boundary is above 1
   and at most 100, so a grade of 1% and one of 100% get different letters.
7. If I score at least my statement's target on each assignment to come, I get that letter or a better
   one. With one point less, or the scores for one percent less if it's a percentage, I don't.
8. Whatever I score on my work to come, from 0 to full marks, my final grade is no lower than the
   first grade in my statement's ending, and no higher than the second. Zeros give exactly the first,
   and full marks the second.
9. My grade comes from my own row, with each score under its own assignment and the course's rules.
10. Each statement is for one student, and no student gets two. No name spans lines of the sheet, and
    no two differ only in case, or in the length or kind of their spaces.
11. Except on the remaining exam, a blank in a column where anyone has a number is always refused.
12. No statement is made from a sheet that has a score above its assignment's limit, and no score is
    ever cut down to fit. The limit is the assignment's `max_score`, or else twice its points.
13. A run that reads the two files and exits with 0 has printed at least one statement.

## Other rules that a user would notice
### Statements
- In the two final grades and the targets, work to come can be dropped like any other score.
- Work to come in a category of weight 0 counts toward "each of the 4 assignments to come".
- A target that earns a higher letter too is listed for both, so B and A may both need 4 of 4.
- A score above the points is marked "extra credit". A target never goes above full marks, whatever the
  assignment's limit, so extra credit can beat the grade for full marks.
- A student with nothing to come gets a final grade, and no targets.
- A student with no scores in any weighted category has no grade. If zeros on the work to come would
  give none either, every letter is listed, as out of reach.
- If `--student` is given twice, the last one counts.

### The course
- An unknown field is refused.
- An assignment is worth more than 0 points. A category may have a weight of 0, but some assignment has
  to be in one that doesn't.
- `points` and `max_score` may be in quotes. `drops` and `zero_counts_as` are written with no point or
  quotes, so 50.0 is refused. So is a `max_score` or a `zero_counts_as` of `null`.

### The scores
- Empty rows are skipped even above the headings, however many cells they have.
- `to come` has one space in it. Like `excused`, it isn't a number, so with `--in-progress` the rest
  of its column may be blank. A 0 is a number.

### Names
- Two categories with the same name are refused.
- White space is Unicode's, so it includes tabs, and a line break in a heading.
- Case is by Unicode's default rules, so STRASSE is Straße, but the Turkish IŞIK isn't Işık. An accent
  makes another name, but é is the same whether it's typed as one character or two.
- Only LF and CR are line breaks in a student's name, and they're accepted at either end of it.
- A control character or a mark of text direction is printed as U+FFFD, wherever it is in a statement.
  A message about a mistake writes it as an escape, so that it can be found.

### Which mistake is reported
- Only the first mistake is reported, and one in the course comes before any in the scores.
- A course that's well formed is checked for these in turn: a repeated name among the categories and
  then the assignments, nothing with any weight, an unknown remaining exam, a `max_score` below its
  points, a repeated name among the letters, a shared boundary, no letter at 0, letters out of order,
  and boundaries that aren't percentages.
- Letters that are out of order are reported by the first three in a row that neither rise nor fall.
- "There are no columns of scores" is the message for a sheet with only the names' column. If it has
  other columns, and none is an assignment's, the message names the first of them instead.
- A sheet with no students is reported at the headings' line, and only if the headings are right.
- A line break in a student's name is reported at the line where the row starts, and without the name,
  which may hold whole rows. If the row also has the wrong number of cells, that's reported instead.
- With `--in-progress`, a blank is reported at its own line, even if the number that rules it out is
  further down. A row with the wrong number of cells rules out no blank, and nor does one after broken
  CSV. Those are mistakes themselves.
- A score above 1,000,000 is reported as out of range, and not as over its limit, since no
  `max_score` could allow it.
