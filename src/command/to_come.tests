// Work that's still to come, and the final grades and targets for it.
import server/scenarios { CommandResult }
import ./helpers { example_course, failure, run }

const example_mid_term: Str = embed "../../example/mid-term.csv"

const genetics = `
  {"name": "Genetics", "categories": [
    {"name": "Homework", "weight": 40, "drops": 1, "assignments": [
      {"name": "Cells", "points": 10}, {"name": "Plants", "points": 50},
      {"name": "Genes", "points": 12.5}, {"name": "Lab", "points": 20, "protected": true}]},
    {"name": "Exams", "weight": 60, "assignments": [
      {"name": "Midterm", "points": 100}, {"name": "Final", "points": 100}]}],
  "remaining_exam": "Final", "letters": {"A": 90, "B": 80, "C": 70, "D": 60, "F": 0}}
  `

const seminar = `
  {"name": "Seminar", "categories": [
    {"name": "Talks", "weight": 1, "assignments": [
      {"name": "Talk 1", "points": 0.5}, {"name": "Talk 2", "points": 0.5}]},
    {"name": "Practice", "weight": 0, "assignments": [{"name": "Draft", "points": 10}]}],
  "letters": {"Pass": 60, "Fail": 0}}
  `

test "each student's own extension gets a target in points" with scenarios {
  scores = "Student,Cells,Plants,Genes,Lab,Midterm,Final\nAda,8,40,10, To Come ,82,84\nBen,10,48,to come,19,95,92\nCy,8,40,10,15,82,84\n"
  stdout = """
    Ada, Genetics
    Grade so far: 81.80% (B)

    Homework (weight 40): 58 of 72.5, 80.00%
      Cells      8 of 10
      Plants    40 of 50
      Genes   10 of 12.5
      Lab        to come  protected

    Exams (weight 60): 166 of 200, 83.00%
      Midterm  82 of 100
      Final    84 of 100

    Final grade with 0 on all that's to come: 74.88% (C)
    Final grade with full marks on it: 85.56% (B)

    Score needed on Lab:
      B      12 of 20
      A  out of reach

    ------------------------------------------------------------

    Ben, Genetics
    Grade so far: 94.76% (A)

    Homework (weight 40): 29 of 30, 96.66%
      Cells   10 of 10
      Plants  48 of 50  dropped
      Genes    to come
      Lab     19 of 20  protected

    Exams (weight 60): 187 of 200, 93.50%
      Midterm  95 of 100
      Final    92 of 100

    Final grade with 0 on all that's to come: 94.60% (A)
    Final grade with full marks on it: 95.15% (A)

    There's no higher letter.

    ------------------------------------------------------------

    Cy, Genetics
    Grade: 81.36% (B)

    Homework (weight 40): 73 of 92.5, 78.91%
      Cells      8 of 10
      Plants    40 of 50
      Genes   10 of 12.5
      Lab       15 of 20  protected

    Exams (weight 60): 166 of 200, 83.00%
      Midterm  82 of 100
      Final    84 of 100

    """
  expect run(genetics, scores) == CommandResult { stdout }
}

test "a target that earns a higher letter too is listed for both" with scenarios {
  rhetoric = `
    {"name": "Rhetoric", "categories": [{"name": "All", "weight": 1, "assignments": [
      {"name": "Essay", "points": 2}, {"name": "Final", "points": 4}]}],
    "remaining_exam": "Final", "letters": {"A": 90, "B": 80, "C": 70, "D": 60, "F": 0}}
    `
  stdout = """
    Ada, Rhetoric
    Grade so far: 75.00% (C)

    All (weight 1): 1.5 of 2, 75.00%
      Essay  1.5 of 2
      Final   to come

    Final grade with 0 on all that's to come: 25.00% (F)
    Final grade with full marks on it: 91.66% (A)

    Score needed on Final:
      D  3 of 4
      C  3 of 4
      B  4 of 4
      A  4 of 4

    """
  expect run(rhetoric, "Student,Essay,Final\nAda,1.5,\n") == CommandResult { stdout }
}

test "if even zeros would give no grade, every letter is out of reach" with scenarios {
  scores = "Student,Talk 1,Talk 2,Draft\nAda,ex,ex,to come\n"
  stdout = """
    Ada, Seminar
    Grade so far: none, as no work counts

    Talks (weight 1): no scores, so it's left out
      Talk 1  excused
      Talk 2  excused

    Practice (weight 0): no scores, so it's left out
      Draft  to come

    Final grade with 0 on all that's to come: none, as no work counts
    Final grade with full marks on it: none, as no work counts

    Score needed on Draft:
      Fail  out of reach
      Pass  out of reach

    """
  expect run(seminar, scores) == CommandResult { stdout }
}

test "in the middle of term, work that nobody has done is to come" with scenarios {
  scores = "Student,Cells,Plants,Genes,Midterm\nAda,2,30,,70\nBen,10,48,ex,95\n"
  stdout = """
    Ada, Genetics
    Grade so far: 66.00% (D)

    Homework (weight 40): 30 of 50, 60.00%
      Cells    2 of 10  dropped
      Plants  30 of 50
      Genes    to come
      Lab      to come  protected

    Exams (weight 60): 70 of 100, 70.00%
      Midterm  70 of 100
      Final      to come

    Final grade with 0 on all that's to come: 37.00% (F)
    Final grade with full marks on it: 83.47% (B)

    Score needed on each of the 3 assignments to come:
      D           54%
      C           76%
      B           95%
      A  out of reach

    ------------------------------------------------------------

    Ben, Genetics
    Grade so far: 97.00% (A)

    Homework (weight 40): 10 of 10, 100.00%
      Cells   10 of 10
      Plants  48 of 50  dropped
      Genes    excused
      Lab      to come  protected

    Exams (weight 60): 95 of 100, 95.00%
      Midterm  95 of 100
      Final      to come

    Final grade with 0 on all that's to come: 57.50% (F)
    Final grade with full marks on it: 98.50% (A)

    Score needed on each of the 2 assignments to come:
      D   7%
      C  32%
      B  57%
      A  82%

    """
  expect run(genetics, scores, "--in-progress") == CommandResult { stdout }
}

test "before any work is done, there's a range and a target but no grade" with scenarios {
  scores = "Student,Talk 1\nAda,\n"
  stdout = """
    Ada, Seminar
    Grade so far: none, as no work counts

    Talks (weight 1): no scores, so it's left out
      Talk 1  to come
      Talk 2  to come

    Practice (weight 0): no scores, so it's left out
      Draft  to come

    Final grade with 0 on all that's to come: 0.00% (Fail)
    Final grade with full marks on it: 100.00% (Pass)

    Score needed on each of the 3 assignments to come:
      Pass  59%

    """
  expect run(seminar, scores, "--in-progress") == CommandResult { stdout }
}

test "the README's run in the middle of term" with scenarios {
  ending = """
    Final grade with 0 on all that's to come: 40.75% (F)
    Final grade with full marks on it: 89.50% (B)

    Score needed on each of the 3 assignments to come:
      D           48%
      C           67%
      B           84%
      A  out of reach

    """
  expect run(example_course, example_mid_term, "--in-progress --student 'Ada Okafor'").stdout
    .ends_with(ending)
}

test "a blank needs --in-progress, and no number in anyone's row" with scenarios {
  headings = "Student,Cells,Plants,Genes,Lab,Midterm,Final\n"
  advice = "is blank, so write a number, excused or to come"
  expect run(genetics, headings + "Ada,2,30,,ex,70,\nBen,10,48,,ex,95,\n")
    == failure("scores.csv: line 2: for Ada, the score for Genes {advice}")

  scores = headings + "Ada,2,,,,70,\nBen,10,0,,,95,\n"
  expect run(genetics, scores, "--in-progress --student {each("Ada", "Ben")}")
    == failure("scores.csv: line 2: for Ada, the score for Plants {advice}")
}

test "a bare list of names is a mistake, even with --in-progress" with scenarios {
  expect run(genetics, "Ada\nBen\n", "--in-progress")
    == failure("scores.csv: line 1: there are no columns of scores")
}
