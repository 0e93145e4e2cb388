import random
import ./model
import ./samples { SmallTerm, category, item }
import ./work { Category, Mark, Points }

const scale: List<Letter> = [
  Letter { name: "A", boundary: 90 },
  Letter { name: "B", boundary: 80 },
  Letter { name: "F", boundary: 0 },
]

fn statement(homework: Mark, exam: Mark) -> Statement {
  work = [category([item(homework, 100)]), category([item(exam, 100)])]
  Statement.of(Student { name: "Ann", work }, scale)
}

fn Statement.goals(self) -> List<(Text, Target?)> {
  outlook = @outlook else panic("the exam is pending")
  outlook.goals.map(goal => (goal.letter.name, goal.score))
}

test "each higher letter has a goal" {
  ann = statement(:scored(70), :pending)
  expect ann.so_far.letter == scale[2] and ann.goals() == [("B", :points(90)), ("A", none)]
}

test "so does the letter so far, unless a zero would keep it" {
  expect statement(:scored(90), :pending).goals() == [("B", :points(70)), ("A", :points(90))]
  expect statement(:scored(160), :pending).goals() == [("A", :points(20))]
  expect statement(:scored(180), :pending).goals() == []
}

test "two letters share a target if one point crosses both boundaries" {
  work = [category([item(:pending, 4)]), category([item(:scored(80), 100)])]
  close = [Letter { name: "B+", boundary: 85 }] + scale
  expect Statement.of(Student { name: "Ann", work }, close).goals()
    == [("B", :points(4)), ("B+", :points(4)), ("A", :points(4))]
}

test "with no grade yet, every letter above a zero's has one" {
  ann = statement(:excused, :pending)
  expect ann.so_far.letter is none and ann.goals() == [("B", :points(80)), ("A", :points(90))]
}

test "a grade of 0 has a letter" {
  expect statement(:scored(0), :scored(0)).so_far.letter == scale[2]
}

test "once the exam is taken or excused, there's nothing to aim for" {
  ann = statement(:scored(85), each(Mark.scored(80), Mark.excused))
  expect ann.so_far.letter == scale[1] and ann.outlook is none
}

fn model_units(work: [Category]) -> Int? {
  model.exact_grade(work).map(exact => Int(exact.top * 100 / exact.bottom))
}

test "any scores give a grade between those for zeros and for full marks" (
  term: SmallTerm,
  seed: u64,
) {
  var work = term.work(), rng = random.new(seed)
  outlook = Statement.of(Student { name: "Ann", work }, scale).outlook else return
  lowest = outlook.with_zeros.grade.percent?.units
  highest = outlook.with_full_marks.grade.percent?.units
  expect lowest == model_units(model.finished(work, 0))
  expect highest == model_units(model.finished(work, 100))

  for edit each in work {
    for edit drawn in each.items {
      if drawn.mark != :pending { continue }
      drawn.mark = :scored(Points.units(rng.below(drawn.possible.units + 1)))
    }
  }

  if model_units(work) is some(final) {
    expect lowest is some(low) and highest is some(high) and low <= final <= high
  } else {
    expect lowest is none and highest is none
  }
}
