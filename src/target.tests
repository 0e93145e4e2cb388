import ./model { Ratio }
import ./samples { SmallCategory, SmallWork, category, item, protected, scored, work_of }
import ./search { Search }
import ./work { Possible }

fn needed(work: [Category], boundary: Boundary) -> Points? {
  score_needed(Grade.of(work), find_pending(work) else panic("there's an exam"), boundary)
}

test "a target may land exactly on the boundary" {
  work = [category([scored(80, 100)]), category([item(:pending, 100)])]
  expect needed(work, 85) == 90
  expect needed(work, 85.01) == 91
  expect needed(work, 90) == 100
  expect needed(work, 90.01) is none
  expect needed(work, 40) == 0
}

test "a target allows for the drops changing" {
  // So far the 60 is dropped. With a poor exam it's better to drop the 0.
  tests = [scored(0, 10), scored(60, 100), scored(30, 30), protected(item(:pending, 1000))]
  work = [category(tests, allowance: 1)]
  expect Grade.of(work).averages[0].dropped == [false, true, false, false]
  expect needed(work, 50) == 475
  expect needed(work, 90) == 906
}

test "full marks can be the target when they aren't a whole number" {
  expect needed([category([item(:pending, 37.5)])], 99) == 37.5
  expect needed([category([item(:pending, 37.5)])], 98) == 37
  expect needed([category([item(:pending, 0.5)])], 1) == 0.5
}

test "an exam with no weight earns nothing" {
  expect needed([category([scored(8, 10)]), category([item(:pending, 10)], weight: 0)], 81) is none
  expect needed([category([item(:pending, 10)], weight: 0)], 0) is none
}

test "the largest exam is searched quickly" {
  expect needed([category([item(:pending, 1_000_000)])], 33.33) == 333_300
  expect Search.best_drops.calls.size <= 25
}

type ExamPoints = Int where 1 <= it <= 20
type QuarterPoints = Int where 0 <= it <= 3
type WholePercent = Int where 0 <= it <= 100

test "the target is the first score that works in the model" (
  others: SmallWork,
  with_exam: SmallCategory,
  points: ExamPoints,
  less: QuarterPoints,
  is_protected: Bool,
  boundary: WholePercent,
) {
  most = Possible.units(points * 100 - less * 25)
  var work = [with_exam.category()] + work_of(others)
  work[0].items.insert(0, Item { ..item(:pending, most), is_protected })
  target = needed(work, Boundary(boundary))

  for whole in 0..=points {
    score: Points = if whole == points { most } else { Points(whole) }
    work[0].items[0].mark = :scored(score)
    if model.exact_grade(work) is some(grade)
        and not grade.is_below(Ratio { top: boundary, bottom: 1 }) {
      expect target == score
      return
    }
  }

  expect target is none
}
