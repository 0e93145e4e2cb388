import ./model { Ratio }
import ./samples {
  SmallCategory, SmallTerm, SmallWork, category, floored, item, protected, scored, work_of,
}
import ./search { Search }

fn needed(work: [Category], boundary: Boundary) -> Target? {
  score_needed(Grade.of(work), find_pending(work), boundary)
}

test "a target may land exactly on the boundary" {
  work = [category([scored(80, 100)]), category([item(:pending, 100)])]
  expect needed(work, 85) == :points(90)
  expect needed(work, 85.01) == :points(91)
  expect needed(work, 90) == :points(100)
  expect needed(work, 90.01) is none
  expect needed(work, 40) == :points(0)
}

test "a target allows for the drops changing" {
  // So far the 60 is dropped. With a poor exam it's better to drop the 0.
  tests = [scored(0, 10), scored(60, 100), scored(30, 30), protected(item(:pending, 1000))]
  work = [category(tests, allowance: 1)]
  expect Grade.of(work).averages[0].dropped == [false, true, false, false]
  expect needed(work, 50) == :points(475)
  expect needed(work, 90) == :points(906)
}

test "a letter that the floor earns needs nothing, and the next needs more than the floor" {
  work = [category([scored(80, 100), floored(item(:pending, 100), 50)])]
  expect needed(work, 65) == :points(0) and needed(work, 65.01) == :points(51)
}

test "full marks can be the target when they aren't a whole number" {
  expect needed([category([item(:pending, 37.5)])], 99) == :points(37.5)
  expect needed([category([item(:pending, 37.5)])], 98) == :points(37)
  expect needed([category([item(:pending, 0.5)])], 1) == :points(0.5)
}

test "an exam with no weight earns nothing" {
  expect needed([category([scored(8, 10)]), category([item(:pending, 10)], weight: 0)], 81) is none
  expect needed([category([item(:pending, 10)], weight: 0)], 0) is none
}

test "the largest exam is searched quickly" {
  expect needed([category([item(:pending, 1_000_000)])], 33.33) == :points(333_300)
  expect Search.best_drops.calls.size <= 25
}

type ExamPoints = Int where 1 <= it <= 20
type QuarterPoints = Int where 0 <= it <= 3

test "the target is the first score that works in the model" (
  others: SmallWork,
  with_exam: SmallCategory,
  points: ExamPoints,
  less: QuarterPoints,
  floor_quarters: QuarterPoints,
  is_protected: Bool,
  boundary: WholePercent,
) {
  most = Possible.units(points * 100 - less * 25)
  floor = Points.units(most.units * floor_quarters / 4)
  var work = [with_exam.category()] + work_of(others)
  work[0].items.insert(0, Item { ..item(:pending, most), floor, is_protected })
  target = needed(work, Boundary(boundary))

  for whole in 0..=points {
    score: Points = if whole == points { most } else { Points(whole) }
    work[0].items[0].mark = :scored(score)
    if model.exact_grade(work) is some(grade)
        and not grade.is_below(Ratio { top: boundary, bottom: 1 }) {
      expect target == :points(score)
      return
    }
  }

  expect target is none
}

test "a percentage's score is rounded up to a hundredth of a point" {
  expect Target.percent(33).score(12.5) == 4.13 and Target.percent(32).score(12.5) == 4
  expect Target.percent(0).score(0.01) == 0 and Target.percent(1).score(0.01) == 0.01
  expect Target.percent(100).score(1_000_000) == 1_000_000

  // 59% of half a point is 0.3, which is 60%.
  expect needed([category([item(:pending, 0.5), item(:pending, 0.5)])], 60) == :percent(59)
}

test "with several to come the target is a percentage, even if only one has any weight" {
  work = [category([scored(8, 10), item(:pending, 10)]), category([item(:pending, 5)], weight: 0)]
  expect needed(work, 40) == :percent(0)
  expect needed(work, 70) == :percent(60) and needed(work, 70.01) == :percent(61)
  expect needed(work, 90) == :percent(100) and needed(work, 90.01) is none
}

test "the percentage is the first that works in the model" (
  term: SmallTerm,
  boundary: WholePercent,
) {
  // The two extra assignments make sure that there are several, and change no grade.
  work = term.work() + [category([item(:pending, 1), item(:pending, 1)], weight: 0)]
  target = needed(work, Boundary(boundary))
  for percent in 0..=100 {
    if model.exact_grade(model.finished(work, percent)) is some(grade)
        and not grade.is_below(Ratio { top: boundary, bottom: 1 }) {
      expect target == :percent(percent)
      return
    }
  }

  expect target is none
}
