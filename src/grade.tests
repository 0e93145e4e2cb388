import ./model
import ./samples { SmallWork, category, item, scored, work_of }
import ./work { Points, Possible }

test "categories count by their weights, and not by their points" {
  work = [category([scored(500, 1000)], weight: 25), category([scored(9, 10)], weight: 75)]
  expect Grade.of(work).percent == 80
}

test "a category that's all excused passes its weight to the others" {
  work = [category([item(:excused, 100)], weight: 70), category([scored(9, 10)], weight: 30)]
  expect Grade.of(work).percent == 90
}

test "there's no grade until something with a weight is scored" {
  expect Grade.of([]).percent is none
  work = [category([item(:pending, 100)]), category([scored(9, 10)], weight: 0)]
  expect Grade.of(work).percent is none
}

test "thirds add up exactly, and only the total is rounded down" {
  expect Grade.of([category([scored(1, 3)]), category([scored(2, 3)])]).percent == 50
  expect Grade.of([category([scored(89_999, 100_000)])]).percent == 89.99
}

test "many categories with unrelated totals stay exact" {
  var work = List<Category>()
  for possible in 999_900..1_000_000 {
    work.push(category([scored(1, Possible(possible))]))
    work.push(category([scored(Points(possible - 1), Possible(possible))]))
  }

  expect Grade.of(work).percent == 50
}

test "the most extra credit doesn't overflow" {
  expect Grade.of([category([scored(1_000_000, 0.01)], weight: 1_000_000)]).percent
    == 10_000_000_000
}

test "the grade is the model's, rounded down" (small: SmallWork) {
  work = work_of(small)
  expected = model.exact_grade(work).map(exact => Int(exact.top * 100 / exact.bottom))
  expect Grade.of(work).percent?.units == expected
}
