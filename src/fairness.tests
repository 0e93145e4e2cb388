// The same rules as the claims, but through the real Python, which has to give an answer each time.
import ./samples { SmallWork, category, floored, scored, work_of }
import ./work { Points }

test "raising any one score never lowers the grade" (small: SmallWork, hundredths: u8) {
  work = work_of(small)
  before = Grade.of(work).percent else return
  for c, category in work {
    for i, item in category.items {
      :scored(points) = item.mark else continue
      var raised = copy work
      raised[c].items[i].mark = :scored(points + Points.units(hundredths))
      expect Grade.of(raised).percent is some(after) and after >= before
    }
  }
}

test "excused work gives the same grade as work that was never set" (small: SmallWork) {
  work = work_of(small)
  var never_set = copy work
  for edit category in never_set { category.items.retain(item => item.mark != :excused) }
  expect Grade.of(work).percent == Grade.of(never_set).percent
}

test "handing in poor work is never worse than missing it" {
  for score in [Points(0), 0.01, 20, 49.99, 50] {
    work = [category([floored(scored(score, 100), 50), scored(90, 100), scored(90, 100)])]
    expect Grade.of(work).percent == 76.66
  }
}

test "a zero gives the same grade as the score that it counts as" (small: SmallWork) {
  var missed = work_of(small), typed_in = work_of(small)
  for c in 0..missed.size {
    for i in 0..missed[c].items.size by 2 {
      missed[c].items[i].mark = :scored(0)
      typed_in[c].items[i].mark = :scored(missed[c].items[i].floor)
      typed_in[c].items[i].floor = 0
    }
  }

  expect Grade.of(missed).percent == Grade.of(typed_in).percent
}
