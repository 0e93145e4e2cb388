// The same rules as the claims, but through the real Python, which has to give an answer each time.
import ./samples { SmallWork, work_of }
import ./work { Points }

test "raising any one score never lowers the grade" (small: SmallWork, hundredths: u8) {
  work = work_of(small)
  before = Grade.of(work).percent else return
  for c, category in work {
    for i, item in category.items {
      :scored(points) = item.mark else continue
      var raised = copy work
      raised[c].items[i].mark = :scored(points + Points.units(hundredths))
      expect Grade.of(raised).percent is some(after) and after >= before
    }
  }
}

test "excused work gives the same grade as work that was never set" (small: SmallWork) {
  work = work_of(small)
  var never_set = copy work
  for edit category in never_set { category.items.retain(item => item.mark != :excused) }
  expect Grade.of(work).percent == Grade.of(never_set).percent
}
