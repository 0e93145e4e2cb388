// Since raising a score never lowers a grade, one try settles all the scores on each side of it.
part of target

// This is `scores_exactly` for one category.
spec fn is_scored_at(category: Category, final: Category, target: Target) -> Bool {
  is_category_finished(category, final) and every i, item in category.items {
    if item.mark is :pending and final.items[i].mark is :scored(score) {
      is_at_least(score, item.possible, target) and is_at_most(score, item.possible, target)
    }
  }
}

proof fn all_are_scored(work: [Category], final: [Category], target: Target) {
  require work.size == final.size
  require every c, category in work { is_scored_at(category, final[c], target) }
  claim scores_exactly(work, final, target)
}

proof fn one_grade_decides(work: [Category], target: Target, grade: Grade) {
  require scores_exactly(work, grade.work(), target)
  claim is_grade_for(grade.percent, work, target)

  prove every final: Grade {
    if scores_at_least(work, final.work(), target) {
      is_grade_at_most(grade.percent, final.percent)
    }
  } by {
    fairness.raising_never_lowers(grade, final)
  }

  prove every final: Grade {
    if scores_at_most(work, final.work(), target) { is_grade_at_most(final.percent, grade.percent) }
  } by {
    fairness.raising_never_lowers(final, grade)
  }
}
