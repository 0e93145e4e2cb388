// Since raising a score never lowers a grade, one try settles all the scores on each side of it.
part of target

proof fn one_grade_decides(work: [Category], target: Target, grade: Grade) {
  require scores_exactly(work, grade.work(), target)
  claim is_grade_for(grade.percent, work, target)

  prove every final: Grade {
    if scores_at_least(work, final.work(), target) { is_in_order(grade.percent, final.percent) }
  } by {
    fairness.raising_never_lowers(grade, final)
  }

  prove every final: Grade {
    if scores_at_most(work, final.work(), target) { is_in_order(final.percent, grade.percent) }
  } by {
    fairness.raising_never_lowers(final, grade)
  }
}
