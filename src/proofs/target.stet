// Since raising a score never lowers a grade, one try settles all the scores on one side of it.
part of target

proof fn one_grade_decides(
  work: [Category],
  exam: Place,
  tried: Points,
  grade: Grade,
  boundary: Boundary,
) {
  require has_place(work, exam), grade.work() == with_score(work, exam, tried)
  claim if reaches(grade.percent, boundary) {
    earns_from(work, exam, tried.units, boundary)
  } else {
    misses_up_to(work, exam, tried.units, boundary)
  }

  prove every score: Points, final: Grade {
    if score >= tried and final.work() == with_score(work, exam, score) {
      if reaches(grade.percent, boundary) { reaches(final.percent, boundary) }
    }
  } by {
    fairness.raising_never_lowers(grade, final)
  }

  prove every score: Points, final: Grade {
    if score <= tried and final.work() == with_score(work, exam, score) {
      if reaches(final.percent, boundary) { reaches(grade.percent, boundary) }
    }
  } by {
    fairness.raising_never_lowers(final, grade)
  }
}
