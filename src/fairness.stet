// What a student can count on, whatever is dropped. A Grade's own claims tie it to the work that it
// was made from, so these hold for every Grade in the program.
import ./average {
  Average, counted_units, drop_count, has_scores, is_allowed, takes_only_unprotected_scores,
  total_earned, total_possible,
}
import ./grade { Grade, Percent, WeightedSum, is_percent_of, weighted_sum }
import ./work { Category, Item }

part proofs/fairness, proofs/excused

// **Raising a score never lowers a grade,** even from 0. Nor does raising what a zero counts as.
pub proof fn raising_never_lowers(before: Grade, after: Grade) {
  require is_raised(before.work(), after.work())
  claim (before.percent is none) == (after.percent is none)
  claim if before.percent is some(low) and after.percent is some(high) { low <= high }

  grade_follows_counts(before, after)
}

// **A zero gives just the grade that it would if the score that it counts as were written.**
pub proof fn zero_is_as_if_written(missed: Grade, written: Grade) {
  require has_zeros_written_in(missed.work(), written.work())
  claim missed.percent == written.percent

  grade_follows_counts(missed, written)
  grade_follows_counts(written, missed)
}

// **Excused work never counts as zero.** The grade is the same as if it had never been set, so it
// uses up no drop either. That goes for work to come too.
pub proof fn excused_is_as_if_never_set(grade: Grade, other: Grade) {
  require have_same_scores(grade.work(), other.work())
  claim grade.percent == other.percent

  never_higher(grade, other)
  never_higher(other, grade)
}

// The same harm, seen from the student's side. Someone who has `least` percent or more on each
// thing that was scored has a grade of `least` or more, however much else is excused or pending.
pub proof fn only_scores_count(grade: Grade, least: Percent) {
  require every category in grade.work() { are_all_at_least(category.items, least) }
  claim if grade.percent is some(percent) { percent >= least }

  prove every i in 0..grade.averages.size {
    grade.averages[i].earned * 10_000 >= least.units * grade.averages[i].possible
  } by {
    totals_are_at_least(grade.averages[i].category.items, grade.averages[i].dropped, least)
  }

  sum_is_at_least(grade.averages, least)
}

// The same work, with any number of its scores or floors made higher. This goes by the scores as
// they're written, so that the rule doesn't depend on what they count as.
pub spec fn is_raised(before: [Category], after: [Category]) -> Bool {
  before.size == after.size and every c in 0..before.size {
    have_same_rules(before[c], after[c]) and are_items_raised(before[c].items, after[c].items)
  }
}

spec fn are_items_raised(before: [Item], after: [Item]) -> Bool {
  are_rescored(before, after) and every i in 0..before.size {
    before[i].floor <= after[i].floor
      and if before[i].mark is :scored(low) and after[i].mark is :scored(high) { low <= high }
  }
}

// The same assignments, with scores on the same ones. Only those scores and the floors may differ.
spec fn are_rescored(before: [Item], after: [Item]) -> Bool {
  before.size == after.size and every i in 0..before.size {
    before[i].possible == after[i].possible
      and before[i].is_protected == after[i].is_protected
      and (before[i].mark == after[i].mark
        or (before[i].mark is :scored(_) and after[i].mark is :scored(_)))
  }
}

pub spec fn have_same_rules(one: Category, other: Category) -> Bool {
  one.weight == other.weight and one.allowance == other.allowance
}

// The same work, with the floor in place of any number of its zeros.
spec fn has_zeros_written_in(missed: [Category], written: [Category]) -> Bool {
  missed.size == written.size and every c, category in missed {
    have_same_rules(category, written[c])
      and written[c].items.size == category.items.size
      and every i, item in category.items {
        written[c].items[i] == item
          or (item.mark == :scored(0)
            and written[c].items[i] == Item { ..item, mark: :scored(item.floor) })
      }
  }
}

// The same work, apart from any items that have no score.
pub spec fn have_same_scores(one: [Category], other: [Category]) -> Bool {
  one.size == other.size and every i in 0..one.size {
    have_same_rules(one[i], other[i]) and scored_only(one[i].items) == scored_only(other[i].items)
  }
}

pub spec fn scored_only(items: [Item]) -> [Item] { items.filter(item => item.mark is :scored(_)) }

spec fn are_all_at_least(items: [Item], least: Percent) -> Bool {
  every item in items {
    if item.mark is :scored(points) { points.units * 10_000 >= least.units * item.possible.units }
  }
}
