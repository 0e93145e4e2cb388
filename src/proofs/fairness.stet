// Each rule is carried from the items to their totals, and from there to the weighted sum.
part of fairness

spec fn is_no_higher(low: Average, high: Average) -> Bool {
  low.category.weight == high.category.weight
    and (low.possible == 0) == (high.possible == 0)
    and low.earned * high.possible <= high.earned * low.possible
}

// Each score counts as at least what it did. The lemmas use this and not `are_items_raised`, which
// implies it, since it also holds when a 0 replaces the score that it counts as. So one proof
// serves both `raising_never_lowers` and `zero_is_as_if_written`.
spec fn count_no_less(before: [Item], after: [Item]) -> Bool {
  are_rescored(before, after) and every i in 0..before.size {
    if before[i].mark is :scored(low) and after[i].mark is :scored(high) {
      counted_units(before[i], low) <= counted_units(after[i], high)
    }
  }
}

proof fn totals_rise(before: [Item], after: [Item], dropped: [Bool]) {
  require count_no_less(before, after), dropped.size == before.size
  claim total_earned(before, dropped) <= total_earned(after, dropped)
  claim total_possible(before, dropped) == total_possible(after, dropped)
  decreases before.size

  if before.size > 0 {
    last = before.size - 1
    totals_rise(before[..last], after[..last], dropped[..last])
  }
}

// The old drops are still allowed, and give at least the old average. The new ones are no worse.
proof fn average_rises(before: Average, after: Average) {
  require have_same_rules(before.category, after.category)
  require count_no_less(before.category.items, after.category.items)
  claim is_no_higher(before, after)

  totals_rise(before.category.items, after.category.items, before.dropped)
  prove is_allowed(after.category, before.dropped)
}

// If a/b <= c/d and e/f <= g/h, then a/b + w * e/f <= c/d + w * g/h.
proof fn fractions_add(a: Int, b: Int, c: Int, d: Int, e: Int, f: Int, g: Int, h: Int, w: Int) {
  require b > 0, d > 0, f > 0, h > 0, w >= 0, a * d <= c * b, e * h <= g * f
  claim (a * f + b * w * e) * (d * h) <= (c * h + d * w * g) * (b * f)
}

proof fn sum_rises(before: [Average], after: [Average]) {
  require before.size == after.size, every i in 0..before.size { is_no_higher(before[i], after[i]) }
  claim weighted_sum(before).weight == weighted_sum(after).weight
  claim weighted_sum(before).top * weighted_sum(after).bottom
    <= weighted_sum(after).top * weighted_sum(before).bottom
  decreases before.size

  if before.size > 0 {
    last = before.size - 1
    sum_rises(before[..last], after[..last])
    low = weighted_sum(before[..last])
    high = weighted_sum(after[..last])
    if before[last].possible > 0 {
      fractions_add(
        low.top,
        low.bottom,
        high.top,
        high.bottom,
        before[last].earned,
        before[last].possible,
        after[last].earned,
        after[last].possible,
        before[last].category.weight.units,
      )
    }
  }
}

proof fn percent_rises(low: Percent, high: Percent, before: WeightedSum, after: WeightedSum) {
  require is_percent_of(low, before), is_percent_of(high, after)
  require before.weight == after.weight, before.bottom > 0, after.bottom > 0
  require before.top * after.bottom <= after.top * before.bottom
  claim low <= high

  scaling_keeps_order(
    after.top * 10_000,
    (high.units + 1) * after.bottom * after.weight,
    before.bottom,
  )
}

proof fn grade_rises(before: Grade, after: Grade) {
  require before.averages.size == after.averages.size
  require every i in 0..before.averages.size { is_no_higher(before.averages[i], after.averages[i]) }
  claim (before.percent is none) == (after.percent is none)
  claim if before.percent is some(low) and after.percent is some(high) { low <= high }

  sum_rises(before.averages, after.averages)
  if before.percent is some(low) and after.percent is some(high) {
    percent_rises(low, high, weighted_sum(before.averages), weighted_sum(after.averages))
  }
}

proof fn grade_follows_counts(before: Grade, after: Grade) {
  require before.averages.size == after.averages.size
  require every i in 0..before.averages.size {
    have_same_rules(before.averages[i].category, after.averages[i].category)
      and count_no_less(before.averages[i].category.items, after.averages[i].category.items)
  }

  claim (before.percent is none) == (after.percent is none)
  claim if before.percent is some(low) and after.percent is some(high) { low <= high }

  prove every i in 0..before.averages.size {
    is_no_higher(before.averages[i], after.averages[i])
  } by {
    average_rises(before.averages[i], after.averages[i])
  }

  grade_rises(before, after)
}

proof fn totals_are_at_least(items: [Item], dropped: [Bool], least: Percent) {
  require are_all_at_least(items, least), dropped.size == items.size
  claim total_earned(items, dropped) * 10_000 >= least.units * total_possible(items, dropped)
  decreases items.size

  if items.size > 0 {
    totals_are_at_least(items[..items.size - 1], dropped[..items.size - 1], least)
  }
}

proof fn sum_is_at_least(averages: [Average], least: Percent) {
  require every average in averages { average.earned * 10_000 >= least.units * average.possible }
  claim weighted_sum(averages).top * 10_000
    >= least.units * weighted_sum(averages).bottom * weighted_sum(averages).weight
  decreases averages.size

  if averages.last() is some(last) {
    sum_is_at_least(averages[..averages.size - 1], least)
    rest = weighted_sum(averages[..averages.size - 1])
    mul_monotonic(least.units * rest.bottom * rest.weight, rest.top * 10_000, last.possible)
    mul_monotonic(
      least.units * last.possible,
      last.earned * 10_000,
      rest.bottom * last.category.weight.units,
    )
  }
}
