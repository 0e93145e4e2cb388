// Why the check in `Average.checked` lets only the best drops through.
part of average

// The dropped items are at or below the cutoff, and the others that could be are at or above it.
spec fn is_split_at(
  items: [Item],
  dropped: [Bool],
  earned: Int,
  possible: Int,
  cutoff: Int,
) -> Bool {
  dropped.size == items.size and every i, item in items {
    if is_unprotected_score(item) {
      if dropped[i] {
        exact_surplus(item, earned, possible) <= cutoff
      } else {
        exact_surplus(item, earned, possible) >= cutoff
      }
    } else {
      not dropped[i]
    }
  }
}

// The surplus of the items that are kept, with the cutoff in place of each one that's dropped.
spec fn merit(items: [Item], dropped: [Bool], earned: Int, possible: Int, cutoff: Int) -> Int {
  total_earned(items, dropped) * possible
    - earned * total_possible(items, dropped)
    + cutoff * drop_count(dropped)
}

proof fn merit_step(items: [Item], dropped: [Bool], earned: Int, possible: Int, cutoff: Int) {
  require items.size > 0, dropped.size == items.size
  claim merit(items, dropped, earned, possible, cutoff)
    == merit(items[..items.size - 1], dropped[..items.size - 1], earned, possible, cutoff)
      + if dropped[items.size - 1] {
        cutoff
      } else {
        exact_surplus(items[items.size - 1], earned, possible)
      }
}

// A split takes the larger of the surplus and the cutoff for each item, so no choice has more
// merit.
proof fn split_has_most_merit(
  items: [Item],
  dropped: [Bool],
  other: [Bool],
  earned: Int,
  possible: Int,
  cutoff: Int,
) {
  require is_split_at(items, dropped, earned, possible, cutoff)
  require takes_only_unprotected_scores(items, other)
  claim merit(items, other, earned, possible, cutoff)
    <= merit(items, dropped, earned, possible, cutoff)
  decreases items.size

  if items.size > 0 {
    last = items.size - 1
    split_has_most_merit(items[..last], dropped[..last], other[..last], earned, possible, cutoff)
    merit_step(items, dropped, earned, possible, cutoff)  // The last item adds the larger here,
    merit_step(items, other, earned, possible, cutoff)    // and either of the two here.
  }
}

proof fn split_is_best(
  category: Category,
  dropped: [Bool],
  earned: Int,
  possible: Int,
  cutoff: Int,
) {
  require is_split_at(category.items, dropped, earned, possible, cutoff)
  require earned == total_earned(category.items, dropped)
  require possible == total_possible(category.items, dropped)
  require cutoff == 0 or (cutoff < 0 and drop_count(dropped) == category.allowance)
  claim is_unbeaten(category, earned, possible)

  prove every other: List<Bool> {
    if is_allowed(category, other) {
      total_earned(category.items, other) * possible
        <= earned * total_possible(category.items, other)
    }
  } by {
    split_has_most_merit(category.items, dropped, other, earned, possible, cutoff)
    prove cutoff * drop_count(dropped) <= cutoff * drop_count(other)
  }
}
