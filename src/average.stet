// A category's average, after the best drops. Nothing can be proved about the Python that finds
// them, so its answer is checked here, and the claims say that only a best answer passes.
//
// A choice of drops has a Bool for each item, and totals are in hundredths of a point. All of this
// goes by what a score counts as, which may be more than was written.
import ./search { Score, Search }
import ./work { Category, Item, Points }

part proofs/average

// The average is `earned / possible`. If nothing has been scored, both are 0 and there isn't one.
pub type Average {
  pub readonly category: Category,
  pub readonly dropped: List<Bool>,
  pub readonly earned: Size,
  pub readonly possible: Size,
}
  claim is_allowed(@category, @dropped)
  claim @earned == total_earned(@category.items, @dropped)
  claim @possible == total_possible(@category.items, @dropped)

  // **Best drops.** No other choice that's allowed gives a higher average.
  claim is_unbeaten(@category, @earned, @possible)

  // Several choices may be best, and these two rules say which one the statement shows.
  claim drops_are_below_average(@category.items, @dropped, @earned, @possible)
  claim ties_go_to_first(@category.items, @dropped, @earned, @possible)

// **Protected work stays,** the allowance is kept to, and the last score is never dropped.
pub spec fn is_allowed(category: Category, dropped: [Bool]) -> Bool {
  takes_only_unprotected_scores(category.items, dropped)
    and drop_count(dropped) <= category.allowance
    and (total_possible(category.items, dropped) > 0 or not has_scores(category.items))
}

pub spec fn takes_only_unprotected_scores(items: [Item], dropped: [Bool]) -> Bool {
  dropped.size == items.size and every i, item in items {
    if dropped[i] { is_unprotected_score(item) }
  }
}

spec fn is_unprotected_score(item: Item) -> Bool {
  item.mark is :scored(_) and not item.is_protected
}

pub spec fn is_unbeaten(category: Category, earned: Int, possible: Int) -> Bool {
  every other: List<Bool> {
    if is_allowed(category, other) {
      total_earned(category.items, other) * possible
        <= earned * total_possible(category.items, other)
    }
  }
}

// A score is dropped only if it's below the average that's left.
spec fn drops_are_below_average(
  items: [Item],
  dropped: [Bool],
  earned: Int,
  possible: Int,
) -> Bool {
  dropped.size == items.size and every i, item in items {
    if dropped[i] { exact_surplus(item, earned, possible) < 0 }
  }
}

// Of two scores that fall equally short, the later one is never dropped in place of the earlier.
spec fn ties_go_to_first(items: [Item], dropped: [Bool], earned: Int, possible: Int) -> Bool {
  dropped.size == items.size and every later in 0..items.size, earlier in 0..later {
    if dropped[later] and not dropped[earlier] and not items[earlier].is_protected {
      exact_surplus(items[earlier], earned, possible)
        != exact_surplus(items[later], earned, possible)
    }
  }
}

// How many points a score is above the average, multiplied by `possible`.
spec fn exact_surplus(item: Item, earned: Int, possible: Int) -> Int {
  :scored(points) = item.mark else return 0
  counted_units(item, points) * possible - earned * item.possible.units
}

// **A zero counts as the floor,** no score counts as less, and any higher one counts as itself.
pub spec fn counted_units(item: Item, score: Points) -> Int {
  if score < item.floor { item.floor.units } else { score.units }
}

pub spec fn has_scores(items: [Item]) -> Bool {
  any item in items { item.mark is :scored(_) }
}

pub spec fn drop_count(dropped: [Bool]) -> Int { dropped.count(is_dropped => is_dropped) }

pub spec fn total_earned(items: [Item], dropped: [Bool]) -> Int {
  claim result >= 0

  if items.size == 0 or dropped.size != items.size { return 0 }
  last = items.size - 1
  total_earned(items[..last], dropped[..last])
    + if items[last].mark is :scored(points) and not dropped[last] {
      counted_units(items[last], points)
    } else {
      0
    }
}

pub spec fn total_possible(items: [Item], dropped: [Bool]) -> Int {
  claim result >= 0

  if items.size == 0 or dropped.size != items.size { return 0 }
  last = items.size - 1
  total_possible(items[..last], dropped[..last])
    + if items[last].mark is :scored(_) and not dropped[last] {
      items[last].possible.units
    } else {
      0
    }
}

// The search's answer failed its check, which means that search.py has a bug.
pub data WrongDrops {}

pub fn Average.best(category: Category) -> Average {
  claim if succeeds { result.category == category }

  var scores = List<Score>()
  for id, item in category.items {
    :scored(points) = item.mark else continue
    scores.push(Score {
      id,
      earned: item.counts_as(points).units,
      possible: item.possible.units,
      is_protected: item.is_protected,
    })
  }

  var dropped = List.filled(category.items.size, false)
  for id in Search.best_drops(scores, category.allowance) {
    if not (0 <= id < dropped.size) { fail WrongDrops {} }
    dropped[id] = true
  }

  Average.checked(category, dropped) else fail WrongDrops {}
}

// Returns none unless these drops are allowed, as good as any, and the right ones in a tie.
fn Average.checked(category: Category, dropped: [Bool]) -> Average? {
  require dropped.size == category.items.size
  claim if result is some(average) { average.category == category }

  items = category.items
  used = dropped.count(is_dropped => is_dropped)
  if used > category.allowance { return none }

  (earned, possible) = totals(items, dropped)
  if possible == 0 and items.any(item => item.mark is :scored(_)) { return none }

  // Every dropped score's surplus has to be at or below the cutoff, and every other that could be
  // dropped at or above it. While there's a drop to spare, no score may be kept that pulls the
  // average down, so the cutoff is 0.
  var cutoff = i128(0)
  if used == category.allowance {
    for i, item in items {
      if can_drop(item) and not dropped[i] { cutoff = min(cutoff, surplus(item, earned, possible)) }
    }
  }

  // Once a score at the cutoff has been kept, no later one there may be dropped.
  var is_tie_kept = false
  for i, item in items {
    invariant is_split_at(items[..i], dropped[..i], earned, possible, cutoff)
    invariant drops_are_below_average(items[..i], dropped[..i], earned, possible)
    invariant ties_go_to_first(items[..i], dropped[..i], earned, possible)
    invariant is_tie_kept or every j in 0..i {
      dropped[j] or not can_drop(items[j]) or exact_surplus(items[j], earned, possible) > cutoff
    }

    own = surplus(item, earned, possible)
    if dropped[i] {
      if not can_drop(item) or own >= 0 or own > cutoff { return none }
      if own == cutoff and is_tie_kept { return none }
    } else if can_drop(item) {
      if own < cutoff { return none }
      if own == cutoff { is_tie_kept = true }
    }
  }

  proof split_is_best(category, dropped, earned, possible, cutoff)
  Average { category, dropped, earned, possible }
}

fn can_drop(item: Item) -> Bool { item.mark is :scored(_) and not item.is_protected }

fn totals(items: [Item], dropped: [Bool]) -> (Size, Size) {
  require dropped.size == items.size
  claim result.0 == total_earned(items, dropped) and result.1 == total_possible(items, dropped)

  var earned: Size = 0, possible: Size = 0
  for i, item in items {
    if item.mark is :scored(points) and not dropped[i] {
      earned += item.counts_as(points).units
      possible += item.possible.units
    }
  }

  (earned, possible)
}

// How far a score is above the average `earned / possible`, multiplied by `possible`.
fn surplus(item: Item, earned: Size, possible: Size) -> i128 {
  claim result == exact_surplus(item, earned, possible)

  :scored(points) = item.mark else return 0
  i128(item.counts_as(points).units) * possible - i128(earned) * item.possible.units
}
