// A choice of drops can be carried over to any list of items that has the same scores, where it
// gives the same totals. So neither list's best average can be above the other's.
part of fairness

// The choice, without its entries for the items that have no score.
spec fn narrowed(items: [Item], dropped: [Bool]) -> [Bool] {
  if items.size == 0 or dropped.size != items.size { return [] }
  last = items.size - 1
  rest = narrowed(items[..last], dropped[..last])
  if items[last].mark is :scored(_) { rest + [dropped[last]] } else { rest }
}

// The reverse: a choice among the scores, with an entry put back for each of the other items.
spec fn widened(items: [Item], dropped: [Bool]) -> [Bool] {
  claim result.size == items.size

  if items.size == 0 { return [] }
  last = items.size - 1
  if items[last].mark is :scored(_) and dropped.size > 0 {
    widened(items[..last], dropped[..dropped.size - 1]) + [dropped[dropped.size - 1]]
  } else {
    widened(items[..last], dropped) + [false]
  }
}

spec fn is_same_choice(items: [Item], dropped: [Bool], others: [Item], theirs: [Bool]) -> Bool {
  takes_only_unprotected_scores(items, dropped)
    and takes_only_unprotected_scores(others, theirs)
    and drop_count(dropped) == drop_count(theirs)
    and total_earned(items, dropped) == total_earned(others, theirs)
    and total_possible(items, dropped) == total_possible(others, theirs)
}

proof fn narrowing_keeps_choice(items: [Item], dropped: [Bool]) {
  require takes_only_unprotected_scores(items, dropped)
  claim is_same_choice(items, dropped, scored_only(items), narrowed(items, dropped))
  decreases items.size

  if items.size > 0 {
    last = items.size - 1
    rest = items[..last]
    narrowing_keeps_choice(rest, dropped[..last])
  }
}

proof fn widening_keeps_choice(items: [Item], theirs: [Bool]) {
  require takes_only_unprotected_scores(scored_only(items), theirs)
  claim is_same_choice(items, widened(items, theirs), scored_only(items), theirs)
  decreases items.size

  if items.size > 0 {
    last = items.size - 1
    rest = items[..last]
    if items[last].mark is :scored(_) {
      fewer = theirs[..theirs.size - 1]
      widening_keeps_choice(rest, fewer)
    } else {
      widening_keeps_choice(rest, theirs)
    }
  }
}

proof fn has_total_just_when_scored(average: Average) {
  claim (average.possible > 0) == (scored_only(average.category.items).size > 0)
  claim has_scores(average.category.items) == (average.possible > 0)
}

proof fn average_carries_over(one: Average, other: Average) {
  require have_same_rules(one.category, other.category)
  require scored_only(one.category.items) == scored_only(other.category.items)
  claim is_no_higher(one, other)

  choice = narrowed(one.category.items, one.dropped)
  narrowing_keeps_choice(one.category.items, one.dropped)
  widening_keeps_choice(other.category.items, choice)
  has_total_just_when_scored(one)
  has_total_just_when_scored(other)
  prove is_allowed(other.category, widened(other.category.items, choice))
}

proof fn never_higher(one: Grade, other: Grade) {
  require have_same_scores(one.work(), other.work())
  claim (one.percent is none) == (other.percent is none)
  claim if one.percent is some(low) and other.percent is some(high) { low <= high }

  prove every i in 0..one.averages.size { is_no_higher(one.averages[i], other.averages[i]) } by {
    average_carries_over(one.averages[i], other.averages[i])
  }

  grade_rises(one, other)
}
