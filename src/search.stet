// Asks Python which scores to drop from one category. search.py answers the port.

// `earned` and `possible` may be in any unit, as long as it's the same for all the scores.
pub data Score { id: Int, earned: Int, possible: Int, is_protected: Bool }

pub port Search {
  // Returns the ids of up to `allowance` scores, whose removal leaves the highest average.
  best_drops(scores: [Score], allowance: Size) readonly -> List<Int>
}
