// One student's work, by category.

pub type Number = Decimal(2)

pub fn short(number: Number) -> Text { number.text().without_trailing_zeros() }

// The upper limit is far above any real course's, and keeps the totals within an Int.
pub type Points = Number where 0 <= it <= 1_000_000
pub type Possible = Number where 0 < it <= 1_000_000
pub type Weight = Number where 0 <= it <= 1_000_000

pub type WholePercent = Int where 0 <= it <= 100

// Rounds up, to a score that a teacher could enter.
pub fn share_of(possible: Possible, percent: WholePercent) -> Points {
  Points.units((percent * possible.units).ceil_div(100))
}

// Pending work is still to come. A score above the points possible is extra credit.
pub type Mark = scored(Points) | excused | pending

// `floor` is what a zero counts as.
pub data Item { name: Text, possible: Possible, floor: Points, is_protected: Bool, mark: Mark }

// A score below the floor is lifted just as a zero is, or handing work in could lower a grade.
pub fn Item.counts_as(self, score: Points) -> Points {
  claim result == if score < @floor { @floor } else { score }

  max(score, @floor)
}

// Up to `allowance` of the items may be dropped.
pub data Category { name: Text, weight: Weight, allowance: Size, items: List<Item> }

pub data Student { name: Text, work: List<Category> }
