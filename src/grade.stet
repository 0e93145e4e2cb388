// A course grade, which is the weighted mean of the categories' averages.
import big { Integer }
import ./average { Average }
import ./work { Category, Number }

pub type Percent = Number

// `percent` is the exact grade, rounded down. Letter boundaries have as many places as it does, so
// it reaches one just when the exact grade does. It's none if nothing with any weight is scored.
pub type Grade { pub readonly averages: List<Average>, pub readonly percent: Percent? }
  claim is_percent_of(@percent, weighted_sum(@averages))
  claim if @percent is some(percent) { percent >= 0 }

// The weights times the averages add up to `top / bottom`, and the weights alone to `weight`.
pub spec data WeightedSum { top: Int, bottom: Int, weight: Int }

// A category with no scores is left out, along with its weight.
pub spec fn weighted_sum(averages: [Average]) -> WeightedSum {
  claim result.top >= 0 and result.bottom > 0 and result.weight >= 0

  last = averages.last() else return WeightedSum { top: 0, bottom: 1, weight: 0 }
  rest = weighted_sum(averages[..averages.size - 1])
  if last.possible == 0 { return rest }
  weight = last.category.weight.units
  WeightedSum {
    top: rest.top * last.possible + rest.bottom * weight * last.earned,
    bottom: rest.bottom * last.possible,
    weight: rest.weight + weight,
  }
}

pub spec fn is_percent_of(percent: Percent?, sum: WeightedSum) -> Bool {
  units = percent?.units else return sum.weight == 0
  whole = sum.bottom * sum.weight
  sum.weight > 0 and units * whole <= sum.top * 10_000 < (units + 1) * whole
}

pub spec fn Grade.work(self) -> [Category] { @averages.map(average => average.category) }

pub fn Grade.of(work: [Category]) -> Grade {
  claim if succeeds { result.work() == work }

  var averages = List<Average>()
  for category in work { averages.push(Average.best(category)) }

  Grade.from_averages(averages)
}

pub fn Grade.from_averages(take averages: List<Average>) -> Grade {
  claim result.averages == old averages

  // The common denominator is a product over the categories, which soon outgrows an i128.
  var top = Integer.from_int(0), bottom = Integer.from_int(1), total_weight = 0
  for i, average in averages {
    invariant weighted_sum(averages[..i])
      == WeightedSum { top: top.value(), bottom: bottom.value(), weight: total_weight }

    if average.possible == 0 { continue }
    weight = average.category.weight.units
    top = top.mul_int(average.possible).add(bottom.mul_int(weight).mul_int(average.earned))
    bottom = bottom.mul_int(average.possible)
    total_weight += weight
  }

  if total_weight == 0 { return Grade { averages, percent: none } }
  Grade { averages, percent: percent_of(top, bottom.mul_int(total_weight)) }
}

// Rounds down, so that a grade is never shown at a boundary that it falls short of.
pub fn percent_of(share: Integer, whole: Integer) -> Percent {
  proved require whole.value() > 0
  claim result.units * whole.value() <= share.value() * 10_000 < (result.units + 1) * whole.value()

  division = share.mul_int(10_000).div_rem_floor(whole) else panic("the whole is above 0")
  Percent.units(division.quotient.to_int() else panic("the range of Points limits a percentage"))
}
