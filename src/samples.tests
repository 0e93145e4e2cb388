// Short ways to write a student's work in a test.
import ./work { Category, Item, Mark, Points, Possible, Weight }

pub fn item(mark: Mark, possible: Possible) -> Item {
  Item { name: "", possible, floor: 0, is_protected: false, mark }
}

pub fn scored(points: Points, possible: Possible) -> Item { item(:scored(points), possible) }

pub fn protected(take item: Item) -> Item { Item { ..item, is_protected: true } }

pub fn floored(take item: Item, floor: Points) -> Item { Item { ..item, floor } }

pub fn category(items: [Item], allowance: Size = 0, weight: Weight = 1) -> Category {
  Category { name: "", weight, allowance, items }
}

// For generated tests. The numbers are small, so that ties are common.
type UpToTwelve = Int where 0 <= it <= 12
type OneToTen = Int where 1 <= it <= 10
type UpToThree = Int where 0 <= it <= 3
type SmallItems = List<SmallItem> where it.size <= 7

// An item with no points is excused. Its floor is a number of quarters of the points possible.
pub data SmallItem {
  points: UpToTwelve?,
  possible: OneToTen,
  floor: UpToThree?,
  is_protected: Bool,
}

pub data SmallCategory { items: SmallItems, allowance: UpToThree, weight: UpToThree }

pub fn SmallCategory.category(self) -> Category {
  items = @items.map(small => Item {
    name: "",
    possible: Possible(small.possible),
    floor: Points.units(small.possible * 25 * (small.floor else 0)),
    is_protected: small.is_protected,
    mark: if small.points is some(points) { :scored(Points(points)) } else { :excused },
  })

  category(items, @allowance, Weight(@weight))
}

pub type SmallWork = List<SmallCategory> where it.size <= 4

pub fn work_of(small: SmallWork) -> List<Category> { small.map(each => each.category()) }

// Work in the middle of term. Each bit of `to_come` says whether an item is to come, and those that
// are lose a quarter of a point, so that a percentage of them has to be rounded.
pub data SmallTerm { small: SmallWork, to_come: u32 }

pub fn SmallTerm.work(self) -> List<Category> {
  var categories = work_of(@small), bits = @to_come
  for edit each in categories {
    for edit drawn in each.items {
      if bits % 2 == 1 {
        drawn = Item { ..drawn, possible: drawn.possible - 0.25, mark: :pending }
      }

      bits /= 2
    }
  }

  categories
}
