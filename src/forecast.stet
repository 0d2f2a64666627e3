// What a van's children would eat if it left with certain food. Plans are compared by this.
import ./hot_food { HotFood, SchoolDish }
import ./kitchen { Stock, Van }
import ./rationing
import ./serving { ColdStore }

// The children who get no meal, and those who get no hot one. Less is better, in that order.
pub data Shortfall { missing: Int = 0, not_hot: Int = 0 }

pub Shortfall is Ordered

// `spare` is the hot food that no class eats, and `store` is what's left for later vans.
pub data Outlook { shortfall: Shortfall = Shortfall {}, spare: HotFood, store: ColdStore }

// The food is shared out just as it will be when the van leaves.
pub fn work_out(van: Van, food: HotFood, store: ColdStore) -> Outlook {
  var outlook = Outlook { spare: food, store: copy store }
  for stop, proposals in rationing.share_out(van.schools, food, store) {
    school = van.schools[stop]
    for at, class in school.classes {
      match proposals[at] {
        :hot => for dish in class.meal {
          was_there = outlook.spare.remove(SchoolDish { school: school.name, dish }, class.portions)
          if not was_there { panic("a class is only proposed food that's on the van") }
        }
        :cold(share) => {
          outlook.shortfall.missing += outlook.store.cold_serving(class, share).missing
          outlook.shortfall.not_hot += class.portions
        }
      }
    }
  }

  outlook
}

// Sharing food out is slow, and the plan asks much the same each minute, so the answers are kept.
// One of these serves one kitchen.
pub type Forecaster { answers: Map<Question, Outlook> }

data Question { van: Text, food: List<(SchoolDish, Size)>, stock: List<Stock> }

pub fn Forecaster.new() -> Forecaster { Forecaster { answers: Map() } }

pub fn Forecaster.foresee(edit self, van: Van, food: HotFood, store: ColdStore) -> Outlook {
  question = Question {
    van: van.name,
    food: food.listed(),
    stock: store.meals.map(meal => meal.portions),
  }

  @answers.get_or_insert_by(question, () => work_out(van, food, store))
}
