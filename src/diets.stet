// Shares the cold store among classes with different diets, so that as many children as possible
// are fed. It's a flow, from each diet to the meals that are safe for it.
import graph { Flow, Network }
import ./kitchen { Class, Stock }
import ./serving { ColdStore }

// The children of each diet who need a cold meal.
pub type Demand = List<Int>

// The diets of some classes. A diet says which of the store's meals are safe.
pub type Diets { store: ColdStore, diets: List<List<Bool>> }

pub fn Diets.new(classes: [Class], store: ColdStore) -> Diets {
  Diets { store, diets: Set.of(classes.map(class => store.diet(class))).keys() }
}

// Returns the class's position in a Demand.
pub fn Diets.position(self, class: Class) -> Size {
  @diets.find(@store.diet(class)) else panic("the class was given to Diets.new")
}

pub fn Diets.demand(self, classes: [Class]) -> Demand {
  var demand: Demand = List.filled(@diets.size, 0)
  for class in classes { demand[@position(class)] += class.portions }
  demand
}

const source = 0
const sink = 1

// The first edges go from each diet to each meal, in that order. The store's first meals cost
// least, so they're used up first.
fn Diets.flow(self, demand: Demand) -> Flow {
  meals = @store.meals
  (first_diet, first_meal) = (sink + 1, sink + 1 + @diets.size)
  var edges = List<(Int, Int)>(), capacities = List<u32>(), costs = List<u32>()
  for diet, is_safe in @diets {
    for at, meal in meals {
      edges.push((first_diet + diet, first_meal + at))
      capacities.push(if is_safe[at] { u32(meal.portions) } else { 0 })
      costs.push(u32(at))
    }
  }

  for diet, children in demand {
    edges.push((source, first_diet + diet))
    capacities.push(u32(min(children, Int(u32.max_value()))))
  }

  for at, meal in meals {
    edges.push((first_meal + at, sink))
    capacities.push(u32(meal.portions))
  }

  costs.grow_to(edges.size, 0)
  network = Network.from_edges(first_meal + meals.size, edges) else panic("every node exists")
  network.min_cost_flow(source, sink, capacities, costs, demand.sum())
}

// Returns how many children have to go without, however the meals are shared.
pub fn Diets.unfed(self, demand: Demand) -> Int { demand.sum() - @flow(demand).total }

// Returns whether the whole class could eat cold without leaving any more children unfed.
pub fn Diets.could_also_feed(self, others: Demand, class: Class) -> Bool {
  var all = copy others
  all[@position(class)] += class.portions
  @unfed(all) == @unfed(others)
}

// The portions of each meal that are set aside for each diet.
pub type Allotment { diets: Diets, portions: List<u32> }

pub fn Diets.allot(self, demand: Demand) -> Allotment {
  Allotment { diets: self, portions: @flow(demand).edge_flows }
}

// Takes the class's share out of its diet's, and returns it by the store's meals.
pub fn Allotment.hand_out(edit self, class: Class) -> List<Stock> {
  meal_count = @diets.store.meals.size
  first = @diets.position(class) * meal_count
  var share = List<Stock>(), unfed = u32(class.portions)
  for edit left in @portions[first..first + meal_count] {
    given = min(unfed, left)
    left -= given
    unfed -= given
    share.push(Stock(given))
  }

  share
}
