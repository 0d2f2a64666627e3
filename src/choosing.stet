// Chooses whom to cook for, when the ovens can't cook for all of a van's classes.
import ./cargo { Cargo, Order, largest_first, orders_in }
import ./diets { Diets }
import ./forecast { Forecaster, Shortfall }
import ./kitchen { Van }
import ./serving { ColdStore }
import ./timetable { Timetable }

// Puts last the classes that the store could feed all at once, and first those that it couldn't
// feed even alone.
fn by_need(orders: [Order], store: ColdStore) -> List<Order> {
  from orders

  diets = Diets.new(orders.map(order => order.class), store)
  var covered = diets.demand([]), ranks = List<(Bool, Bool, Int)>()
  for at, order in reverse orders {
    class = order.class
    var more = copy covered
    more[diets.position(class)] += class.portions
    is_covered = diets.unfed(more) == 0
    if is_covered { covered = more }
    ranks.push((is_covered, store.safe_portions(class) >= class.portions, at))
  }

  ranks.sorted().map(rank => orders[rank.2])
}

// Every choice of classes is tried for a van with up to this many.
const few_classes = 6

// Returns each choice of classes to cook for that would leave less than this shortfall, best first.
fn better_choices(orders: [Order], store: ColdStore, to_beat: Shortfall) -> List<List<Order>> {
  diets = Diets.new(orders.map(order => order.class), store)
  var ranked = List<(Shortfall, List<Order>)>()
  for cold_bits in 0..1 << orders.size {
    var hot = List<Order>(), cold = diets.demand([])
    for at, order in orders {
      if ((cold_bits >> (orders.size - 1 - at)) & 1) == 0 {
        hot.push(order)
      } else {
        cold[diets.position(order.class)] += order.class.portions
      }
    }

    shortfall = Shortfall { missing: diets.unfed(cold), not_hot: cold.sum() }
    if shortfall < to_beat { ranked.push((shortfall, hot)) }
  }

  ranked.sorted_by(choice => choice.0).map(choice => choice.1)
}

// Returns the cargo with the chosen classes' meals. Taking the classes by need stands unless
// another choice does better. `store` is what earlier vans will leave. No racks stay booked.
pub fn choose(
  van: Van,
  cargo: Cargo,
  store: ColdStore,
  edit timetable: Timetable,
  edit forecaster: Forecaster,
) -> Cargo {
  listed = orders_in(van)
  orders = by_need(listed, store)
  usual = cargo.in_turn(orders, edit timetable)
  to_beat = forecaster.foresee(van, usual.food(), store).shortfall
  if orders.size <= few_classes {
    for hot in better_choices(orders, store, to_beat) {
      if cargo.fit(hot, edit timetable) is some(better) { return better }
    }
  } else {
    other = cargo.in_turn(largest_first(listed), edit timetable)
    if forecaster.foresee(van, other.food(), store).shortfall < to_beat { return other }
  }

  usual
}
