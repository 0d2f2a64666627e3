import ./samples

// Hillside's classes are 22 and 25 for lasagne and carrots, and 6 who avoid gluten.
fn serve_hillside(dishes: [Str], edit store: ColdStore) -> List<Text> {
  trays = dishes.map(dish => samples.tray_on_van(dish))
  servings = serve(samples.small().vans[0].schools[0], trays, [:hot, :hot, :hot], edit store)
  servings.map(serving => {
    cold = serving.cold.filter(meal => meal.portions > 0).map(meal => "{meal.portions} {meal.name}")
    "{serving.hot} hot, [{cold.join(", ")}], {serving.missing} missing"
  })
}

test "everyone eats hot when every tray is on the van" {
  var store = ColdStore.new(samples.small())
  expect serve_hillside(["Lasagne", "Lasagne", "Rice bake", "Carrots", "Carrots"], edit store)
    == ["22 hot, [], 0 missing", "25 hot, [], 0 missing", "6 hot, [], 0 missing"]
  expect store.meals.map(meal => meal.portions) == [40, 10]
}

test "a class that's short of one dish eats cold, all together" {
  var store = ColdStore.new(samples.small())
  expect serve_hillside(["Lasagne", "Carrots", "Carrots"], edit store) == [
    "22 hot, [], 0 missing",
    "0 hot, [25 Cheese roll], 0 missing",
    "0 hot, [6 Bean salad], 0 missing",
  ]
}

test "portions are missing once the safe cold meals have run out" {
  var store = ColdStore.new(samples.small())
  expect serve_hillside([], edit store) == [
    "0 hot, [22 Cheese roll], 0 missing",
    "0 hot, [18 Cheese roll, 7 Bean salad], 0 missing",
    "0 hot, [3 Bean salad], 3 missing",
  ]
}

test "a share that's unsafe, too large or too small is put right" {
  var store = ColdStore.new(samples.small())
  proposed: List<Proposal> = [:cold([0, 3]), :cold([99, 99]), :cold([6, 0])]
  servings = serve(samples.small().vans[0].schools[0], [], proposed, edit store)
  expect servings.map(serving => serving.cold.map(meal => meal.portions))
    == [[19, 3], [21, 4], [0, 3]]
}

test "the meal that everyone can eat is given out last" {
  var today = samples.small()
  today.cold_meals.reverse()
  expect ColdStore.new(today).meals.map(meal => meal.name) == ["Cheese roll", "Bean salad"]
}

test "a tray only counts if it's on the van, and for that school" {
  trays = [samples.tray_on_van("Lasagne"), samples.tray_of("Lasagne")]
  expect spare_portions(trays, "Hillside", "Lasagne", []) == 24
  expect spare_portions(trays, "Riverbank", "Lasagne", []) == 0
}
