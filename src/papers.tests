// Reads the papers of generated days back, and compares them with what the staff saw and did.
import ./clock { Time }
import ./documents
import ./generated { any_kitchen, maybe_with_limits, maybe_with_waits }
import ./instructions
import ./kitchen { Class, Kitchen, School }
import ./shift { Departure, Shift }
import ./staff { RealTray, Staff, split_at, work_day }

fn number(text: Str) -> Int { text.to_int() else panic("\"{text}\" isn't a number") }

// Returns the cells of each row below the heading.
fn rows(block: Str) -> List<List<Text>> {
  block.lines()[1..].map(line => {
    line.split_text("  ").filter(cell => not cell.is_blank()).map(cell => "{cell.trim()}")
  })
}

fn totals_line(name: Str, portions: (Int, Int, Int)) -> Text {
  (hot, cold, missing) = portions
  "{name}: {hot + cold + missing} ordered = {hot} hot + {cold} substituted + {missing} missing"
}

// What one school's classes are given, by its loading list.
data Shares {
  hot: Int = 0,
  cold: Int = 0,
  missing: Int = 0,
  by_food: Map<Text, Int> = Map(),  // Portions of each dish and cold meal.
}

type Clerk {
  today: Kitchen,
  stock: Map<Text, Int>,
  totals: List<Text> = [],
  cold_orders: List<Text> = [],
  in_all: (Int, Int, Int) = (0, 0, 0),
}

fn Clerk.new(today: Kitchen) -> Clerk {
  Clerk { today, stock: Map.of(today.cold_meals, meal => (meal.name, Int(meal.portions))) }
}

fn Clerk.read_class(edit self, school: Str, class: Class, row: [Text], edit shares: Shares) {
  expect row.size == 6 and row[0] == class.name and number(row[1]) == class.portions
  (hot, cold, missing) = (number(row[2]), number(row[3]), number(row[4]))
  expect hot + cold + missing == class.portions
  shares.hot += hot
  shares.cold += cold
  shares.missing += missing

  (meal, diet) = row[5].cut_text(" (avoids ")
  expect (diet?.trim_suffix(")") else "") == class.avoids.join(", ")
  if hot > 0 {
    expect hot == class.portions and meal == class.meal.join(", ")
    for dish in class.meal { shares.by_food.get_or_insert(dish, 0) += hot }
    return
  }

  @cold_orders.push("{school}, {class.name}: {meal}")
  safe = @today.cold_meals.filter(each => not each.contains.any(part => class.avoids.has(part)))
  var named_cold = 0, named_missing = 0
  for part in meal.split_text(", ") {
    (digits, name) = split_at(part, " ")
    if name == "MISSING" {
      named_missing += number(digits)
      continue
    }

    expect safe.any(each => each.name == name) and number(digits) <= @stock[name]
    named_cold += number(digits)
    shares.by_food.get_or_insert(name, 0) += number(digits)
    @stock[name] -= number(digits)
  }

  expect (named_cold, named_missing) == (cold, missing)
  if missing > 0 { expect safe.all(each => @stock[each.name] == 0) }
}

// What's loaded is the trays that are on the van, and just the cold meals that the classes get.
fn Clerk.check_load(self, block: Str, on_van: [RealTray], shares: Shares) {
  var expected = List<List<Text>>()
  for dish in @today.dishes {
    ids = on_van.filter(tray => tray.dish.name == dish.name).map(tray => tray.id)
    portions = ids.size * dish.portions_per_tray
    spare = portions - (shares.by_food.get(dish.name) else 0)
    expect spare >= 0
    if portions > 0 {
      expected.push([dish.name, "{portions}", "{spare}", ids.join(" ")])
    }
  }

  for meal in @today.cold_meals {
    if shares.by_food.get(meal.name) is some(portions) {
      expected.push([meal.name, "{portions}", "0", "cold"])
    }
  }

  expect rows(block).sorted() == expected.sorted()
}

fn Clerk.check_school(edit self, school: School, blocks: [Str], trays: [RealTray]) {
  var shares = Shares {}
  classes = rows(blocks[2])
  expect classes.size == school.classes.size
  for at, class in school.classes { @read_class(school.name, class, classes[at], edit shares) }

  expect blocks[0] == totals_line(school.name, (shares.hot, shares.cold, shares.missing))
  @totals.push(blocks[0])
  @in_all = (@in_all.0 + shares.hot, @in_all.1 + shares.cold, @in_all.2 + shares.missing)
  on_van = trays.filter(tray => tray.school == school.name and tray.place == tray.van)
  @check_load(blocks[1], on_van, shares)
}

fn reason_for(order: Str, tray: RealTray) -> Text {
  if order.starts_with("Done too early") { return "it was done too early for its van" }
  if order.starts_with("Not done") { return "it wasn't done in {tray.minutes_in_oven} minutes" }
  "it was too long on the bench"
}

// Returns the rest of each of the record's lines that starts with these words.
fn entries(record: Str, words: Str) -> List<Text> {
  record.lines().filter_map(line => line.strip_prefix("  {words} ").map(rest => "{rest}"))
}

fn check_replacements(record: Str, tray: RealTray, trays: [RealTray]) {
  expect entries(record, "Replaces")
    == trays.filter(each => each.id == tray.replaces).map(each => each.id)
  expect entries(record, "Replaced by")
    == trays.filter(each => each.replaces == tray.id).map(each => each.id)
}

fn check_usage(record: Str, tray: RealTray, left_at: Int) {
  var expected = List<Text>()
  if tray.place == tray.van and (tray.first_done, tray.cooked_in) is (some(done), some(cooked_in)) {
    for (kind, used, limit) in [
      ("cook", cooked_in, tray.dish.max_cook_minutes),
      ("bench", tray.minutes_on_bench, tray.dish.max_bench_minutes),
      ("warm", left_at - done, tray.dish.max_warm_minutes),
    ] {
      if limit is some(most) { expected.push("{used} of {most} minute of its {kind} limit") }
    }
  }

  expect entries(record.replace("minutes", "minute"), "Used") == expected
}

fn check_record(record: Str, tray: RealTray) {
  var moves = List<(Text, Text)>(), readings = List<(Text, Int)>()
  for line in record.lines()[1..] {
    (clock_time, entry) = split_at(line.trim(), " ")
    time = Time.read(clock_time) else continue
    if entry.trim().strip_prefix("probe") is some(row) {
      for offset, shown in row.words().list() {
        if shown != "-" {
          readings.push((clock.show(time.minute + offset), number(shown)))
        }
      }
    } else {
      moves.push((clock_time, entry.trim().trim_prefix("to ")))
    }
  }

  expect moves == tray.moves and readings == tray.readings

  kept_warm = tray.moves.first_where(move => move.1.starts_with("Cabinet") or move.1 == tray.van)
  outcome = if kept_warm is some((at, _)) {
    "released at {at}"
  } else if tray.thrown_for is some(order) {
    "THROWN AWAY at {moves[moves.size - 1].0}, as {reason_for(order, tray)}"
  } else if tray.first_done is some(at) {
    "NOT RELEASED, as it was done at {clock.show(at)} but lost its hold while waiting"
  } else if tray.moves.size > 1 {
    "NOT RELEASED, as it wasn't done in time"
  } else {
    "NOT COOKED"
  }

  dish = tray.dish
  expect record.starts_with("{tray.id} {dish.name} for {tray.school}: {outcome}\n")
  expect record.contains("Needs {dish.core_c}°C for {dish.hold_minutes} minute")
  expect record.contains("in an oven at {dish.oven_min_c} to {dish.oven_max_c}°C\n")
  for (heading, allergens) in [("Contains", dish.contains), ("Free from", dish.free_from)] {
    expect record.contains("\n  {heading} {allergens.join(", ")}\n") == (allergens.size > 0)
  }
}

fn Clerk.check_van(edit self, workers: Staff, day: Shift, departure: Departure) {
  van = @today.vans[departure.van]
  list = documents.loading_list(day, departure).text
  blocks = list.split_text("\n\n").list()
  expect blocks.size == 1 + 3 * van.schools.size
  left_at = workers.left_at["the {van.name} van"]
  late = left_at - van.leaves.minute
  expect list.lines()[0].replace("minutes", "minute")
    == "Loading list for the {van.name} van, leaving at {clock.show(left_at)}"
      + if late == 0 { "" } else { ", {late} minute late" }
  for at, school in van.schools { @check_school(school, blocks[1 + 3 * at..], workers.trays) }

  cooking = documents.cooking_records(day, departure.van).text
  records = cooking.split_text("\n\n").list()
  trays = workers.trays.filter(tray => tray.van == "the {van.name} van")
  expect records.size == 1 + trays.size and not cooking.contains("UNFINISHED")
  for at, tray in trays {
    check_record(records[1 + at], tray)
    check_replacements(records[1 + at], tray, trays)
    check_usage(records[1 + at], tray, left_at)
  }
}

test "the papers and the totals say what the staff saw and did" (_run: Int) {
  today = maybe_with_waits(maybe_with_limits(any_kitchen()))
  var clerk = Clerk.new(today)
  day = work_day(today, (workers, so_far, notices) => {
    for notice in notices {
      if notice is :van_left(departure) { clerk.check_van(workers, so_far, departure) }
    }

    expect workers.cold_orders == clerk.cold_orders
  })

  expect clerk.totals.size == today.vans.sum(van => van.schools.size)
  lines = clerk.totals + [totals_line("In all", clerk.in_all)]
  expect instructions.summary(day) == "\n{lines.join("\n")}\n"
}
