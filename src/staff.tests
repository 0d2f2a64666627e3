// Staff who know only the kitchen file, and do just what each printed line says. They label their
// own trays and make up what the ovens report, so nothing that they check comes from the program.
// Unlike the simulator's, their probes dip, and their ovens go silent or report the wrong trays.
import ./clock { Minute }
import ./generated { any_kitchen, maybe_with_limits, maybe_with_waits, pick }
import ./hunger
import ./instructions
import ./kitchen { ColdMeal, Dish, Kitchen, Van }
import ./ovens { Report }
import ./shift { Notice, Shift }
import ./tray { Celsius }

// Places go by the names that are printed.
pub data RealTray {
  id: Text,
  dish: Dish,
  school: Text,
  van: Text,
  leaves: Minute,
  deadline: Int,
  place: Text = "the fridge",
  hot_readings: Int = 0,  // In a row, in the oven that it's in now.
  first_done: Minute? = none,
  minutes_in_oven: Int = 0,
  cooked_in: Int? = none,  // How long it took to be done, in the oven that it was last put in.
  minutes_on_bench: Int = 0,
  minutes_unheated: Int = 0,  // Since its last reading.
  thrown_for: Text? = none,   // The words that it was thrown away with.
  replaces: Text? = none,
  is_known_slow: Bool = false,
  is_known_silent: Bool = false,
  was_ever_slow: Bool = false,
  is_sluggish: Bool,               // Most of its readings are cool.
  moves: List<(Text, Text)> = [],  // The time and the place.
  readings: List<(Text, Int)> = [],
}

table Condition | news: Str {
  working       | " is working again"
  failed        | " has FAILED"
  silent        | " isn't answering, so load nothing into it"
}

pub type Staff {
  pub readonly today: Kitchen,
  pub readonly trays: List<RealTray>,
  pub readonly cold_orders: List<Text> = [],        // Such as "Hillside, 2A: 25 Cheese roll".
  pub readonly left_at: Map<Text, Minute> = Map(),  // For each van that has gone.
  stock: List<ColdMeal>,
  conditions: Map<Text, Condition>,
  announced: Map<Text, Condition> = Map(),  // The latest news of each oven.
  vans_here: Set<Text> = Set(),
  settings: List<(Text, Int)> = [],  // The oven temperatures that were given this minute.
  warnings_due: List<Text> = [],  // The lines that this minute's readings call for.
  hopeless: List<Text> = [],  // The trays that this minute's readings say to set aside.
  to_replace: List<Size> = [],  // The trays that were thrown away this minute.
  nearly_done: List<Text> = [],  // By this minute's readings, if no limit rules them out.
  holds: List<Text> = [],  // This minute's lines that hold a van.
  cold_due: List<Text> = [],  // This minute's cold orders, until they're taken from the stock.
}

// Returns the warning that this minute calls for, if staff haven't had it already.
fn RealTray.warning(edit self, condition: Condition, reading: Celsius?) -> Text? {
  @minutes_in_oven += 1
  was_known_silent = replace(edit @is_known_silent, condition is :working and reading is none)
  if @is_known_silent and not was_known_silent {
    return "Check the silent probe: {@dish.name} {@id}"
  }

  celsius = try reading
  is_overdue = 100 * @minutes_in_oven >= 120 * @dish.cook_minutes
  if @is_known_slow or not is_overdue or celsius >= @dish.core_c { return none }
  @is_known_slow = true
  @was_ever_slow = true
  "Running slow, at {celsius}°C: {@dish.name} {@id}"
}

// The usual rate takes food from 4°C to its temperature in the time that isn't spent holding, and
// food may be anything up to a degree warmer than its probe shows.
fn RealTray.could_be_done(self, celsius: Celsius, minutes: Int) -> Bool {
  if celsius >= @dish.core_c { return @hot_readings + minutes > @dish.hold_minutes }
  to_heat = minutes - @dish.hold_minutes
  usual = @dish.cook_minutes - @dish.hold_minutes
  (celsius + 1) * usual + to_heat * (@dish.core_c - 4) > @dish.core_c * usual
}

// Returns the instruction that the tray's limits call for, if any.
fn RealTray.throw_order(self, now: Minute) -> Text? {
  if @place == "the bench" and @minutes_on_bench > (@dish.max_bench_minutes else 9999) {
    return "Too long on the bench, so throw away"
  }

  if not @place.starts_with("Oven") { return none }
  if @is_warm_too_long(max(now, @leaves)) {
    return "Done too early for {@van}, so throw away from {@place}"
  }

  if @cooked_in is none and @minutes_in_oven == @dish.max_cook_minutes {
    return "Not done in {@minutes_in_oven} minutes, so throw away from {@place}"
  }

  none
}

fn RealTray.is_warm_too_long(self, leaving: Int) -> Bool {
  @first_done is some(done) and leaving - done > (@dish.max_warm_minutes else 9999)
}

// Is there a minute, by the deadline, when it could be done and its van leave with no limit passed?
fn RealTray.could_be_sent(self, aboard: [RealTray], now: Minute) -> Bool {
  (_, celsius) = @readings.last() else panic("it has just been read")
  for leaving in now + 1..=@deadline {
    cooked_in = @cooked_in else (@minutes_in_oven + leaving - now)
    if @could_be_done(celsius, leaving - now)
        and cooked_in <= (@dish.max_cook_minutes else 9999)
        and not @is_warm_too_long(leaving)
        and not aboard.any(other => other.is_warm_too_long(leaving)) {
      return true
    }
  }

  false
}

fn RealTray.check_limits(self, now: Minute) {
  expect not @is_warm_too_long(now)
  expect @cooked_in is some(minutes) and minutes <= (@dish.max_cook_minutes else 9999)
  expect @minutes_on_bench <= (@dish.max_bench_minutes else 9999)
}

fn RealTray.load(edit self, now: Minute) {
  expect @throw_order(now) is none

  // No tray goes in counting on a wait, or on heat that it has lost.
  @hot_readings = 0
  expect if @readings.last() is some((_, celsius)) {
    @could_be_done(max(celsius - @minutes_unheated, min(celsius, 4)), @leaves - now)
  } else {
    now + @dish.cook_minutes <= @leaves
  }

  if @place == "the fridge" and @dish.max_warm_minutes is some(limit) {
    expect @leaves - (now + @dish.cook_minutes * 9 / 10) <= limit
  }

  @minutes_in_oven = 0
  @cooked_in = none
  @is_known_slow = false
  @is_known_silent = false
}

fn Staff.new(today: Kitchen) -> Staff {
  var trays = List<RealTray>()
  for van in today.vans {
    for school in van.schools {
      for dish in today.dishes {
        var unfed =
          school.classes.filter(class => class.meal.has(dish.name)).sum(class => class.portions)
        while unfed > 0 {
          id = "T{(trays.size + 1).zero_pad(3)}"
          trays.push(RealTray {
            id,
            dish,
            school: school.name,
            van: "the {van.name} van",
            leaves: van.leaves.minute,
            deadline: van.leaves.minute + van.max_wait_minutes,
            is_sluggish: pick(0, 5) == 5,
          })

          unfed -= dish.portions_per_tray
        }
      }
    }
  }

  Staff {
    today,
    trays,
    stock: today.cold_meals,
    conditions: Map.of(today.ovens, oven => (oven.name, Condition.working)),
  }
}

fn any_reading(tray: RealTray) -> Celsius? {
  dish = tray.dish
  if tray.is_sluggish and pick(0, 3) > 0 { return dish.core_c - pick(1, 50) }
  match pick(0, 11) {
    0..=7 => dish.core_c + pick(0, 1) * pick(0, 20)
    8 => dish.core_c - 1
    9 => pick(-50, dish.core_c)
    10 => 500
    else => none
  }
}

fn Staff.sweep(edit self, oven: Str, now: Minute) -> Report? {
  if pick(0, 7) == 7 { @conditions[oven] = Condition.all[max(pick(-2, 2), 0)] }
  condition = @conditions[oven]
  var readings = Map<Size, Celsius>()
  for index, edit tray in @trays {
    if tray.place != oven {
      readings[index] = 100
      continue
    }

    reading = if condition is :working { any_reading(tray) } else { none }
    if tray.warning(condition, reading) is some(line) { @warnings_due.push(line) }
    if condition is :failed { tray.minutes_unheated += 1 }
    if reading is some(celsius) {
      readings[index] = celsius
      tray.minutes_unheated = 0
      tray.readings.push((clock.show(now), celsius))
      tray.hot_readings = if celsius >= tray.dish.core_c { tray.hot_readings + 1 } else { 0 }
      if tray.hot_readings > tray.dish.hold_minutes {
        tray.first_done = tray.first_done else now
        tray.cooked_in = tray.cooked_in else tray.minutes_in_oven
      }

      if not tray.could_be_done(celsius, tray.deadline - now) {
        if tray.was_ever_slow { @hopeless.push(tray.id) }
      } else if tray.hot_readings <= tray.dish.hold_minutes {
        @nearly_done.push(tray.id)
      }
    } else {
      tray.hot_readings = 0
    }
  }

  match condition {
    :working => some(:working(readings))
    :failed => some(:failed)
    :silent => none
  }
}

// Returns the text on each side of `separator`, which has to be there.
pub fn split_at(text: Str, separator: Str) -> (Str, Str) {
  (before, some(after)) = text.cut_text(separator) else panic("no \"{separator}\" in \"{text}\"")
  (before, after)
}

fn Staff.obey(edit self, words: Str, now: Minute) {
  (action, listed) = words.cut_text(": ")
  trays = listed else ""
  if action.strip_prefix("Load ") is some(rest) {
    (oven, setting) = split_at(rest, " at ")
    (celsius, from) = split_at(setting, "°C from ")
    @carry(trays, from, oven, now)
    @check_oven(oven, celsius.to_int() else panic("a temperature is a number"))
  } else if (action.strip_prefix("Release from ") else action.strip_prefix("Move from "))
      is some(route) {
    (from, to) = split_at(route, " to ")
    @carry(trays, from, to, now)
  } else if action.starts_with("Too late for ") {
    // This comes after the minute's warnings, and before its loads.
    expect @warnings_due == [] and @settings == []
    @carry(trays, split_at(action, " aside from ").1, "left behind", now)
  } else if action.contains(", so throw away") {
    @throw_away(action, trays, now)
  } else if action.starts_with("Label a reserve tray ") {
    @label_reserve(words, now)
  } else if action.starts_with("Not cooked for ") {
    @carry(trays, "the fridge", "left behind", now)
  } else if action.strip_prefix("The ") is some(news) {
    @watch_van(news, now)
  } else if action.starts_with("Hold ") {
    expect @warnings_due == [] and @settings == []
    @holds.push(words)
  } else if words.strip_prefix("No hot meal for ") is some(order) {
    @cold_orders.push(order)
    @cold_due.push(order)
  } else if Condition.all.first_where(each => words.ends_with(each.news)) is some(condition) {
    @announced[words.trim_suffix(condition.news)] = condition
  } else {
    expect @warnings_due.has(words)
    @warnings_due.retain(line => line != words)
  }
}

// This comes before the minute's loads, and leaves out any tray that has to be set aside.
fn Staff.throw_away(edit self, action: Str, listed: Str, now: Minute) {
  expect @warnings_due == [] and @settings == []
  for index, edit tray in @trays {
    if listed.replace(";", "").words().has(tray.id) {
      expect tray.throw_order(now) == action
        and not @left_at.has(tray.van)
        and not @hopeless.has(tray.id)
      tray.thrown_for = action
      @to_replace.push(index)
    }
  }

  @carry(listed, action.cut_text(" away from ").1 else "the bench", "thrown away", now)
}

// Returns the next of this minute's thrown-away trays that has to be replaced.
fn Staff.next_to_replace(edit self, now: Minute) -> RealTray? {
  @to_replace.sort_by(index => (@trays[index].leaves, index))
  while not @to_replace.is_empty() {
    lost = @trays[@to_replace.remove(0)]
    used = @trays.count(tray => tray.dish == lost.dish and tray.replaces is not none)
    if used < lost.dish.reserve_trays and lost.leaves - now >= lost.dish.cook_minutes {
      return lost
    }
  }

  none
}

// This comes after all that's thrown away, and before the minute's loads.
fn Staff.label_reserve(edit self, words: Str, now: Minute) {
  expect @settings == [] and @trays.all(tray => tray.throw_order(now) is none)
  lost = @next_to_replace(now) else panic("no tray needs replacing")
  id = "T{(@trays.size + 1).zero_pad(3)}"
  expect words
    == "Label a reserve tray for {lost.school}, in place of {lost.id}: {lost.dish.name} {id}"
  @trays.push(RealTray {
    id,
    dish: lost.dish,
    school: lost.school,
    van: lost.van,
    leaves: lost.leaves,
    deadline: lost.deadline,
    replaces: lost.id,
    is_sluggish: pick(0, 5) == 5,
  })
}

// `listed` is such as "Dish 0 T001 T002; Dish 1 T004".
fn Staff.carry(edit self, listed: Str, from: Str, to: Str, now: Minute) {
  is_cabinet = @today.cabinets.any(cabinet => cabinet.name == to)
  for group in listed.split_text("; ") {
    dish = split_at(group, " T").0
    for id in group[dish.size..].words() {
      edit tray = @trays.first_where(each => each.id == id) else panic("there's no tray {id}")
      expect tray.dish.name == dish and tray.place == from
      expect from is not "left behind" | "thrown away"
      if to.ends_with(" van") { expect to == tray.van and @vans_here.has(to) }
      if is_cabinet or to.ends_with(" van") { expect tray.hot_readings > tray.dish.hold_minutes }
      if @conditions.has(to) { tray.load(now) }
      tray.place = to
      tray.moves.push((clock.show(now), to))
    }
  }

  for cabinet in @today.cabinets {
    expect @trays.count(tray => tray.place == cabinet.name) <= cabinet.racks
  }
}

fn Staff.check_oven(edit self, name: Str, celsius: Int) {
  inside = @trays.filter(tray => tray.place == name).map(tray => tray.dish)
  expect @conditions[name] is :working
  expect @today.ovens.any(oven => oven.name == name and inside.size <= oven.racks)
  expect inside.all(dish => dish.oven_min_c <= celsius <= dish.oven_max_c)
  @settings.push((name, celsius))
  present = inside.flat_map(dish => dish.contains)
  expect inside.all(dish => not dish.free_from.any(allergen => present.has(allergen)))
}

fn Staff.watch_van(edit self, news: Str, now: Minute) {
  (name, event) = split_at(news, " van ")
  van = @today.vans.first_where(each => each.name == name) else panic("there's no van {name}")
  place = "the {name} van"
  if event == "is here" {
    expect now == max(van.arrives.minute, @today.opens.minute)
    expect @vans_here.add(place)
    return
  }

  late = now - van.leaves.minute
  expect 0 <= late <= van.max_wait_minutes and @vans_here.has(place)
  expect event == match late {
    0 => "leaves"
    1 => "leaves, 1 minute late"
    else => "leaves, {late} minutes late"
  }

  @left_at[place] = now
  @vans_here.retain(here => here != place)
  for tray in @trays.filter(each => each.van == place and each.thrown_for is none) {
    // No tray that's ready is left behind.
    is_ready = tray.hot_readings > tray.dish.hold_minutes and not tray.is_warm_too_long(now)
    expect tray.place == if is_ready { place } else { "left behind" }
    if is_ready { tray.check_limits(now) }
  }
}

// Returns the line that holds the van, if it should stay for another minute.
fn Staff.hold_order(self, van: Van, now: Minute) -> Text? {
  place = "the {van.name} van"
  aboard = @trays.filter(tray => tray.place == place)
  awaited = @trays.filter(
    tray => tray.van == place and @nearly_done.has(tray.id) and tray.could_be_sent(aboard, now)
  )
  if awaited.is_empty() { return none }

  ready = aboard.map(tray => (tray.school, tray.dish))
  hoped_for = ready + awaited.map(tray => (tray.school, tray.dish))
  if hunger.best_outcome(van, hoped_for, @stock) >= hunger.best_outcome(van, ready, @stock) {
    return none
  }

  groups = awaited
    .group_by(tray => tray.dish.name)
    .map((dish, trays) => "{dish} {trays.map(tray => tray.id).join(" ")}")
  "Hold {place} for: {groups.join("; ")}"
}

// Takes the van's cold meals from the stock. They have to be the next that were ordered.
fn Staff.hand_out_cold(edit self, van: Van) {
  while @cold_due.first()?.starts_with("{van.name} school") == true {
    order = @cold_due.remove(0)
    for part in split_at(order, ": ").1.split_text(", ") {
      (digits, name) = split_at(part, " ")
      if edit @stock.first_where(meal => meal.name == name) is some(meal) {
        meal.portions -= digits.to_int() else panic("portions are a number")
      }
    }
  }
}

// Each van that was due stayed just if it should have, going by the cold meals at its turn.
fn Staff.check_waits(edit self, now: Minute) {
  var holds_due = List<Text>()
  for van in copy @today.vans {
    gone = @left_at.get("the {van.name} van")
    if now < van.leaves.minute or (gone else now) < now { continue }
    order = @hold_order(van, now)
    expect (order is none) == (gone == now)
    if now == van.leaves.minute and order is some(line) { holds_due.push(line) }
    if gone == now { @hand_out_cold(van) }
  }

  expect @holds == holds_due and @cold_due == []
  @holds.clear()
  @nearly_done.clear()
}

fn Staff.end_minute(edit self, now: Minute) {
  @check_waits(now)
  for tray in @trays {
    has_just_left = @left_at.get(tray.van) == now
    if tray.moves.last() is some((at, to)) and at == clock.show(now) {
      if to == "left behind" { expect has_just_left or @hopeless.has(tray.id) }
      if to == "thrown away" { expect not has_just_left }
    }
  }

  expect @warnings_due == [] and @next_to_replace(now) is none
  expect @trays.all(tray => tray.place == "left behind" or not @hopeless.has(tray.id))
  expect @trays.all(tray => tray.throw_order(now) is none)
  expect not @trays.any(tray => @conditions.get(tray.place) == :failed)
  expect @conditions.all((oven, condition) => (@announced.get(oven) else :working) == condition)

  // An oven may be loaded from the bench and the fridge at once, and both lines allow for both.
  for (oven, celsius) in @settings {
    expect @trays.filter(tray => tray.place == oven).map(tray => tray.dish.oven_min_c).max()
      == celsius
  }

  @settings.clear()
  @hopeless.clear()
  for edit tray in @trays {
    if tray.place != "the bench" { continue }
    tray.minutes_on_bench += 1
    tray.minutes_unheated += 1
  }
}

// Works a whole day, and passes on each minute's notices once they've been obeyed.
pub fn work_day(today: Kitchen, watch: fn(Staff, Shift, [Notice])) -> Shift {
  var staff = Staff.new(today), day = Shift.new(today)
  for now in today.opens.minute..=today.closes() {
    notices = day.advance(now, today.ovens.map(oven => staff.sweep(oven.name, now)))
    for line in instructions.for_minute(day, now, notices).lines() {
      (time, words) = split_at(line, "  ")
      expect time == clock.show(now)
      staff.obey(words, now)
    }

    staff.end_minute(now)
    watch(staff, day, notices)
    expect day.is_over() == (staff.left_at.size == today.vans.size)
    if day.is_over() { break }
  }

  expect staff.vans_here.is_empty()
  expect staff.trays.all(
    tray => tray.place == tray.van or tray.place is "left behind" | "thrown away"
  )
  day
}

test "whatever the ovens report, staff who do what's printed break no rule" (_run: Int) {
  _ = work_day(maybe_with_waits(maybe_with_limits(any_kitchen())), (_, _, _) => {})
}
