// The papers for each van: its loading list, and the cooking record of each of its trays.
import unicode
import ./clock { Minute }
import ./floor { TrayIndex }
import ./instructions
import ./serving
import ./shift { Delivery, Departure, Shift }
import ./tray { Move, Overrun, Tray }

pub data Document { file_name: Text, text: Text }

const punctuation = ascii_set_where(c => not (c.is_letter() or c.is_digit()))

// The number keeps two vans apart even if their names have the same letters, or none.
fn file_name(day: Shift, van: Size, kind: Str) -> Text {
  name = day.today.vans[van].name.first_bytes(40).lower_ascii()
  words = name.split_in(punctuation).filter(word => not word.is_empty())
  "van-{van + 1}-{words.map(word => "{word}-").join("")}{kind}.txt"
}

fn indented_table(rows: [List<Text>], alignments: [unicode.Align]) -> Text {
  unicode.format_table(rows, alignments).lines().map(line => "  {line}\n").join("")
}

fn what_to_load(delivery: Delivery, trays: [Tray]) -> Text {
  school = delivery.school.name
  var rows: List<List<Text>> = [["Load", "Portions", "Spare", "Trays"]]
  on_van = trays.filter_map(tray => if tray.place is :van and tray.label.school == school {
    tray.label
  } else {
    none
  })

  for dish, labels in on_van.group_by(label => label.dish.name) {
    portions = labels.sum(label => label.dish.portions_per_tray)
    spare = serving.spare_portions(trays, school, dish, delivery.servings)
    rows.push([dish, "{portions}", "{spare}", labels.map(label => label.id).join(" ")])
  }

  for name, portions in serving.cold_to_load(delivery.servings) {
    rows.push([name, "{portions}", "0", "cold"])
  }

  if rows.size == 1 { "  Nothing to load\n" } else { indented_table(rows, [:left, :right, :right]) }
}

fn who_gets_what(delivery: Delivery) -> Text {
  var rows: List<List<Text>> = [["Class", "Ordered", "Hot", "Substituted", "Missing", "Meal"]]
  for given in delivery.servings {
    class = given.class
    meal = if given.hot > 0 { class.meal.join(", ") } else { instructions.describe_cold(given) }
    diet = if class.avoids.is_empty() { "" } else { " (avoids {class.avoids.join(", ")})" }
    cold = given.cold.sum(each => each.portions)
    rows.push([
      class.name,
      "{class.portions}",
      "{given.hot}",
      "{cold}",
      "{given.missing}",
      meal + diet,
    ])
  }

  indented_table(rows, [:left, :right, :right, :right, :right])
}

pub fn loading_list(day: Shift, departure: Departure) -> Document {
  van = day.today.vans[departure.van]
  late = instructions.lateness(van, departure.at)
  var text = "Loading list for the {van.name} van, leaving at {clock.show(departure.at)}{late}\n"
  for delivery in departure.deliveries {
    totals = instructions.describe_totals(delivery.school.order(), shift.total([delivery]))
    text.add("\n{delivery.school.name}: {totals}\n\n")
    text.add("{what_to_load(delivery, day.floor.trays)}\n{who_gets_what(delivery)}")
  }

  Document { file_name: file_name(day, departure.van, "loading"), text }
}

fn reason(overrun: Overrun) -> Text {
  match overrun {
    :done_too_early => "it was done too early for its van"
    :not_done_in(limit) => "it wasn't done in {limit} minutes"
    :too_long_on_bench => "it was too long on the bench"
  }
}

fn outcome(tray: Tray) -> Text {
  if tray.moves.last() is some(Move { at, to: :thrown_away(overrun) }) {
    return "THROWN AWAY at {clock.show(at)}, as {reason(overrun)}"
  }

  if tray.released_at is some(at) { return "released at {clock.show(at)}" }
  if tray.place is not :left_behind { return "NOT RELEASED, as the run was stopped" }
  if tray.first_done() is some(at) {
    "NOT RELEASED, as it was done at {clock.show(at)} but lost its hold while waiting"
  } else if tray.moves.any(move => move.to is :oven(_)) {
    "NOT RELEASED, as it wasn't done in time"
  } else {
    "NOT COOKED"
  }
}

const readings_per_line = 10

// Lists the readings for the minutes after `loaded_at`, with a dash for each one that's missing.
fn probe_lines(tray: Tray, loaded_at: Minute, until: Minute) -> Text {
  var text = ""
  for first in loaded_at + 1..=until by readings_per_line {
    text.add("  {clock.show(first)}    probe")
    for minute in first..=min(first + readings_per_line - 1, until) {
      shown = if tray.readings.get(minute) is some(celsius) { "{celsius}" } else { "-" }
      text.add(shown.pad_start(4))
    }

    text.add("\n")
  }

  text
}

// Lists the minutes that a tray on a van has used of each limit that its dish has.
fn limit_lines(tray: Tray, left_at: Minute) -> Text {
  dish = tray.label.dish
  var text = ""
  if dish.max_cook_minutes is some(limit) {
    text.add(usage("cook", tray.cooked_in() else panic("a released tray was done"), limit))
  }

  if dish.max_bench_minutes is some(limit) {
    text.add(usage("bench", tray.bench_minutes(left_at), limit))
  }

  if dish.max_warm_minutes is some(limit) {
    done = tray.first_done() else panic("a released tray was done")
    text.add(usage("warm", left_at - done, limit))
  }

  text
}

fn usage(kind: Str, used: Int, limit: Int) -> Text {
  "  Used {used} of {limit.with_noun("minute", "minutes")} of its {kind} limit\n"
}

fn cooking_record(day: Shift, index: TrayIndex) -> Text {
  tray = day.floor.trays[index]
  label = tray.label
  dish = label.dish
  var text = "{label.id} {dish.name} for {label.school}: {outcome(tray)}\n"
  if label.replaces is some(thrown) { text.add("  Replaces {day.floor.trays[thrown].label.id}\n") }
  if tray.place is :thrown_away(_) and day.floor.replacement(index) is some(reserve) {
    text.add("  Replaced by {day.floor.trays[reserve].label.id}\n")
  }

  text.add("  Needs {dish.core_c}°C for {dish.hold_minutes.with_noun("minute", "minutes")}")
  text.add(", in an oven at {dish.oven_min_c} to {dish.oven_max_c}°C\n")
  if not dish.contains.is_empty() { text.add("  Contains {dish.contains.join(", ")}\n") }
  if not dish.free_from.is_empty() { text.add("  Free from {dish.free_from.join(", ")}\n") }
  if tray.place is :van and day.left_at(label.van) is some(left_at) {
    text.add(limit_lines(tray, left_at))
  }

  for at, move in tray.moves {
    place = instructions.place_name(day.floor, move.to, day.today.vans[label.van].name)
    to = if move.to is :left_behind | :thrown_away(_) { "" } else { "to " }
    text.add("  {clock.show(move.at)}  {to}{place}\n")
    if move.to is :oven(_) {
      until = tray.moves.get(at + 1)?.at else tray.last_reading?.at else move.at
      text.add(probe_lines(tray, move.at, until))
    }
  }

  text
}

// If the van hasn't left, the records go as far as its trays have got.
pub fn cooking_records(day: Shift, van: Size) -> Document {
  var text = "Cooking records for the {day.today.vans[van].name} van\n"
  if not day.has_left(van) {
    text.add("UNFINISHED: the run was stopped before this van left.\n")
  }

  text.add("Probe readings are in °C, one for each minute. A dash means that there was none.\n")
  for index, tray in day.floor.trays {
    if tray.label.van == van { text.add("\n{cooking_record(day, index)}") }
  }

  Document { file_name: file_name(day, van, "cooking"), text }
}
