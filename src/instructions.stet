// Puts notices into words for the staff.
import ./clock { Minute }
import ./floor { Floor, TrayIndex }
import ./kitchen { Van }
import ./serving { Totals }
import ./shift { Notice, OvenStatus, Shift, Transfer }
import ./tray { Place }

// `van` is the name of the tray's own van.
pub fn place_name(floor: Floor, place: Place, van: Str) -> Text {
  match place {
    :fridge => "the fridge"
    :oven(at) => floor.ovens[at].name
    :bench => "the bench"
    :cabinet(at) => floor.cabinets[at].name
    :van => "the {van} van"
    :left_behind => "left behind"
    :thrown_away(_) => "thrown away"
  }
}

pub fn describe_totals(ordered: Int, totals: Totals) -> Text {
  "{ordered} ordered = {totals.hot} hot + {totals.cold} substituted + {totals.missing} missing"
}

// Returns, for example, ", 3 minutes late", or nothing for a van that leaves on time.
pub fn lateness(van: Van, left_at: Minute) -> Text {
  minutes = left_at - van.leaves.minute
  if minutes == 0 { "" } else { ", {minutes.with_noun("minute", "minutes")} late" }
}

// Returns, for example, "Lasagne T001 T002; Carrots T004".
fn list_trays(floor: Floor, trays: [TrayIndex]) -> Text {
  labels = trays.sorted().map(index => floor.trays[index].label)
  by_dish = labels.group_by(label => label.dish.name)
  by_dish.map((dish, group) => "{dish} {group.map(label => label.id).join(" ")}").join("; ")
}

fn action(floor: Floor, transfer: Transfer, van: Str) -> Text {
  // The temperature that staff are told suits every tray in the oven, and not just the new ones.
  claim if transfer.to is :oven(at) {
    any celsius: Int {
      result
          == "Load {floor.ovens[at].name} at {celsius}°C from {place_name(floor, transfer.from, van)}"
        and every tray in floor.trays {
          if tray.place == :oven(at) {
            tray.label.dish.oven_min_c <= celsius <= tray.label.dish.oven_max_c
          }
        }
    }
  }

  from = place_name(floor, transfer.from, van)
  to = place_name(floor, transfer.to, van)
  match transfer.to {
    :oven(at) => {
      celsius = floor.dial(at) else panic("ovens are loaded last, so the trays are still there")
      "Load {to} at {celsius}°C from {from}"
    }
    :cabinet(_) | :van if transfer.from is :oven(_) => "Release from {from} to {to}"
    :cabinet(_) | :van | :bench | :fridge => "Move from {from} to {to}"
    :left_behind if transfer.from is :fridge => "Not cooked for the {van} van, so leave in {from}"
    :left_behind => "Too late for the {van} van, so set aside from {from}"
    :thrown_away(:done_too_early) => "Done too early for the {van} van, so throw away from {from}"
    :thrown_away(:not_done_in(limit)) => "Not done in {limit} minutes, so throw away from {from}"
    :thrown_away(:too_long_on_bench) => "Too long on the bench, so throw away"
  }
}

// There's a line for each van where the wording names one.
fn transfer_lines(day: Shift, transfer: Transfer) -> List<Text> {
  by_action = transfer.trays.group_by(index => {
    action(day.floor, transfer, day.today.vans[day.floor.trays[index].label.van].name)
  })

  by_action.map((words, trays) => "{words}: {list_trays(day.floor, trays)}")
}

table status_change(status: OvenStatus) -> Str {
  :working => "is working again"
  :failed  => "has FAILED"
  :silent  => "isn't answering, so load nothing into it"
}

fn notice_lines(day: Shift, notice: Notice) -> List<Text> {
  match notice {
    :transfer(transfer) => transfer_lines(day, transfer)
    :oven_changed(oven, status) => ["{day.floor.ovens[oven].name} {status_change(status)}"]
    :tray_is_slow(index, celsius) => [
      "Running slow, at {celsius}°C: {list_trays(day.floor, [index])}",
    ]
    :probe_went_silent(index) => ["Check the silent probe: {list_trays(day.floor, [index])}"]
    :reserve_labeled(index, thrown) => {
      lost = day.floor.trays[thrown].label
      [
        "Label a reserve tray for {lost.school}, in place of {lost.id}: {list_trays(day.floor, [index])}",
      ]
    }
    :van_arrived(van) => ["The {day.today.vans[van].name} van is here"]
    :van_held(van, trays) => [
      "Hold the {day.today.vans[van].name} van for: {list_trays(day.floor, trays)}",
    ]
    :van_left(departure) => {
      var lines = List<Text>()
      for delivery in departure.deliveries {
        for serving in delivery.servings.filter(each => each.hot == 0) {
          lines.push(
            "No hot meal for {delivery.school.name}, {serving.class.name}: {describe_cold(serving)}"
          )
        }
      }

      van = day.today.vans[departure.van]
      lines + ["The {van.name} van leaves{lateness(van, departure.at)}"]
    }
  }
}

// Returns, for example, "18 Cheese roll, 3 Bean salad, 4 MISSING".
pub fn describe_cold(given: serving.Serving) -> Text {
  var parts =
    given.cold.filter(meal => meal.portions > 0).map(meal => "{meal.portions} {meal.name}")
  if given.missing > 0 { parts.push("{given.missing} MISSING") }
  parts.join(", ")
}

// Call this with the notices that `day` has just returned.
pub fn for_minute(day: Shift, now: Minute, notices: [Notice]) -> Text {
  notices
    .flat_map(notice => notice_lines(day, notice))
    .map(line => "{clock.show(now)}  {line}\n")
    .join("")
}

// Returns a line for each school.
pub fn summary(day: Shift) -> Text {
  proved require every van in 0..day.today.vans.size { day.has_left(van) }

  deliveries = day.departures.flat_map(departure => departure.deliveries)
  var text = "\n"
  for delivery in deliveries {
    text.add(
      "{delivery.school.name}: {describe_totals(delivery.school.order(), shift.total([delivery]))}\n"
    )
  }

  ordered = deliveries.sum(delivery => delivery.school.order())
  text + "In all: {describe_totals(ordered, shift.total(deliveries))}\n"
}
