import ./floor { Floor }
import ./samples
import ./serving { ColdStore }

// Returns the trays that are still worth loading from the small example's opening plan, at its
// opening.
fn kept(floor: Floor, is_usable: [Bool]) -> List<Text>? {
  today = samples.small()
  store = ColdStore.new(today)
  bookings =
    samples.opening_plan(today).filter(booking => floor.trays[booking.tray].place is :fridge)
  var forecaster = Forecaster.new()
  situation = Situation.new(today, floor, store, is_usable, 540)
  played = (try weigh_earlier(bookings, situation, edit forecaster)).played
  (played.loads + played.later).map(booking => floor.trays[booking.tray].label.id).sorted()
}

test "an earlier plan is given up if an oven that it needs isn't usable" {
  floor = Floor.new(samples.small())
  expect kept(floor, [true, true])?.size == 9
  expect kept(floor, [true, false]) is none
}

test "an earlier plan doesn't cook the side dish of a meal that has been lost" {
  var floor = Floor.new(samples.small())
  for lasagne in [0, 1] { expect floor.move(lasagne, :left_behind, 540) }

  // Hillside's diet table still needs one tray of carrots.
  expect kept(floor, [true, true]) == ["T003", "T004", "T006", "T007", "T008", "T009"]
}
