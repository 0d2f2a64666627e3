import ./samples { lasagne }

fn mistake(source: Str) -> Text {
  _ = parse(source, Floor.new(samples.small())) catch e { return e.message }
  "accepted"
}

test "trouble has to name real ovens and trays, and times in order" {
  expect mistake(`{}`) == "accepted"
  expect mistake(`{"failed_ovens": [{"oven": "Warmer", "from": "09:00"}]}`)
    == `there's no oven "Warmer"`
  expect mistake(`{"slow_trays": [{"tray": "T010", "percent": 150}]}`) == `there's no tray "T010"`
  expect mistake(`{"silent_probes": [{"tray": "T1", "from": "09:00"}]}`) == `there's no tray "T1"`
  expect mistake(`{"slow_trays": [{"tray": "T001", "percent": 1}, {"tray": "T001", "percent": 2}]}`)
    == `slow tray "T001" is listed twice`
  expect mistake(`{"failed_ovens": [{"oven": "Left oven", "from": "09:00", "until": "09:00"}]}`)
    .contains("must be after")
}

test "trouble can't name a reserve tray" {
  var today = samples.small()
  today.dishes[lasagne].reserve_trays = 1
  expect parse(
    `{"silent_probes": [{"tray": "T010", "from": "09:00"}]}`,
    Floor.new(today),
  ) fails Mistake { .. }
}
