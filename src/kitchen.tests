import ./generated
import ./samples { carrots, lasagne, rice_bake }

const small: Str = embed "../examples/small.json"

test "the small example is read" {
  kitchen = parse(small)
  expect kitchen.opens.minute == 540
  expect kitchen.vans.map(van => van.schools[0].order()) == [53, 48]
  expect kitchen.dish("Carrots")?.core_c == 63
}

// Returns the message for the small example with one edit in it.
fn mistake(before: Str, after: Str) -> Text {
  expect small.contains(before)
  _ = parse(small.replace(before, after)) catch e { return e.message }
  "accepted"
}

test "a name that's repeated or unknown is refused" {
  expect mistake("Right oven", "Warmer") == `oven or cabinet "Warmer" is listed twice`
  expect mistake(`"name": "Carrots"`, `"name": "Lasagne"`) == `dish "Lasagne" is listed twice`
  expect mistake("Bean salad", "Cheese roll") == `cold meal "Cheese roll" is listed twice`
  expect mistake("South", "North") == `van "North" is listed twice`
  expect mistake("Riverbank", "Hillside") == `school "Hillside" is listed twice`
  expect mistake("2A", "1A") == `Hillside: class "1A" is listed twice`
  expect mistake(`["Rice bake", `, `["Carrots", `)
    == `Hillside, Diet table: dish "Carrots" is listed twice`
  expect mistake(`["Rice bake", `, `["Rice", `) == `Hillside, Diet table: there's no dish "Rice"`
}

test "a doubtful allergen is refused" {
  expect mistake(`"free_from": ["gluten"]`, `"free_from": ["Gluten"]`)
    == `Rice bake: "Gluten" isn't one of the kitchen's allergens`
  expect mistake(`10, "contains": []`, `10, "contains": ["soy"]`)
    == `Bean salad: "soy" isn't one of the kitchen's allergens`
  expect mistake(`"milk"], "free_from"`, `"mlik"], "free_from"`)
    == `Lasagne: "mlik" isn't one of the kitchen's allergens`
  expect mistake(`"avoids": ["gluten"]`, `"avoids": ["wheat"]`)
    == `Hillside, Diet table: "wheat" isn't one of the kitchen's allergens`
  expect mistake(`"free_from": []`, `"free_from": ["milk"]`)
    == "Lasagne: it both contains milk and is free from it"
  expect mistake(`"avoids": ["gluten"]`, `"avoids": ["milk"]`)
    == "Hillside, Diet table: it avoids milk, but Rice bake isn't marked free from it"
  expect mistake(`, "avoids": ["gluten"]`, "").contains("avoids")
}

test "an allergen can't be listed under two spellings, which would let trays share an oven" {
  var kitchen = parse(small)
  kitchen.allergens.push("Gluten")
  kitchen.dishes[lasagne].contains = ["Gluten", "milk"]
  expect parse(json.encode(kitchen)) fails Mistake { message: `allergen "Gluten" is listed twice` }
}

type Disguise =
  | capitals
  | split_accent
  | wide_letter
  | double_space
  | no_break_space
  | trailing_space
  | zero_width_space
  | soft_hyphen

// Returns a name that staff would read as the same one.
fn disguised(name: Str, disguise: Disguise) -> Text {
  match disguise {
    :capitals => name.upper_ascii().replace("é", "É")
    :split_accent => name.replace("é", "e\u{301}")
    :wide_letter => name.replace("a", "\u{ff41}")
    :double_space => name.replace(" ", "  ")
    :no_break_space => name.replace(" ", "\u{a0}")
    :trailing_space => "{name}\u{a0}"
    :zero_width_space => name.replace(" ", " \u{200b}")
    :soft_hyphen => name.replace("f", "\u{ad}f")
  }
}

type Named = allergens | ovens | oven_and_cabinet | dishes | cold_meals | vans | schools | classes

// Returns the small example's file, with two things of one kind under these names.
fn with_names(kind: Named, first: Name, second: Name) -> Text {
  (one, other) = match kind {
    :allergens => ("One", "Other")
    :ovens => ("Left oven", "Right oven")
    :oven_and_cabinet => ("Left oven", "Warmer")
    :dishes => ("Lasagne", "Carrots")
    :cold_meals => ("Cheese roll", "Bean salad")
    :vans => ("North", "South")
    :schools => ("Hillside", "Riverbank")
    :classes => ("Owls", "Wrens")
  }

  source = small.replace(`"allergens": [`, `"allergens": ["One", "Other", `)
  source.replace(one, first).replace(other, second)
}

test "two things of one kind can't have names that read the same" (disguises: [Disguise?; 3]) {
  var second = "café au lait"
  for disguise in disguises {
    if disguise is some(one) { second = disguised(second, one) }
  }

  expect parse(with_names(each(Named.all), "café au lait", Name(second))) fails Mistake { .. }
}

test "names that differ by a letter, an accent or a word break are different" {
  second: Name = each("café au lain", "cafe au lait", "café aulait", "café au lait 2")
  _ = parse(with_names(each(Named.all), "café au lait", second))
}

type Marking = contains | unmarked | free_from

test "a class's meal is accepted only if each dish is free from each thing that it avoids" {
  var kitchen = parse(small)
  edit class = kitchen.vans[1].schools[0].classes[1]
  class.meal = each(["Rice bake", "Carrots"], ["Carrots", "Rice bake"])
  class.avoids = each(["gluten", "milk"], ["milk", "gluten"])
  kitchen.dishes[rice_bake].free_from.push("milk")
  marking = each(Marking.all)
  match marking {
    :contains => kitchen.dishes[carrots].contains.push("milk")
    :unmarked => {}
    :free_from => kitchen.dishes[carrots].free_from.push("milk")
  }

  if marking is :free_from {
    expect parse(json.encode(kitchen)) == kitchen
  } else {
    expect parse(json.encode(kitchen)) fails Mistake {
      message: "Riverbank, Wrens: it avoids milk, but Carrots isn't marked free from it",
    }
  }
}

test "a sound kitchen is accepted, and read as it was written" (_run: Int) {
  kitchen = generated.maybe_with_waits(generated.maybe_with_limits(generated.any_kitchen()))
  expect parse(json.encode(kitchen)) == kitchen
}

test "a number or a time that makes no sense is refused" {
  expect mistake(`"core_c": 74`, `"core_c": 165`) == `"dishes[0].core_c": must be 30 to 100`
  expect mistake(`"racks": 4`, `"racks": 0`).contains("ovens[0].racks")
  expect mistake(`"oven_min_c": 170`, `"oven_min_c": 200`).contains("is above oven_max_c")
  expect mistake(`"cook_minutes": 40`, `"cook_minutes": 2`).contains("more than hold_minutes")
  expect mistake("09:45", "10:01").contains("the van leaves before it arrives")
  expect mistake("09:00", "10:01") == "North: the van leaves before the kitchen opens"
  expect mistake("09:00", "9am").contains("must be a time from 00:00 to 23:59")
  expect mistake("Owls", `Owls\n`).contains("must be printable")
}

// Returns the message for a lasagne that takes this long, and has one more field.
fn limit_mistake(usual: Int, field: Str, value: Int) -> Text {
  mistake(`"cook_minutes": 40`, "\"cook_minutes\": {usual}, \"{field}\": {value}")
}

test "a dish has no limits and no reserve unless the file gives them" {
  expect parse(small).dishes[lasagne] is Dish {
    max_warm_minutes: none,
    max_cook_minutes: none,
    max_bench_minutes: none,
    reserve_trays: 0,
    ..,
  }
}

test "a limit that an ordinary tray could pass is refused, with the dish's name" {
  (usual, warm, cook) = each((40, 4, 48), (41, 5, 50), (3, 1, 4))
  expect limit_mistake(usual, "max_warm_minutes", warm) == "accepted"
  expect limit_mistake(usual, "max_warm_minutes", warm - 1)
    == "Lasagne: max_warm_minutes must be at least {warm}, a tenth of its usual time"
  expect limit_mistake(usual, "max_cook_minutes", cook) == "accepted"
  expect limit_mistake(usual, "max_cook_minutes", cook - 1)
    == "Lasagne: max_cook_minutes must be at least {cook}, its usual time plus a fifth"
  expect limit_mistake(usual, "max_bench_minutes", 0) == "accepted"
}

test "a limit or a reserve that's out of range is refused" {
  (field, most) = each(
    ("max_warm_minutes", 1439),
    ("max_cook_minutes", 1439),
    ("max_bench_minutes", 1439),
    ("reserve_trays", 10_000),
  )
  expect limit_mistake(40, field, most) == "accepted"
  expect limit_mistake(40, field, each(-1, most + 1)).contains("dishes[0].{field}")
}

// Returns the message for a North van with this leaving time and wait.
fn wait_mistake(leaves: Str, minutes: Int) -> Text {
  mistake(`"leaves": "10:00"`, "\"leaves\": \"{leaves}\", \"max_wait_minutes\": {minutes}")
}

test "a van may wait up to an hour, and not at all unless the file says so" {
  expect parse(small).vans[0].deadline() == 600
  expect wait_mistake("10:00", each(0, 60)) == "accepted"
  expect wait_mistake("10:00", each(-1, 61)).contains("vans[0].max_wait_minutes")
}

test "a deadline after 23:59 is refused, with the van's name" {
  expect wait_mistake("23:55", 4) == "accepted"
  expect wait_mistake("23:55", 5) == "North: max_wait_minutes would let the van leave after 23:59"
}

test "a damaged file never causes a panic" (position: u16, new_byte: u8?) {
  var source = copy small.bytes
  at = Int(position) % source.size
  if new_byte is some(byte) { source[at] = byte } else { source.truncate(at) }
  _ = parse(source) catch _ { return }
}
