// Where every tray is. All moves go through here, so no plan can break the rules for sharing.
import ./clock { Minute }
import ./kitchen { Cabinet, Dish, Kitchen, Name, Oven, OvenCelsius }
import ./tray { Celsius, Label, Place, Tray, dates_release }

// A tray's position in `Floor.trays`.
pub type TrayIndex = Size

// Neither dish contains anything that the other has to be free from.
pub spec fn allergens_agree(a: Dish, b: Dish) -> Bool {
  (every allergen in a.contains { not b.free_from.has(allergen) })
    and (every allergen in b.contains { not a.free_from.has(allergen) })
}

pub spec fn temperatures_agree(a: Dish, b: Dish) -> Bool {
  a.oven_min_c <= b.oven_max_c and b.oven_min_c <= a.oven_max_c
}

pub fn can_share(a: Dish, b: Dish) -> Bool {
  claim result == (allergens_agree(a, b) and temperatures_agree(a, b))

  max(a.oven_min_c, b.oven_min_c) <= min(a.oven_max_c, b.oven_max_c)
    and not a.contains.any(allergen => b.free_from.has(allergen))
    and not a.free_from.any(allergen => b.contains.has(allergen))
}

// Returns whether each pair of the dishes can share an oven.
pub fn sharing(dishes: [Dish]) -> List<List<Bool>> {
  dishes.map(a => dishes.map(b => can_share(a, b)))
}

// The reserve trays of this dish that have been labeled.
pub spec fn reserves_used(trays: [Tray], dish: Name) -> Int {
  trays.count(tray => tray.label.replaces is not none and tray.label.dish.name == dish)
}

// It's for the same school and van, and of the same dish.
spec fn stands_in_for(reserve: Label, lost: Label) -> Bool {
  identical(reserve, Label { ..lost, id: reserve.id, replaces: reserve.replaces })
}

pub type Floor {
  pub readonly ovens: List<Oven>,
  pub readonly cabinets: List<Cabinet>,
  pub readonly trays: List<Tray>,
}
  // Any two trays in the same oven agree.
  claim every i, a in @trays {
    every j, b in @trays {
      if i != j and a.place is :oven(_) and a.place == b.place {
        allergens_agree(a.label.dish, b.label.dish)
          and temperatures_agree(a.label.dish, b.label.dish)
      }
    }
  }
  // Nothing holds more trays than it has racks.
  claim every at, oven in @ovens { @trays.count(tray => tray.place == :oven(at)) <= oven.racks }
  claim every at, cabinet in @cabinets {
    @trays.count(tray => tray.place == :cabinet(at)) <= cabinet.racks
  }
  // Each reserve tray replaces a tray that was thrown away, and no two replace the same one.
  claim every tray in @trays {
    if tray.label.replaces is some(lost) {
      lost < @trays.size
        and @trays[lost].place is :thrown_away(_)
        and stands_in_for(tray.label, @trays[lost].label)
    }
  }
  claim every i, a in @trays {
    every j, b in @trays {
      if i != j and a.label.replaces is not none { a.label.replaces != b.label.replaces }
    }
  }
  // No tray is lost or relabeled, none comes off a van, and none that's set aside or
  // thrown away comes back.
  claim every method {
    identical(@ovens, old @ovens)
      and identical(@cabinets, old @cabinets)
      and @trays.size >= (old @trays).size
      and every at, before in old @trays {
        identical(@trays[at].label, before.label)
          and (if before.place is :van { @trays[at].place is :van })
          and (if before.place is :left_behind | :thrown_away(_) {
            @trays[at].place == before.place
          })
      }
  }

// The label has one of the kitchen's dishes, just as it's stated, and a school on its van's route.
pub spec fn is_true_label(label: Label, today: Kitchen) -> Bool {
  (any dish in today.dishes { identical(label.dish.value, dish) })
    and label.van < today.vans.size
    and label.leaves == today.vans[label.van].leaves.minute
    and any school in today.vans[label.van].schools { school.name == label.school }
}

pub fn tray_id(index: TrayIndex) -> Text { "T{(index + 1).zero_pad(3)}" }

// Each school gets full trays of each dish, as few as cover its classes.
fn labels(today: Kitchen) -> List<Label> {
  claim every label in result { is_true_label(label, today) and label.replaces is none }

  dishes = today.dishes.map(dish => Frozen.of(dish))
  var made = List<Label>()
  for at, van in today.vans {
    for school in van.schools {
      for dish in dishes {
        portions =
          school.classes.sum(class => if class.meal.has(dish.name) { class.portions } else { 0 })
        for _ in 0..portions.ceil_div(dish.portions_per_tray) {
          made.push(Label {
            id: tray_id(made.size),
            dish,
            van: at,
            leaves: van.leaves.minute,
            school: school.name,
          })
        }
      }
    }
  }

  made
}

// Starts the day with every tray in the fridge.
pub fn Floor.new(today: Kitchen) -> Floor {
  claim identical(result.ovens, today.ovens) and identical(result.cabinets, today.cabinets)
  claim every tray in result.trays {
    is_true_label(tray.label, today) and tray.place is :fridge and tray.readings.is_empty()
  }

  claim every tray in result.trays { tray.label.replaces is none }

  trays = labels(today).map(label => Tray.new(label))
  Floor { ovens: today.ovens, cabinets: today.cabinets, trays }
}

pub fn Floor.trays_where(self, is_wanted: fn(Tray) -> Bool) -> List<TrayIndex> {
  var found = List<TrayIndex>()
  for at, tray in @trays {
    if is_wanted(tray) { found.push(at) }
  }

  found
}

pub fn Floor.trays_in(self, place: Place) -> List<TrayIndex> {
  claim every at in result { at < @trays.size and @trays[at].place == place }
  claim every at, tray in @trays {
    if tray.place == place { result.has(at) }
  }

  @trays_where(tray => tray.place == place)
}

pub fn Floor.accepts(self, dish: Dish, place: Place) -> Bool {
  match place {
    :oven(at) => @trays.count(tray => tray.place == place) < @ovens[at].racks
      and @trays.all(tray => tray.place != place or can_share(tray.label.dish, dish))
    :cabinet(at) => @trays.count(tray => tray.place == place) < @cabinets[at].racks
    :fridge | :bench | :van | :left_behind | :thrown_away(_) => true
  }
}

// Returns false, and changes nothing, if the move would break a rule.
pub fn Floor.move(edit self, index: TrayIndex, to: Place, now: Minute) -> Bool {
  claim if result { @trays[index].place == to } else { identical(self, old self) }
  claim identical(@trays[index].readings, (old @trays)[index].readings)
  claim dates_release((old @trays)[index], @trays[index], now)
  claim @trays.size == (old @trays).size
  claim every at, before in old @trays { at == index or identical(@trays[at], before) }

  @accepts(@trays[index].label.dish, to) and @trays[index].move(to, now)
}

pub fn Floor.record(edit self, index: TrayIndex, now: Minute, celsius: Celsius) {
  claim @trays.size == (old @trays).size
  claim @trays[index].place == (old @trays)[index].place
  claim every minute: Int {
    @trays[index].readings.get(minute)
      == if minute == now and @trays[index].place is :oven(_) {
        some(celsius)
      } else {
        (old @trays)[index].readings.get(minute)
      }
  }

  claim every at, before in old @trays { at == index or identical(@trays[at], before) }

  @trays[index].record(now, celsius)
}

pub fn Floor.has_reserve(self, dish: Dish) -> Bool {
  @trays.count(tray => tray.label.replaces is not none and tray.label.dish.name == dish.name)
    < dish.reserve_trays
}

pub fn Floor.replacement(self, index: TrayIndex) -> Size? {
  @trays.find_where(tray => tray.label.replaces == index)
}

// Labels a reserve tray in place of this one, and returns it. Returns none, and changes nothing,
// unless this one was thrown away and hasn't been replaced, and there's a reserve left.
pub fn Floor.label_reserve(edit self, index: TrayIndex) -> TrayIndex? {
  claim every at, before in old @trays { identical(@trays[at], before) }
  claim if result is some(added) {
    added == (old @trays).size
      and @trays.size == added + 1
      and @trays[added].label.replaces == index
      and @trays[added].place is :fridge
      and @trays[added].readings.is_empty()
      and reserves_used(@trays, @trays[index].label.dish.name)
        <= @trays[index].label.dish.reserve_trays
  } else {
    identical(self, old self)
  }

  lost = @trays[index]
  if lost.place is not :thrown_away(_) or not @has_reserve(lost.label.dish) { return none }
  if @replacement(index) is not none { return none }

  added = @trays.size
  @trays.push(Tray.new(Label { ..lost.label, id: tray_id(added), replaces: index }))
  added
}

// Returns the temperature to set the oven to, or none if it's empty.
pub fn Floor.dial(self, oven: Size) -> OvenCelsius? {
  claim every tray in @trays {
    if tray.place == :oven(oven) {
      result is some(celsius)
        and tray.label.dish.oven_min_c <= celsius <= tray.label.dish.oven_max_c
    }
  }

  inside = @trays.filter_map(tray => if tray.place == :oven(oven) {
    tray.label.dish.oven_min_c
  } else {
    none
  })

  inside.max()
}
