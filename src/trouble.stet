// What goes wrong on a simulated day. Only the simulator sees this, so the plan can't foresee it.
import json { Json }
import ./clock { Minute, Time }
import ./floor { Floor }
import ./kitchen { Mistake, Name }

// Without `until`, these last for the rest of the day.
pub data FailedOven { oven: Name, from: Time, until: Time? = none }
  where is_in_order(from, until), "`until` must be after `from`"

pub data SilentProbe { tray: Name, from: Time, until: Time? = none }
  where is_in_order(from, until), "`until` must be after `from`"

// At 200 percent, a tray takes twice its usual time to heat.
pub data SlowTray { tray: Name, percent: Percent }
pub type Percent = Int where 1 <= it <= 100_000

pub data Trouble {
  failed_ovens: List<FailedOven> = [],
  slow_trays: List<SlowTray> = [],
  silent_probes: List<SilentProbe> = [],
}

pub Trouble is Json

fn is_in_order(from: Time, until: Time?) -> Bool {
  not (until is some(end) and end.minute <= from.minute)
}

fn is_during(now: Minute, from: Time, until: Time?) -> Bool {
  from.minute <= now and not (until is some(end) and end.minute <= now)
}

pub fn Trouble.has_failed(self, oven: Str, now: Minute) -> Bool {
  @failed_ovens.any(each => each.oven == oven and is_during(now, each.from, each.until))
}

pub fn Trouble.is_silent(self, tray: Str, now: Minute) -> Bool {
  @silent_probes.any(each => each.tray == tray and is_during(now, each.from, each.until))
}

pub fn parse(source: [u8], floor: Floor) -> Trouble {
  trouble = json.decode_strict<Trouble>(source) catch e { fail Mistake { message: "{e}" } }
  for failure in trouble.failed_ovens {
    if not floor.ovens.any(oven => oven.name == failure.oven) {
      fail Mistake { message: "there's no oven \"{failure.oven}\"" }
    }
  }

  slow = trouble.slow_trays.map(each => each.tray)
  kitchen.check_distinct("slow tray", slow)
  for id in slow + trouble.silent_probes.map(each => each.tray) {
    if not floor.trays.any(tray => tray.label.id == id) {
      fail Mistake { message: "there's no tray \"{id}\"" }
    }
  }

  trouble
}
