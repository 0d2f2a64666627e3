// The oven racks and cabinet room that are booked for the rest of the day.
import ./clock { Minute }
import ./floor { TrayIndex }
import ./job { Job, Occupant }
import ./kitchen { Dish, Kitchen }

// A rack from `start`, which is free again at `end`. The tray may be done, and waiting, before
// that.
pub data Slot { oven: Size, start: Int, end: Int }

// A hurried tray is one from the bench that goes in as soon as there's room.
pub data Booking { tray: TrayIndex, job: Job, slot: Slot, is_hurried: Bool = false }

// Returns the booking timed so that its tray waits in its oven as little as it may.
pub fn Booking.without_margin(self) -> Booking {
  if @is_hurried { return self }
  Booking { ..self, slot: Slot { ..@slot, start: @job.last_start(@slot.end) } }
}

// What's in an oven at one time. Trays are counted by dish, so a large oven is quick to check.
pub data Contents { trays: Int = 0, dishes: List<DishCount> = [] }
pub data DishCount { dish: Size, trays: Int }

pub fn Contents.add(edit self, dish: Size) {
  @trays += 1
  if edit @dishes.first_where(each => each.dish == dish) is some(count) {
    count.trays += 1
  } else {
    @dishes.push(DishCount { dish, trays: 1 })
  }
}

pub fn Contents.remove(edit self, dish: Size) {
  at = @dishes.find_where(each => each.dish == dish) else panic("the tray was added")
  @trays -= 1
  @dishes[at].trays -= 1
  if @dishes[at].trays == 0 { _ = @dishes.remove(at) }
}

// `agrees` says which dishes the new tray can share with.
pub fn Contents.has_room(self, racks: Int, agrees: [Bool]) -> Bool {
  @trays < racks and @dishes.all(each => agrees[each.dish])
}

// `minutes` starts from now.
data OvenBookings { racks: Int, minutes: List<Contents> }

// The cabinets only empty when a van arrives, so they're at their fullest just before one does.
// `warming` is how many trays they hold then.
data VanBookings { arrives: Minute, leaves: Minute, warming: Int = 0 }

pub type Timetable {
  now: Minute,
  can_share: List<List<Bool>>,  // For each pair of dishes.
  ovens: List<OvenBookings>,
  preferred: List<Size>,  // The ovens' positions, in the order that settles a tie.
  vans: List<VanBookings>,
  cabinet_racks: i128,
  margins: List<Int>,  // For each dish, how long before its van leaves a tray should be done.
  timing: MarginTiming,
}

// A tray's margin lets it be a fifth slow and still make its van.
pub type MarginTiming =
  | margins_first  // Each margin is booked along with its tray.
  | margins_last   // Margins get the room that's left when all the trays are booked.

// Which size of oven a tray gets, where nothing else settles it.
pub type Preference = smaller | larger

// Returns the positions of the usable ovens. Only those of one size go in the kitchen file's order.
pub fn Preference.order(self, today: Kitchen, is_usable: [Bool]) -> List<Size> {
  usable = List.filled_by(today.ovens.size, at => Size(at)).filter(at => is_usable[at])
  usable.sorted_by(at => match self {
    :smaller => today.ovens[at].racks
    :larger => -today.ovens[at].racks
  })
}

// An oven that isn't usable gets no new trays.
pub fn Timetable.new(
  today: Kitchen,
  is_usable: [Bool],
  now: Minute,
  timing: MarginTiming = :margins_first,
  prefers: Preference = :smaller,
) -> Timetable {
  minutes_left = max(today.closes() - now, 0)
  Timetable {
    now,
    can_share: floor.sharing(today.dishes),
    ovens: List.filled_by(today.ovens.size, at => OvenBookings {
      racks: today.ovens[at].racks,
      minutes: List.filled(minutes_left, Contents {}),
    }),
    preferred: prefers.order(today, is_usable),
    vans: today.vans.map(van => VanBookings {
      arrives: van.arrives.minute,
      leaves: van.leaves.minute,
    }),
    cabinet_racks: today.cabinet_racks(),
    margins: today.dishes.map(dish => dish.fifth()),
    timing,
  }
}

// Returns the first minute from which a tray for this van has somewhere warm to go.
fn Timetable.first_release(self, van: Size) -> Int {
  var first: Int = @now
  for other in @vans {
    if other.warming >= @cabinet_racks and other.arrives <= @vans[van].arrives {
      first = max(first, other.arrives)
    }
  }

  first
}

fn Timetable.count_warming(edit self, van: Size, from: Int, change: Int) {
  until = @vans[van].arrives
  for edit other in @vans {
    if from < other.arrives <= until { other.warming += change }
  }
}

// Books the room for a tray that's already in a cabinet.
pub fn Timetable.keep_warm(edit self, van: Size) { @count_warming(van, @now, 1) }

fn Timetable.take_rack(edit self, dish: Size, slot: Slot) {
  for minute in slot.start..slot.end { @ovens[slot.oven].minutes[minute - @now].add(dish) }
}

// Books the rack for a tray that's already in an oven, and any cabinet room that it will need.
pub fn Timetable.keep_cooking(edit self, occupant: Occupant, oven: Size) {
  match occupant.fate {
    :ready(at) => {
      end = max(at, @first_release(occupant.van))
      @take_rack(occupant.dish, Slot { oven, start: @now, end })
      @count_warming(occupant.van, end, 1)
    }
    :written_off(end) => @take_rack(occupant.dish, Slot { oven, start: @now, end })
  }
}

pub fn Timetable.book(edit self, job: Job, slot: Slot) {
  @take_rack(job.dish, slot)
  @count_warming(job.van, slot.end, 1)
}

pub fn Timetable.cancel(edit self, job: Job, slot: Slot) {
  for minute in slot.start..slot.end { @ovens[slot.oven].minutes[minute - @now].remove(job.dish) }
  @count_warming(job.van, slot.end, -1)
}

// Returns the first start from `earliest` to `latest` at which the job fits in this oven, and can
// stay until `release`.
fn Timetable.first_fit(
  self,
  job: Job,
  oven: OvenBookings,
  earliest: Int,
  latest: Int,
  release: Int,
) -> Int? {
  agrees = @can_share[job.dish]
  var start = earliest
  while start <= latest {
    minutes = oven.minutes[start - @now..max(job.done_at(start), release) - @now]
    clash =
      minutes.find_last_where(inside => not inside.has_room(oven.racks, agrees)) else return start
    start += clash + 1
  }

  none
}

fn Timetable.start_with_margin(self, job: Job) -> Int {
  max(job.first_start(@now), job.last_start(@vans[job.van].leaves - @margins[job.dish]))
}

// Starts a tray that's booked earlier, by as much of its margin as its oven has room for.
pub fn Timetable.add_margin(edit self, job: Job, edit slot: Slot) {
  earliest = @start_with_margin(job)
  edit oven = @ovens[slot.oven]
  while slot.start > earliest {
    if not oven.minutes[slot.start - 1 - @now].has_room(oven.racks, @can_share[job.dish]) { return }
    slot.start -= 1
    oven.minutes[slot.start - @now].add(job.dish)
  }
}

// Returns when the tray should go in if there's room: so that it's done once it has somewhere to
// go, or sooner for the sake of its margin.
fn Timetable.wanted_start(self, job: Job) -> Int {
  usual = max(job.first_start(@now), job.last_start(@first_release(job.van)))
  if @timing is :margins_first { min(usual, @start_with_margin(job)) } else { usual }
}

// Returns the first slot from `earliest` that's in time for the van. Of equal ones, it takes the
// oven that's most in use already, which groups trays and leaves whole ovens for those that can't
// share. After that, it takes the one that's preferred.
fn Timetable.best_slot(self, job: Job, earliest: Int) -> Slot? {
  release = @first_release(job.van)
  var latest = job.last_start(@vans[job.van].leaves)
  var soonest = List<Slot>()
  for at in @preferred {
    start = @first_fit(job, @ovens[at], earliest, latest, release) else continue
    if start < latest { soonest.clear() }
    soonest.push(Slot { oven: at, start, end: max(job.done_at(start), release) })
    latest = start
  }

  soonest.min_by(slot => @empty_minutes(slot))
}

fn Timetable.empty_minutes(self, slot: Slot) -> Int {
  @ovens[slot.oven].minutes[slot.start - @now..slot.end - @now].count(inside => inside.trays == 0)
}

// Books a slot for each job, in order, and returns them. If any job can't be ready in time, it
// books none.
pub fn Timetable.book_all(edit self, jobs: [Job]) -> List<Slot>? {
  var slots = List<Slot>()
  for job in jobs {
    slot = @best_slot(job, @wanted_start(job)) else {
      for at, booked in reverse slots { @cancel(jobs[at], booked) }
      return none
    }

    @book(job, slot)
    slots.push(slot)
  }

  slots
}

// Books the first room that there is, even if the tray will then have to wait in its oven.
pub fn Timetable.book_soonest(edit self, job: Job) -> Slot? {
  slot = try @best_slot(job, job.first_start(@now))
  @book(job, slot)
  slot
}
