// One tray: where it has been, what its probe has shown, and the rule for releasing it.
import ./clock { Minute }
import ./kitchen { Dish, Minutes, Name }

// What a probe can show.
pub type Celsius = Int where -50 <= it <= 500

// How cold a raw tray is taken to be.
pub const fridge_celsius = 4

// Why a tray has to be thrown away.
pub type Overrun = done_too_early | not_done_in(Minutes) | too_long_on_bench

// Ovens and cabinets go by their positions in the kitchen file.
pub type Place =
  | fridge
  | oven(Size)
  | bench  // Out of a failed oven, and waiting for another.
  | cabinet(Size)
  | van
  | left_behind  // Its van has gone, or will have before it could be done.
  | thrown_away(Overrun)

pub table Place.is_released(self) -> Bool {
  :cabinet(_) or :van => true
  _                   => false
}

pub data Move { at: Minute, to: Place }
pub data Reading { at: Minute, celsius: Celsius }

// The tray's label, which says what it holds, who it's for, and when its van is due to leave.
pub data Label {
  id: Text,
  dish: Frozen<Dish>,
  van: Size,
  leaves: Minute,
  school: Name,
  replaces: Size? = none,  // For a reserve tray, the position of the one that was thrown away.
}

pub fn Label.has_time_to_cook(self, from: Int) -> Bool { from + @dish.cook_minutes <= @leaves }

// A tray that's done before this minute would be warm for too long.
pub fn Label.earliest_done(self) -> Int? { @leaves - (try @dish.max_warm_minutes) }

// There's a reading for every minute from `hold_minutes` before `at` until `at`, and none of them
// is below the dish's temperature.
pub spec fn was_held_hot(dish: Dish, readings: Map<Int, Celsius>, at: Int) -> Bool {
  every minute in at - dish.hold_minutes..=at {
    readings.get(minute) is some(celsius) and celsius >= dish.core_c
  }
}

// Whenever the tray was done, the minute `leaving` is within the warm limit.
pub spec fn kept_warm_limit(label: Label, readings: Map<Int, Celsius>, leaving: Int) -> Bool {
  if label.dish.max_warm_minutes is some(limit) {
    every minute: Minute {
      if was_held_hot(label.dish, readings, minute) { leaving - minute <= limit }
    }
  }
}

spec fn was_done_by(dish: Dish, readings: Map<Int, Celsius>, loaded_at: Int, last: Int) -> Bool {
  any minute: Minute {
    loaded_at < minute <= last and was_held_hot(dish, readings, minute)
  }
}

// Each time that the tray went into an oven, it was done or out again within the cook limit.
spec fn kept_cook_limit(dish: Dish, moves: [Move], readings: Map<Int, Celsius>) -> Bool {
  if dish.max_cook_minutes is some(limit) {
    every at in 0..moves.size - 1 {
      if moves[at].to is :oven(_) and moves[at + 1].at - moves[at].at > limit {
        was_done_by(dish, readings, moves[at].at, moves[at].at + limit)
      }
    }
  }
}

// The minutes from each move to the bench until the next move, added up.
spec fn benched(moves: [Move]) -> Int {
  if moves.size < 2 { return 0 }
  (before, last) = (moves[moves.size - 2], moves[moves.size - 1])
  benched(moves[..moves.size - 1]) + if before.to is :bench { last.at - before.at } else { 0 }
}

// The record shows that the tray has passed none of its dish's limits, if its van leaves on time.
pub spec fn kept_limits(label: Label, moves: [Move], readings: Map<Int, Celsius>) -> Bool {
  kept_warm_limit(label, readings, label.leaves)
    and kept_cook_limit(label.dish, moves, readings)
    and if label.dish.max_bench_minutes is some(limit) { benched(moves) <= limit }
}

pub type Tray {
  pub readonly label: Label,
  pub readonly place: Place = :fridge,
  pub readonly moves: List<Move> = [],
  pub readonly readings: Map<Int, Celsius> = Map(),  // By the minute.
  pub readonly last_reading: Reading? = none,
  pub readonly released_at: Minute? = none,
}
  // A tray is only in a cabinet or a van if it was released, and only released if it was cooked.
  claim (@place is :cabinet(_) | :van) == (@released_at is not none)
  claim if @released_at is some(at) { was_held_hot(@label.dish, @readings, at) }
  claim if @released_at is not none { kept_limits(@label, @moves, @readings) }
  claim @place == (@moves.last()?.to else :fridge)

// If the tray has just been released, that's dated now, and it's still within its warm limit.
pub spec fn dates_release(before: Tray, after: Tray, now: Minute) -> Bool {
  after.released_at == before.released_at
    or (after.released_at == now and kept_warm_limit(after.label, after.readings, now))
}

pub fn Tray.new(take label: Label) -> Tray { Tray { label } }

pub fn Tray.moved_at(self) -> Minute? { @moves.last()?.at }

// A probe only counts while its tray is in an oven, so any other reading is dropped.
pub fn Tray.record(edit self, now: Minute, celsius: Celsius) {
  claim identical(@label, old @label) and @place == old @place
  claim if @place is :oven(_) {
    @readings.get(now) == celsius
  } else {
    identical(@readings, old @readings)
  }

  claim every minute: Int {
    if minute != now { @readings.get(minute) == (old @readings).get(minute) }
  }

  if @place is not :oven(_) { return }
  @readings[now] = celsius
  @last_reading = Reading { at: now, celsius }
}

// Returns how many readings in a row, ending with this minute's, were hot enough. It stops counting
// when there are enough to release the tray.
pub fn Tray.hot_readings(self, now: Minute) -> Int {
  claim 0 <= result <= @label.dish.hold_minutes + 1
  claim (result > @label.dish.hold_minutes) == was_held_hot(@label.dish, @readings, now)

  dish = @label.dish
  for count in 0..dish.hold_minutes + 1 {
    if not (@readings.get(now - count) is some(celsius) and celsius >= dish.core_c) { return count }
  }

  dish.hold_minutes + 1
}

pub fn Tray.is_done(self, now: Minute) -> Bool { @hot_readings(now) > @label.dish.hold_minutes }

// A tray that has to wait in its oven may be done, and then lose its hold.
pub fn Tray.first_done(self) -> Minute? {
  claim if result is some(first) { was_held_hot(@label.dish, @readings, first) }
  claim every minute: Minute {
    if was_held_hot(@label.dish, @readings, minute) { result is some(first) and first <= minute }
  }

  minutes = @readings.keys().map(minute => Minute(minute))
  minutes.filter(minute => @is_done(minute)).min()
}

fn Tray.was_done_within(self, loaded_at: Minute, minutes: Minutes) -> Bool {
  claim result == was_done_by(@label.dish, @readings, loaded_at, loaded_at + minutes)

  for minute in loaded_at + 1..min(loaded_at + minutes + 1, clock.minutes_per_day) {
    if @is_done(minute) { return true }
  }

  false
}

// Returns how long it took to be done in the last oven that it went into, if it was done there.
pub fn Tray.cooked_in(self) -> Int? {
  loaded = try @moves.last_where(move => move.to is :oven(_))
  for minute in loaded.at + 1..=(try @last_reading).at {
    if @is_done(minute) { return minute - loaded.at }
  }

  none
}

// Returns when the tray left the place that this move took it to, or `now` if it's still there.
fn Tray.stay_end(self, move: Size, now: Minute) -> Minute { @moves.get(move + 1)?.at else now }

// Adds up all its stays on the bench so far.
pub fn Tray.bench_minutes(self, now: Minute) -> Int {
  claim if @place is not :bench { result == benched(@moves) }

  var minutes = 0
  for at, move in @moves {
    if move.to is :bench { minutes += @stay_end(at, now) - move.at }
  }

  minutes
}

// Returns how long it has been without heat since its last reading. That includes the minute that
// ends with an oven reporting its failure.
pub fn Tray.minutes_cooled(self, now: Minute) -> Size {
  read_at = @last_reading?.at else return 0
  var minutes = 0
  for at, move in @moves {
    if move.to is :bench {
      minutes += max(@stay_end(at, now) - max(move.at - 1, read_at), 0)
    }
  }

  minutes
}

// Returns the last minute in which a tray that's on the bench may go back into an oven.
pub fn Tray.bench_deadline(self, now: Minute) -> Int? {
  if @place is not :bench { return none }
  now + (try @label.dish.max_bench_minutes) - @bench_minutes(now)
}

// Returns the minute in which a tray that's in an oven reaches its cook limit.
pub fn Tray.cook_deadline(self) -> Int? {
  if @place is not :oven(_) { return none }
  (try @label.dish.max_cook_minutes) + (try @moved_at())
}

// Returns the last minute in which a tray that has been done may leave on its van.
pub fn Tray.warm_deadline(self) -> Int? { (try @label.dish.max_warm_minutes) + (try @first_done()) }

// Returns whether the tray would be past its warm limit if its van left in this minute.
pub fn Tray.is_stale_at(self, leaving: Int) -> Bool {
  claim result == not kept_warm_limit(@label, @readings, leaving)

  @warm_deadline() is some(last) and leaving > last
}

// Returns whether a tray that's in an oven would pass its cook limit, if it needed until the minute
// `done`. One that has already been done there in time has met the limit, even if it lost its hold.
pub fn Tray.misses_cook_limit(self, done: Int) -> Bool {
  limit = @label.dish.max_cook_minutes else return false
  @cook_deadline() is some(last)
    and done > last
    and not (@cooked_in() is some(took) and took <= limit)
}

// Returns why the tray has to be thrown away in this minute, if it does.
pub fn Tray.overrun(self, now: Minute) -> Overrun? {
  if @bench_deadline(now) is some(last) and now > last { return :too_long_on_bench }
  if @place is not :oven(_) { return none }
  if @label.earliest_done() is some(first) and now < first and @is_done(now) {
    return :done_too_early
  }

  // A tray that lost its hold may still be in its oven while its van waits for others.
  if now > @label.leaves and @is_stale_at(now) { return :done_too_early }

  if @cook_deadline() == now and @misses_cook_limit(now + 1) {
    return :not_done_in(try @label.dish.max_cook_minutes)
  }

  none
}

// Goes over the whole record of a tray that's about to be released.
fn Tray.has_kept_limits(self, release: Move) -> Bool {
  claim if @place is :oven(_) {
    result
      == (kept_limits(@label, @moves + [release], @readings)
        and kept_warm_limit(@label, @readings, release.at))
  }

  now = release.at
  dish = @label.dish
  if @is_stale_at(max(@label.leaves, now)) { return false }

  if dish.max_cook_minutes is some(limit) {
    for at, move in @moves {
      is_long = move.to is :oven(_) and @stay_end(at, now) - move.at > limit
      if is_long and not @was_done_within(move.at, limit) { return false }
    }
  }

  not (dish.max_bench_minutes is some(limit) and @bench_minutes(now) > limit)
}

table is_route(from: Place, to: Place) -> Bool {
  :fridge or :bench  | :oven(_) or :left_behind => true
  :oven(_) or :bench | :thrown_away(_)          => true
  :oven(_)           | :bench or :cabinet(_) or :van or :left_behind => true
  :cabinet(_)        | :van                     => true
  _                  | _                        => false
}

// Returns false, and changes nothing, if the tray can't go there from where it is, or if that
// would release it before it's done, or after it has passed a limit.
pub fn Tray.move(edit self, to: Place, now: Minute) -> Bool {
  claim identical(@label, old @label) and identical(@readings, old @readings)
  claim if result { @place == to } else { identical(self, old self) }
  claim dates_release(old self, self, now)
  claim if (old @place) is :oven(_) and to is :cabinet(_) | :van {
    result
        == (was_held_hot(@label.dish, @readings, now)
          and kept_limits(@label, old @moves + [Move { at: now, to }], @readings)
          and kept_warm_limit(@label, @readings, now))
      and (if result { @released_at == now })
  }

  if not is_route(@place, to) { return false }
  if to.is_released() and not @place.is_released() {
    if not (@is_done(now) and @has_kept_limits(Move { at: now, to })) { return false }
    @released_at = now
  }

  @place = to
  @moves.push(Move { at: now, to })
  true
}
