// The plan that staff are working to, and the rule for choosing it each minute.
//
// One plan does better than another if it leaves fewer children without a meal, or as many and more
// eating hot. Plans are tried in three rounds:
//
// 1. A fresh plan, and then the earlier one if that can still be carried out.
// 2. Fresh plans that hurry trays from the bench ahead of all raw ones, a group of trays at a time.
// 3. The plan so far, with one more tray from the bench slipped into a free rack each time.
//
// A round's candidates are tried with the smaller ovens preferred, and then with the larger, and a
// fresh plan is tried with all its margins for slow trays before it's tried with fewer. Of those,
// the first that was tried wins a tie (src/candidates.stet). But the winner in round 2 or 3
// replaces the plan so far even on a tie, since food on the bench is going cold (src/bench.stet).
import ./bench
import ./candidates { best_of }
import ./forecast { Forecaster }
import ./situation { Situation }
import ./timetable { Booking }

pub type Agenda {
  bookings: List<Booking> = [],  // Those that are still to be loaded.
  forecaster: Forecaster = Forecaster.new(),
}

pub fn Agenda.new() -> Agenda { Agenda {} }

// Returns what to load in this minute. Call it each minute, and load all that it returns.
pub fn Agenda.next_loads(edit self, situation: Situation) -> List<Booking> {
  usual = best_of([:fresh([]), :earlier(@bookings)], situation, edit @forecaster)
    else panic("a fresh plan can be made")
  hurried = bench.hurry(usual, situation, edit @forecaster)
  best = bench.slip_in(hurried, situation, edit @forecaster)
  @bookings = best.played.later
  best.played.loads
}
