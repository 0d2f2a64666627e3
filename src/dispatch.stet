// Runs the day as several tasks. Every oven is asked for its readings at once, and the
// instructions are printed by a task of their own, so neither a slow oven nor a slow reader holds
// up the others.
import io
import queue
import tasks
import ./clock { Minute }
import ./instructions
import ./ovens { Ovens, Report }
import ./shift { Shift }

shared port Announcements = queue.Queue<Text> { handle }

fn announcements(take request: queue.Request<Text>) -> queue.Response<Text> {
  Announcements.handle(request)
}

fn sweep_ovens(day: Shift, now: Minute) -> List<Report> {
  tasks.map_index(day.today.ovens.size, oven => {
    match Ovens.sweep(oven, day.floor.trays_in(:oven(oven)), now) {
      :ok(report) => report
      :timed_out | :canceled | :malformed | :cut_short(_) => Report.silent
    }
  })
}

// Stops early if it's canceled, or if its instructions can no longer reach the staff.
fn direct(edit day: Shift, pace: Duration) {
  started = Clock.monotonic()
  opens = day.today.opens.minute
  for now in opens..=day.today.closes() {
    _ = tasks.sleep(started + pace * (now - opens) - Clock.monotonic())
    reports = sweep_ovens(day, now)
    if tasks.is_canceled() { return }

    notices = day.advance(now, reports)
    if not queue.try_put(announcements, instructions.for_minute(day, now, notices)) { return }
  }

  _ = queue.try_put(announcements, instructions.summary(day))
}

// Returns the error that stopped it, if any.
fn announce() -> io.Error? {
  while queue.pop(announcements) is :ok(text) {
    io.write_stdout(text) catch e {
      queue.close(announcements)
      return e
    }
  }

  none
}

// Runs the day, with each kitchen minute lasting `pace`. Returns an error for any output that was
// lost.
pub fn run(edit day: Shift, pace: Duration) -> List<io.Error> {
  // The queue has room for the whole day, so it only refuses text once it's closed.
  with Announcements = queue.Queue<Text>.new(clock.minutes_per_day + 1) {
    (_, unprinted) = tasks.all(
      () => {
        direct(edit day, pace)
        queue.close(announcements)
      },
      () => announce(),
    )
    if unprinted is some(e) { [e] } else { [] }
  }
}
