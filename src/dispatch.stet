// Runs the day as several tasks. Every oven is asked for its readings at once, one task prints the
// instructions, and another saves each van's papers as it leaves. So a slow oven doesn't hold up
// the others, and a slow reader doesn't hold up the probes or the papers.
import io
import queue
import tasks
import ./clock { Minute }
import ./documents { Document }
import ./filing { Folder }
import ./instructions
import ./ovens { Ovens, Report }
import ./shift { Shift }

shared port Announcements = queue.Queue<Text> { handle }

fn announcements(take request: queue.Request<Text>) -> queue.Response<Text> {
  Announcements.handle(request)
}

shared port Papers = queue.Queue<Document> { handle }

fn papers(take request: queue.Request<Document>) -> queue.Response<Document> {
  Papers.handle(request)
}

fn hand_in(take document: Document) {
  if not queue.try_put(papers, document) { panic("the queue has room for every van's papers") }
}

fn sweep_ovens(day: Shift, now: Minute) -> List<Report?> {
  tasks.map_index(day.today.ovens.size, oven => {
    match Ovens.sweep(oven, ovens.probes_in(day.floor, oven), now) {
      :ok(report) => some(report)
      :timed_out | :canceled | :malformed | :cut_short(_) => none
    }
  })
}

// Stops early if it's canceled, or if its instructions can no longer reach the staff.
fn direct(edit day: Shift, pace: Duration) {
  proved require day.departures.is_empty()

  started = Clock.monotonic()
  opens = day.today.opens.minute
  for now in opens..=day.today.closes() {
    // No minute is skipped, so every van has left by the time that the totals are printed.
    invariant shift.has_reached(day, now)

    _ = tasks.sleep(started + pace * (now - opens) - Clock.monotonic())
    reports = sweep_ovens(day, now)
    if tasks.is_canceled() { return }

    notices = day.advance(now, reports)
    for notice in notices {
      if notice is :van_left(departure) {
        hand_in(documents.cooking_records(day, departure.van))
        hand_in(documents.loading_list(day, departure))
      }
    }

    if not queue.try_put(announcements, instructions.for_minute(day, now, notices)) { return }
    if day.is_over() { break }
  }

  _ = queue.try_put(announcements, instructions.summary(day))
}

// If the day was cut short, the trays whose vans haven't left still get their records.
fn hand_in_unfinished(day: Shift) {
  for van in 0..day.today.vans.size {
    if not day.has_left(van) { hand_in(documents.cooking_records(day, van)) }
  }
}

// Returns whether all were saved. A paper that can't be saved doesn't stop the cooking, or the
// papers after it.
fn file_papers(folder: Folder, report_loss: fn(io.Error)) -> Bool {
  var are_all_saved = true
  while queue.pop(papers) is :ok(document) {
    folder.save(document) catch e {
      report_loss(e)
      are_all_saved = false
    }
  }

  are_all_saved
}

// Returns the error that stopped it, if any.
fn announce() -> io.Error? {
  while queue.pop(announcements) is :ok(text) {
    io.write_stdout(text) catch e {
      queue.close(announcements)
      return e
    }
  }

  none
}

// Runs the day, with each kitchen minute lasting `pace`. Returns false if any output was lost, and
// passes each loss to `report_loss` as it happens.
pub fn run(
  edit day: Shift,
  pace: Duration,
  folder: Folder,
  report_loss: concurrent fn(io.Error),
) -> Bool {
  proved require day.departures.is_empty()

  // Each queue has room for the whole day, so directing never waits for one.
  with Announcements = queue.Queue<Text>.new(clock.minutes_per_day + 1),
      Papers = queue.Queue<Document>.new(2 * day.today.vans.size) {
    (_, are_all_saved, unprinted) = tasks.all(
      () => {
        direct(edit day, pace)
        hand_in_unfinished(day)
        queue.close(announcements)
        queue.close(papers)
      },
      // After Ctrl-C, these two finish what they've been handed.
      () => tasks.uncanceled(forever, () => file_papers(folder, report_loss)),
      () => tasks.uncanceled(forever, () => announce()),
    )
    if unprinted is some(e) { report_loss(e) }
    are_all_saved and unprinted is none
  }
}
