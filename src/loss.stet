// Finds the studies that a collar's life cuts short or misses.
import time { Date }
import ./season { Season }

// How a study loses days because the collar isn't on the wolf then.
pub type Loss =
  | ended(last: Date)      // its single period is over before the collar starts
  | missed(first: Date)    // it doesn't run until after the collar drops off
  | cut_short(last: Date)  // the collar drops off partway through a run

// Whether that's true of a collar whose days are from `start` to `drop_off`.
spec fn suffers(season: Season, loss: Loss, start: Date, drop_off: Date) -> Bool {
  match loss {
    :ended(last) => season is :once(_, written) and written == last and last < start
    :missed(first) => drop_off < first and season.includes(first) and every day: Date {
      if start <= day < first { not season.includes(day) }
    }
    :cut_short(last) =>
      drop_off < last and season.run_on(drop_off) is some(run) and run.last == last.day_number()
  }
}

// Returns none if nothing is lost, or if the loss's date would be past the end of the calendar.
pub fn find_loss(season: Season, start: Date, drop_off: Date) -> Loss? {
  require start <= drop_off

  // What's returned is true, and nothing that's true is left out.
  claim if result is some(loss) { suffers(season, loss, start, drop_off) }
  claim every loss: Loss {
    if suffers(season, loss, start, drop_off) { result == loss }
  }

  if season is :once(_, last) and last < start { return :ended(last) }
  first = try season.first_day_from(start)
  if first > drop_off { return :missed(first) }
  last = try season.end_of_run(drop_off)
  if last > drop_off { :cut_short(last) } else { none }
}
