// Writes the forecast for people to read.
import decimal
import printf
import unicode
import ./change { Change, Subject }
import ./months { Month, by_month }
import ./need { Remedy, Verdict }
import ./plan { Plan }
import ./projection { calendar_end }
import ./release { Release }
import ./schedule { Schedule }
import ./season { Loss }
import ./units { Charge, one_mah }

const shown_step = one_mah / 10

// Charge that's left is rounded down, and charge that's used is rounded up, so that no figure looks
// better than it is.
fn mah_down(charge: i128) -> Text { decimal.text(charge.floor_div(shown_step), 1) }
fn mah_up(charge: i128) -> Text { decimal.text(-(-charge).floor_div(shown_step), 1) }

// What those two have to print, in tenths of a milliampere-hour, each of which is 0.36 C.
spec fn tenths_at_most(charge: Int) -> Int { charge.floor_div(360_000_000_000) }
spec fn tenths_at_least(charge: Int) -> Int { -tenths_at_most(-charge) }

const headings: List<Text> = [
  "Month", "Cold", "Positions", "Transmissions", "Used mAh", "Left mAh", "Over reserve mAh",
]

fn month_row(plan: Plan, month: Month) -> List<Text> {
  // Each figure is in its own column, and is rounded against the battery.
  claim result.size == headings.size
    and result[0] == "{month.month}"
    and result[2] == "{month.positions}"
    and result[3] == "{month.transmissions}"
    and result[4] == decimal.text(tenths_at_least(month.used), 1)
    and result[5] == decimal.text(tenths_at_most(month.left), 1)
    and result[6] == decimal.text(tenths_at_most(month.left - plan.reserve), 1)

  penalty = plan.penalty_in(month.month.month)
  [
    "{month.month}",
    if penalty == 0 { "-" } else { "+{decimal.text(penalty, 2).without_trailing_zeros()}%" },
    "{month.positions}",
    "{month.transmissions}",
    mah_up(month.used),
    mah_down(month.left),
    mah_down(month.left - plan.reserve),
  ]
}

fn shown_name(schedule: Schedule) -> Text { printf.replace_control_chars(schedule.name) }

// Every note is written as bare words, and gets its line here.
fn add_notes(edit text: Text, notes: [Text]) {
  claim text == (old text).bytes + note_lines(notes)

  for done, note in notes {
    invariant text == (old text).bytes + note_lines(notes[..done])

    text.add("Note: {note}\n")
  }
}

spec fn note_lines(notes: [Text]) -> [u8] { notes.flat_map(note => "Note: {note}\n".bytes) }

// A study period that falls outside the collar's life may be a mistyped year, or a study that the
// battery can't pay for.
fn release_note(schedule: Schedule, loss: Loss) -> Text {
  name = shown_name(schedule)
  match loss {
    :ended(last) => "schedule {name} ends on {last}, before the collar starts"
    :missed(first) => "schedule {name} begins on {first}, after the release date"
    :cut_short(last) => "schedule {name} is cut short, as it would run to {last}"
  }
}

fn release_notes(plan: Plan, release: Release) -> List<Text> {
  // Every loss gets its note, and no other schedule gets one.
  claim every schedule in plan.schedules {
    if schedule.season.loss(plan.start, release.date) is some(loss) {
      result.has(release_note(schedule, loss))
    }
  }

  claim result.size
    == Int(release.date != release.battery_alone)
      + plan.schedules.count(schedule => schedule.season.loss(plan.start, release.date) is not none)
      + if release.date.day_number() == calendar_end { 1 } else { 0 }

  // If the date moved, the first note gives the date that it moved from.
  claim if release.date != release.battery_alone {
    result[0].starts_with("the battery alone would allow {release.battery_alone},")
  }

  var found = plan.schedules.filter_map(
    schedule => release_note(schedule, try schedule.season.loss(plan.start, release.date))
  )
  if release.date != release.battery_alone {
    found.insert(
      0,
      "the battery alone would allow {release.battery_alone}, but the collar can't be fetched then",
    )
  }

  if release.date.day_number() == calendar_end {
    found.push("the calendar ends here, so the battery may last longer")
  }

  found
}

pub fn forecast(plan: Plan, release: Release) -> Text {
  // It begins with the battery and the name of every schedule, and ends with the release date and
  // then every note.
  claim result.starts_with(
    "Battery: {decimal.text(tenths_at_most(plan.capacity), 1)} mAh on {plan.start}, with a reserve of {decimal.text(tenths_at_most(plan.reserve), 1)} mAh\n".bytes
      + "Schedules counted: {plan.schedules.map(shown_name).join(", ")}\n\n".bytes
  )
  claim result.contains(
    "uses {decimal.text(tenths_at_least(release.cost), 1)} mAh, and leaves {decimal.text(tenths_at_most(release.left), 1)} mAh\n"
  )
  claim result.ends_with(
    "\nLatest safe release date: {release.date}\n".bytes + note_lines(release_notes(plan, release))
  )

  // Between them is a table with every month's row.
  claim any unicode.format_table(_, _) returned table_text { result.contains(table_text) }
  claim before unicode.format_table(rows, _) {
    any by_month(days) returned months {
      days == release.days
        and rows.size == months.size + 1
        and every at, month in months { rows[at + 1] == month_row(plan, month) }
    }
  }

  months = by_month(release.days)
  positions = months.sum(month => month.positions)
  transmissions = months.sum(month => month.transmissions)
  rows = [headings] + months.map(month => month_row(plan, month))
  table_text = unicode.format_table(rows, [:left, :right, :right, :right, :right, :right, :right])

  var text = "Battery: {mah_down(plan.capacity)} mAh on {plan.start}, with a reserve of {mah_down(plan.reserve)} mAh\n"
  text.add("Schedules counted: {plan.schedules.map(shown_name).join(", ")}\n\n")
  spec table_at = text.size
  text.add("{table_text}\n")
  prove appears_at(text, table_text, table_at)
  text.add("Days: {release.days.size}\n")
  text.add("Positions: {positions}, with {positions % plan.batch_size} not yet sent at release\n")
  text.add("Transmissions: {transmissions}\n")
  text.add(
    "Dropping off: uses {mah_up(release.cost)} mAh, and leaves {mah_down(release.left)} mAh\n"
  )
  text.add("\nLatest safe release date: {release.date}\n")
  spec above_notes = text
  prove appears_at(above_notes, table_text, table_at)
  add_notes(edit text, release_notes(plan, release))
  prove appears_at(text, table_text, table_at)
  prove text.contains(table_text)
  text
}

fn subject_text(plan: Plan, subject: Subject) -> Text {
  match subject {
    :battery => "battery"
    :transmit => "transmit"
    :schedule(at) => "{shown_name(plan.schedules[at])} (line {plan.schedules[at].line})"
    :all_schedules => "all schedules"
  }
}

fn change_text(change: Change) -> Text {
  match change {
    :capacity(capacity) => "{mah_up(capacity)} mAh"
    :batch_size(size) => "after {size} positions"
    :interval(_, seconds) if seconds % 3600 == 0 => "every {seconds / 3600} h"
    :interval(_, seconds) => "every {seconds / 60} min"
    :stretch(factor) => "intervals times {factor}"
  }
}

fn remedy_line(plan: Plan, remedy: Remedy) -> Text {
  claim if remedy.offer is some(offer) {
    result.ends_with(", latest date {offer.latest}\n")
  } else {
    result.ends_with(": not enough\n")
  }

  subject = subject_text(plan, remedy.subject)
  offer = remedy.offer else return "  {subject}: not enough\n"
  "  {subject}: {change_text(offer.change)}, latest date {offer.latest}\n"
}

fn verdict_lines(plan: Plan, verdict: Verdict) -> Text {
  // What's spare is rounded down, and a shortfall up. After a shortfall comes every row, in order.
  claim if verdict.spare >= 0 {
    result
      == "Needed date: {verdict.date}, safe with {decimal.text(tenths_at_most(verdict.spare), 1)} mAh to spare\n"
  } else {
    result
      == "Needed date: {verdict.date}, short by {decimal.text(tenths_at_least(-verdict.spare), 1)} mAh\nOne change at a time:\n".bytes
        + verdict.remedies.flat_map(remedy => remedy_line(plan, remedy).bytes)
  }

  if verdict.is_safe() {
    return "Needed date: {verdict.date}, safe with {mah_down(verdict.spare)} mAh to spare\n"
  }

  var text = "Needed date: {verdict.date}, short by {mah_up(-verdict.spare)} mAh\n"
  text.add("One change at a time:\n")
  spec heading = text
  for done, remedy in verdict.remedies {
    invariant text
      == heading.bytes
        + verdict.remedies[..done].flat_map(remedy => remedy_line(plan, remedy).bytes)

    text.add(remedy_line(plan, remedy))
  }

  text
}

// A period that ends before the start isn't the needed date's doing, so it gets no note here.
fn needed_note(schedule: Schedule, loss: Loss) -> Text? {
  claim (result is none) == (loss is :ended(_))

  name = shown_name(schedule)
  match loss {
    :ended(_) => none
    :missed(first) => "the needed date misses schedule {name}, which begins on {first}"
    :cut_short(last) => "the needed date cuts schedule {name} short, as it would run to {last}"
  }
}

spec fn transmit_warning(verdict: Verdict) -> [Text] {
  if any remedy in verdict.remedies { remedy.subject is :transmit and remedy.offer is not none } {
    ["the transmit row assumes that a longer message costs no more"]
  } else {
    []
  }
}

fn needed_notes(plan: Plan, verdict: Verdict) -> List<Text> {
  // The warning comes first, just if a longer message is offered. Then come the notes on lost
  // studies, in the plan's order.
  claim result
    == transmit_warning(verdict) + plan.schedules.filter_map(
      schedule => needed_note(schedule, try schedule.season.loss(plan.start, verdict.date))
    )

  var found = plan.schedules.filter_map(
    schedule => needed_note(schedule, try schedule.season.loss(plan.start, verdict.date))
  )
  if verdict.remedies.any(remedy => remedy.subject is :transmit and remedy.offer is not none) {
    found.insert(0, "the transmit row assumes that a longer message costs no more")
  }

  found
}

// All that's said of a needed date. It follows the forecast, if there is one.
pub fn needed_date(plan: Plan, verdict: Verdict) -> Text {
  // Whether the date is safe or short, it ends with every note.
  claim result == verdict_lines(plan, verdict).bytes + note_lines(needed_notes(plan, verdict))

  var text = verdict_lines(plan, verdict)
  add_notes(edit text, needed_notes(plan, verdict))
  text
}
