// Writes the forecast for people to read.
import decimal
import printf
import time { Date }
import unicode
import ./months { Month, by_month }
import ./plan { Plan }
import ./projection { calendar_end }
import ./release { Release }
import ./schedule { Schedule }
import ./units { Charge, one_mah }

const shown_step = one_mah / 10

// Charge that's left is rounded down, and charge that's used is rounded up, so that no figure looks
// better than it is.
fn mah_down(charge: Int) -> Text { decimal.text(charge.floor_div(shown_step), 1) }
fn mah_up(charge: Int) -> Text { decimal.text(charge.ceil_div(shown_step), 1) }

const headings: List<Text> = [
  "Month", "Cold", "Positions", "Transmissions", "Used mAh", "Left mAh", "Over reserve mAh",
]

fn month_row(plan: Plan, month: Month) -> List<Text> {
  penalty = plan.penalty_in(month.month.month)
  [
    "{month.month}",
    if penalty == 0 { "-" } else { "+{decimal.text(penalty, 2).without_trailing_zeros()}%" },
    "{month.positions}",
    "{month.transmissions}",
    mah_up(month.used),
    mah_down(month.left),
    mah_down(month.left - plan.reserve),
  ]
}

// A study period that falls outside the collar's life may be a mistyped year, or a study that the
// battery can't pay for.
fn period_note(schedule: Schedule, start: Date, release_date: Date) -> Text? {
  :once(first, last) = schedule.season else return none
  name = printf.replace_control_chars(schedule.name)
  if last < start {
    return "schedule {name} ends on {last}, before the collar starts"
  }

  if first > release_date {
    return "schedule {name} begins on {first}, after the release date"
  }

  if last > release_date {
    return "schedule {name} is cut short, as it would run to {last}"
  }

  none
}

fn notes(plan: Plan, release_date: Date) -> List<Text> {
  var found = plan.schedules.filter_map(schedule => period_note(schedule, plan.start, release_date))
  if release_date.day_number() == calendar_end {
    found.push("the calendar ends here, so the battery may last longer")
  }

  found
}

pub fn forecast(plan: Plan, release: Release) -> Text {
  months = by_month(release.days)
  positions = months.sum(month => month.positions)
  transmissions = months.sum(month => month.transmissions)
  rows = [headings] + months.map(month => month_row(plan, month))
  table_text = unicode.format_table(rows, [:left, :right, :right, :right, :right, :right, :right])

  var text = "Battery: {mah_down(plan.capacity)} mAh on {plan.start}, with a reserve of {mah_down(plan.reserve)} mAh\n\n"
  text.add("{table_text}\n")
  text.add("Days: {release.days.size}\n")
  text.add("Positions: {positions}, with {positions % plan.batch_size} not yet sent at release\n")
  text.add("Transmissions: {transmissions}\n")
  text.add(
    "Dropping off: uses {mah_up(release.cost)} mAh, and leaves {mah_down(release.left)} mAh\n"
  )
  text.add("\nLatest safe release date: {release.date}\n")
  for note in notes(plan, release.date) { text.add("Note: {note}\n") }
  text
}
