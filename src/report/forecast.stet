// Writes the forecast: the table of months, the totals, the release date and its notes.
import decimal
import unicode
import ../loss { Loss, find_loss }
import ../months { Month, by_month }
import ../plan { Plan }
import ../projection { calendar_end }
import ../release { Release }
import ../schedule { Schedule }
import ./wording {
  add_notes, mah_down, mah_up, note_lines, shown_name, tenths_at_least, tenths_at_most,
}

const headings: List<Text> = [
  "Month", "Cold", "Positions", "Transmissions", "Used mAh", "Left mAh", "Over reserve mAh",
]

fn month_row(plan: Plan, month: Month) -> List<Text> {
  // Each figure is in its own column, and is rounded against the battery.
  claim result.size == headings.size
    and result[0] == "{month.month}"
    and result[2] == "{month.positions}"
    and result[3] == "{month.transmissions}"
    and result[4] == decimal.text(tenths_at_least(month.used), 1)
    and result[5] == decimal.text(tenths_at_most(month.left), 1)
    and result[6] == decimal.text(tenths_at_most(month.left - plan.reserve_asked_for()), 1)

  penalty = plan.penalty_in(month.month.month)
  [
    "{month.month}",
    if penalty == 0 { "-" } else { "+{decimal.text(penalty, 2).without_trailing_zeros()}%" },
    "{month.positions}",
    "{month.transmissions}",
    mah_up(month.used),
    mah_down(month.left),
    mah_down(month.left - plan.reserve_charge()),
  ]
}

// A study period that falls outside the collar's life may be a mistyped year, or a study that the
// battery can't pay for.
fn study_note(schedule: Schedule, loss: Loss) -> Text {
  name = shown_name(schedule)
  match loss {
    :ended(last) => "schedule {name} ends on {last}, before the collar starts"
    :missed(first) => "schedule {name} begins on {first}, after the release date"
    :cut_short(last) => "schedule {name} is cut short, as it would run to {last}"
  }
}

fn notes(plan: Plan, release: Release) -> List<Text> {
  // Every loss gets its note, and no other schedule gets one.
  claim every schedule in plan.schedules {
    if find_loss(schedule.season, plan.start, release.date) is some(loss) {
      result.has(study_note(schedule, loss))
    }
  }

  claim result.size
    == Int(release.date != release.battery_alone)
      + plan.schedules.count(
        schedule => find_loss(schedule.season, plan.start, release.date) is not none
      )
      + if release.date.day_number() == calendar_end { 1 } else { 0 }

  // If the date moved, the first note gives the date that it moved from.
  claim if release.date != release.battery_alone {
    result[0].starts_with("the battery alone would allow {release.battery_alone},")
  }

  var found = plan.schedules.filter_map(
    schedule => study_note(schedule, try find_loss(schedule.season, plan.start, release.date))
  )
  if release.date != release.battery_alone {
    found.insert(
      0,
      "the battery alone would allow {release.battery_alone}, but the collar can't be fetched then",
    )
  }

  if release.date.day_number() == calendar_end {
    found.push("the calendar ends here, so the battery may last longer")
  }

  found
}

pub fn report(plan: Plan, release: Release) -> Text {
  // It begins with the battery and the name of every schedule, and ends with the release date and
  // then every note.
  claim result.starts_with(
    "Battery: {decimal.text(tenths_at_most(plan.capacity), 1)} mAh on {plan.start}, with a reserve of {decimal.text(tenths_at_most(plan.reserve_asked_for()), 1)} mAh\n".bytes
      + "Schedules counted: {plan.schedules.map(shown_name).join(", ")}\n\n".bytes
  )
  claim result.contains(
    "uses {decimal.text(tenths_at_least(release.cost), 1)} mAh, and leaves {decimal.text(tenths_at_most(release.left), 1)} mAh\n"
  )
  claim result.ends_with(
    "\nLatest safe release date: {release.date}\n".bytes + note_lines(notes(plan, release))
  )

  // Between them is a table with every month's row.
  claim any unicode.format_table(_, _) returned table_text { result.contains(table_text) }
  claim before unicode.format_table(rows, _) {
    any by_month(days) returned months {
      days == release.days
        and rows.size == months.size + 1
        and every at, month in months { rows[at + 1] == month_row(plan, month) }
    }
  }

  months = by_month(release.days)
  positions = months.sum(month => month.positions)
  transmissions = months.sum(month => month.transmissions)
  rows = [headings] + months.map(month => month_row(plan, month))
  table_text = unicode.format_table(rows, [:left, :right, :right, :right, :right, :right, :right])

  var text = "Battery: {mah_down(plan.capacity)} mAh on {plan.start}, with a reserve of {mah_down(plan.reserve_charge())} mAh\n"
  text.add("Schedules counted: {plan.schedules.map(shown_name).join(", ")}\n\n")
  spec table_at = text.size
  text.add("{table_text}\n")
  prove appears_at(text, table_text, table_at)
  text.add("Days: {release.days.size}\n")
  text.add("Positions: {positions}, with {positions % plan.batch_size} not yet sent at release\n")
  text.add("Transmissions: {transmissions}\n")
  text.add(
    "Dropping off: uses {mah_up(release.cost)} mAh, and leaves {mah_down(release.left)} mAh\n"
  )
  text.add("\nLatest safe release date: {release.date}\n")
  spec above_notes = text
  prove appears_at(above_notes, table_text, table_at)
  add_notes(edit text, notes(plan, release))
  prove appears_at(text, table_text, table_at)
  prove text.contains(table_text)
  text
}
