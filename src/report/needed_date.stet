// Writes the verdict on a needed date, the changes that would reach it, and its notes.
import decimal
import ../change { Change, Subject }
import ../loss { Loss, find_loss }
import ../need { Remedy, Verdict }
import ../plan { Plan }
import ../schedule { Schedule }
import ./wording {
  add_notes, mah_down, mah_up, note_lines, shown_name, tenths_at_least, tenths_at_most,
}

fn subject_text(plan: Plan, subject: Subject) -> Text {
  match subject {
    :battery => "battery"
    :transmit => "transmit"
    :schedule(at) => "{shown_name(plan.schedules[at])} (line {plan.schedules[at].line})"
    :all_schedules => "all schedules"
  }
}

fn change_text(change: Change) -> Text {
  match change {
    :capacity(capacity) => "{mah_up(capacity)} mAh"  // This is exact: see `tenth_mah`.
    :batch_size(size) => "after {size} positions"
    :interval(_, seconds) if seconds % 3600 == 0 => "every {seconds / 3600} h"
    :interval(_, seconds) => "every {seconds / 60} min"
    :stretch(factor) => "intervals times {factor}"
  }
}

fn remedy_line(plan: Plan, remedy: Remedy) -> Text {
  claim if remedy.offer is some(offer) {
    result.ends_with(", latest date {offer.latest}\n")
  } else {
    result.ends_with(": not enough\n")
  }

  subject = subject_text(plan, remedy.subject)
  offer = remedy.offer else return "  {subject}: not enough\n"
  "  {subject}: {change_text(offer.change)}, latest date {offer.latest}\n"
}

fn verdict_lines(plan: Plan, verdict: Verdict) -> Text {
  // What's spare is rounded down, and a shortfall up. After a shortfall comes every row, in order.
  claim if verdict.spare >= 0 {
    result
      == "Needed date: {verdict.date}, safe with {decimal.text(tenths_at_most(verdict.spare), 1)} mAh to spare\n"
  } else {
    result
      == "Needed date: {verdict.date}, short by {decimal.text(tenths_at_least(-verdict.spare), 1)} mAh\nOne change at a time:\n".bytes
        + verdict.remedies.flat_map(remedy => remedy_line(plan, remedy).bytes)
  }

  if verdict.is_safe() {
    return "Needed date: {verdict.date}, safe with {mah_down(verdict.spare)} mAh to spare\n"
  }

  var text = "Needed date: {verdict.date}, short by {mah_up(-verdict.spare)} mAh\n"
  text.add("One change at a time:\n")
  spec heading = text
  for done, remedy in verdict.remedies {
    invariant text
      == heading.bytes
        + verdict.remedies[..done].flat_map(remedy => remedy_line(plan, remedy).bytes)

    text.add(remedy_line(plan, remedy))
  }

  text
}

// A period that ends before the start isn't the needed date's doing, so it gets no note here.
fn study_note(schedule: Schedule, loss: Loss) -> Text? {
  claim (result is none) == (loss is :ended(_))

  name = shown_name(schedule)
  match loss {
    :ended(_) => none
    :missed(first) => "the needed date misses schedule {name}, which begins on {first}"
    :cut_short(last) => "the needed date cuts schedule {name} short, as it would run to {last}"
  }
}

spec fn transmit_warning(verdict: Verdict) -> [Text] {
  if any remedy in verdict.remedies { remedy.subject is :transmit and remedy.offer is not none } {
    ["the transmit row assumes that a longer message costs no more"]
  } else {
    []
  }
}

fn notes(plan: Plan, verdict: Verdict) -> List<Text> {
  // The warning comes first, just if a longer message is offered. Then come the notes on lost
  // studies, in the plan's order.
  claim result
    == transmit_warning(verdict) + plan.schedules.filter_map(
      schedule => study_note(schedule, try find_loss(schedule.season, plan.start, verdict.date))
    )

  var found = plan.schedules.filter_map(
    schedule => study_note(schedule, try find_loss(schedule.season, plan.start, verdict.date))
  )
  if verdict.remedies.any(remedy => remedy.subject is :transmit and remedy.offer is not none) {
    found.insert(0, "the transmit row assumes that a longer message costs no more")
  }

  found
}

pub fn report(plan: Plan, verdict: Verdict) -> Text {
  // Whether the date is safe or short, it ends with every note.
  claim result == verdict_lines(plan, verdict).bytes + note_lines(notes(plan, verdict))

  var text = verdict_lines(plan, verdict)
  add_notes(edit text, notes(plan, verdict))
  text
}
