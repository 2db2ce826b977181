// Checks the date that the study needs, and says what would reach it.
import time { Date }
import ./change { Subject, subjects }
import ./plan { Plan }
import ./release { is_safe, left_if_released, spare_on }
import ./trials { Offer, first_safe }

// `offer` is none if no change to the subject is enough.
pub data Remedy { subject: Subject, offer: Offer? }

// `spare` is the charge over the reserve after dropping off on `date`. It's negative if the day is
// short, and only then are there remedies.
pub data Verdict { date: Date, spare: i128, remedies: List<Remedy> }

pub fn Verdict.is_safe(self) -> Bool { @spare >= 0 }

// Returns none if the plan has no needed date.
pub fn check(plan: Plan) -> Verdict? {
  claim (result is none) == (plan.need is none)
  claim if result is some(verdict) {
    plan.need == some(verdict.date)
      and verdict.spare == left_if_released(plan, verdict.date.day_number()) - plan.reserve
      and verdict.is_safe() == is_safe(plan, verdict.date.day_number())
  }

  date = try plan.need
  spare = spare_on(plan, date)
  Verdict { date, spare, remedies: if spare < 0 { remedies(plan, date, spare) } else { [] } }
}

fn remedies(plan: Plan, date: Date, spare: i128) -> List<Remedy> {
  needed = plan.capacity - plan.reserve - spare
  rows = subjects(plan)
  offers = first_safe(plan, rows.map(subject => subject.choices(plan, needed)), date)
  List.filled_by(rows.size, at => Remedy { subject: rows[at], offer: offers[at] })
}
