// Checks the date that the study needs.
import time { Date }
import ./plan { Plan }
import ./release { is_safe, left_if_released, spare_on }

// `spare` is the charge over the reserve after dropping off on `date`. It's negative if the day is
// short.
pub data Verdict { date: Date, spare: i128 }

pub fn Verdict.is_safe(self) -> Bool { @spare >= 0 }

// Returns none if the plan has no needed date.
pub fn check(plan: Plan) -> Verdict? {
  claim (result is none) == (plan.need is none)
  claim if result is some(verdict) {
    plan.need == some(verdict.date)
      and verdict.spare == left_if_released(plan, verdict.date.day_number()) - plan.reserve
      and verdict.is_safe() == is_safe(plan, verdict.date.day_number())
  }

  date = try plan.need
  Verdict { date, spare: spare_on(plan, date) }
}
