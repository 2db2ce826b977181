// Checks the date that the study needs, and says what would reach it.
part proofs/need

import time { Date }
import ./change { Change, Subject, is_large_enough, subjects }
import ./plan { Plan }
import ./projection { is_in_service, left_after, positions_through }
import ./release {
  a_safe_date_is_paid_for, bare_cost_through, battery_never_recovers, is_safe, left_if_released,
  spare_on,
}
import ./trials { Offer, first_safe, reaches }
import ./units { Charge }

// `offer` is none if no change to the subject is enough.
pub data Remedy { subject: Subject, offer: Offer? }

// An offer is one of the row's choices and does what it says, and no earlier choice would have
// done. With no offer, no choice would.
spec fn Remedy.is_right(self, plan: Plan, date: Date) -> Bool {
  (@offer is none
      or (@offer is some(offer)
        and @subject.allows(plan, offer.change)
        and offer.is_kept(plan, date)))
    and every change: Change {
      if @subject.allows(plan, change) and reaches(plan, change, date) {
        @offer is some(offer) and offer.change.amount() <= change.amount()
      }
    }
}

// `spare` is the charge over the reserve after dropping off on `date`. It's negative if the day is
// short, and only then are there remedies.
pub data Verdict { date: Date, spare: i128, remedies: List<Remedy> }

pub fn Verdict.is_safe(self) -> Bool { @spare >= 0 }

// Returns none if the plan has no needed date.
pub fn check(plan: Plan) -> Verdict? {
  claim (result is none) == (plan.need is none)
  claim if result is some(verdict) {
    plan.need == some(verdict.date)
      and verdict.spare
        == left_if_released(plan, verdict.date.day_number()) - plan.reserve_asked_for()
      and verdict.is_safe() == is_safe(plan, verdict.date.day_number())
  }

  claim if result is some(verdict) {
    verdict.remedies.map(remedy => remedy.subject)
      == if verdict.is_safe() { [] } else { subjects(plan) }
  }

  claim if result is some(verdict) {
    every remedy in verdict.remedies { remedy.is_right(plan, verdict.date) }
  }

  date = try plan.need
  spare = spare_on(plan, date)
  Verdict { date, spare, remedies: if spare < 0 { remedies(plan, date, spare) } else { [] } }
}

fn remedies(plan: Plan, date: Date, spare: i128) -> List<Remedy> {
  proved require plan.start <= date
    and spare == left_if_released(plan, date.day_number()) - plan.reserve_asked_for()
  claim result.map(remedy => remedy.subject) == subjects(plan)
  claim every remedy in result { remedy.is_right(plan, date) }

  total_use = plan.capacity - plan.reserve_charge() - spare
  prove every capacity: Charge {
    reaches(plan, :capacity(capacity), date) == is_large_enough(plan, capacity, total_use)
  } by {
    a_battery_only_adds_charge(plan, capacity, date)
  }

  rows = subjects(plan)
  choices = rows.map(subject => subject.choices(plan, total_use))
  offers = first_safe(plan, choices, date)
  prove every at, subject in rows {
    Remedy { subject, offer: offers[at] }.is_right(plan, date)
  } by {
    the_first_is_the_least(plan, choices[at], date)
    prove every change: Change {
      if subject.allows(plan, change) and reaches(plan, change, date) {
        any listed in choices[at] {
          reaches(plan, listed, date) and listed.amount() <= change.amount()
        }
      }
    }
  }

  List.filled_by(rows.size, at => Remedy { subject: rows[at], offer: offers[at] })
}

// The harm, put without the rules of the search: no offer reaches a short date by giving up any of
// the reserve, or by leaving part of the collar's work unpaid.
pub proof fn an_offer_keeps_the_reserve(plan: Plan, date: Date, offer: Offer, changed: Plan) {
  // A plan that was read has room for its reserve.
  require plan.reserve_asked_for() <= plan.capacity
  require not is_safe(plan, date.day_number()) and offer.is_kept(plan, date)
  require offer.change.applied_to(plan) == some(changed)
  claim changed.reserve_asked_for() >= plan.reserve_asked_for()
  claim if plan.fetch.includes(date) { offer.latest >= date }
  claim bare_cost_through(changed, date.day_number()) + plan.release + plan.reserve_asked_for()
    <= changed.capacity

  a_safe_date_is_paid_for(changed, date.day_number())
  if offer.change is :capacity(capacity) {
    a_battery_only_adds_charge(plan, capacity, date)
    if plan.reserve is :share(share) and capacity <= plan.capacity {
      if share <= 10_000 {
        prove capacity * (10_000 - share) <= plan.capacity * (10_000 - share)
      }
    }

    // Only a larger battery can reach a short date, and its reserve is no smaller.
    prove capacity > plan.capacity
  }
}
