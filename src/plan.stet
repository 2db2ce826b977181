// All that the researchers say about one collar.
import time { Date }
import ./reserve { Reserve }
import ./schedule { Schedule }
import ./season { Season }
import ./units { Charge, Percent }

pub type BatchSize = Int where it >= 1

pub data Plan {
  start: Date,  // the collar runs from midnight at the start of this day
  capacity: Charge,
  reserve: Reserve,
  daily_draw: Charge,  // what a day costs with no position or transmission
  position: Charge,
  transmission: Charge,
  batch_size: BatchSize,  // the positions that make up one transmission
  release: Charge,        // what it costs to drop off
  cold: [Percent; 12],    // each month's penalty, from January
  schedules: List<Schedule>,
  need: Date? = none,       // the day on which the study needs the collar to drop off
  fetch: Season = :always,  // when a collar that has dropped off can be fetched
}

pub spec fn Plan.reserve_asked_for(self) -> Int { @reserve.asked_of(@capacity) }

pub fn Plan.reserve_charge(self) -> i128 { @reserve.charge_in(@capacity) }

pub fn Plan.penalty_in(self, month: time.Month) -> Percent { @cold[month - 1] }
