// The charge that has to be left after the collar drops off.
import ./units { Charge, Percent, percent_of }

// It's kept as it was written, since a share grows if a larger battery is offered.
pub type Reserve = fixed(Charge) | share(Percent)

// The least whole charge that covers the reserve, in a battery of that capacity.
pub spec fn Reserve.asked_of(self, capacity: Int) -> Int {
  match self {
    :fixed(charge) => charge
    :share(share) => (capacity * share).ceil_div(10_000)
  }
}

pub fn Reserve.charge_in(self, capacity: Charge) -> i128 {
  claim result == @asked_of(capacity) and result >= 0

  match self {
    :fixed(charge) => charge
    :share(share) => percent_of(capacity, share)
  }
}

pub fn Reserve.fits_in(self, capacity: Charge) -> Bool { @charge_in(capacity) <= capacity }
