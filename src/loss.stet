// Splits a field's loss between its causes.

import ./season { Twins }

// A harvest, in whole kilograms.
pub type Kilograms = Int where 0 <= it <= 1_000_000_000_000

// Whole kilograms that were lost. `hail`, `drought` and `shared` add up to `total`, and `hail`
// and `shared` can be negative.
pub data Losses {
  // What the field would have gained with neither hail nor drought.
  total: Int,
  // What it would have gained without the hail, in the same weather. It's negative if the storm
  // saved more water than it did harm.
  hail: Int,
  // What it would have gained with enough water, after the same hail.
  drought: Int,
  // What either cause would have taken without the other, so that neither is charged with it. It's
  // negative where it took both to do the harm, so that both were charged.
  shared: Int,
}

// The harvests are already rounded, so no kilogram goes missing here.
pub fn split(harvests: Twins<Kilograms>) -> Losses {
  claim result.hail + result.drought + result.shared == result.total
  claim harvests.actual + result.total == harvests.without_either
  claim harvests.actual + result.hail == harvests.without_hail
  claim harvests.actual + result.drought == harvests.without_drought

  total = harvests.without_either - harvests.actual
  hail = harvests.without_hail - harvests.actual
  drought = harvests.without_drought - harvests.actual
  Losses { total, hail, drought, shared: total - hail - drought }
}
