// How far rounding can part two charges in a row from one charge for the whole fall. The `early`
// and `late` shares are what those two spare, and `joined` is what the one does. Every error is in
// billionths.

import /src/units { Share, portion, whole }

// A chart's spared share is rounded up, by less than 1. So the product of two is less than 2 above
// the exact share, and the joined one is less than 1 above it.
pub const chart_error = 2

// The plant and the leaf chart each bring their error. Their product is rounded to the nearest
// billionth in the early, the late and the joined share, and three halves come to less than 2.
pub const spared_error = 2 * chart_error + 2

// The harvest is rounded likewise after each of the three charges. That makes 8 in all.
pub const harvest_error = spared_error + 2

pub data Spared { early: Share, late: Share, joined: Share }

// Says that the late share of the early one is the joined share, to within `error`.
pub spec fn Spared.joins_within(self, error: Int) -> Bool {
  (@early * @late - @joined * whole).abs() <= error * whole
}

// Says that `share` is `part` over `all`, rounded up.
pub spec fn is_ratio(share: Int, part: Int, all: Int) -> Bool {
  (share - 1) * all < part * whole <= share * all
}

// A chart leaves `before` of the harvest, then `between`, and then `after`.
pub proof fn ratios_multiply(before: Share, between: Share, after: Share, spared: Spared) {
  require after <= between <= before and between > 0
  require is_ratio(spared.early, between, before) and is_ratio(spared.late, after, between)
  require is_ratio(spared.joined, after, before)
  claim spared.joins_within(chart_error)

  Spared { early, late, joined } = spared
  prove early * before * late >= after * whole * whole
  prove early * late >= (joined - 1) * whole

  if late > 0 {
    prove (early - 1) * before * (late - 1) <= between * whole * (late - 1)
    prove (early - 1) * (late - 1) * before <= joined * whole * before
  }
}

// Returns what the plant and the leaf chart spare together.
pub spec fn combined(plants: Spared, leaves: Spared) -> Spared {
  Spared {
    early: portion(plants.early, leaves.early),
    late: portion(plants.late, leaves.late),
    joined: portion(plants.joined, leaves.joined),
  }
}

pub proof fn two_charts_stay_close(plants: Spared, leaves: Spared) {
  require plants.joins_within(chart_error) and leaves.joins_within(chart_error)
  claim combined(plants, leaves).joins_within(spared_error)

  products_stay_close(
    plants.early * plants.late,
    plants.joined * whole,
    leaves.early * leaves.late,
    leaves.joined * whole,
    gap: chart_error * whole,
  )
  products_stay_close(
    plants.early * leaves.early,
    portion(plants.early, leaves.early) * whole,
    plants.late * leaves.late,
    portion(plants.late, leaves.late) * whole,
    gap: whole / 2,
  )
}

// The early charge took the harvest from `before` to `between`, and was already off by `error`.
pub proof fn harvests_stay_close(before: Share, between: Share, spared: Spared, error: Int) {
  require (between - portion(before, spared.early)).abs() <= error
  require spared.joins_within(spared_error)
  claim (portion(between, spared.late) - portion(before, spared.joined)).abs()
    <= error + harvest_error

  Spared { early, late, joined } = spared
  units.portions_multiply(before, early, late)
  prove (portion(between, late) - portion(portion(before, early), late)).abs() <= error
  prove (before * early * late - before * joined * whole).abs() <= spared_error * whole * whole
}

proof fn products_stay_close(left: Int, near_left: Int, right: Int, near_right: Int, gap: Int) {
  require 0 <= near_left <= whole * whole and 0 <= right <= whole * whole
  require (left - near_left).abs() <= gap and (right - near_right).abs() <= gap
  claim (left * right - near_left * near_right).abs() <= 2 * gap * whole * whole
}
