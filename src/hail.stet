// What an adjuster saw after a storm, and the charts that turn it into lost yield.

import ./units { Share, percent, portion, whole }

// The damage from one day's hail, each as a share of what stood before it. All zero is no damage.
pub data Damage {
  // Leaf area that was stripped from the plants that lived.
  leaves: Share = 0,
  // Plants that were killed.
  plants: Share = 0,
  // Grain, ears or pods that were knocked off the plants that lived. It has to be 0 at a stage
  // whose grain chart is 0 throughout.
  grain: Share = 0,
}

pub spec fn Damage.is_none(self) -> Bool { @leaves == 0 and @plants == 0 and @grain == 0 }

// The share of the remaining harvest that a storm loses for good, and what the plant chart alone
// charged.
pub data Harm { total: Share, plants: Share }

const chart_points = 10
const chart_step = 10 * percent

// The share of the harvest that's lost for good at 10, 20, ... 100 percent damage. No damage loses
// nothing, and the chart runs straight between its points.
pub data Chart { losses: [Share; chart_points] }
  where every i in 1..chart_points { losses[i - 1] <= losses[i] }

// One stage's chart for each kind of damage. Losing every plant has to lose the whole harvest.
pub data Charts { leaves: Chart, plants: Chart, grain: Chart }
  where plants.losses[chart_points - 1] == whole

// Says whether the chart is 0 throughout.
pub fn Chart.is_blank(self) -> Bool {
  claim result == every loss in @losses { loss == 0 }

  @losses[chart_points - 1] == 0
}

pub fn Chart.loss_at(self, damage: Share) -> Share {
  claim if damage == 0 { result == 0 }
  claim every i in 0..chart_points {
    if damage == (i + 1) * chart_step { result == @losses[i] }
  }

  // Between two points, it's on the straight line that joins them, rounded down.
  claim every i in 0..chart_points {
    past = damage - i * chart_step
    low = if i == 0 { 0 } else { @losses[i - 1] }
    if 0 <= past <= chart_step { result == low + (@losses[i] - low) * past / chart_step }
  }

  if damage == whole { return @losses[chart_points - 1] }
  next = damage / chart_step
  below = if next == 0 { 0 } else { @losses[next - 1] }
  units.between(below, @losses[next], damage % chart_step, chart_step)
}

pub proof fn worse_is_never_lighter(chart: Chart, less: Share, more: Share) {
  require less <= more
  claim chart.loss_at(less) <= chart.loss_at(more)
}

// Returns the share of the remaining harvest that's lost for good when the leaves or the plants
// that stand fall from `before` to `after`. What was already missing isn't charged again.
pub fn Chart.added_loss(self, before: Share, after: Share) -> Share {
  proved require after <= before

  spec left = whole - @loss_at(whole - before)
  spec added = @loss_at(whole - after) - @loss_at(whole - before)

  claim if after == before { result == 0 }
  claim if after < before and left == 0 { result == whole }
  claim if left > 0 { result * left <= added * whole < (result + 1) * left }
  claim if before == whole { result == @loss_at(whole - after) }
  claim if after < before and @loss_at(whole - after) == whole { result == whole }

  if after == before { return 0 }
  charged = @loss_at(whole - before)
  if charged == whole { return whole }
  proof worse_is_never_lighter(self, whole - before, whole - after)
  (@loss_at(whole - after) - charged) * whole / (whole - charged)
}

// Judges a storm that finds these `leaves` and `plants` standing. Each kind of damage takes its
// share of what the others left, so nothing is lost twice.
pub fn Charts.harm(self, damage: Damage, leaves: Share, plants: Share) -> Harm {
  spec of_leaves = @leaves.added_loss(leaves, portion(leaves, whole - damage.leaves))
  spec of_plants = @plants.added_loss(plants, portion(plants, whole - damage.plants))
  spec of_grain = @grain.loss_at(damage.grain)
  spec escaped = (whole - of_plants) * (whole - of_grain) * (whole - of_leaves)

  claim ((whole - result.total) * whole * whole - escaped).abs() <= whole * whole
  claim result.plants == of_plants

  // A storm is never judged lighter than its worst kind of damage, or heavier than all of them.
  claim max(of_leaves, max(of_plants, of_grain)) <= result.total <= of_leaves + of_plants + of_grain
  claim if damage.is_none() { result == Harm { total: 0, plants: 0 } }
  claim if plants > 0 and portion(plants, whole - damage.plants) == 0 { result.plants == whole }
  claim if damage.plants == whole and plants > 0 { result.total == whole }

  leaves_left = portion(leaves, whole - damage.leaves)
  plants_left = portion(plants, whole - damage.plants)
  for_plants = @plants.added_loss(plants, plants_left)
  after_grain = portion(whole - for_plants, whole - @grain.loss_at(damage.grain))
  after_leaves = portion(after_grain, whole - @leaves.added_loss(leaves, leaves_left))
  proof units.portions_multiply(whole - of_plants, whole - of_grain, whole - of_leaves)
  Harm { total: whole - after_leaves, plants: for_plants }
}
