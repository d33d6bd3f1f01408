// The lemmas behind `several_storms_do_the_harm_of_one`, in proved.stet.

part of proved

// Returns the share of the harvest that's spared as the leaves and plants fall between two
// conditions.
spec fn spared(charts: Charts, before: Condition, after: Condition) -> Share {
  require has_no_more(after, before)

  portion(
    whole - charts.plants.added_loss(before.plants, after.plants),
    whole - charts.leaves.added_loss(before.leaves, after.leaves),
  )
}

spec fn has_no_more(after: Condition, before: Condition) -> Bool {
  after.leaves <= before.leaves and after.plants <= before.plants
}

// Says that the harvest fell by what's charged for the whole fall in leaves and plants, to within
// `error` billionths.
spec fn is_one_charge(charts: Charts, before: Condition, after: Condition, error: Int) -> Bool {
  has_no_more(after, before)
    and (after.yield_kept - portion(before.yield_kept, spared(charts, before, after))).abs()
      <= error
}

proof fn a_storm_is_charged_from_end_to_end(charts: Charts, before: Condition, damage: Damage) {
  require damage.grain == 0

  spec after = before.struck(damage, charts.harm(damage, before.leaves, before.plants))

  claim is_one_charge(charts, before, after, 0)
}

proof fn a_spell_is_charged_from_end_to_end(
  soil: Soil,
  crop: Crop,
  days: [Day],
  first: Size,
  last: Size,
) {
  require first <= last < days.size and sightings_can_be_right(crop, days)
  require is_one_spell(first, last, grow(soil, crop, days), soil, crop, days)

  spec reports = grow(soil, crop, days)
  spec charts = crop.stages[reports[first].stage].charts
  spec start = before_hail(first, reports, soil, crop, days)
  spec end = reports[last].twins.without_drought

  claim is_one_charge(charts, start, end, 8 * (last - first))

  a_storm_is_charged_from_end_to_end(
    charts,
    before_hail(last, reports, soil, crop, days),
    days[last].hail,
  )
  if last > first {
    a_spell_is_charged_from_end_to_end(soil, crop, days, first, last - 1)
    charges_join(
      charts,
      start,
      reports[last - 1].twins.without_drought,
      end,
      8 * (last - 1 - first),
    )
  }
}

proof fn charges_join(charts: Charts, a: Condition, b: Condition, c: Condition, error: Int) {
  require is_one_charge(charts, a, b, error) and is_one_charge(charts, b, c, 0)
  claim is_one_charge(charts, a, c, error + 8)

  falls_join(charts.plants, a.plants, b.plants, c.plants)
  falls_join(charts.leaves, a.leaves, b.leaves, c.leaves)
  kinds_join(
    whole - charts.plants.added_loss(a.plants, b.plants),
    whole - charts.plants.added_loss(b.plants, c.plants),
    whole - charts.plants.added_loss(a.plants, c.plants),
    whole - charts.leaves.added_loss(a.leaves, b.leaves),
    whole - charts.leaves.added_loss(b.leaves, c.leaves),
    whole - charts.leaves.added_loss(a.leaves, c.leaves),
  )
  shares_join(
    a.yield_kept,
    b.yield_kept,
    spared(charts, a, b),
    spared(charts, b, c),
    spared(charts, a, c),
    error,
  )
}

// Says that `x` of `y` is `z`, to within `error` billionths.
spec fn comes_to(x: Int, y: Int, z: Int, error: Int) -> Bool {
  (x * y - z * whole).abs() <= error * whole
}

proof fn falls_join(chart: Chart, a: Share, b: Share, c: Share) {
  require c <= b <= a

  spec x = whole - chart.added_loss(a, b)
  spec y = whole - chart.added_loss(b, c)
  spec z = whole - chart.added_loss(a, c)

  claim comes_to(x, y, z, 2)

  hail.worse_is_never_lighter(chart, whole - a, whole - b)
  hail.worse_is_never_lighter(chart, whole - b, whole - c)
  if chart.loss_at(whole - b) < whole {
    ratios_join(
      whole - chart.loss_at(whole - a),
      whole - chart.loss_at(whole - b),
      whole - chart.loss_at(whole - c),
      x,
      y,
      z,
    )
  }
}

spec fn is_ratio(share: Int, part: Int, all: Int) -> Bool {
  (share - 1) * all < part * whole <= share * all
}

proof fn ratios_join(a: Share, b: Share, c: Share, x: Share, y: Share, z: Share) {
  require c <= b <= a and b > 0 and is_ratio(x, b, a) and is_ratio(y, c, b) and is_ratio(z, c, a)
  claim comes_to(x, y, z, 2)

  prove x * a * y >= c * whole * whole
  prove x * y >= (z - 1) * whole

  if y > 0 { prove (x - 1) * a * (y - 1) <= b * whole * (y - 1) }
}

proof fn kinds_join(x: Share, y: Share, z: Share, u: Share, v: Share, w: Share) {
  require comes_to(x, y, z, 2) and comes_to(u, v, w, 2)
  claim comes_to(portion(x, u), portion(y, v), portion(z, w), 6)

  products_are_close(x * y, z * whole, 2 * whole, u * v, w * whole, 2 * whole)
  products_are_close(
    x * u,
    portion(x, u) * whole,
    whole / 2,
    y * v,
    portion(y, v) * whole,
    whole / 2,
  )
}

proof fn shares_join(before: Share, between: Share, x: Share, y: Share, z: Share, error: Int) {
  require (between - portion(before, x)).abs() <= error and comes_to(x, y, z, 6)
  claim (portion(between, y) - portion(before, z)).abs() <= error + 8

  units.portions_multiply(before, x, y)
  prove (portion(between, y) - portion(portion(before, x), y)).abs() <= error
  prove (before * x * y - before * z * whole).abs() <= 6 * whole * whole
}

proof fn products_are_close(a: Int, near_a: Int, a_gap: Int, b: Int, near_b: Int, b_gap: Int) {
  require 0 <= near_a <= whole * whole and 0 <= b <= whole * whole
  require (a - near_a).abs() <= a_gap and (b - near_b).abs() <= b_gap
  claim (a * b - near_a * near_b).abs() <= (a_gap + b_gap) * whole * whole
}
