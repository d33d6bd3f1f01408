// The lemmas behind `several_storms_do_the_harm_of_one`, in proved.stet. A storm is charged for the
// fall that it causes, and two charges in a row come to one for the whole fall. So a day at a time,
// any number do. rounding.stet accounts for the error that each day adds.

part of proved

// Returns the share of the harvest that's spared as the leaves and plants fall between two
// conditions.
spec fn spared(charts: Charts, before: Condition, after: Condition) -> Share {
  require has_no_more(after, before)

  portion(
    whole - charts.plants.added_loss(before.plants, after.plants),
    whole - charts.leaves.added_loss(before.leaves, after.leaves),
  )
}

spec fn has_no_more(after: Condition, before: Condition) -> Bool {
  after.leaves <= before.leaves and after.plants <= before.plants
}

// Says that the harvest fell by what's charged for the whole fall in leaves and plants, to within
// `error` billionths.
spec fn is_one_charge(charts: Charts, before: Condition, after: Condition, error: Int) -> Bool {
  has_no_more(after, before)
    and (after.yield_kept - portion(before.yield_kept, spared(charts, before, after))).abs()
      <= error
}

proof fn a_storm_is_charged_from_end_to_end(charts: Charts, before: Condition, damage: Damage) {
  require damage.grain == 0

  spec after = before.struck(damage, charts.harm(damage, before.leaves, before.plants))

  claim is_one_charge(charts, before, after, 0)
}

proof fn a_spell_is_charged_from_end_to_end(
  soil: Soil,
  crop: Crop,
  days: [Day],
  first: Size,
  last: Size,
) {
  require first <= last < days.size and sightings_can_be_right(crop, days)
  require is_one_spell(first, last, grow(soil, crop, days), soil, crop, days)

  spec reports = grow(soil, crop, days)
  spec charts = crop.stages[reports[first].stage].charts
  spec start = before_hail(first, reports, soil, crop, days)
  spec end = reports[last].twins.without_drought

  claim is_one_charge(charts, start, end, harvest_error * (last - first))

  a_storm_is_charged_from_end_to_end(
    charts,
    before_hail(last, reports, soil, crop, days),
    days[last].hail,
  )
  if last > first {
    a_spell_is_charged_from_end_to_end(soil, crop, days, first, last - 1)
    two_charges_come_to_one(
      charts,
      start,
      reports[last - 1].twins.without_drought,
      end,
      harvest_error * (last - 1 - first),
    )
  }
}

proof fn two_charges_come_to_one(
  charts: Charts,
  before: Condition,
  between: Condition,
  after: Condition,
  error: Int,
) {
  require is_one_charge(charts, before, between, error) and is_one_charge(charts, between, after, 0)
  claim is_one_charge(charts, before, after, error + harvest_error)

  // It holds for the plant chart alone.
  two_falls_spare_as_much_as_one(charts.plants, before.plants, between.plants, after.plants)
  plants = spared_by(charts.plants, before.plants, between.plants, after.plants)

  // It holds for the leaf chart alone.
  two_falls_spare_as_much_as_one(charts.leaves, before.leaves, between.leaves, after.leaves)
  leaves = spared_by(charts.leaves, before.leaves, between.leaves, after.leaves)

  // So it holds for the two together, and then for the harvest.
  rounding.two_charts_stay_close(plants, leaves)
  both = rounding.combined(plants, leaves)
  rounding.harvests_stay_close(before.yield_kept, between.yield_kept, both, error)
}

// Returns what one chart spares as its leaves or plants fall in two steps, and in one.
spec fn spared_by(chart: Chart, before: Share, between: Share, after: Share) -> Spared {
  require after <= between <= before

  Spared {
    early: whole - chart.added_loss(before, between),
    late: whole - chart.added_loss(between, after),
    joined: whole - chart.added_loss(before, after),
  }
}

proof fn two_falls_spare_as_much_as_one(chart: Chart, before: Share, between: Share, after: Share) {
  require after <= between <= before
  claim spared_by(chart, before, between, after).joins_within(chart_error)

  hail.worse_is_never_lighter(chart, whole - before, whole - between)
  hail.worse_is_never_lighter(chart, whole - between, whole - after)
  if chart.loss_at(whole - between) < whole {
    rounding.ratios_multiply(
      whole - chart.loss_at(whole - before),
      whole - chart.loss_at(whole - between),
      whole - chart.loss_at(whole - after),
      spared_by(chart, before, between, after),
    )
  }
}
