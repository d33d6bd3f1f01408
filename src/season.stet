// Grows a field and its twins side by side, from sowing to harvest.

import ./crop { Crop }
import ./hail { Damage }
import ./plot { Condition }
import ./soil { Soil, is_supply }
import ./units { Share, Warmth, portion, whole }
import ./weather { Weather }

// One day of the season. Its hail strikes at its end, after its growth.
pub data Day {
  weather: Weather,
  hail: Damage = Damage {},
  // The stage that was seen in the field, as an index into the crop's stages. It overrules the
  // warmth, but can't be earlier than the day before's stage, or move the warmth ahead by more than
  // a quarter of what the crop needs to ripen.
  seen_stage: Size? = none,
}

// A value for the field with and without each cause of loss.
pub data Twins<T> {
  // The field as it was.
  actual: T,
  // Its undamaged twin, which has the same weather and no hail.
  without_hail: T,
  // With the hail, but never short of water.
  without_drought: T,
  without_either: T,
}

// The field and its twins at the end of a day.
pub data DayReport {
  // The warmth since sowing, as any sightings have moved it. It stops rising once the crop is ripe.
  warmth: Warmth,
  // An index into the crop's stages.
  stage: Size,
  // The share of the remaining harvest that today's hail lost for good, by this stage's charts.
  hail_harm: Share,
  twins: Twins<Condition>,
}

// A season's last day, and the day on which its crop ripened, counting the first as 1.
pub data Ending { last: DayReport, ripened_on: Size? }

// The exports require the next two rules, and a refusal quotes the one that was broken. Callers,
// such as hosts/c/refusal.h, tell them apart by those names, so don't rename or merge them.

// Says whether each stage that was seen is in the table, no earlier than the day before's, and not
// too far ahead of the warmth.
pub fn sightings_can_be_right(crop: Crop, days: [Day]) -> Bool {
  claim result == every i, day in days {
    before = warmth_by(i, crop, days)
    crop.is_in_sequence(before, day.seen_stage)
      and crop.is_within_reach(before, day.weather, day.seen_stage)
  }

  every_day_passes(crop, days, (day, before, _) => {
    crop.is_within_reach(before, day.weather, day.seen_stage)
  })
}

// Says whether grain is only lost on days that end in a stage whose chart has some to lose.
pub fn lost_grain_can_be_right(crop: Crop, days: [Day]) -> Bool {
  // The prover won't take a `proved require` on a function that an export's `require` calls.
  require sightings_can_be_right(crop, days)
  claim result == every i, day in days { crop.can_suffer(warmth_by(i + 1, crop, days), day.hail) }

  every_day_passes(crop, days, (day, _, after) => crop.can_suffer(after, day.hail))
}

// Follows the warmth from sowing, and says whether each day is in sequence and passes `rule`, which
// is given the warmth before and after it.
fn every_day_passes(crop: Crop, days: [Day], rule: pure fn(Day, Warmth, Warmth) -> Bool) -> Bool {
  var warmth: Warmth = 0
  for today, day in days {
    invariant warmth == warmth_by(today, crop, days)

    if not crop.is_in_sequence(warmth, day.seen_stage) { return false }
    after = crop.warmth_after(warmth, day.weather, day.seen_stage)
    if not rule(day, warmth, after) { return false }
    warmth = after
  }

  true
}

// Returns a report for each day.
pub fn grow(soil: Soil, crop: Crop, days: [Day]) -> List<DayReport> {
  proved require sightings_can_be_right(crop, days)
  claim result.size == days.size
  claim every report in result { report.is_sound(soil, crop) }
  claim every report in result { report.warmth <= eve_of(result.size, result, soil).warmth }
  claim every i in 0..=days.size { eve_of(i, result, soil).warmth == warmth_by(i, crop, days) }
  claim every i, report in result { report.follows(eve_of(i, result, soil), days[i], soil, crop) }
  claim every i, report in result {
    report.is_grown_from(eve_of(i, result, soil), days[i], soil, crop)
  }

  claim every i, report in result {
    if is_hail_free(days[..i + 1]) { hail_changed_nothing(report.twins) }
  }

  claim every i, report in result {
    if is_never_short(result[..i + 1]) { drought_changed_nothing(report.twins) }
  }

  var reports = List<DayReport>(), latest = DayReport.at_sowing(soil)
  for today, day in days {
    invariant reports.size == today and latest == eve_of(today, reports, soil)
    invariant latest.is_sound(soil, crop) and latest.warmth == warmth_by(today, crop, days)

    // Twins that are alike take the same step, so only hail can part them.
    invariant if is_hail_free(days[..today]) { hail_changed_nothing(latest.twins) }

    latest = latest.next(soil, crop, day)
    reports.push(latest)
  }

  reports
}

// Carries on from the `known` days in a year's weather, with no more hail. That weather starts at
// sowing, so as many of its days are skipped as are known.
pub fn finish(soil: Soil, crop: Crop, known: [DayReport], year: [Weather]) -> Ending {
  spec eve = eve_of(known.size, known, soil)
  spec length = max(known.size, year.size)

  proved require every report in known { report.is_sound(soil, crop) }
  proved require every report in known { report.warmth <= eve.warmth }

  claim result.last == carried_on(length, soil, crop, known, year)
  claim result.last.is_sound(soil, crop)
  claim if hail_changed_nothing(eve.twins) { hail_changed_nothing(result.last.twins) }
  claim (result.ripened_on is none) == (result.last.warmth < crop.ripe_at())
  claim if result.ripened_on is some(day) {
    day <= length and ripens_on(day, soil, crop, known, year)
  }

  var last = known.last() else DayReport.at_sowing(soil)
  var ripened_on: Size? =
    known.find_where(report => report.warmth == crop.ripe_at()).map(i => i + 1)
  for today in known.size..year.size {
    invariant last == carried_on(today, soil, crop, known, year)
    invariant (ripened_on is none) == (last.warmth < crop.ripe_at())
    invariant if ripened_on is some(day) {
      day <= today and ripens_on(day, soil, crop, known, year)
    }

    last = last.next(soil, crop, Day { weather: year[today] })
    if ripened_on is none and last.warmth == crop.ripe_at() { ripened_on = today + 1 }
  }

  Ending { last, ripened_on }
}

pub fn DayReport.at_sowing(soil: Soil) -> DayReport {
  sown = Condition.at_sowing(soil)
  twins = Twins { actual: sown, without_hail: sown, without_drought: sown, without_either: sown }
  DayReport { warmth: 0, stage: 0, hail_harm: 0, twins }
}

fn DayReport.next(self, soil: Soil, crop: Crop, day: Day) -> DayReport {
  proved require @is_sound(soil, crop) and crop.is_in_sequence(@warmth, day.seen_stage)
  claim result.is_sound(soil, crop)
  claim result.follows(self, day, soil, crop)
  claim result.is_grown_from(self, day, soil, crop)
  claim if hail_changed_nothing(@twins) and day.hail.is_none() {
    hail_changed_nothing(result.twins)
  }

  claim if drought_changed_nothing(@twins) and result.twins.actual.water_supply == whole {
    drought_changed_nothing(result.twins)
  }

  growth = crop.growth(@warmth, day.weather, day.seen_stage)
  var twins = Twins {
    actual: @twins.actual.grown(soil, crop, day.weather, growth, :rainfed),
    without_hail: @twins.without_hail.grown(soil, crop, day.weather, growth, :rainfed),
    without_drought: @twins.without_drought.grown(soil, crop, day.weather, growth, :watered),
    without_either: @twins.without_either.grown(soil, crop, day.weather, growth, :watered),
  }

  // Drought slows regrowth, so the charts go by the watered twin, and both twins take one harm.
  watered = twins.without_drought
  harm = crop.stages[growth.stage].charts.harm(day.hail, watered.leaves, watered.plants)
  proof plot.watering_never_hurts(
    @twins.actual, @twins.without_drought, soil, crop, day.weather, growth,
  )
  proof plot.a_storm_keeps_the_order(twins.actual, twins.without_drought, day.hail, harm)
  proof plot.a_storm_pays_for_its_gaps(watered, crop.stages[growth.stage].charts, day.hail)
  twins.actual.strike(day.hail, harm)
  twins.without_drought.strike(day.hail, harm)
  DayReport { warmth: growth.warmth, stage: growth.stage, hail_harm: harm.total, twins }
}

// The rest of this file gives the words that the claims use.

// Says that every call accepts these days.
pub spec fn can_be_right(crop: Crop, days: [Day]) -> Bool {
  sightings_can_be_right(crop, days) and lost_grain_can_be_right(crop, days)
}

// Returns how things stood before day `i`.
pub spec fn eve_of(i: Int, reports: [DayReport], soil: Soil) -> DayReport {
  if i == 0 { DayReport.at_sowing(soil) } else { reports[i - 1] }
}

// Returns the warmth after `n` days. It stands still on a day whose sighting is out of sequence.
pub spec fn warmth_by(n: Int, crop: Crop, days: [Day]) -> Warmth {
  require 0 <= n <= days.size
  decreases n
  claim result <= crop.ripe_at()

  if n == 0 { return 0 }
  before = warmth_by(n - 1, crop, days)
  day = days[n - 1]
  if not crop.is_in_sequence(before, day.seen_stage) { return before }
  crop.warmth_after(before, day.weather, day.seen_stage)
}

// Returns how things stand after `n` days, which are the known ones and then the year's.
pub spec fn carried_on(
  n: Int,
  soil: Soil,
  crop: Crop,
  known: [DayReport],
  year: [Weather],
) -> DayReport {
  require 0 <= n <= max(known.size, year.size)
  require every report in known { report.is_sound(soil, crop) }
  decreases n
  claim result.is_sound(soil, crop)

  if n <= known.size { return eve_of(n, known, soil) }
  carried_on(n - 1, soil, crop, known, year).next(soil, crop, Day { weather: year[n - 1] })
}

// Says that the crop is ripe after this many days, and wasn't the day before.
pub spec fn ripens_on(
  day: Int,
  soil: Soil,
  crop: Crop,
  known: [DayReport],
  year: [Weather],
) -> Bool {
  require day <= max(known.size, year.size)
  require every report in known { report.is_sound(soil, crop) }

  day >= 1
    and carried_on(day - 1, soil, crop, known, year).warmth < crop.ripe_at()
    and carried_on(day, soil, crop, known, year).warmth == crop.ripe_at()
}

pub spec fn is_hail_free(days: [Day]) -> Bool {
  every day in days { day.hail.is_none() }
}

pub spec fn is_never_short(reports: [DayReport]) -> Bool {
  every report in reports { report.twins.actual.water_supply == whole }
}

// Says that every day, the field's roots took all the water that its crop needed.
pub spec fn got_all_it_needed(reports: [DayReport], days: [Day], soil: Soil, crop: Crop) -> Bool {
  reports.size == days.size and every i, report in reports {
    eve = eve_of(i, reports, soil)
    eve.warmth <= crop.ripe_at()
      and crop.is_in_sequence(eve.warmth, days[i].seen_stage)
      and report.twins.actual.flows.uptake == need_of(eve.twins.actual, eve, days[i], crop)
  }
}

spec fn need_of(twin: Condition, eve: DayReport, day: Day, crop: Crop) -> Int {
  twin.need(day.weather, crop.growth(eve.warmth, day.weather, day.seen_stage))
}

pub spec fn hail_changed_nothing(twins: Twins<Condition>) -> Bool {
  twins.actual == twins.without_hail and twins.without_drought == twins.without_either
}

pub spec fn drought_changed_nothing(twins: Twins<Condition>) -> Bool {
  twins.actual == twins.without_drought
}

// What's true of every day's report.
pub spec fn DayReport.is_sound(self, soil: Soil, crop: Crop) -> Bool {
  ideal = @twins.without_either
  @warmth <= crop.ripe_at()
    and @stage == crop.stage_at(@warmth)
    and ideal.yield_built == crop.shape_at(@warmth).yield_built
    and ideal.yield_kept == whole
    and @twins.actual.is_no_better_than(@twins.without_drought)
    and @twins.actual.plants == @twins.without_drought.plants
    and @twins.actual.stand == @twins.without_drought.stand
    and is_undamaged(ideal)
    and is_undamaged(@twins.without_hail)
    and @twins.without_drought.has_paid_for_gaps()
    and (every twin in all_of(@twins) {
      soil.holds(twin.water) and twin.yield_built <= ideal.yield_built
    })
}

spec fn is_undamaged(twin: Condition) -> Bool {
  twin.leaves == whole and twin.plants == whole and twin.stand == whole
}

spec fn all_of(twins: Twins<Condition>) -> [Condition; 4] {
  [twins.actual, twins.without_hail, twins.without_drought, twins.without_either]
}

// How every day's report relates to the one before it.
pub spec fn DayReport.follows(self, eve: DayReport, day: Day, soil: Soil, crop: Crop) -> Bool {
  crop.is_in_sequence(eve.warmth, day.seen_stage)
    and @warmth == crop.warmth_after(eve.warmth, day.weather, day.seen_stage)
    and @stage >= eve.stage
    and (day.seen_stage is none or day.seen_stage == @stage)
    and is_charged(@hail_harm, @twins, eve.twins)
    and is_watered(@twins, eve, day, crop)
    and twin_follows(@twins.actual, eve.twins.actual, day, soil, crop, @stage)
    and twin_follows(@twins.without_hail, eve.twins.without_hail, day, soil, crop, @stage)
    and twin_follows(@twins.without_drought, eve.twins.without_drought, day, soil, crop, @stage)
    and twin_follows(@twins.without_either, eve.twins.without_either, day, soil, crop, @stage)
}

// Both damaged twins lose `harm` for good. The rainfed one may also lose some to drought.
spec fn is_charged(harm: Share, twins: Twins<Condition>, eve: Twins<Condition>) -> Bool {
  twins.without_drought.yield_kept == portion(eve.without_drought.yield_kept, whole - harm)
    and twins.actual.yield_kept <= portion(eve.actual.yield_kept, whole - harm)
}

// A rainfed twin's supply is what its roots took over what it needed, and a ripe one needs nothing.
spec fn is_watered(twins: Twins<Condition>, eve: DayReport, day: Day, crop: Crop) -> Bool {
  field = twins.actual
  twin = twins.without_hail
  is_supply(field.water_supply, field.flows.uptake, need_of(eve.twins.actual, eve, day, crop))
    and is_supply(
      twin.water_supply,
      twin.flows.uptake,
      need_of(eve.twins.without_hail, eve, day, crop),
    )
    and twins.without_drought.water_supply == whole
    and twins.without_either.water_supply == whole
    and if eve.warmth == crop.ripe_at() {
      every each in all_of(twins) { each.water_supply == whole and each.flows.uptake == 0 }
    }
}

spec fn twin_follows(
  twin: Condition,
  eve: Condition,
  day: Day,
  soil: Soil,
  crop: Crop,
  stage: Size,
) -> Bool {
  twin.water.sum() + twin.flows.total() == eve.water.sum() + day.weather.rain
    and soil.explains(twin.flows, eve.water, twin.water, day.weather.rain)
    and soil.is_untapped_below(crop.deepest_roots(), eve.water, twin.water)
    and twin.flows.evaporation <= day.weather.evaporation
    and twin.plants <= eve.plants
    and (if eve.plants == 0 {
      twin.leaves <= eve.leaves and twin.yield_built == eve.yield_built
    })
    and twin.yield_kept <= eve.yield_kept
    and (twin.leaves <= eve.leaves or crop.stages[stage].regrowth > 0)
}

// Each twin is grown from its own eve by the same rules, so it can only differ from the others in
// its watering and in whether the storm strikes it. The storm is judged by what the watered twin
// had standing after the day's growth.
pub spec fn DayReport.is_grown_from(
  self,
  eve: DayReport,
  day: Day,
  soil: Soil,
  crop: Crop,
) -> Bool {
  growth = crop.growth(eve.warmth, day.weather, day.seen_stage)
  actual = eve.twins.actual.grown(soil, crop, day.weather, growth, :rainfed)
  watered = eve.twins.without_drought.grown(soil, crop, day.weather, growth, :watered)
  harm = crop.stages[growth.stage].charts.harm(day.hail, watered.leaves, watered.plants)
  @stage == growth.stage
    and @hail_harm == harm.total
    and @twins.actual == actual.struck(day.hail, harm)
    and @twins.without_drought == watered.struck(day.hail, harm)
    and @twins.without_hail
      == eve.twins.without_hail.grown(soil, crop, day.weather, growth, :rainfed)
    and @twins.without_either
      == eve.twins.without_either.grown(soil, crop, day.weather, growth, :watered)
}
