import ./src/hail { Damage }
import ./src/harvest { KilogramsPerHectare, SquareMeters }
import ./src/samples { mild_day, mild_season, sample_crop, sample_soil }
import ./src/units { degree, millimeter, percent, whole }
import ./src/weather { Weather }

// One hectare that should give 10,000 kg.
fn hectare() -> Field {
  Field { area: 10_000, expected_yield: 10_000, soil: sample_soil() }
}

fn stormy(rain_mm: Int, storm_day: Size, damage: Damage) -> List<Day> {
  var days = mild_season(rain_mm)
  days[storm_day].hail = damage
  days
}

fn losses_of(days: [Day]) -> Losses { assess(hectare(), sample_crop(), days).losses }

test "a season with no trouble gives the expected yield" {
  assessment = assess(hectare(), sample_crop(), mild_season(5))
  expect assessment.harvests.actual == 10_000
  expect assessment.losses == Losses { total: 0, hail: 0, drought: 0, shared: 0 }
}

test "in a wet year the whole loss is the hail's" {
  // It has earned 35 percent by then, and half of its leaves earn half of the other 65. The chart
  // leaves 60 percent of that 67.5.
  days = stormy(5, 14, Damage { leaves: 50 * percent })
  expect losses_of(days) == Losses { total: 5950, hail: 5950, drought: 0, shared: 0 }
}

test "nothing is lost to dry weather if it pours every day, even on a thin topsoil" {
  // This topsoil offers 6 mm, and the sun takes most of that while the ground is bare.
  var field = hectare()
  field.soil.layers[0].bottom = 30 * millimeter
  expect assess(field, sample_crop(), mild_season(20)).losses.drought == 0
}

test "with no hail the whole loss is the drought's" {
  losses = losses_of(mild_season(0))
  expect losses.total > 0 and losses.drought == losses.total
  expect losses.hail == 0 and losses.shared == 0
}

test "hail is charged with its share of the crop that the drought left" {
  harvests =
    assess(hectare(), sample_crop(), stormy(0, 29, Damage { grain: 50 * percent })).harvests
  expect harvests.without_hail < 10_000 and harvests.actual == harvests.without_hail / 2
  expect harvests.without_drought == 5000
}

test "when hail kills every plant, what the drought would have taken anyway is shared" {
  dry_loss = losses_of(mild_season(0)).total
  expect losses_of(stormy(0, each(0, 14, 29), Damage { plants: whole }))
    == Losses { total: 10_000, hail: 10_000 - dry_loss, drought: 0, shared: dry_loss }
}

test "a storm that thins a crop at no cost, before a drought, saves it no water" {
  var stages = sample_crop().stages
  for i in 0..5 { stages[0].charts.plants.losses[i] = 0 }
  days = stormy(0, 2, Damage { plants: 50 * percent })
  expect assess(hectare(), Crop { ..sample_crop(), stages }, days).losses
    == losses_of(mild_season(0))
}

test "a storm that saves more water than it does harm has a negative loss" {
  // Its leaves grow back before it flowers, and it earns nothing until then.
  var stages = sample_crop().stages
  stages[0].yield_built = 0
  days = stormy(0, 2, Damage { leaves: 50 * percent })
  losses = assess(hectare(), Crop { ..sample_crop(), stages }, days).losses
  expect losses.hail < 0 and losses.drought == losses.total and losses.shared == -losses.hail
}

test "a layer that goes on below the deepest roots gives the crop no more water" {
  // The roots stop at 400 mm, as the sample's second layer does.
  var deeper = hectare()
  deeper.soil.layers[1].bottom = 1000 * millimeter
  days = stormy(0, 14, Damage { leaves: 50 * percent })
  expect assess(deeper, sample_crop(), days).losses == losses_of(days)
}

test "a season that ends a day early is refused, unless that's what was asked for" {
  days = mild_season(5)
  expect assess(hectare(), sample_crop(), days[..29]) fails NotRipe {
    warmth: 29_000,
    needed: 30_000,
  }

  expect assess_so_far(hectare(), sample_crop(), days[..29]).harvests.actual == 9500
}

test "a crop that's a hundredth of a degree-day from ripe is refused, with its exact warmth" {
  var days = mild_season(5)
  days[29].weather.low -= 1
  expect assess(hectare(), sample_crop(), days) fails NotRipe { warmth: 29_999, needed: 30_000 }
}

test "a season with no days has earned and lost nothing" {
  expect assess(hectare(), sample_crop(), []) fails NotRipe { warmth: 0, .. }
  assessment = assess_so_far(hectare(), sample_crop(), [])
  expect assessment.harvests.without_either == 0 and assessment.losses.total == 0
}

// Returns an untroubled field's harvest.
fn harvest_of(area: SquareMeters, expected_yield: KilogramsPerHectare) -> Int {
  assess(Field { ..hectare(), area, expected_yield }, sample_crop(), mild_season(5)).harvests.actual
}

test harvest_of {
  0, 9000                   => 0
  1, 9999                   => 0
  12_345, 9876              => 12_191
  10_000_000_000, 1_000_000 => 1_000_000_000_000
}

fn mild_year(days: Size, rain_mm: Int) -> Outlook {
  Outlook { weather: List.filled(days, mild_day(rain_mm)), weight: 1 }
}

// Returns the day of ripening in an outlook of so many days, which is given beside a long one.
fn ripening_day(known: Size, days: Size) -> Size? {
  so_far = List.filled(known, Day { weather: mild_day(5) })
  outlooks = [mild_year(days, 5), mild_year(40, 5)]
  forecast(hectare(), sample_crop(), so_far, outlooks).outcomes[0].ripened_on
}

test ripening_day {
  0, 0   => none
  0, 29  => none
  0, 30  => 30
  29, 29 => none
  29, 30 => 30
  29, 40 => 30
  30, 0  => 30
  35, 40 => 30
}

test "an outlook's weather on the known days is skipped" {
  // Its first 15 days would neither warm the crop nor water it.
  var year = mild_year(30, 5)
  for edit day in year.weather[..15] { day = Weather { ..day, low: 0, high: 0, rain: 0 } }
  days = stormy(5, 14, Damage { leaves: 50 * percent })
  expect forecast(hectare(), sample_crop(), days[..15], [year]).outcomes[0].losses.hail == 5950
}

test "a crop that ripens in no outlook is refused, with the most warmth that any reached" {
  outlooks = [mild_year(3, 5), mild_year(29, 5), mild_year(20, 5)]
  expect forecast(hectare(), sample_crop(), mild_season(5)[..10], outlooks) fails NotRipe {
    warmth: 29_000,
    needed: 30_000,
  }
}
