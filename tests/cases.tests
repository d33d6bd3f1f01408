// Draws a believable field, crop and season from a seed.

import random { Rng }
import /src/crop { Crop, Stage }
import /src/hail { Chart, Charts, Damage }
import /src/harvest { Field }
import /src/outlook { Outlook }
import /src/season { Day }
import /src/soil { Layer, Soil }
import /src/units { Share, Warmth, degree, millimeter, percent, whole }
import /src/weather { Weather }

pub data Case { field: Field, crop: Crop, days: List<Day> }

// Some tests keep a seed that once failed, so don't change what a seed draws here.
pub fn draw_case(seed: u64) -> Case {
  var rng = random.new(seed), days = List<Day>()
  rainy_days = rng.between(0, 40)
  for _ in 0..rng.between(20, 120) { days.push(draw_day(edit rng, rainy_days)) }

  field = Field {
    area: rng.between(1000, 900_000),
    expected_yield: rng.between(1000, 15_000),
    soil: draw_soil(edit rng),
  }

  Case { field, crop: draw_crop(edit rng), days }
}

// The same, with temperatures that aren't whole degrees, and some days with no evaporation.
pub fn draw_uneven_case(seed: u64) -> Case {
  var case = draw_case(seed), rng = random.new(~seed)
  for edit day in case.days {
    low = day.weather.low - rng.below(degree)
    day.weather = Weather { ..day.weather, low, high: day.weather.high + rng.below(degree) }
    if rng.below(10) == 0 { day.weather.evaporation = 0 }
  }

  case
}

// Replaces a case's sightings with ones that can be right. Most are of the day before's stage, so
// they agree with the warmth or hold the crop back, and the rest are of any stage within reach.
pub fn with_sightings(take case: Case, seed: u64) -> Case {
  var rng = random.new(seed +% 2), warmth: Warmth = 0
  visited_days = rng.between(1, 100)
  for edit day in case.days {
    earliest = case.crop.stage_at(warmth)
    reach = warmth + case.crop.warmth_of(day.weather) + case.crop.ripe_at() / 4
    latest = if rng.below(visited_days + 1) < 2 { case.crop.stage_at(reach) } else { earliest }
    day.seen_stage = if rng.below(100) < visited_days {
      rng.between(earliest, latest)
    } else {
      none
    }

    warmth = case.crop.warmth_after(warmth, day.weather, day.seen_stage)
  }

  case
}

// Some end before a case's days do, and some come twice, so that their losses tie.
pub fn draw_outlooks(seed: u64) -> List<Outlook> {
  var rng = random.new(seed +% 1), outlooks = List<Outlook>()
  heaviest = if rng.below(2) == 0 { 3 } else { 1000 }
  for _ in 0..rng.between(1, 6) {
    rainy_days = rng.between(0, 40)
    weather = List.filled_by(rng.between(0, 150), _ => draw_day(edit rng, rainy_days).weather)
    for _ in 0..rng.between(1, 2) {
      outlooks.push(Outlook { weather, weight: rng.between(1, heaviest) })
    }
  }

  rng.shuffle(edit outlooks)
  outlooks
}

fn draw_share(edit rng: Rng, low_percent: Int, high_percent: Int) -> Int {
  rng.between(low_percent * percent, high_percent * percent)
}

fn draw_day(edit rng: Rng, rainy_days: Int) -> Day {
  low = rng.between(-5, 25) * degree
  weather = Weather {
    low,
    high: low + rng.between(0, 20) * degree,
    rain: if rng.below(100) < rainy_days { rng.below(60 * millimeter) } else { 0 },
    evaporation: rng.below(10 * millimeter),
  }

  if rng.below(40) > 0 { return Day { weather } }
  hail = Damage {
    leaves: if rng.below(4) == 0 { whole } else { draw_share(edit rng, 0, 100) },
    plants: draw_share(edit rng, 0, 40),
    grain: draw_share(edit rng, 0, 30),
  }

  Day { weather, hail }
}

fn draw_soil(edit rng: Rng) -> Soil {
  var layers = List<Layer>(), bottom = 0
  for _ in 0..rng.between(1, 5) {
    bottom += rng.between(50, 500) * millimeter
    layers.push(Layer {
      bottom,
      wilting_point: draw_share(edit rng, 3, 20),
      field_capacity: draw_share(edit rng, 25, 40),
      moisture: draw_share(edit rng, 5, 50),
    })
  }

  Soil { layers, intake: rng.between(10, 80) * millimeter }
}

fn draw_chart(edit rng: Rng, worst: Share) -> Chart {
  var losses: [Share; 10] = [worst; 10]
  for i in 0..9 { losses[i] = rng.between(0, worst) }
  losses.sort()
  Chart { losses }
}

fn draw_crop(edit rng: Rng) -> Crop {
  var stages = List<Stage>(), ends_at = 0, yield_built = 0
  count = rng.between(1, 6)
  for i in 0..count {
    ends_at += rng.between(5, 250) * degree
    yield_built = if i == count - 1 { whole } else { rng.between(yield_built, whole) }
    worst = draw_share(edit rng, 0, 100)
    stages.push(Stage {
      ends_at,
      yield_built,
      cover: draw_share(edit rng, 0, 100),
      root_depth: rng.between(200, 1500) * millimeter,
      regrowth: if rng.below(2) == 0 { 0 } else { draw_share(edit rng, 0, 1) },
      drought_harm: rng.below(percent / 4),
      charts: Charts {
        leaves: draw_chart(edit rng, worst),
        plants: draw_chart(edit rng, whole),
        grain: draw_chart(edit rng, whole),
      },
    })
  }

  Crop {
    base_temperature: rng.between(0, 10) * degree,
    top_temperature: rng.between(25, 35) * degree,
    thirst: draw_share(edit rng, 70, 130),
    easy_water: draw_share(edit rng, 20, 70),
    stages,
  }
}
