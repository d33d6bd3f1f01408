// Small tables with round numbers, so that a test's answers can be worked out by hand.

import ./crop { Crop, Stage }
import ./hail { Chart, Charts }
import ./season { Day }
import ./soil { Layer, Soil }
import ./units { Share, degree, millimeter, percent, whole }
import ./weather { Weather }

// Runs straight from no loss to this many percent.
pub fn straight_chart(worst: Int) -> Chart {
  var losses: [Share; 10] = [0; 10]
  for i in 0..10 { losses[i] = (i + 1) * worst * percent / 10 }
  Chart { losses }
}

fn charts(leaves: Int, grain: Int) -> Charts {
  Charts {
    leaves: straight_chart(leaves),
    plants: straight_chart(100),
    grain: straight_chart(grain),
  }
}

// Has three stages of 100 degree-days: leafing, which regrows, then flowering and filling.
pub fn sample_crop() -> Crop {
  leafing = Stage {
    ends_at: 100 * degree,
    yield_built: 20 * percent,
    cover: whole,
    root_depth: 400 * millimeter,
    regrowth: 1 * percent,
    drought_harm: 0,
    charts: charts(leaves: 0, grain: 0),
  }

  flowering = Stage {
    ..leafing,
    ends_at: 200 * degree,
    yield_built: 50 * percent,
    regrowth: 0,
    drought_harm: percent / 2,
    charts: charts(leaves: 80, grain: 100),
  }

  filling = Stage {
    ..flowering,
    ends_at: 300 * degree,
    yield_built: whole,
    drought_harm: 0,
    charts: charts(leaves: 10, grain: 100),
  }

  Crop {
    base_temperature: 10 * degree,
    top_temperature: 30 * degree,
    thirst: whole,
    easy_water: 50 * percent,
    stages: [leafing, flowering, filling],
  }
}

// Gives the sample crop 10 degree-days, and asks 5 mm of it.
pub fn mild_day(rain_mm: Int) -> Weather {
  Weather {
    low: 15 * degree,
    high: 25 * degree,
    rain: rain_mm * millimeter,
    evaporation: 5 * millimeter,
  }
}

// Has layers of 100 and 300 mm, which wilt at 10 and 30 mm of water, and are full at 30 and 90.
pub fn sample_soil() -> Soil {
  topsoil = Layer {
    bottom: 100 * millimeter,
    wilting_point: 10 * percent,
    field_capacity: 30 * percent,
    moisture: 30 * percent,
  }

  Soil { layers: [topsoil, Layer { ..topsoil, bottom: 400 * millimeter }], intake: 50 * millimeter }
}

// Returns 30 mild days, which just ripen the sample crop.
pub fn mild_season(rain_mm: Int) -> List<Day> {
  List.filled(30, Day { weather: mild_day(rain_mm) })
}
