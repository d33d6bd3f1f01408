// What a weather station reports.

import ./units { Temperature, millimeter }

// Micrometers of water in one day, up to 10 meters.
pub type DailyWater = Int where 0 <= it <= 10_000 * millimeter

// One day's weather.
pub data Weather {
  low: Temperature,
  high: Temperature,
  // Rain, with any irrigation that the field really had.
  rain: DailyWater,
  // Reference evapotranspiration: the water that well-watered grass would have used.
  evaporation: DailyWater,
} where low <= high
