// What a weather station reports.

import ./units { Temperature, millimeter }

// Micrometers of water in one day, up to 10 meters.
pub type DailyWater = Int where 0 <= it <= 10_000 * millimeter

// These limits refuse a marker for a missing reading, such as 999.9 mm. One that's within them
// can't be told from weather.
pub type DailyRain = Int where 0 <= it <= 900 * millimeter
pub type DailyEvaporation = Int where 0 <= it <= 40 * millimeter

// One day's weather.
pub data Weather {
  low: Temperature,
  high: Temperature,
  // Rain, with any irrigation that the field really had.
  rain: DailyRain,
  // Reference evapotranspiration: the water that well-watered grass would have used.
  evaporation: DailyEvaporation,
} where low <= high
