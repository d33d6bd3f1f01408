// A crop's table of stages, and how warmth moves the crop through them. Neither hail nor drought
// changes that pace, so all of a field's twins share it.

import ./hail { Charts, Damage }
import ./units { Depth, Share, Temperature, Warmth, degree, percent, whole }
import ./weather { Weather }

// How far a sighting may move the warmth ahead of the weather's, out of what the crop needs to
// ripen. The claims spell out this quarter for themselves, so that they check it.
const sighting_reach = 25 * percent

// One stage of a crop that has neither hail nor drought. `yield_built`, `cover` and `root_depth`
// are their values at its end. Each moves there steadily from the stage before, or from 0 at
// sowing.
pub data Stage {
  // The warmth since sowing at which the next stage begins. At the last stage's, the crop is ripe.
  ends_at: Warmth,
  // How much of the harvest the crop has earned.
  yield_built: Share,
  // How much of the ground its leaves cover.
  cover: Share,
  root_depth: Depth,
  // How much of a full canopy grows back in a degree-day, with enough water. 0 forbids regrowth.
  regrowth: Share,
  // How much of the harvest is lost for good in a degree-day with no water at all.
  drought_harm: Share,
  // The lasting harm from hail. It leaves out the growth that's missed while leaves are gone.
  charts: Charts,
} where ends_at > 0

// A crop coefficient, in the units of a Share: 115 percent is 1.15 times what grass uses.
pub type Thirst = Int where 0 <= it <= 200 * percent

// A crop's table. Its stages are in order, never unbuild yield, and end with all of it built.
pub data Crop {
  // The crop doesn't develop below this temperature.
  base_temperature: Temperature,
  // It develops no faster above this one.
  top_temperature: Temperature,
  // The water that it uses when it covers the ground.
  thirst: Thirst,
  // How much of the water that its root zone can offer it uses up before it goes short.
  easy_water: Share,
  stages: List<Stage>,
}
  where base_temperature < top_temperature,
    stages.size > 0 and stages[stages.size - 1].yield_built == whole,
    every i in 1..stages.size { stages[i - 1].ends_at < stages[i].ends_at },
    every i in 1..stages.size { stages[i - 1].yield_built <= stages[i].yield_built }

// What a day holds for a crop that has neither hail nor drought.
pub data Growth {
  // The warmth since sowing, at the end of the day.
  warmth: Warmth,
  stage: Size,
  yield_gain: Share,
  cover: Share,
  root_depth: Depth,
  thirst: Thirst,
  regrowth: Share,
  drought_harm: Share,
}

pub fn Crop.ripe_at(self) -> Warmth {
  claim every stage in @stages { stage.ends_at <= result }
  claim any stage in @stages { stage.ends_at == result }

  @stages[@stages.size - 1].ends_at
}

pub fn Crop.deepest_roots(self) -> Depth {
  claim every stage in @stages { stage.root_depth <= result }
  claim any stage in @stages { stage.root_depth == result }

  deepest = @stages.max_by(stage => stage.root_depth) else panic("a crop has stages")
  deepest.root_depth
}

// Returns a day's growing degree-days, rounded down, so that no stage is reached before its warmth.
pub fn Crop.warmth_of(self, weather: Weather) -> Warmth {
  spec twice_the_mean = @useful_degrees(weather.low) + @useful_degrees(weather.high)

  claim 2 * result <= twice_the_mean < 2 * (result + 1)

  low = weather.low.clamp(@base_temperature, @top_temperature)
  high = weather.high.clamp(@base_temperature, @top_temperature)
  (low + high - 2 * @base_temperature) / 2
}

// Returns how far a temperature is above the crop's base, counting nothing beyond its top.
spec fn Crop.useful_degrees(self, temperature: Temperature) -> Int {
  max(min(temperature, @top_temperature) - @base_temperature, 0)
}

// Returns the index of the stage that this much warmth reaches. A ripe crop stays in its last.
pub fn Crop.stage_at(self, warmth: Warmth) -> Size {
  claim result < @stages.size
  claim every earlier in 0..result { @stages[earlier].ends_at <= warmth }
  claim warmth < @stages[result].ends_at or result == @stages.size - 1

  @stages.find_where(stage => warmth < stage.ends_at) else (@stages.size - 1)
}

// Says whether the stage that was `seen`, if any was, is in the table and no earlier than the one
// that `before` of warmth had reached. A sighting also has to pass `is_within_reach`.
pub fn Crop.is_in_sequence(self, before: Warmth, seen: Size?) -> Bool {
  stage = seen else return true
  @stage_at(before) <= stage < @stages.size
}

// Returns the warmth since sowing at the end of a day that began with `before`. If a stage was
// `seen`, it's the figure in that stage that's nearest to the weather's.
pub fn Crop.warmth_after(self, before: Warmth, weather: Weather, seen: Size?) -> Warmth {
  proved require before <= @ripe_at() and @is_in_sequence(before, seen)

  spec by_weather = min(before + @warmth_of(weather), @ripe_at())

  claim before <= result <= @ripe_at()
  claim if seen is none or seen == @stage_at(by_weather) { result == by_weather }
  claim if seen is some(stage) { @stage_at(result) == stage }
  claim every other: Warmth {
    if seen == @stage_at(other) { (result - by_weather).abs() <= (other - by_weather).abs() }
  }

  warmth = min(before + @warmth_of(weather), @ripe_at())
  stage = seen else return warmth
  least = if stage == 0 { 0 } else { @stages[stage - 1].ends_at }
  most = if stage == @stages.size - 1 { @ripe_at() } else { @stages[stage].ends_at - 1 }
  warmth.clamp(least, most)
}

// Says whether seeing this stage, if any was `seen`, leaves the warmth at most `sighting_reach`
// ahead of where the day's weather would have.
pub fn Crop.is_within_reach(self, before: Warmth, weather: Weather, seen: Size?) -> Bool {
  proved require before <= @ripe_at() and @is_in_sequence(before, seen)

  if seen is none { return true }
  ahead = @warmth_after(before, weather, seen) - @warmth_after(before, weather, none)
  ahead * whole <= sighting_reach * @ripe_at()
}

// Says whether a crop with this much warmth can suffer this damage. It has no grain to lose at a
// stage whose grain chart is blank. Lost leaves can still slow it, whatever their chart says.
pub fn Crop.can_suffer(self, warmth: Warmth, damage: Damage) -> Bool {
  damage.grain == 0 or not @stages[@stage_at(warmth)].charts.grain.is_blank()
}

// The columns of the table that change steadily.
pub data Shape { yield_built: Share, cover: Share, root_depth: Depth }

pub fn Crop.shape_at(self, warmth: Warmth) -> Shape {
  proved require warmth <= @ripe_at()
  claim result.root_depth <= @deepest_roots()
  claim if warmth == 0 { result == Shape { yield_built: 0, cover: 0, root_depth: 0 } }
  claim every stage in @stages {
    if warmth == stage.ends_at {
      result.yield_built == stage.yield_built
        and result.cover == stage.cover
        and result.root_depth == stage.root_depth
    }
  }

  index = @stage_at(warmth)
  end = @stages[index].shape()
  (began_at, start) = if index == 0 {
    (0, Shape { yield_built: 0, cover: 0, root_depth: 0 })
  } else {
    (@stages[index - 1].ends_at, @stages[index - 1].shape())
  }

  done = warmth - began_at
  length = @stages[index].ends_at - began_at
  Shape {
    yield_built: units.between(start.yield_built, end.yield_built, done, length),
    cover: units.between(start.cover, end.cover, done, length),
    root_depth: units.between(start.root_depth, end.root_depth, done, length),
  }
}

fn Stage.shape(self) -> Shape {
  Shape { yield_built: @yield_built, cover: @cover, root_depth: @root_depth }
}

// Returns the day that follows `before` of warmth since sowing, on which a stage may have been
// `seen`.
pub fn Crop.growth(self, before: Warmth, weather: Weather, seen: Size? = none) -> Growth {
  proved require before <= @ripe_at() and @is_in_sequence(before, seen)
  claim result.warmth == @warmth_after(before, weather, seen)
  claim result.stage == @stage_at(result.warmth) and result.stage >= @stage_at(before)
  claim result.yield_gain == @shape_at(result.warmth).yield_built - @shape_at(before).yield_built
  claim result.cover == @shape_at(result.warmth).cover
  claim result.root_depth == @shape_at(result.warmth).root_depth
  claim result.thirst == if before < @ripe_at() { @thirst } else { 0 }
  claim if @stages[result.stage].regrowth == 0 { result.regrowth == 0 }

  warmth = @warmth_after(before, weather, seen)
  proof yield_never_falls(self, before, warmth)
  stage = @stage_at(warmth)
  shape = @shape_at(warmth)

  // The rates run for the weather's degree-days, up to ripeness, however far a sighting moved it.
  degree_days = if warmth == @ripe_at() { warmth - before } else { @warmth_of(weather) }
  Growth {
    warmth,
    stage,
    yield_gain: shape.yield_built - @shape_at(before).yield_built,
    cover: shape.cover,
    root_depth: shape.root_depth,
    thirst: if before == @ripe_at() { 0 } else { @thirst },
    regrowth: accumulated(@stages[stage].regrowth, degree_days),
    drought_harm: accumulated(@stages[stage].drought_harm, degree_days),
  }
}

// Returns what a rate for each degree-day comes to. It can't come to more than everything.
fn accumulated(rate: Share, warmth: Warmth) -> Share { min(rate * warmth / degree, whole) }

proof fn yield_never_falls(crop: Crop, early: Warmth, late: Warmth) {
  require early <= late <= crop.ripe_at()
  claim crop.shape_at(early).yield_built <= crop.shape_at(late).yield_built

  first = crop.stage_at(early)
  if first == crop.stage_at(late) {
    began_at = if first == 0 { 0 } else { crop.stages[first - 1].ends_at }
    start = if first == 0 { 0 } else { crop.stages[first - 1].yield_built }
    stage = crop.stages[first]
    length = stage.ends_at - began_at
    units.between_rises(start, stage.yield_built, early - began_at, late - began_at, length)
  }
}
