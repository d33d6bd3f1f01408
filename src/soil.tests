import ./samples { sample_soil }
import ./units { millimeter, percent }

const still = Demand {
  rain: 0,
  evaporation: 0,
  uptake: 0,
  root_depth: 400 * millimeter,
  easy_water: 50 * percent,
}

const thirsty = Demand { ..still, uptake: 4 * millimeter }

fn day_from(top_mm: Int, lower_mm: Int, demand: Demand) -> SoilDay {
  sample_soil().pass_day([top_mm * millimeter, lower_mm * millimeter], demand)
}

test "a layer's water at sowing is its moisture times its thickness" {
  expect sample_soil().water_at_sowing() == [30_000, 90_000]
}

// Returns where the sample's layers end once it's cut, in millimeters.
fn bottoms_after_cut(depth_mm: Int) -> List<Int> {
  sample_soil().cut_at(depth_mm * millimeter).layers.map(layer => layer.bottom / millimeter)
}

test bottoms_after_cut {
  0   => [100, 400]
  60  => [60, 100, 400]
  100 => [100, 400]
  250 => [100, 250, 400]
  400 => [100, 400]
  900 => [100, 400]
}

test "rain fills the top layer first" {
  day = day_from(20, 40, Demand { ..still, rain: 25 * millimeter })
  expect day.water == [30_000, 55_000] and day.flows.drainage == 0
}

test "a downpour runs off, and what the soil can't hold drains" {
  day = day_from(30, 80, Demand { ..still, rain: 70 * millimeter })
  expect day.water == [30_000, 90_000]
  expect day.flows == Flows { runoff: 20_000, drainage: 40_000, evaporation: 0, uptake: 0 }
}

test "soil that's waterlogged at sowing drains without rain" {
  expect day_from(45, 100, still).flows.drainage == 25_000
}

test "the sun dries only the top layer, and more slowly as it gets drier" {
  sunny = Demand { ..still, evaporation: 4 * millimeter }
  expect day_from(30, 90, sunny).water == [26_000, 90_000]
  expect day_from(15, 90, sunny).water == [14_000, 90_000]
  expect day_from(10, 90, sunny).water == [10_000, 90_000]
}

test "the crop has all it needs until its easy water is gone" {
  day = day_from(20, 60, thirsty)
  expect day.supply == whole and day.water == [19_000, 57_000]
  expect day_from(15, 45, thirsty).supply == 50 * percent
}

test "a crop that needs nothing isn't short, however dry the soil" {
  expect day_from(each(0, 10, 15), 30, still).supply == whole
}

test "a crop that's short gets less than it needs, however little that is" {
  day = day_from(19, 57, Demand { ..still, uptake: 3 })
  expect day.supply == 90 * percent and day.flows.uptake == 2
}

test "soil at or below its wilting point gives nothing" {
  day = day_from(10, 5, thirsty)
  expect day.supply == 0 and day.water == [10_000, 5000]
}

test "roots only reach the part of a layer that they've grown into" {
  expect day_from(10, 90, Demand { ..thirsty, root_depth: 100 * millimeter }).supply == 0
  expect day_from(30, 90, Demand { ..thirsty, root_depth: 250 * millimeter }).water
    == [28_400, 87_600]
}

test "roots that are deeper than the soil find nothing more" {
  expect day_from(15, 45, Demand { ..thirsty, root_depth: 2000 * millimeter })
    == day_from(15, 45, thirsty)
}

test "a crop that needs more than there is takes just what there is" {
  day = day_from(30, 90, Demand { ..still, uptake: 160 * millimeter })
  expect day.supply == 50 * percent and day.water == [10_000, 30_000]
}
