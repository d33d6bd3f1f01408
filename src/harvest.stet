// A field, and what its harvest weighs.

import ./loss { Kilograms }
import ./outlook
import ./plot { Condition }
import ./season { Twins }
import ./soil { Soil }
import ./units { whole }

const square_meters_per_hectare = 10_000

// Up to a million hectares.
pub type SquareMeters = Int where 0 <= it <= 1_000_000 * square_meters_per_hectare
pub type KilogramsPerHectare = Int where 0 <= it <= 1_000_000

// A field, or a part of one that has the same soil and damage throughout.
pub data Field {
  area: SquareMeters,
  // What it yields with neither hail nor drought.
  expected_yield: KilogramsPerHectare,
  soil: Soil,
}

pub fn Field.harvests(self, twins: Twins<Condition>) -> Twins<Kilograms> {
  // Twins that are in order give harvests that are. That's why no assessment or forecast has a
  // negative dry-weather loss, or charges a cause with more than the total.
  claim if does_no_better(twins.actual, twins.without_drought)
      and does_no_better(twins.without_drought, twins.without_either)
      and does_no_better(twins.without_hail, twins.without_either) {
    outlook.is_in_order(result)
  }

  // One step for each of those three pairs.
  proof {
    weighing_keeps_the_order(self, twins.actual, twins.without_drought)
    weighing_keeps_the_order(self, twins.without_drought, twins.without_either)
    weighing_keeps_the_order(self, twins.without_hail, twins.without_either)
  }

  Twins {
    actual: @harvest(twins.actual),
    without_hail: @harvest(twins.without_hail),
    without_drought: @harvest(twins.without_drought),
    without_either: @harvest(twins.without_either),
  }
}

// Returns a twin's harvest, rounded down.
fn Field.harvest(self, condition: Condition) -> Kilograms {
  claim @yields(condition, result)
  claim result <= @expected_harvest()
  claim if condition.yield_built == whole and condition.yield_kept == whole {
    result == @expected_harvest()
  }

  exact = i128(@area * @expected_yield) * (condition.yield_built * condition.yield_kept)
  Int(exact / (i128(square_meters_per_hectare) * whole * whole))
}

pub spec fn Field.expected_harvest(self) -> Int {
  @area * @expected_yield / square_meters_per_hectare
}

// Says that `kilograms` is the expected yield of the whole area, times the share that was earned,
// times the share that escaped lasting harm, with only the last fraction of a kilogram dropped.
pub spec fn Field.yields(self, twin: Condition, kilograms: Int) -> Bool {
  one_kilogram = square_meters_per_hectare * whole * whole
  exact = @area * @expected_yield * twin.yield_built * twin.yield_kept
  kilograms * one_kilogram <= exact < (kilograms + 1) * one_kilogram
}

spec fn does_no_better(twin: Condition, other: Condition) -> Bool {
  twin.yield_built <= other.yield_built and twin.yield_kept <= other.yield_kept
}

proof fn weighing_keeps_the_order(field: Field, twin: Condition, other: Condition) {
  claim if does_no_better(twin, other) { field.harvest(twin) <= field.harvest(other) }
}
