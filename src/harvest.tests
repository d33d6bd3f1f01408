import ./samples { sample_soil }
import ./units { Share, percent }

// Returns the harvest of a twin that earned and kept these shares.
fn weight_of(
  area: SquareMeters,
  expected_yield: KilogramsPerHectare,
  yield_built: Share,
  yield_kept: Share,
) -> Int {
  twin = Condition { ..Condition.at_sowing(sample_soil()), yield_built, yield_kept }
  Field { area, expected_yield, soil: sample_soil() }.harvest(twin)
}

test "a harvest is only rounded once, at the end" {
  // 90 percent of 12,191.922 kg is 10,972.7, but of 12,191 kg it's 10,971.9.
  expect weight_of(12_345, 9876, whole, 90 * percent) == 10_972

  // These two shares come to just under a half, which is a half to the nearest billionth.
  expect weight_of(10_000, 10_000, 50 * percent, whole - 1) == 4999
  expect weight_of(10_000_000_000, 1_000_000, 50 * percent, whole - 1) == 499_999_999_500
}
