// The field gives `actual`, and its undamaged twin gives `hail` more.
fn outcome(weight: Weight, actual: Kilograms, hail: Int) -> Outcome {
  spared = actual + hail
  harvests = Twins<Kilograms> {
    actual,
    without_hail: spared,
    without_drought: actual,
    without_either: max(actual, spared),
  }

  Outcome { weight, harvests, losses: loss.split(harvests), ripened_on: 1 }
}

test "a mean goes by the weights, and is only rounded once, downward" {
  expect expected_harvests([outcome(1, 10, 0), outcome(2, 20, 0)]).actual == 16
  expect expected_harvests([outcome(1, 1, 0), outcome(1, 1, 0), outcome(1, 1, 0)]).actual == 1
}

test "the most outlooks can have the greatest weight and the largest harvest" {
  var outcomes = List.filled(max_outlooks, outcome(1000, 1_000_000_000_000, 0))
  expect expected_harvests(outcomes).actual == 1_000_000_000_000

  outcomes[0] = outcome(1, 999_999_999_999, 0)
  expect expected_harvests(outcomes).actual == 999_999_999_999
}
