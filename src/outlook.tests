// The field gives `actual`, and its undamaged twin gives `hail` more.
fn outcome(weight: Weight, actual: Kilograms, hail: Int) -> Outcome {
  spared = actual + hail
  harvests = Twins<Kilograms> {
    actual,
    without_hail: spared,
    without_drought: actual,
    without_either: max(actual, spared),
  }

  Outcome { weight, harvests, losses: loss.split(harvests), ripened_on: 1 }
}

test "a mean goes by the weights, and is only rounded once, downward" {
  expect expected_harvests([outcome(1, 10, 0), outcome(2, 20, 0)]).actual == 16
  expect expected_harvests([outcome(1, 1, 0), outcome(1, 1, 0), outcome(1, 1, 0)]).actual == 1
}

test "the most outlooks can have the greatest weight and the largest harvest" {
  var outcomes = List.filled(max_outlooks, outcome(1000, 1_000_000_000_000, 0))
  expect expected_harvests(outcomes).actual == 1_000_000_000_000

  outcomes[0] = outcome(1, 999_999_999_999, 0)
  expect expected_harvests(outcomes).actual == 999_999_999_999
}

// Each pair is a weight and a hail loss.
fn percentile_of(years: [(Int, Int)], percent: Int) -> Size {
  percentile(years.map(((weight, hail)) => outcome(weight, 100, hail)), percent)
}

test percentile_of {
  [(1, 5)], 10                  => 0
  [(1, 5)], 90                  => 0
  [(9, 7), (1, 5)], 10          => 1
  [(10, 7), (1, 5)], 10         => 0
  [(9, 5), (1, 7)], 90          => 0
  [(8, 5), (1, 7)], 90          => 1
  [(1, 5), (1, 5)], 50          => 0
  [(1, 0), (1, 3), (1, -9)], 10 => 2
  [(1, 5), (1, 2), (1, 5)], 50  => 0
  [(1, 5), (1, 2), (1, 5)], 90  => 2
}
