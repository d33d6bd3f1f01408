test "the part that either cause would have taken is shared" {
  expect split(Twins { actual: 420, without_hail: 700, without_drought: 600, without_either: 1000 })
    == Losses { total: 580, hail: 280, drought: 180, shared: 120 }
}

test "the shared part is negative where it took both causes to do the harm" {
  expect split(Twins { actual: 700, without_hail: 950, without_drought: 900, without_either: 1000 })
    == Losses { total: 300, hail: 250, drought: 200, shared: -150 }
}
