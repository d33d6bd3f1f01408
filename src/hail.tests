import ./samples { straight_chart }

fn chart_of(percents: [Share; 10]) -> Chart {
  var losses = percents
  for edit loss in losses { loss *= percent }
  Chart { losses }
}

fn curved_chart() -> Chart { chart_of([2, 4, 8, 14, 22, 32, 44, 58, 74, 92]) }

// Returns the loss in tenths of a percent.
fn curved_loss(damage_percent: Int) -> Int {
  curved_chart().loss_at(damage_percent * percent) * 10 / percent
}

test curved_loss {
  0   => 0
  5   => 10
  10  => 20
  45  => 180
  99  => 902
  100 => 920
}

// Returns the loss in tenths of a percent, when what stands falls from one percentage to another.
fn curved_added_loss(before: Int, after: Int) -> Int {
  curved_chart().added_loss(before * percent, after * percent) * 10 / percent
}

test curved_added_loss {
  100, 50 => 220
  80, 60  => 104  // (14 - 4) / 96
  10, 0   => 692  // (92 - 74) / 26
  50, 50  => 0
  0, 0    => 0
}

test "once the chart has reached everything, any more damage takes all, and none takes nothing" {
  chart = chart_of([20, 40, 60, 80, 100, 100, 100, 100, 100, 100])
  expect chart.added_loss(50 * percent, 50 * percent - 1) == whole
  standing = each(0, 50 * percent)
  expect chart.added_loss(standing, standing) == 0
}

test "each kind of damage is read from its own chart, and takes from what the others left" {
  charts = Charts {
    leaves: straight_chart(40),
    plants: straight_chart(100),
    grain: straight_chart(80),
  }

  half = 50 * percent
  all_three = Damage { leaves: half, plants: half, grain: half }
  expect charts.harm(Damage { leaves: half }, whole, whole).total == 20 * percent
  expect charts.harm(Damage { plants: half }, whole, whole).total == 50 * percent
  expect charts.harm(Damage { grain: half }, whole, whole).total == 40 * percent
  expect charts.harm(all_three, whole, whole).total == 76 * percent

  // Bare plants have no leaves to lose, but their grain is read afresh.
  expect charts.harm(all_three, leaves: 0, plants: half)
    == Harm { total: 70 * percent, plants: half }
}

test "worse damage is never judged lighter" (points: [Share; 10], one: Share, other: Share) {
  var losses = points
  losses.sort()
  chart = Chart { losses }
  expect chart.loss_at(min(one, other)) <= chart.loss_at(max(one, other))
}
