import ./samples { straight_chart }

// Returns the loss in tenths of a percent, from a chart that curves upward.
fn curved_loss(damage_percent: Int) -> Int {
  var losses: [Share; 10] = [2, 4, 8, 14, 22, 32, 44, 58, 74, 92]
  for edit loss in losses { loss *= percent }
  Chart { losses }.loss_at(damage_percent * percent) * 10 / percent
}

test curved_loss {
  0   => 0
  5   => 10
  10  => 20
  45  => 180
  99  => 902
  100 => 920
}

test "each kind of damage is read from its own chart, and takes from what the others left" {
  charts = Charts {
    leaves: straight_chart(40),
    plants: straight_chart(100),
    grain: straight_chart(80),
  }

  half = 50 * percent
  expect charts.harm(Damage { leaves: half }) == 20 * percent
  expect charts.harm(Damage { plants: half }) == 50 * percent
  expect charts.harm(Damage { grain: half }) == 40 * percent
  expect charts.harm(Damage { leaves: half, plants: half, grain: half }) == 76 * percent
}

test "worse damage is never judged lighter" (points: [Share; 10], one: Share, other: Share) {
  var losses = points
  losses.sort()
  chart = Chart { losses }
  expect chart.loss_at(min(one, other)) <= chart.loss_at(max(one, other))
}
