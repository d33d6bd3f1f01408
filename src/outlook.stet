// The years that a season might finish like, and what they come to together.

import ./loss { Kilograms, Losses }
import ./season { Twins }
import ./weather { Weather }

export const max_outlooks = 1000

// How likely an outlook is, beside the others.
pub type Weight = Int where 1 <= it <= 1000

// One year's weather, with no hail.
pub data Outlook {
  // From the same sowing date, to the last day that the crop could stand in the field.
  weather: List<Weather>,
  weight: Weight,
}

// How the season ends in one outlook. If the crop didn't ripen, its harvests are what it had
// earned.
pub data Outcome {
  // The outlook's own.
  weight: Weight,
  harvests: Twins<Kilograms>,
  losses: Losses,
  // The day on which the crop ripened, if it did. The day of sowing is day 1.
  ripened_on: Size?,
}

fn total_weight(outcomes: [Outcome]) -> Int {
  proved require outcomes.size <= max_outlooks

  outcomes.sum(outcome => outcome.weight)
}

pub fn unripe_weight(outcomes: [Outcome]) -> Int {
  proved require outcomes.size <= max_outlooks

  outcomes.sum(outcome => if outcome.ripened_on is none { outcome.weight } else { 0 })
}

// Returns each twin's weighted mean harvest, rounded down.
pub fn expected_harvests(outcomes: [Outcome]) -> Twins<Kilograms> {
  proved require 1 <= outcomes.size <= max_outlooks

  Twins {
    actual: mean(outcomes, twins => twins.actual),
    without_hail: mean(outcomes, twins => twins.without_hail),
    without_drought: mean(outcomes, twins => twins.without_drought),
    without_either: mean(outcomes, twins => twins.without_either),
  }
}

fn mean(outcomes: [Outcome], twin: pure fn(Twins<Kilograms>) -> Kilograms) -> Kilograms {
  proved require 1 <= outcomes.size <= max_outlooks

  outcomes.sum(outcome => outcome.weight * twin(outcome.harvests)) / total_weight(outcomes)
}

// Goes up the outcomes by hail loss, with ties in the order given, and returns the index of the
// first at which the weights so far reach this many percent of the total.
pub fn percentile(outcomes: [Outcome], percent: Int) -> Size {
  proved require 1 <= outcomes.size <= max_outlooks and 1 <= percent <= 100

  order = List.filled_by(outcomes.size, i => i).sorted_by(i => (outcomes[i].losses.hail, i))
  total = total_weight(outcomes)
  var so_far = 0
  for i in order {
    so_far += outcomes[i].weight
    if 100 * so_far >= percent * total { return i }
  }

  panic("the weights add up to their total")
}
