// The years that a season might finish like, and what they come to together.

import ./loss { Kilograms, Losses }
import ./season { Twins }
import ./weather { Weather }

export const max_outlooks = 1000

// How likely an outlook is, beside the others.
pub type Weight = Int where 1 <= it <= 1000

// One year's weather, with no hail.
pub data Outlook {
  // From the same sowing date, to the last day that the crop could stand in the field.
  weather: List<Weather>,
  weight: Weight,
}

// How the season ends in one outlook. If the crop didn't ripen, its harvests are what it had
// earned.
pub data Outcome {
  // The outlook's own.
  weight: Weight,
  harvests: Twins<Kilograms>,
  losses: Losses,
  // The day on which the crop ripened, if it did. The day of sowing is day 1.
  ripened_on: Size?,
}

fn total_weight(outcomes: [Outcome]) -> Int {
  proved require outcomes.size <= max_outlooks

  outcomes.sum(outcome => outcome.weight)
}

pub fn unripe_weight(outcomes: [Outcome]) -> Int {
  proved require outcomes.size <= max_outlooks

  outcomes.sum(outcome => if outcome.ripened_on is none { outcome.weight } else { 0 })
}

// Returns each twin's weighted mean harvest, rounded down.
pub fn expected_harvests(outcomes: [Outcome]) -> Twins<Kilograms> {
  proved require 1 <= outcomes.size <= max_outlooks
  claim are_means(result, outcomes)
  claim lie_between(result, outcomes)
  claim if every outcome in outcomes { is_in_order(outcome.harvests) } { is_in_order(result) }
  claim if every outcome in outcomes { shows_no_hail(outcome.harvests) } { shows_no_hail(result) }
  claim if every outcome in outcomes {
    outcome.harvests.actual == outcome.harvests.without_drought
  } {
    result.actual == result.without_drought
  }

  Twins {
    actual: mean(outcomes, twins => twins.actual),
    without_hail: mean(outcomes, twins => twins.without_hail),
    without_drought: mean(outcomes, twins => twins.without_drought),
    without_either: mean(outcomes, twins => twins.without_either),
  }
}

fn mean(outcomes: [Outcome], twin: pure fn(Twins<Kilograms>) -> Kilograms) -> Kilograms {
  proved require 1 <= outcomes.size <= max_outlooks
  claim is_mean(result, outcomes, twin)
  claim lies_between(result, outcomes, twin)

  kilograms =
    outcomes.sum(outcome => outcome.weight * twin(outcome.harvests)) / total_weight(outcomes)

  // If every harvest were above it, or every one below, so would their mean be.
  proof sum_lies_between(outcomes, twin, kilograms + 1, kilograms - 1)
  kilograms
}

// Goes up the outcomes by hail loss, with ties in the order given, and returns the index of the
// first at which the weights so far reach this many percent of the total.
pub fn percentile(outcomes: [Outcome], percent: Int) -> Size {
  proved require 1 <= outcomes.size <= max_outlooks and 1 <= percent <= 100
  claim is_percentile(result, outcomes, percent)

  order = List.filled_by(outcomes.size, i => i).sorted_by(i => (outcomes[i].losses.hail, i))
  total = total_weight(outcomes)
  var so_far = 0
  for at, i in order {
    invariant so_far == order[..at].sum(j => outcomes[j].weight) and 100 * so_far < percent * total

    proof earlier_ones_come_before(outcomes, order, at)
    so_far += outcomes[i].weight
    if 100 * so_far >= percent * total { return i }
  }

  panic("the weights add up to their total")
}

// The rest of this file gives the words that the claims use, and their proofs.

pub spec fn are_means(harvests: Twins<Kilograms>, outcomes: [Outcome]) -> Bool {
  is_mean(harvests.actual, outcomes, twins => twins.actual)
    and is_mean(harvests.without_hail, outcomes, twins => twins.without_hail)
    and is_mean(harvests.without_drought, outcomes, twins => twins.without_drought)
    and is_mean(harvests.without_either, outcomes, twins => twins.without_either)
}

// Says that `kilograms` is a twin's weighted mean harvest, with only the last fraction dropped.
spec fn is_mean(
  kilograms: Int,
  outcomes: [Outcome],
  twin: fn(Twins<Kilograms>) -> Kilograms,
) -> Bool {
  total = outcomes.sum(outcome => outcome.weight)
  kilograms * total <= weighted_sum(outcomes, twin) < (kilograms + 1) * total
}

spec fn weighted_sum(outcomes: [Outcome], twin: fn(Twins<Kilograms>) -> Kilograms) -> Int {
  outcomes.sum(outcome => outcome.weight * twin(outcome.harvests))
}

pub spec fn lie_between(harvests: Twins<Kilograms>, outcomes: [Outcome]) -> Bool {
  lies_between(harvests.actual, outcomes, twins => twins.actual)
    and lies_between(harvests.without_hail, outcomes, twins => twins.without_hail)
    and lies_between(harvests.without_drought, outcomes, twins => twins.without_drought)
    and lies_between(harvests.without_either, outcomes, twins => twins.without_either)
}

spec fn lies_between(
  kilograms: Int,
  outcomes: [Outcome],
  twin: fn(Twins<Kilograms>) -> Kilograms,
) -> Bool {
  (any outcome in outcomes { twin(outcome.harvests) <= kilograms })
    and any outcome in outcomes { twin(outcome.harvests) >= kilograms }
}

// Says that water never lowers a harvest, and that no twin beats the one with neither cause.
pub spec fn is_in_order(harvests: Twins<Kilograms>) -> Bool {
  harvests.actual <= harvests.without_drought <= harvests.without_either
    and harvests.without_hail <= harvests.without_either
}

pub spec fn shows_no_hail(harvests: Twins<Kilograms>) -> Bool {
  harvests.actual == harvests.without_hail and harvests.without_drought == harvests.without_either
}

// Says that the outcomes which come before `i` fall short of this many percent of the total weight,
// and that with it they reach it.
pub spec fn is_percentile(i: Size, outcomes: [Outcome], percent: Int) -> Bool {
  if i >= outcomes.size { return false }
  total = outcomes.sum(outcome => outcome.weight)
  before = range_list(0, outcomes.size).sum(j => weight_before(j, i, outcomes))
  100 * before < percent * total <= 100 * (before + outcomes[i].weight)
}

// Returns outcome `j`'s weight if it has less hail loss than `i`, or as much and was given earlier.
spec fn weight_before(j: Int, i: Int, outcomes: [Outcome]) -> Int {
  one = outcomes.get(j) else return 0
  other = outcomes.get(i) else return 0
  if one.losses.hail < other.losses.hail or (one.losses.hail == other.losses.hail and j < i) {
    one.weight
  } else {
    0
  }
}

proof fn sum_lies_between(
  outcomes: [Outcome],
  twin: fn(Twins<Kilograms>) -> Kilograms,
  least: Int,
  most: Int,
) {
  spec total = outcomes.sum(outcome => outcome.weight)
  claim if every outcome in outcomes { twin(outcome.harvests) >= least } {
    weighted_sum(outcomes, twin) >= least * total
  }

  claim if every outcome in outcomes { twin(outcome.harvests) <= most } {
    weighted_sum(outcomes, twin) <= most * total
  }

  if outcomes.size > 0 {
    sum_lies_between(outcomes[..outcomes.size - 1], twin, least, most)
  }
}

// In the sorted `order`, the outcomes that come before one are just those to its left.
proof fn earlier_ones_come_before(outcomes: [Outcome], order: [Int], at: Size) {
  require at < order.size and is_permutation(order, range_list(0, outcomes.size))
  require every j in order { 0 <= j < outcomes.size }
  require every k in 0..at {
    weight_before(order[k], order[at], outcomes) == outcomes[order[k]].weight
  }

  require every k in at..order.size { weight_before(order[k], order[at], outcomes) == 0 }

  claim range_list(0, outcomes.size).sum(j => weight_before(j, order[at], outcomes))
    == order[..at].sum(j => outcomes[j].weight)

  i = order[at]
  permutation_sum(order, range_list(0, outcomes.size), j => weight_before(j, i, outcomes))
  sum_join(order[..at], order[at..], j => weight_before(j, i, outcomes))
}
