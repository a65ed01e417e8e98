fn moments_of(values: [F64]) -> Moments {
  var moments = Moments.new()
  for value in values { moments.add(value) }
  moments
}

// The mean of two trials that are `error` either side of `value` has that standard error.
pub fn estimate_with(value: F64, error: F64) -> Estimate {
  moments_of([value - error, value + error]).mean(0.0)
}

fn Estimate.is_near(self, value: F64, standard_error: F64) -> Bool {
  @value.is_near(value, 1e-6) and @standard_error.is_near(standard_error, 1e-6)
}

test "an estimate is withheld only if its error is above the limit" {
  expect Estimate { value: 5.0, standard_error: 0.1 }.value_within(0.1) == 5.0
  expect Estimate { value: 5.0, standard_error: 0.10001 }.value_within(0.1) is none
  expect Estimate { value: 5.0, standard_error: F64.nan() }.value_within(0.1) is none
}

test "the running moments agree with the textbook's formulas" (a: u8, b: u8, rest: List<u8>) {
  values = [1e6 + F64(a), 1e6 + F64(b)] + rest.map(value => 1e6 + F64(value))
  n = F64(values.size)
  mean = values.sum() / n
  variance = values.sum(value => (value - mean).powi(2)) / (n - 1.0)
  fourth_moment = values.sum(value => (value - mean).powi(4)) / n
  expect moments_of(values).mean(0.0).is_near(mean, (variance / n).sqrt())
  if variance > 0.0 {
    variance_of_variance = fourth_moment / n - variance.powi(2) * (n - 3.0) / (n * (n - 1.0))
    error = (variance_of_variance / (4.0 * variance)).sqrt()
    expect moments_of(values).standard_deviation(0.0).is_near(variance.sqrt(), error)
  }
}

test "the mean per item agrees with the textbook's ratio estimator" (rest: List<(u8, u8)>) {
  trials = [(3.0, 2.0), (0.0, 0.0)] + rest.map(((amount, items)) => (F64(amount), F64(items)))
  var per_item = PerItem.new()
  for (amount, items) in trials { per_item.add(amount, items) }

  n = F64(trials.size)
  all_items = trials.sum(trial => trial.1)
  ratio = trials.sum(trial => trial.0) / all_items
  residuals = trials.sum(((amount, items)) => (amount - ratio * items).powi(2))
  estimate = per_item.mean(0.0, 0.0)
  expect estimate.value.is_near(ratio, 1e-9)
  expect estimate.standard_error.powi(2)
    .is_near(residuals * n / (n - 1.0) / all_items.powi(2), 1e-6)
}

test "a chance is the mean of ones and zeros, floor included" (a: Bool, b: Bool, rest: List<Bool>) {
  hits = rest + [a, b]
  for surprise in [0.0, 1.0] {
    mean = moments_of(hits.map(is_hit => F64(Int(is_hit)))).mean(surprise)
    expect chance(hits.count(is_hit => is_hit), hits.size, surprise)
      .is_near(mean.value, mean.standard_error)
  }
}

test "trials that all came out the same aren't taken for certainty" {
  zeros = moments_of(List.filled(100, 0.0))
  expect zeros.mean(2.0).is_near(0.0, 0.06)
  expect zeros.standard_deviation(2.0).is_near(0.0, 0.2)
}

test "the floor still holds once a rare outcome has come up" {
  // The usual errors would be 0.01 and about 0.05.
  once = moments_of(List.filled(99, 0.0) + [1.0])
  expect once.mean(1.0).is_near(0.01, 0.03)
  expect once.standard_deviation(2.0).is_near(0.1, (0.05).sqrt() - 0.1)
}

test "with no surprise possible, a constant has no error at all" {
  constant = moments_of(List.filled(1000, 0.1))
  expect constant.mean(0.0) == Estimate { value: 0.1, standard_error: 0.0 }
  expect constant.standard_deviation(0.0) == Estimate { value: 0.0, standard_error: 0.0 }
}

test "one item, or none, says little about the mean per item" {
  var per_item = PerItem.new()
  for _ in 0..99 { per_item.add(0.0, 0.0) }
  expect per_item.mean(2.0, 1.0).value_within(F64.max_value()) is none
  per_item.add(0.1, 1.0)
  expect per_item.mean(2.0, 0.0).is_near(0.1, 2.0)
  expect per_item.mean(2.0, 1.0).is_near(0.1, 2.3)
}

// Totals in hundredths of a morgan, from a genome of 30 morgans.
fn ranking_of(centimorgans: [Int]) -> Ranking {
  var totals = Ranking.new(30_000_000_000)
  for total in centimorgans { totals.add(total * 10_000_000) }
  totals
}

fn percentile_of(centimorgans: [Int], percent: Percentile, surprise: F64 = 1.0) -> Estimate {
  var totals = ranking_of(centimorgans)
  percentile(edit totals, percent, surprise)
}

test "a percentile is the smallest total that so many of the trials don't exceed" (
  first: u8,
  rest: List<u8>,
  percent: Percentile,
) {
  totals = ([first] + rest).map(total => Int(total))
  high_enough = totals.filter(
    total => 1000 * totals.count(other => other <= total) >= percent.units * totals.size
  )

  smallest = high_enough.min() else panic("none exceeds the largest")
  expect percentile_of(totals, percent).value == F64(smallest) / 100.0
}

test "a percentage that's a whole number of trials is never rounded up to one more" {
  var totals = ranking_of(List.filled_by(1000, index => index + 1))
  for tenths in 1..=999 {
    expect percentile(edit totals, Percentage.units(tenths), 1.0).value == F64(tenths) / 100.0
  }
}

test "a percentile's error follows from how far its rank could be out" {
  // The median's rank among 400 has a standard deviation of 10.
  expect percentile_of(List.filled_by(400, index => index + 1), 50.0).is_near(2.0, 0.11)
}

test "a percentile among equal totals has the floor, unless no surprise is possible" {
  expect percentile_of(List.filled(100, 0), 50.0, 2.0).is_near(0.0, 0.06)
  expect percentile_of(List.filled(100, 7), 99.9, 0.0)
    == Estimate { value: 0.07, standard_error: 0.0 }
}

test "a percentile near a gap in the totals could be on the other side of it" {
  (zeros, value, error) =
    each((200, 0.0, 1.2), (199, 1.2, 1.2), (215, 0.0, 0.6), (170, 1.2, 0.4), (240, 0.0, 0.3))
  expect percentile_of(List.filled(zeros, 0) + List.filled(400 - zeros, 120), 50.0)
    .is_near(value, error)
}

test "a percentile with no trials beyond it could be anything that's possible" {
  expect percentile_of(List.filled(100, 400), 0.1).is_near(4.0, 4.0)
  expect percentile_of(List.filled(100, 400), 99.9).is_near(4.0, 26.0)
}
