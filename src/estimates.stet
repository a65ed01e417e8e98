// Estimates from repeated trials, each with its standard error.
//
// The usual formulas give an error of 0 if every trial came out the same, which is just what
// happens when an outcome is too rare to have come up yet. So each estimate here takes a
// `surprise`: how far one more trial could plausibly be from the rest. The standard error is never
// less than the amount by which such a trial would move the estimate.
import ./genome
import ./ranking { Ranking }

pub type ErrorLimit = F64 where it > 0.0, "has to be above 0"

// Only `value_within` gives out the value, so no other module can show one that's too uncertain.
pub type Estimate { value: F64, pub readonly standard_error: F64 }

// Returns none if the estimate has to be withheld.
pub fn Estimate.value_within(self, limit: ErrorLimit) -> F64? {
  claim (result is not none) == (@standard_error <= limit)
  claim if result is some(value) { identical(value, @value) }

  if @standard_error <= limit { @value } else { none }
}

pub fn Estimate.is_withheld(self, limit: ErrorLimit) -> Bool { @value_within(limit) is none }

// The same estimate in another unit.
pub fn Estimate.times(self, factor: F64) -> Estimate {
  Estimate { value: @value * factor, standard_error: @standard_error * factor }
}

// The mean of some values, and the sums of the powers of their distances from it.
pub type Moments {
  count: F64 = 0.0,
  average: F64 = 0.0,
  squares: F64 = 0.0,
  cubes: F64 = 0.0,
  fourth_powers: F64 = 0.0,
}

pub fn Moments.new() -> Moments { Moments {} }

// This is Welford's method, as Terriberry extended it. Unlike plain sums of powers, it loses no
// digits when the values are large and close together.
pub fn Moments.add(edit self, value: F64) {
  n = @count + 1.0
  shift = (value - @average) / n
  growth = shift * shift * n * @count
  @fourth_powers += growth * shift * shift * (n * n - 3.0 * n + 3.0)
    + 6.0 * shift * shift * @squares
    - 4.0 * shift * @cubes

  @cubes += growth * shift * (n - 2.0) - 3.0 * shift * @squares
  @squares += growth
  @average += shift
  @count = n
}

// The usual error shrinks with the number of times that a rare outcome was seen, so it's smallest
// just when the mean is furthest too low. Allowing for this many surprises covers that.
const surprises_in_mean = 3.0

pub fn Moments.mean(self, surprise: F64) -> Estimate {
  require @count >= 2.0

  usual_error = (@variance() / @count).sqrt()
  least_error = surprises_in_mean * surprise / @count
  Estimate { value: @average, standard_error: max(usual_error, least_error) }
}

// Its error comes from the variance of the sample variance, by the delta method. That doesn't
// assume a normal distribution, which the sharing of distant relatives is far from.
pub fn Moments.standard_deviation(self, surprise: F64) -> Estimate {
  require @count >= 2.0

  n = @count
  variance = @variance()
  deviation = variance.sqrt()
  variance_error = ((@fourth_powers / n - variance * variance * (n - 3.0) / (n - 1.0)) / n).sqrt()
  usual_error = if variance > 0.0 { variance_error / (2.0 * deviation) } else { 0.0 }
  least_error = (variance + surprise * surprise / n).sqrt() - deviation
  Estimate { value: deviation, standard_error: max(usual_error, least_error) }
}

fn Moments.variance(self) -> F64 { @squares / (@count - 1.0) }

// The chance of an outcome that came up `hits` times: the mean of that many ones, and zeros for the
// other trials.
pub fn chance(hits: Int, trials: Int, surprise: F64) -> Estimate {
  share = F64(hits) / F64(trials)
  Moments { count: F64(trials), average: share, squares: share * F64(trials - hits) }.mean(surprise)
}

// The total of some amounts, divided by the total number of items that they're made of.
pub type PerItem { amounts: Moments, items: Moments, products: F64 }

pub fn PerItem.new() -> PerItem {
  PerItem { amounts: Moments {}, items: Moments {}, products: 0.0 }
}

// Adds a trial in which `items` items came to `amount` in all.
pub fn PerItem.add(edit self, amount: F64, items: F64) {
  amount_distance = amount - @amounts.average
  @amounts.add(amount)
  @items.add(items)
  @products += amount_distance * (items - @items.average)
}

// The items of one trial aren't independent, so the error is that of a ratio of two means. It's
// infinite until an item has been seen.
//
// Either total may be surprising: an item may be unusually large, or be split in two, which adds to
// the items and not to the amounts. Splits are a rare count, with the same floor as any other.
pub fn PerItem.mean(self, amount_surprise: F64, items_surprise: F64) -> Estimate {
  require @items.count >= 2.0

  if @items.average == 0.0 {
    return Estimate { value: 0.0, standard_error: F64.infinity() }
  }

  n = @items.count
  ratio = @amounts.average / @items.average

  // This is a sum of squares, so only rounding can take it below 0.
  residuals = max(@amounts.squares - 2.0 * ratio * @products + ratio * ratio * @items.squares, 0.0)
  usual_error = (residuals / (n - 1.0) / n).sqrt() / @items.average
  least_error =
    (amount_surprise + surprises_in_mean * items_surprise * ratio) / (n * @items.average)
  Estimate { value: ratio, standard_error: max(usual_error, least_error) }
}

pub type Percentage = Decimal(1)
pub type Percentile = Percentage where 0.1 <= it <= 99.9

// The fewest trials that are at least this percentage of them all.
fn rank_of(percent: Percentile, trials: Size) -> Int {
  claim 1000 * (result - 1) < percent.units * trials <= 1000 * result

  (percent.units * trials).ceil_div(1000)
}

// Three would do for one look at the errors, but the sampling may stop at any of a thousand looks.
const deviations_allowed_for = 4

// The totals have ties and gaps, so the usual formula, which needs their density, won't do. But the
// number of trials below the true percentile is binomial, whatever the totals are like. So if that
// number is within z standard deviations of its mean, this is within z errors of the truth.
//
// A surprise of 0 means that every trial has to have the same total.
pub fn percentile(edit totals: Ranking, percent: Percentile, surprise: F64) -> Estimate {
  rank = rank_of(percent, totals.count())
  value = morgans_at(edit totals, rank)
  if surprise == 0.0 { return Estimate { value, standard_error: 0.0 } }

  n = F64(totals.count())
  share = F64(percent.units) / 1000.0
  deviation = (n * share * (1.0 - share)).sqrt()
  var standard_error = surprises_in_mean * surprise / n
  for z in 1..=deviations_allowed_for {
    reach = ((F64(z) * deviation).ceil() + 1.0).to_int() else panic("it's a number of trials")
    above = morgans_at(edit totals, rank + reach) - value
    below = value - morgans_at(edit totals, rank - reach)
    standard_error = max(standard_error, max(above, below) / F64(z))
  }

  Estimate { value, standard_error }
}

// Beyond the trials that have run, a total could be anything that's possible.
fn morgans_at(edit totals: Ranking, rank: Int) -> F64 {
  if rank < 1 { return 0.0 }
  genome.to_morgans(if rank > totals.count() { totals.most_possible } else { totals.at_rank(rank) })
}
