import ./drawn_trees { pedigree_of, tree_of }
import ./estimates { estimate_with }
import ./exact_model
import ./pedigree

// The first two people in the tree.
fn relatives(tree: Str) -> Family { Family.of(pedigree.read(tree), 0, 1) }

fn half_siblings() -> Family { relatives("a dad ?\nb dad ?\ndad") }

fn value_of(estimate: Estimate) -> F64 {
  estimate.value_within(F64.infinity()) else panic("no limit")
}

fn Sample.get(self, measure: Measure) -> (F64, F64) {
  found =
    @findings.first_where(finding => finding.measure == measure) else panic("it was asked for")
  (value_of(found.estimate), found.estimate.standard_error)
}

fn Measure.row(self) -> Int { usual_measures.find(self) else panic("it's a usual measure") }

fn settings(max_error: ErrorLimit, max_trials: TrialLimit, seed: Int = 1) -> Settings {
  Settings { seed, max_error, max_trials }
}

test "sampling stops after the first batch that brings every error within the limit" {
  chromosomes = genome.read("1 1")
  found = sample(half_siblings(), chromosomes, settings(0.01, 1_000_000))
  expect found.trials > batch_size and found.is_within(0.01)
  earlier = sample(half_siblings(), chromosomes, settings(0.01, found.trials - batch_size))
  expect not earlier.is_within(0.01)
}

test "any one estimate that's above the limit keeps the sampling going" {
  worst = each(usual_measures)
  findings = usual_measures.map(measure => Finding {
    measure,
    estimate: estimate_with(0.0, if measure == worst { 2.0 } else { 1.0 }),
  })

  expect not Sample { trials: 1000, findings }.is_within(1.999)
  expect Sample { trials: 1000, findings }.is_within(2.0)
}

test "the errors are looked at after every 1,000 trials" {
  // The count's error is about 0.79 divided by the root of the number of trials.
  (limit, trials) = each((1.0, 1000), (0.021, 2000), (0.016, 3000))
  expect sample(half_siblings(), genome.read("1 1"), settings(limit, 9000)).trials == trials
}

test "sampling ends at the trial limit, even partway through a batch" {
  max_trials = each(100, 1000, 2345)
  expect sample(half_siblings(), genome.read("1 1"), settings(1e-9, max_trials)).trials
    == max_trials
}

test "a seed repeats its results, and the next seed gives others" {
  chromosomes = genome.read("1 1")
  found = sample(half_siblings(), chromosomes, settings(0.1, 1000, 5))
  expect sample(half_siblings(), chromosomes, settings(0.1, 1000, 5)) == found
  expect sample(half_siblings(), chromosomes, settings(0.1, 1000, 6)) != found
}

test "each trial has the seed's stream of its own number, however late it runs" {
  first = each(0, 1000, 999_000, 1 << 40)
  chromosomes = genome.read("1 5")
  one_by_one = List.filled_by(batch_size, index => {
    var rng = random.stream(7, first + index)
    half_siblings().drop_genes(chromosomes, 0, edit rng)
  })

  expect run_trials(half_siblings(), chromosomes, settings(1.0, 100, 7), first, batch_size)
    == one_by_one
}

test "a parent and child need no allowance for error" {
  found = sample(relatives("a\nb a ?"), genome.read("1 1\n2 3"), settings(1e-300, 5000))
  expect found.trials == batch_size
  expect usual_measures.map(measure => found.get(measure).0)
    == [0.5, 0.0, 2.0, 0.0, 4.0, 0.0, 2.0, 1.0]
}

// A tree in which the first two people have just one ancestor in common. At degree 0, they're half
// siblings.
fn half_cousins(degree: Int) -> Text {
  var tree = ""
  for n in 0..degree { tree.add("a{n} a{n + 1} ?\nb{n} b{n + 1} ?\n") }

  tree + "a{degree} root ?\nb{degree} root ?\nroot\n"
}

test "distant cousins who shared nothing in the trials aren't said to share exactly nothing" {
  found = sample(relatives(half_cousins(20)), genome.read("1 1"), settings(0.1, 2000))
  expect found.trials == 2000
  expect found.get(:chance_of_any) == (0.0, 3.0 / 2000.0)
  expect found.findings.all(finding => finding.estimate.standard_error > 0.0)
}

// The longest is 3 morgans, and is neither the first nor the last. It's 0.3 of a person's DNA.
const uneven_chromosomes = "1 0.5\n2 3\n3 1.5"

test "if nothing was shared, each error is the floor, in that estimate's own unit" {
  found = sample(relatives(half_cousins(20)), genome.read(uneven_chromosomes), settings(1.0, 400))

  // Three trials in 400 move a mean by 3/400 of their size, and one moves a spread by 1/20 of it.
  (measure, floor) = each(
    (Measure.fraction, 0.3 * 3.0 / 400.0),
    (Measure.fraction_spread, 0.3 / 20.0),
    (Measure.segments, 3.0 / 400.0),
    (Measure.segments_spread, 3.0 / 20.0),
    (Measure.total_length, 3.0 * 3.0 / 400.0),
    (Measure.total_length_spread, 3.0 / 20.0),
    (Measure.chance_of_any, 3.0 / 400.0),
  )

  expect found.get(measure).0 == 0.0
  expect found.get(measure).1.is_near(floor, 1e-12)
}

test "if a few segments were shared, their mean length's error is the floor" {
  found = sample(relatives(half_cousins(4)), genome.read(uneven_chromosomes), settings(1e-9, 400))
  segments_seen = found.get(:segments).0 * 400.0
  expect segments_seen >= 2.0
  (mean_length, error) = found.get(:segment_length)
  expect error.is_near((3.0 + 3.0 * mean_length) / segments_seen, 1e-12)
}

test "no error is less than one more trial with the longest segment would move its estimate" (
  millimorgans: List<u8>,
) {
  chromosomes = genome.read(uneven_chromosomes)
  var tally = Tally.new(chromosomes, settings(1.0, 100))
  for _ in 0..100 { tally.add(Shared {}, chromosomes) }
  for length in millimorgans.filter(length => length > 0) {
    tally.add(Shared { segments: 1, length: Int(length) * 1_000_000 }, chromosomes)
  }

  var surprised = copy tally
  surprised.add(Shared { segments: 1, length: 3_000_000_000 }, chromosomes)

  surprise = surprise_for(half_siblings(), chromosomes)
  for measure in usual_measures {
    estimate = tally.estimate(measure, surprise)
    move = value_of(surprised.estimate(measure, surprise)) - value_of(estimate)
    expect estimate.standard_error >= move.abs()
  }
}

// How many copies two people share in nearly every trial, and how many on a stretch of a rare one.
data Change { usual: Int, rare: Int }

// What's shared if the change affects the first chromosome from `start` to `end`.
fn Change.outcome(self, chromosomes: Genome, start: Int, end: Int) -> Shared {
  var total = Shared {}
  for index, length in chromosomes.lengths {
    (from, to) = if index == 0 { (start, end) } else { (0, 0) }
    var previous = 0
    for (size, copies) in [(from, @usual), (to - from, @rare), (length - to, @usual)] {
      if size == 0 { continue }
      if copies > 0 and previous == 0 { total.segments += 1 }
      if copies > 0 { total.length += size }
      if copies == 2 { total.double_length += size }
      previous = copies
    }
  }

  total
}

const means: List<Measure> = [:fraction, :segments, :total_length, :segment_length, :chance_of_any]

// After 100 trials without the change, no error may be less than a trial with it would move the
// estimate. A mean's error also has to cover three such trials, if the stretch is short.
fn expect_errors_allow_for(
  change: Change,
  family: Family,
  chromosomes: Genome,
  start: Int,
  end: Int,
) {
  var tally = Tally.new(chromosomes, settings(1.0, 100))
  for _ in 0..100 { tally.add(change.outcome(chromosomes, 0, 0), chromosomes) }

  var once = copy tally, three_times = copy tally
  once.add(change.outcome(chromosomes, start, end), chromosomes)
  for _ in 0..3 {
    three_times.add(change.outcome(chromosomes, start, start + 1), chromosomes)
  }

  surprise = surprise_for(family, chromosomes)
  for measure in usual_measures {
    estimate = tally.estimate(measure, surprise)
    expect estimate.covers(once.estimate(measure, surprise))
    if means.has(measure) {
      expect estimate.covers(three_times.estimate(measure, surprise))
    }
  }
}

fn Estimate.covers(self, other: Estimate) -> Bool {
  (value_of(other) - value_of(self)).abs() <= @standard_error
}

type Millimorgans = Int where 1 <= it <= 3000
type Tenths = Int where 0 <= it < 10

test "the errors allow for a rare stretch with one copy more or less, whatever is usually shared" (
  first: Millimorgans,
  others: List<Millimorgans>,
  cuts: (Tenths, Tenths),
) {
  lengths = [first] + others
  chromosomes = genome.read(List.filled_by(lengths.size, n => "{n} {lengths[n]}e-3").join("\n"))
  tenth = chromosomes.lengths[0] / 10
  (start, end) = (tenth * min(cuts.0, cuts.1), tenth * (max(cuts.0, cuts.1) + 1))
  for (usual, rare) in [(0, 1), (1, 0), (1, 2), (2, 1)] {
    expect_errors_allow_for(Change { usual, rare }, half_siblings(), chromosomes, start, end)
  }
}

// Person 0 has unknown parents, and the parents of each later one are picked from those before
// them. If both picks are the same person, the mother is unknown.
fn close_family(picks: [(u8, u8)]) -> pedigree.Pedigree {
  pedigree_of(tree_of(picks.size + 1, child => {
    if child == 0 { return (0, 0) }
    (Int(picks[child - 1].0) % child, Int(picks[child - 1].1) % child)
  }))
}

test "the errors allow for whatever one switch can change, in any small tree" (
  picks: [(u8, u8); 6],
) {
  tree = close_family(picks)
  chromosomes = genome.read("1 1\n2 0.5")
  for other in 0..6 {
    family = Family.of(tree, 6, other)
    for (usual, rare) in exact_model.changes_at_a_switch(tree.parents, 6, other) {
      expect_errors_allow_for(Change { usual, rare }, family, chromosomes, 0, chromosomes.longest())
    }
  }
}

// The measure's value, if it's certain for people who share from `fewest` to `most` copies at each
// place on two chromosomes of 1.5 morgans in all.
fn certain_value(measure: Measure, fewest: Int, most: Int) -> F64? {
  match measure {
    :fraction if fewest == most => F64(most) / 2.0
    :fraction_spread if fewest == most => 0.0
    :segments if fewest > 0 => 2.0
    :total_length if fewest > 0 => 1.5
    :segments_spread | :total_length_spread if fewest > 0 => 0.0
    :segment_length if fewest > 0 => 0.75
    :chance_of_any if fewest > 0 => 1.0
    else => none
  }
}

test "an error is 0 just where the value is certain, for any relatives in a small tree" (
  picks: [(u8, u8); 5],
) {
  tree = close_family(picks)
  for other in 0..5 {
    copies = exact_model.copies_by_picks(tree.parents, 5, other)
    (some(fewest), some(most)) = (copies.min(), copies.max()) else panic("there's a way to pick")
    for (first, second) in [(5, other), (other, 5)] {
      found = sample(Family.of(tree, first, second), genome.read("1 1\n2 0.5"), settings(1.0, 100))
      for measure in usual_measures {
        (value, error) = found.get(measure)
        if certain_value(measure, fewest, most) is some(certain) {
          expect (value, error) == (certain, 0.0)
        } else {
          expect error > 0.0
        }
      }
    }
  }
}

// The exact answers for half siblings with one chromosome of one morgan. They start out sharing
// with a chance of 1/2, and that flips twice in a morgan.
fn half_sibling_formula(measure: Measure) -> F64 {
  length_spread = ((3.0 + (-4.0).exp()) / 32.0).sqrt()
  match measure {
    :fraction => 0.25
    :fraction_spread => length_spread / 2.0
    :segments => 1.5
    :segments_spread => (0.5 + (1.0 + (-4.0).exp()) / 8.0).sqrt()
    :total_length => 0.5
    :total_length_spread => length_spread
    :segment_length => 0.5 / 1.5
    :chance_of_any => 1.0 - (-2.0).exp() / 2.0
    else => panic("it's a usual measure")
  }
}

// The exact answer for each measure, for the first two people in the tree.
fn exact_answers(tree: Str, chromosomes: Genome) -> List<F64> {
  lengths = chromosomes.lengths.map(length => F64(length) / 1e9)
  exact = exact_model.sharing(pedigree.read(tree).parents, 0, 1, lengths)
  usual_measures.map(measure => match measure {
    :fraction => exact.both_copies.mean / (2.0 * lengths.sum())
    :fraction_spread => exact.both_copies.variance.sqrt() / (2.0 * lengths.sum())
    :segments => exact.segments.mean
    :segments_spread => exact.segments.variance.sqrt()
    :total_length => exact.length.mean
    :total_length_spread => exact.length.variance.sqrt()
    :segment_length => exact.length.mean / exact.segments.mean
    :chance_of_any => 1.0 - exact.chance_of_none
    else => panic("it's a usual measure")
  })
}

test "the exact model agrees with formulas that were worked out by hand" {
  answers = exact_answers(half_cousins(0), genome.read("1 1"))
  for measure in usual_measures {
    expect answers[measure.row()].is_near(half_sibling_formula(measure), 1e-9)
  }

  expect exact_answers(half_cousins(5), genome.read("1 1"))[Measure.segments.row()]
    .is_near(13.0 / 2048.0, 1e-9)
}

// These have no rare outcomes, so the errors should be neither too small nor too large.
table Case             | tree: Str                          | lengths: Str {
  half_siblings        | "a dad ?\nb dad ?\ndad"            | "1 1"
  several_chromosomes  | "a dad ?\nb dad ?\ndad"            | "1 0.1\n2 0.4\n3 0.2"
  siblings             | "a dad mom\nb dad mom\ndad\nmom"   | "1 0.2\n2 0.1"
  double_first_cousins | double_first_cousins               | "1 0.3\n2 0.2"
  inbred_uncle         | "a c d\nb e f\nc e f\nd e ?\ne\nf" | "1 0.2\n2 0.1"
}

const double_first_cousins = "a c e\nb d f\nc g h\nd g h\ne i j\nf i j\ng\nh\ni\nj"

// For each measure, how many standard errors it is from the exact answer with each seed.
fn misses(tree: Str, lengths: Str, limits: Settings, seeds: Size) -> List<List<F64>> {
  misses_from(exact_answers(tree, genome.read(lengths)), tree, lengths, limits, seeds)
}

fn misses_from(
  answers: [F64],
  tree: Str,
  lengths: Str,
  limits: Settings,
  seeds: Size,
) -> List<List<F64>> {
  family = relatives(tree)
  chromosomes = genome.read(lengths)
  samples = List.filled_by(seeds, seed => sample(family, chromosomes, Settings { ..limits, seed }))
  measures = limits.measures()
  List.filled_by(measures.size, row => samples.map(found => {
    (value, error) = found.get(measures[row])
    (value - answers[row]) / error
  }))
}

test "over many seeds, each estimate misses the truth by as much as its standard error says" {
  set_time_limit(120s)
  case = each(Case.all)
  for by_seed in misses(case.tree, case.lengths, settings(0.02, 9000), 300) {
    // Each tolerance is about three and a half standard errors.
    expect (by_seed.sum() / 300.0).is_near(0.0, 0.2)
    expect (by_seed.sum(miss => miss * miss) / 300.0).sqrt().is_near(1.0, 0.15)
  }
}

// This counts a miss that's NaN too.
fn count_beyond(errors: F64, by_seed: [F64]) -> Int {
  by_seed.count(miss => not miss.abs() <= errors)
}

// At most 2% of the seeds may miss the truth by more than three standard errors.
fn expect_few_far_misses(by_seed: [F64]) {
  expect 100 * count_beyond(3.0, by_seed) <= 2 * by_seed.size
}

// Half cousins, for whom some outcome comes up in only about 3 to 20 of the trials.
table RareCase       | degree: Int | lengths: Str   | trials: TrialLimit {
  fifth_cousins      | 5           | "1 1"          | 1000
  often_none_seen    | 5           | "1 1"          | 500
  clustered_segments | 3           | "1 1"          | 100
  just_above_floor   | 3           | "1 1"          | 300
  short_chromosome   | 3           | "1 0.01"       | 400
  two_chromosomes    | 4           | "1 0.3\n2 1.2" | 200
  rarely_nothing     | 0           | "1 1"          | 100
}

// A floor may overstate an error, so this only looks for errors that are too small.
test "when an outcome is rare, at most 2% of seeds miss the truth by three standard errors" {
  set_time_limit(120s)
  case = each(RareCase.all)
  for by_seed in misses(half_cousins(case.degree), case.lengths, settings(1e-9, case.trials), 400) {
    expect_few_far_misses(by_seed)
  }
}

// Generations of brothers and sisters who descend from `father` and `mother`, youngest first. Their
// names begin with `line`.
fn inbred_line(line: Str, generations: Int, father: Str, mother: Str) -> Text {
  var tree = ""
  for n in 0..generations {
    parents = if n + 1 < generations {
      "{line}m{n + 1} {line}f{n + 1}"
    } else {
      "{father} {mother}"
    }

    tree.add("{line}m{n} {parents}\n{line}f{n} {parents}\n")
  }

  tree
}

// These trees are too large for the exact model, so a run that's 1,000 times as long stands in for
// the truth.
fn expect_honest_errors(tree: Str, lengths: Str, trials: TrialLimit) {
  long_run = sample(relatives(tree), genome.read(lengths), settings(1e-9, 1000 * trials, -1))
  answers = usual_measures.map(measure => long_run.get(measure).0)
  for by_seed in misses_from(answers, tree, lengths, settings(1e-9, trials), 400) {
    expect_few_far_misses(by_seed)
  }
}

test "the errors are honest for an inbred line, whose one long segment is rarely split" {
  set_time_limit(120s)
  expect_honest_errors(inbred_line("a", 20, "x", "y") + "x\ny", "1 0.3", 300)
}

test "the errors are honest for two inbred lines, which rarely share, and then on both copies" {
  set_time_limit(120s)
  tree = "a am0 af0\nb bm0 bf0\n"
    + inbred_line("a", 12, "a0", "x")
    + inbred_line("b", 12, "b0", "y")
    + "x\ny\n"
    + half_cousins(1)
  expect_honest_errors(tree, "1 0.01", 300)
}

test "a percentile or a band has an error of 0 just for a parent and child, and is then right" (
  picks: [(u8, u8); 5],
  is_short_one_counted: Bool,
) {
  tree = close_family(picks)
  asked = Settings {
    ..settings(1.0, 100),
    min_segment: if is_short_one_counted { 500_000_000 } else { 500_000_001 },
    percentiles: [0.1, 50.0, 99.9],
    cuts: [1, 2, 1_500_000_000],
  }

  certain = if is_short_one_counted {
    [1.5, 1.5, 1.5, 0.0, 0.0, 0.0, 1.0]
  } else {
    [1.0, 1.0, 1.0, 0.0, 0.0, 1.0, 0.0]
  }

  for other in 0..5 {
    found = sample(Family.of(tree, 5, other), genome.read("1 1\n2 0.5"), asked)
    rows = found.findings[8..].map(finding => finding.estimate)
    if tree.parents[5].has(other) {
      expect rows.all(row => row.standard_error == 0.0) and rows.map(value_of) == certain
    } else {
      expect rows.all(row => row.standard_error > 0.0)
      expect rows[3..].sum(value_of).is_near(1.0, 1e-12)
    }
  }
}

const grandparent = "a c ?\nb\nc b ?"

// Totals that have ties at 0 and at whole chromosomes, gaps, and thin tails.
table TotalsCase     | tree: Text         | lengths: Str | min_segment: Int | trials: TrialLimit {
  mostly_nothing     | half_cousins(3)    | "1 1"        | 70_000_000       | 300
  half_nothing       | half_cousins(1)    | "1 1"        | 120_000_000      | 200
  whole_chromosomes  | Case.siblings.tree | "1 1\n2 0.5" | 500_000_000      | 100
  rarely_long_enough | Case.siblings.tree | "1 3"        | 3_000_000_000    | 100
  rarely_nothing     | half_cousins(0)    | "1 2"        | 0                | 100
  all_or_nothing     | grandparent        | "1 0.01"     | 0                | 1000
}

test "with all three options, at most 2% of seeds miss any row's truth by three standard errors" {
  set_time_limit(120s)
  case = each(TotalsCase.all)
  asked = Settings {
    ..settings(1e-9, case.trials),
    min_segment: case.min_segment,
    percentiles: [0.1, 1.0, 5.0, 21.0, 50.0, 75.0, 95.0, 99.0, 99.9],
    cuts: [5_000_000, 10_000_000],
  }

  // A long run stands in for the truth.
  long = Settings { ..asked, seed: -1, max_trials: 100_000 }
  long_run = sample(relatives(case.tree), genome.read(case.lengths), long)
  answers = long_run.findings.map(finding => value_of(finding.estimate))
  for row, by_seed in misses_from(answers, case.tree, case.lengths, asked, 400) {
    expect_few_far_misses(by_seed)

    // A percentile misses by one, two or three errors no more often than on a bell curve.
    if long_run.findings[row].measure is :total_at(_) {
      for (errors, seeds) in [(1.0, 127), (2.0, 18), (3.0, 1)] {
        expect count_beyond(errors, by_seed) <= seeds
      }
    }
  }
}

test "where the totals are smooth, a percentile's error is overstated by less than twice" {
  set_time_limit(120s)

  // Half siblings are as likely to share any length as to leave it unshared.
  asked = Settings { ..settings(1.0, 1000), percentiles: [50.0] }
  squares = List.filled_by(200, seed => {
    found = sample(half_siblings(), genome.read("1 1"), Settings { ..asked, seed })
    (median, error) = found.get(:total_at(50.0))
    ((median - 0.5) / error).powi(2)
  })

  expect 0.5 < (squares.sum() / 200.0).sqrt() < 1.0
}

test "looking after every batch doesn't settle a percentile on the wrong side of a gap" {
  set_time_limit(120s)

  // The chance of nothing is 1 - exp(-0.693) / 2, or 0.74996, so the truth is 0.693 and not 0.
  asked = Settings { ..settings(0.05, 20_000), min_segment: 693_000_000, percentiles: [75.0] }
  for seed in 0..100 {
    found = sample(relatives(grandparent), genome.read("1 0.693"), Settings { ..asked, seed })
    expect found.findings[8].estimate.value_within(0.05) != 0.0
  }
}

test "in centimorgans, the lengths and their errors are 100 times as large, and nothing else is" (
  picks: [(u8, u8); 5],
  seed: Int,
) {
  family = Family.of(close_family(picks), 5, 4)
  chromosomes = genome.read("1 1\n2 0.5")
  asked = Settings {
    ..settings(1.0, 100, seed),
    min_segment: 70_000_000,
    percentiles: [5.0, 50.0],
    cuts: [800_000_000, 1_000_000_000],
  }

  in_morgans = sample(family, chromosomes, asked)
  in_centimorgans = sample(family, chromosomes, Settings { ..asked, unit: :centimorgans })
  factors = [1.0, 1.0, 1.0, 1.0, 100.0, 100.0, 100.0, 1.0, 100.0, 100.0, 1.0, 1.0, 1.0]
  for row, measure in asked.measures() {
    (value, error) = in_morgans.get(measure)
    expect in_centimorgans.get(measure) == (factors[row] * value, factors[row] * error)
  }
}

test "in centimorgans, sampling goes on until the lengths' errors are within the limit in that unit" {
  // The total's error is about 31 cM divided by the root of the number of trials.
  chromosomes = genome.read("1 1")
  asked = Settings { ..settings(0.62, 9000), unit: :centimorgans }
  found = sample(half_siblings(), chromosomes, asked)
  expect found.trials == 3000 and found.is_within(0.62)
  expect not sample(half_siblings(), chromosomes, Settings { ..asked, max_trials: 2000 })
    .is_within(0.62)
}
