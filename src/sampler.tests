import ./pedigree

// The first two people in the tree.
fn relatives(tree: Str) -> Family { Family.of(pedigree.read(tree), 0, 1) }

fn half_siblings() -> Family { relatives("a dad ?\nb dad ?\ndad") }

fn Sample.get(self, measure: Measure) -> (F64, F64) {
  estimate = @findings[Int(measure)].estimate
  (estimate.value_within(F64.infinity()) else panic("no limit"), estimate.standard_error)
}

fn settings(max_error: ErrorLimit, max_trials: TrialLimit, seed: Int = 1) -> Settings {
  Settings { seed, max_error, max_trials }
}

test "sampling stops after the first batch that brings every error within the limit" {
  chromosomes = genome.read("1 1")
  found = sample(half_siblings(), chromosomes, settings(0.01, 1_000_000))
  expect found.trials > batch_size and found.is_within(0.01)
  earlier = sample(half_siblings(), chromosomes, settings(0.01, found.trials - batch_size))
  expect not earlier.is_within(0.01)
}

// An estimate whose standard error is exactly `error`.
fn estimate_with(error: F64) -> Estimate {
  var moments = Moments.new()
  moments.add(-error)
  moments.add(error)
  moments.mean(0.0)
}

test "any one estimate that's above the limit keeps the sampling going" {
  worst = each(Measure.all)
  findings = Measure.all.map(measure => Finding {
    measure,
    estimate: estimate_with(if measure == worst { 2.0 } else { 1.0 }),
  })

  expect not Sample { trials: 1000, findings }.is_within(1.999)
  expect Sample { trials: 1000, findings }.is_within(2.0)
}

test "the errors are looked at after every 1,000 trials" {
  // The count's error is about 0.79 divided by the root of the number of trials.
  (limit, trials) = each((1.0, 1000), (0.021, 2000), (0.016, 3000))
  expect sample(half_siblings(), genome.read("1 1"), settings(limit, 9000)).trials == trials
}

test "sampling ends at the trial limit, even partway through a batch" {
  max_trials = each(100, 1000, 2345)
  expect sample(half_siblings(), genome.read("1 1"), settings(1e-9, max_trials)).trials
    == max_trials
}

test "a seed repeats its results, and the next seed gives others" {
  chromosomes = genome.read("1 1")
  found = sample(half_siblings(), chromosomes, settings(0.1, 1000, 5))
  expect sample(half_siblings(), chromosomes, settings(0.1, 1000, 5)) == found
  expect sample(half_siblings(), chromosomes, settings(0.1, 1000, 6)) != found
}

test "a parent and child need no allowance for error" {
  found = sample(relatives("a\nb a ?"), genome.read("1 1\n2 3"), settings(1e-300, 5000))
  expect found.trials == batch_size
  expect Measure.all.map(measure => found.get(measure).0)
    == [0.5, 0.0, 2.0, 0.0, 4.0, 0.0, 2.0, 1.0]
}

test "distant cousins who shared nothing in the trials aren't said to share exactly nothing" {
  var tree = "a0 a1 ?\nb0 b1 ?\na20 root ?\nb20 root ?\nroot\n"
  for n in 1..20 { tree.add("a{n} a{n + 1} ?\nb{n} b{n + 1} ?\n") }

  found = sample(relatives(tree), genome.read("1 1"), settings(0.1, 2000))
  expect found.trials == 2000
  expect found.get(:chance_of_any) == (0.0, 1.0 / 2000.0)
  expect found.findings.all(finding => finding.estimate.standard_error > 0.0)
}

// The exact answers for half siblings with one chromosome of one morgan. They start out sharing
// with a chance of 1/2, and that flips twice in a morgan.
fn exact(measure: Measure) -> F64 {
  length_spread = ((3.0 + (-4.0).exp()) / 32.0).sqrt()
  match measure {
    :fraction => 0.25
    :fraction_spread => length_spread / 2.0
    :segments => 1.5
    :segments_spread => (0.5 + (1.0 + (-4.0).exp()) / 8.0).sqrt()
    :total_length => 0.5
    :total_length_spread => length_spread
    :segment_length => 0.5 / 1.5
    :chance_of_any => 1.0 - (-2.0).exp() / 2.0
  }
}

test "over many seeds, each estimate misses the truth by as much as its standard error says" {
  chromosomes = genome.read("1 1")
  samples =
    List.filled_by(300, seed => sample(half_siblings(), chromosomes, settings(0.02, 9000, seed)))
  for measure in Measure.all {
    misses = samples.map(found => (found.get(measure).0 - exact(measure)) / found.get(measure).1)

    // Each tolerance is about three and a half standard errors.
    expect (misses.sum() / 300.0).is_near(0.0, 0.2)
    expect (misses.sum(miss => miss * miss) / 300.0).sqrt().is_near(1.0, 0.15)
  }
}
