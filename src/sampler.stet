// Runs trials until every estimate is within the error limit, or there are no more to run.
import parallel
import random
import ./bands { Band, BandCounts, Cuts }
import ./estimates { ErrorLimit, Estimate, Moments, PerItem, Percentile }
import ./gene_drop { Family }
import ./genome { Genome }
import ./lengths { LengthUnit }
import ./ranking { Ranking }
import ./sharing { Shared }

// The errors are only looked at between batches, so that a few lucky trials can't end the sampling.
const batch_size = 1000

pub type TrialLimit = Int
  where it >= 100, "has to be at least 100, or the trials can't measure their own error"

pub data Settings {
  seed: Int,
  max_error: ErrorLimit,
  max_trials: TrialLimit,
  min_segment: Int = 0,  // A shorter segment doesn't count.
  percentiles: List<Percentile> = [],
  cuts: Cuts = [],
  unit: LengthUnit = :morgans,  // Lengths are estimated in this, and so held to `max_error` in it.
}

// What's estimated. A spread is a standard deviation from one trial to the next.
pub type Measure =
  | fraction
  | fraction_spread
  | segments
  | segments_spread
  | total_length
  | total_length_spread
  | segment_length
  | chance_of_any
  | total_at(Percentile)
  | chance_of(Band)

// Every report begins with these.
const usual_measures: List<Measure> = [
  :fraction,
  :fraction_spread,
  :segments,
  :segments_spread,
  :total_length,
  :total_length_spread,
  :segment_length,
  :chance_of_any,
]

fn Settings.measures(self) -> List<Measure> {
  // All eight usual measures come first, then each percentile, and then each band.
  claim result.size == 8 + @percentiles.size + if @cuts.is_empty() { 0 } else { @cuts.size + 1 }
  claim every measure: Measure {
    measure is :total_at(_) | :chance_of(_) or result[..8].has(measure)
  }

  claim every index, percent in @percentiles { result[8 + index] == :total_at(percent) }
  claim every index, band in bands.made_by(@cuts) {
    result[8 + @percentiles.size + index] == :chance_of(band)
  }

  usual_measures
    + @percentiles.map(percent => Measure.total_at(percent))
    + bands.made_by(@cuts).map(band => Measure.chance_of(band))
}

pub data Finding { measure: Measure, estimate: Estimate }

pub data Sample {
  trials: Int,
  findings: List<Finding>,
  min_segment: Int = 0,
  unit: LengthUnit = :morgans,
}

// Whether every estimate's value is given out. Claims use this and not `is_within`, so that a slip
// there can't change them too.
pub spec fn withholds_nothing(sample: Sample, limit: ErrorLimit) -> Bool {
  every finding in sample.findings { finding.estimate.value_within(limit) is not none }
}

// Whether no estimate has to be withheld.
pub fn Sample.is_within(self, limit: ErrorLimit) -> Bool {
  claim result == withholds_nothing(self, limit)

  @first_withheld(limit) is none
}

fn Sample.first_withheld(self, limit: ErrorLimit) -> Measure? {
  @findings.first_where(finding => finding.estimate.is_withheld(limit))?.measure
}

pub fn sample(family: Family, chromosomes: Genome, settings: Settings) -> Sample {
  // There's a finding for each measure.
  claim result.findings.size == settings.measures().size
  claim every index, finding in result.findings { finding.measure == settings.measures()[index] }

  // It only stops short of the trial limit after a whole batch, and with nothing to withhold.
  claim 0 < result.trials <= settings.max_trials
  claim result.trials == settings.max_trials
    or (result.trials % batch_size == 0 and withholds_nothing(result, settings.max_error))

  // Each batch starts where the last one ended. A trial that ran twice would understate the errors.
  claim before run_trials(_, _, used, first, count) {
    identical(used, settings)
      and first == batch_size * run_trials.calls.size
      and first + count == min(first + batch_size, settings.max_trials)
  }

  // The number of trials, the least segment and the unit that are reported are those that were
  // used.
  claim last run_trials(_, _, _, first, count) returned _ and result.trials == first + count
  claim result.min_segment == settings.min_segment and result.unit == settings.unit

  surprise = surprise_for(family, chromosomes)
  measures = settings.measures()
  var tally = Tally.new(chromosomes, settings), trials = 0

  // There may be thousands of measures, and one that's withheld is reason enough to go on. So the
  // one that was last found withheld is looked at first. Until then, any measure will do.
  var unsettled = measures[0]
  loop {
    count = min(batch_size, settings.max_trials - trials)
    for shared in run_trials(family, chromosomes, settings, trials, count) {
      tally.add(shared, chromosomes)
    }

    trials += count
    is_last = trials == settings.max_trials
    if not is_last and tally.estimate(unsettled, surprise).is_withheld(settings.max_error) {
      continue
    }

    findings =
      measures.map(measure => Finding { measure, estimate: tally.estimate(measure, surprise) })
    so_far = Sample { trials, findings, min_segment: settings.min_segment, unit: settings.unit }
    if is_last { return so_far }
    unsettled = so_far.first_withheld(settings.max_error) else return so_far
  }
}

// Each trial has a generator of its own, and the outcomes come back in order, so the results don't
// depend on how many cores share the work.
fn run_trials(
  family: Family,
  chromosomes: Genome,
  settings: Settings,
  first: Int,
  count: Size,
) -> List<Shared> {
  parallel.filled_by(count, index => {
    var rng = random.stream(settings.seed, first + index)
    family.drop_genes(chromosomes, settings.min_segment, edit rng)
  })
}

// How far one more trial could plausibly be from those so far. See estimates.stet.
data Surprise { count: F64, morgans: F64, fraction: F64 }

// That's one segment as long as the longest chromosome, except in a quantity that the tree fixes
// for every trial. Two inbred people are apt to share it on both copies.
fn surprise_for(family: Family, chromosomes: Genome) -> Surprise {
  length = chromosomes.longest()
  double_length = if family.are_both_inbred() { length } else { 0 }
  fraction = fraction_shared(Shared { segments: 1, length, double_length }, chromosomes)
  match family.prospect() {
    :nothing_shared | :one_copy_shared => Surprise { count: 0.0, morgans: 0.0, fraction: 0.0 }
    :one_or_both_shared => Surprise { count: 0.0, morgans: 0.0, fraction }
    :varies => Surprise { count: 1.0, morgans: genome.to_morgans(length), fraction }
  }
}

// The part of a person's DNA, counting both copies, that the other person has too.
fn fraction_shared(shared: Shared, chromosomes: Genome) -> F64 {
  F64(shared.length + shared.double_length) / F64(2 * chromosomes.total)
}

type Tally {
  trials: Int = 0,
  fraction: Moments = Moments.new(),
  segments: Moments = Moments.new(),
  total_length: Moments = Moments.new(),
  segment_length: PerItem = PerItem.new(),
  has_any: Moments = Moments.new(),
  totals: Ranking?,  // These take memory, so they're only kept for percentiles.
  bands: BandCounts,
  unit: LengthUnit,  // This is for the estimates. Trials are always added up in morgans.
}

fn Tally.new(chromosomes: Genome, settings: Settings) -> Tally {
  Tally {
    totals: if settings.percentiles.is_empty() { none } else { Ranking.new(chromosomes.total) },
    bands: BandCounts.new(settings.cuts),
    unit: settings.unit,
  }
}

fn Tally.add(edit self, shared: Shared, chromosomes: Genome) {
  morgans = genome.to_morgans(shared.length)
  @trials += 1
  @fraction.add(fraction_shared(shared, chromosomes))
  @segments.add(F64(shared.segments))
  @total_length.add(morgans)
  @segment_length.add(morgans, F64(shared.segments))
  @has_any.add(if shared.segments > 0 { 1.0 } else { 0.0 })
  if edit @totals is some(totals) { totals.add(shared.length) }
  @bands.add(shared.length)
}

// Distant relatives who share a segment often share another nearby. Much of the count's spread
// comes from those trials, which may not have come up yet, so its surprise is a cluster this large.
const segments_in_cluster = 3.0

fn Tally.estimate(edit self, measure: Measure, surprise: Surprise) -> Estimate {
  per_morgan = @unit.per_morgan
  match measure {
    :fraction => @fraction.mean(surprise.fraction)
    :fraction_spread => @fraction.standard_deviation(surprise.fraction)
    :segments => @segments.mean(surprise.count)
    :segments_spread => @segments.standard_deviation(segments_in_cluster * surprise.count)
    :total_length => @total_length.mean(surprise.morgans).times(per_morgan)
    :total_length_spread => @total_length.standard_deviation(surprise.morgans).times(per_morgan)
    :segment_length => @segment_length.mean(surprise.morgans, surprise.count).times(per_morgan)
    :chance_of_any => @has_any.mean(surprise.count)
    :total_at(percent) => {
      edit totals = @totals else panic("the totals are kept if a percentile is asked for")
      estimates.percentile(edit totals, percent, surprise.morgans).times(per_morgan)
    }
    :chance_of(band) => estimates.chance(@bands.trials_in(band), @trials, surprise.count)
  }
}
