// Lays out the findings for a pair of relatives.
import unicode
import ./estimates { ErrorLimit, Estimate }
import ./genome
import ./lengths { LengthUnit }
import ./sampler { Measure, Sample }

fn label(measure: Measure, unit: LengthUnit) -> Text {
  match measure {
    :fraction => "Fraction of DNA shared"
    :segments => "Number of shared segments"
    :total_length => "Their total length ({unit.symbol})"
    :segment_length => "Their mean length ({unit.symbol})"
    :chance_of_any => "Chance of sharing any DNA"
    :fraction_spread | :segments_spread | :total_length_spread => "  standard deviation"
    :total_at(percent) => "Total at percentile {percent.text().without_trailing_zeros()}"
    :chance_of(:below(high)) => "Chance of a total below {length_text(high, unit)}"
    :chance_of(:between(low, high)) =>
      "Chance of a total from {length_text(low, unit)} to {length_text(high, unit)}"
    :chance_of(:at_least(low)) => "Chance of a total of {length_text(low, unit)} or more"
  }
}

pub fn unrelated(first: Str, second: Str) -> Text {
  "{first} and {second} aren't related in this tree, so they share exactly nothing.\n"
}

pub fn findings(first: Str, second: Str, sample: Sample, limit: ErrorLimit) -> Text {
  // Below the heading, each finding has a row with its own label, value and error.
  claim any unicode.format_table(cells, _) returned text {
    result.ends_with(text)
      and cells.size == sample.findings.size + 1
      and every index, finding in sample.findings {
        cells[index + 1].size == 3
          and cells[index + 1][0] == label(finding.measure, sample.unit)
          and cells[index + 1][1] == value_text(finding.estimate, limit)
          and cells[index + 1][2] == error_text(finding.estimate.standard_error, limit)
      }
  }

  var rows: List<List<Text>> = [["", "estimate", "standard error"]]
  for finding in sample.findings {
    rows.push([
      label(finding.measure, sample.unit),
      value_text(finding.estimate, limit),
      error_text(finding.estimate.standard_error, limit),
    ])
  }

  "{heading(first, second, sample)}\n" + unicode.format_table(rows, [])
}

fn heading(first: Str, second: Str, sample: Sample) -> Text {
  start = "{first} and {second}, from {sample.trials.with_commas()} trials"
  if sample.min_segment == 0 { return start }
  least = length_text(sample.min_segment, sample.unit)
  "{start}, counting segments of at least {least} {sample.unit.symbol}"
}

fn length_text(length: Int, unit: LengthUnit) -> Text {
  exact_text(genome.to_morgans(length) * unit.per_morgan)
}

// Only an F64's first 15 digits can be trusted. That leaves fewer than nine places for the longest
// lengths in centimorgans, but always the seven that a billionth of a morgan needs.
fn exact_text(value: F64) -> Text {
  places = if value < 1e6 { 9 } else if value < 1e7 { 8 } else { 7 }
  value.round_to(places).without_exponent()
}

fn value_text(estimate: Estimate, limit: ErrorLimit) -> Text {
  claim if not estimate.standard_error <= limit { result == "withheld" }
  claim if estimate.value_within(limit) is some(shown) {
    result == rounded_text(shown, estimate.standard_error)
  }

  value = estimate.value_within(limit) else return "withheld"
  rounded_text(value, estimate.standard_error)
}

// Rounds the value to as many places as its error has, since later digits are noise.
fn rounded_text(value: F64, error: F64) -> Text {
  if error == 0.0 { return exact_text(value) }
  value.to_fixed(places_for(error))
}

// Rounds the error, unless it would then seem to be on the other side of the limit.
fn error_text(error: F64, limit: ErrorLimit) -> Text {
  if error == 0.0 { return "0" }
  if not error.is_finite() { return "unknown" }

  // At `max_places` the first digits may already be cut off, so that's left to the exact form.
  for places in places_for(error)..max_places {
    text = error.to_fixed(places)
    if text.to_float() is some(rounded) and (rounded <= limit) == (error <= limit) { return text }
  }

  error.without_exponent()
}

const max_places = 100  // The most that `to_fixed` can write.

// The number of decimal places that shows the first two digits of a positive error.
fn places_for(error: F64) -> Int { (1.0 - error.log10().floor()).to_int_clamped(0, max_places) }
