import ./estimates { estimate_with }

test "a value has as many places as its error" {
  expect value_text(estimate_with(3.14159, 0.0123), 1.0) == "3.142"
  expect error_text(0.0123, 1.0) == "0.012"
  expect value_text(estimate_with(3141.59, 123.4), 200.0) == "3142"
  expect error_text(123.4, 200.0) == "123"
  expect value_text(estimate_with(0.5, 0.0), 1.0) == "0.5"
  expect value_text(estimate_with(35.123456789, 0.0), 1.0) == "35.123456789"
  expect error_text(0.0, 1.0) == "0"
}

test "rounding never makes an error seem to be on the other side of the limit" {
  expect error_text(0.010004, 0.01) == "0.010004"
  expect error_text(0.01259, 0.0126) == "0.0126"
  expect error_text(0.009996, 0.01) == "0.0100"
}

test "a tiny error isn't rounded to 0" { expect error_text(2e-101, 1.0).to_float() == 2e-101 }

test "any printed error is close to the real one, and on its side of the limit" (
  digits: u16,
  distance: i8,
  places: u8,
) {
  unit = (10.0).powi(-Int(places))
  limit = (F64(digits) + 200.0) * unit
  error = limit + F64(distance) * unit
  printed = error_text(error, limit).to_float() else panic("it's a number")
  expect (printed <= limit) == (error <= limit)
  expect printed.is_near(error, 0.05 * error)
}

test "a withheld estimate shows its error, but not its value" {
  sample = Sample {
    trials: 2000,
    findings: [
      sampler.Finding { measure: :fraction, estimate: estimate_with(0.25, 0.005) },
      sampler.Finding { measure: :segments, estimate: estimate_with(41.0, 0.5) },
    ],
  }

  expect findings("ann", "bo", sample, 0.01) == """
    ann and bo, from 2,000 trials
                               estimate  standard error
    Fraction of DNA shared     0.2500    0.0050
    Number of shared segments  withheld  0.50

    """

  expect error_text(F64.infinity(), 0.01) == "unknown"
}

test "a length is written exactly, with no exponent or trailing zeros" (length: genome.Length) {
  digits = "{length / 1_000_000_000}.{(length % 1_000_000_000).zero_pad(9)}"
  expect length_text(length, :morgans) == digits.without_trailing_zeros()
}

fn centimorgan_digits(length: Int) -> Text {
  "{length / 10_000_000}.{(length % 10_000_000).zero_pad(7)}".without_trailing_zeros()
}

test "a length in centimorgans is written exactly too" (length: genome.Length) {
  expect length_text(length, :centimorgans) == centimorgan_digits(length)
}

test "no stray digit shows in a length that needs all 15, or nearly" {
  top = each(10_000_000_000_000, 90_000_000_000_000, 100_000_000_000_000, 1_000_000_000_000_000)
  for length in top - 500..=top {
    expect length_text(length, :centimorgans) == centimorgan_digits(length)
    expect length_text(length, :morgans).to_float() == genome.to_morgans(length)
  }
}

test "a report in centimorgans says so, and has its cuts and least segment in them" {
  measures: List<Measure> = [
    :total_length,
    :segment_length,
    :chance_of(:below(570_000_000)),
    :chance_of(:between(570_000_000, 1_000_000_001)),
    :chance_of(:at_least(1_000_000_001)),
  ]

  sample = Sample {
    trials: 2000,
    findings: measures.map(measure => sampler.Finding {
      measure,
      estimate: estimate_with(1.0, 0.0),
    }),
    min_segment: 70_000_000,
    unit: :centimorgans,
  }

  expect findings("ann", "bo", sample, 0.01) == """
    ann and bo, from 2,000 trials, counting segments of at least 7 cM
                                              estimate  standard error
    Their total length (cM)                   1         0
    Their mean length (cM)                    1         0
    Chance of a total below 57                1         0
    Chance of a total from 57 to 100.0000001  1         0
    Chance of a total of 100.0000001 or more  1         0

    """
}
