// Which values of --min-segment and --bands are refused, in either unit, and how.
import server/scenarios { CommandResult }
import ../lengths { LengthUnit }
import ../main { expect_wrong_value, kinship, refusal, run_line, short_chromosomes }

with scenarios

const negative_segment = "--min-segment: can't be negative (see --help)"

const wrong_cuts =
  "--bands needs lengths above 0 that rise, with commas between them, such as 0.4,0.5 (see --help)"

const long_segment = "--min-segment is longer than every chromosome"
const long_cut = "--bands has a cut above the whole genome's length"

// How a run in morgans ends, if it has one of the two mistakes of a length that's too long.
fn too_long(mistake: Str) -> CommandResult {
  hint = "so centimorgans must be divided by 100, unless you add --centimorgans"
  refusal(1, "lengths: {mistake}. Lengths are in morgans, {hint}")
}

test "a least segment that's malformed or negative is a wrong command line" {
  expect_wrong_value("--min-segment", each("", "7cM", "0,07", "nan", "inf", "-1", "-1e-12"))
}

test "a negative least segment is refused, however small or large it is" {
  length = each("-1e-323", "-1e-400", "-0.001E-99999999999999999999", "-1e999")
  unit = each("", " --centimorgans")
  expect kinship("ann bo --seed 1 --max-error 1 --min-segment {length}{unit}")
    == refusal(2, negative_segment)
}

test "cuts that are malformed, too low or out of order are a wrong command line" {
  expect_wrong_value("--bands", each("", "1,", ",1", "1,,2", "1;2", "nan", "0", "-1", "90,80"))
}

test "cuts that don't rise in their unit are a wrong command line, before any file is read" {
  options = each(
    "--bands 0.9,0.8",
    "--bands 90,80 --centimorgans",
    "--bands 80,80.00000004 --centimorgans",
    "--centimorgans --bands 0.00000004",
  )

  expect run_line("gone gone ann bo --seed 1 --max-error 5 {options}") == refusal(2, wrong_cuts)
}

test "malformed cuts are refused in the same words as cuts that don't rise" {
  expect kinship("ann bo --seed 1 --max-error 5 --bands 1,x") == refusal(2, wrong_cuts)
}

test "cuts that rise only in morgans are refused in centimorgans, even ahead of a loop" {
  command = "tree gone a b --seed 1 --max-error 1 --bands 80,80.00000004"
  expect run_line("{command} --centimorgans", "a a ?\nb\n") == refusal(2, wrong_cuts)
  expect run_line(command, "a\nb\n") == refusal(2, "gone: no such file or folder")
}

test "a name that isn't in the tree is refused before a length that's too long" {
  expect kinship("ann bo cy --seed 1 --max-error 1 {each("--min-segment", "--bands")} 7")
    == refusal(1, "tree: nobody is named cy")
}

test "a huge cut rises above a lower one, and no lower one can follow it" {
  unit = each("", " --centimorgans")
  command = "ann bo --seed 1 --max-error 1{unit} --bands"
  expect kinship("{command} 1e300,1e999").exit_code == 1
  expect kinship("{command} 1e999,1e300").exit_code == 2
  expect kinship("{command} 1e999,1").exit_code == 2
  expect kinship("{command} 1,inf").exit_code == 2
}

test "a least segment that fits no chromosome is refused for anyone, with no warning" {
  names = each("ann bo", "dad mom")
  lengths = "1 2.86\n2 2.69\n{each("3", "X")} 2.23\n"
  expect kinship("{names} --seed 1 --max-error 0.05 --min-segment 7", lengths: lengths)
    == too_long(long_segment)
}

test "a cut above the genome's length is refused for anyone, with no warning" {
  names = each("ann bo", "dad mom")
  lengths = "1 1\n{each("2", "X")} 0.5\n"
  expect kinship("{names} --seed 1 --max-error 0.05 --bands 1,1.500000001", lengths: lengths)
    == too_long(long_cut)
}

test "a length that's too long in centimorgans is refused, with no advice to divide" {
  (option, mistake) =
    each(("--min-segment 100.0000001", long_segment), ("--bands 80,150.0000001", long_cut))

  command = "ann bo --seed 1 --max-error 5 {option}"
  expect kinship("{command} --centimorgans", lengths: short_chromosomes)
    == refusal(1, "lengths: {mistake}")
  expect kinship(command, lengths: short_chromosomes) == too_long(mistake)
}

test "a length is refused as too long, however large it is" {
  length = each("1e300", "1e309", "1e999", "1e99999999999999999999")
  (option, mistake) =
    each(("--min-segment ", long_segment), ("--bands ", long_cut), ("--bands 80,", long_cut))

  command = "ann bo --seed 1 --max-error 1 {option}{length}"
  expect kinship(command) == too_long(mistake)
  expect kinship("{command} --centimorgans") == refusal(1, "lengths: {mistake}")
}

type Power = Int where -1000 <= it <= 1000

// Ways to write a digit times a power of ten: with an exponent, in full, and with one that's large
// but cancels out.
fn spellings_of(digit: Int, power: Power) -> List<Text> {
  zeros = "0".repeat(power.abs())
  in_full = if power >= 0 { "{digit}{zeros}" } else { ".{zeros[1..]}{digit}" }
  ["{digit}e{power}", in_full, "0.{"0".repeat(499)}{digit}E{power + 500}"]
}

// The right answers come from the digit and the power, and no F64 is involved.
test "a length is judged by the number that's written, whatever its size and form" (
  is_signed: Bool,
  pick: u8,
  power: Power,
  unit: LengthUnit,
) {
  set_time_limit(120s)
  digit = [1, 9, 0][Int(pick) % 3]
  power_in_morgans = if unit == :morgans { Int(power) } else { power - 2 }
  is_negative = is_signed and digit > 0
  is_too_long = digit > 0 and power_in_morgans >= if digit == 1 { 1 } else { 0 }
  rounds_to_zero = digit == 0 or power_in_morgans < if digit == 1 { -9 } else { -10 }

  unit_option = if unit == :morgans { "" } else { " --centimorgans" }
  command = "dad mom --seed 1 --max-error 1{unit_option}"
  for spelling in spellings_of(digit, power) {
    length = if is_signed { "-{spelling}" } else { copy spelling }
    least = kinship("{command} --min-segment {length}")
    expect least.exit_code == if is_negative { 2 } else if is_too_long { 1 } else { 0 }
    expect least.stderr.contains(negative_segment) == is_negative
    expect kinship("{command} --bands {length}").exit_code
      == if is_negative or rounds_to_zero { 2 } else if is_too_long { 1 } else { 0 }
  }
}
