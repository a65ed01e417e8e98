// The units in which lengths are given on the command line and shown in a report.
import ./genome

pub table LengthUnit | symbol: Str | per_morgan: F64 {
  morgans            | "morgans"   | 1.0
  centimorgans       | "cM"        | 100.0
}

// A length from the command line, which may be too long for any genome. Its unit isn't known yet
// when it's read, since --centimorgans may come later, so it's made ready for either one.
pub type GivenLength {
  written: Text,   // This is what --help shows, and it keeps a sign that an F64 may lose.
  number: F64,     // Its morgans, if it turns out to be in morgans.
  hundredth: F64,  // Its morgans, if it's in centimorgans. See `with_point_moved_left`.
}

pub const zero = GivenLength { written: "0", number: 0.0, hundredth: 0.0 }

pub GivenLength is Shown {
  fn text(self) -> Text { @written }
}

pub GivenLength is FromText {
  misfit = "has to be a number, such as 0.5 or 1e-8"

  fn read(text: Str) -> GivenLength? {
    number = try nearest_float(text)
    GivenLength { written: text, number, hundredth: try nearest_float(with_point_moved_left(text)) }
  }
}

// A number that's too large for an F64 is still a number, and becomes an infinity.
fn nearest_float(number: Str) -> F64? {
  number.parse_float() catch problem {
    if problem is not :too_large { return none }
    if number.starts_with("-") { -F64.infinity() } else { F64.infinity() }
  }
}

const leading_zeros = ascii_set("0.")

// This goes by the digits, since -1e-400 and -0 have the same F64.
pub fn GivenLength.is_negative(self) -> Bool {
  rest = @written.strip_prefix("-") else return false
  rest.get(rest.skip(0, leading_zeros)) is some('1'..='9')
}

pub fn GivenLength.to_morgans(self, unit: LengthUnit) -> F64 {
  match unit {
    :morgans => @number
    :centimorgans => @hundredth
  }
}

// Rounds to the nearest billionth of a morgan. Returns none if that's far too long for any genome.
pub fn GivenLength.rounded(self, unit: LengthUnit) -> Int? {
  genome.to_billionths(@to_morgans(unit))
}

const signs = ascii_set("+-")
const digits = ascii_set("0123456789")

// Divides a written number by 100. Dividing its F64 would round a second time, and a length that's
// halfway between two billionths could then go up in one unit and down in the other.
fn with_point_moved_left(number: Str) -> Text {
  start = number.skip(0, signs)
  point = number.skip(start, digits)
  whole = "00{number[start..point]}"
  rest = number[point..].trim_prefix(".")
  "{number[..start]}{whole[..whole.size - 2]}.{whole[whole.size - 2..]}{rest}"
}
