pub fn given(text: Str) -> GivenLength { GivenLength.read(text) else panic("it's a number") }

test "a length may be written in any of a number's forms, in either unit" {
  text = each("7", "7.", "7.0", "+7", "0007", "70e-1", ".7E1", "+.07e+2", "7.e0", "700000e-5")
  expect given(text).rounded(:morgans) == 7_000_000_000
  expect given(text).rounded(:centimorgans) == 70_000_000
}

test "centimorgans are rounded to 0.0000001" {
  expect given("0.00000004").rounded(:centimorgans) == 0
  expect given("0.00000006").rounded(:centimorgans) == 1
  expect given("215.0000001").rounded(:centimorgans) == 2_150_000_001
  expect given("-250").rounded(:centimorgans) == -2_500_000_000
  expect given(each("1e308", "1e400")).rounded(:centimorgans) is none
  expect given("1e-99999999999999999999").rounded(:centimorgans) == 0
}

test "what isn't a number isn't a length" {
  expect GivenLength.read(each("", ".", "+", "e1", "--7", "7..", "7cM", "nan", "inf", "-inf"))
    is none
}

test "any text that's a number is a length" (picks: List<u8>) {
  text = picks.map(pick => "{Char("0019.e+-"[Int(pick) % 8])}").first_items(6).join("")
  if GivenLength.read(text) is none {
    expect text.parse_float() fails :malformed
  } else if text.to_float() is none {
    expect text.parse_float() fails :too_large
  }
}

// Writes the length in both units, with more digits after its last billionth of a morgan.
fn expect_same_in_either_unit(length: Int, more: Str) {
  morgans = given("{length / 1_000_000_000}.{(length % 1_000_000_000).zero_pad(9)}{more}")
  centimorgans = given("{length / 10_000_000}.{(length % 10_000_000).zero_pad(7)}{more}")
  expect centimorgans.rounded(:centimorgans) == morgans.rounded(:morgans)
  if more.is_empty() { expect centimorgans.rounded(:centimorgans) == length }
}

const near_halves = ["", "5", "49999999", "4999999999999999999999", "50000001"]

test "a length means the same in either unit" (length: genome.Length, more: u64) {
  expect_same_in_either_unit(length, "{more}")
  for half in near_halves { expect_same_in_either_unit(length, half) }
}

test "a length that's halfway between two billionths rounds the same way in either unit" {
  start = each(0, 70_000_000, 800_000_000, 999_999_999_999_000)
  for length in start..start + 500 {
    for half in near_halves { expect_same_in_either_unit(length, half) }
  }
}
