// The short number that the page shows for a setting's value.
import decimal
import ./numbers { Number, read_number }

// A number that rounding doesn't change stays as it was written, if it's no longer than this.
const longest_kept = 7

// A number's size, without its sign, as `units` times ten to the `scale`.
data Rounded { units: Int, scale: Int }

fn leading_nines(digits: [u8]) -> Int {
  claim 0 <= result <= digits.size and every at in 0..result { digits[at] == '9' }
  claim result == digits.size or digits[result] != '9'

  digits.find_where(digit => digit != '9') else digits.size
}

fn digits_to_keep(number: Number) -> Int {
  nines = leading_nines(number.digits.bytes)
  match number.point {
    0 | 2 if nines >= 2 => min(nines + 3, 8)
    4..=6 => number.point
    else => 3
  }
}

// Rounds a number that isn't 0 to three significant digits. From 1,000 up to a million it goes to a
// whole number, and just under 1 or 100 its leading nines don't count.
fn rounded(number: Number) -> Rounded {
  require number.digits.size > 0 and number.digits[0] != '0'
  require number.digits.bytes.all(digit => '0' <= digit <= '9')

  // The number is `exact` times ten to the `last`, and `whole` is the next power of ten up.
  spec last = number.point - number.digits.size
  spec exact = value_of_digits(number.digits.bytes, 10)
  spec whole = Int(10).power(number.digits.size)
  spec is_just_under = number.point is 0 | 2 and 100 * exact >= 99 * whole

  // It keeps the ones, the third digit, or the third after its nines but at most the eighth, unless
  // the number ends before that.
  claim result.scale == max(
    last,
    if is_just_under {
      number.point - min(leading_nines(number.digits.bytes) + 3, 8)
    } else if 3 < number.point <= 6 {
      0
    } else {
      number.point - 3
    },
  )

  // It's the nearest, and a half goes away from zero.
  spec unit = Int(10).power(result.scale - last)
  claim 2 * result.units * unit - unit <= 2 * exact < 2 * result.units * unit + unit

  // So nobody is shown a value that's off by more than half a percent.
  claim 199 * exact <= 200 * result.units * unit <= 201 * exact

  // Just under 1 or 100, what matters is the gap that's left. That's off by no more than half a
  // percent either, unless it would take a ninth digit.
  spec error = max(result.units * unit - exact, exact - result.units * unit)
  claim if is_just_under { 200 * error <= whole - exact or 200_000_000 * error <= whole }

  digits = number.digits.bytes
  kept = min(digits.size, digits_to_keep(number))
  units = digits[..kept].parse_digits(10) else panic("they're one to eight digits")
  is_half_or_more = kept < digits.size and digits[kept] >= '5'
  if kept < digits.size {
    // The first digit that's dropped decides, and at least 100 units come before it.
    proof bounded_by_start(digits, kept + 1)
    prove units >= 100
  }

  proof nines_bound_the_gap(digits)
  Rounded { units: if is_half_or_more { units + 1 } else { units }, scale: number.point - kept }
}

// Digits are within a hundredth of the next power of ten just if they start with two nines. And
// whatever digit ends the nines leaves a gap of at least one in its own place.
proof fn nines_bound_the_gap(digits: [u8]) {
  require digits.size > 0 and digits.all(digit => '0' <= digit <= '9')

  spec nines = leading_nines(digits)
  spec gap = Int(10).power(digits.size) - value_of_digits(digits, 10)
  claim (100 * gap <= Int(10).power(digits.size)) == (nines >= 2)
  claim if nines < digits.size { gap >= Int(10).power(digits.size - nines - 1) }

  if digits.size >= 2 { bounded_by_start(digits, 2) }
  if nines < digits.size {
    bounded_by_start(digits, nines + 1)
    bounded_by_start(digits[..nines], 0)
    prove value_of_digits(digits[..nines + 1], 10) + 2 <= Int(10).power(nines + 1)
    power_of_sum(10, nines + 1, digits.size - nines - 1)
  }
}

// The digits after the first `count` add less than one to the last of those.
proof fn bounded_by_start(digits: [u8], count: Int) {
  require 0 <= count <= digits.size and digits.all(digit => '0' <= digit <= '9')

  spec start = value_of_digits(digits[..count], 10)
  spec unit = Int(10).power(digits.size - count)
  claim start * unit <= value_of_digits(digits, 10) < start * unit + unit

  if count < digits.size { bounded_by_start(digits[..digits.size - 1], count) }
}

fn Rounded.text(self) -> Text {
  var digits = "{@units}"
  point = @scale + digits.size
  while digits.ends_with("0") { digits.truncate(digits.size - 1) }
  match point {
    -2..=0 => "0.{"0".repeat(-point)}{digits}"
    1..=6 => with_point(digits, point)
    else => "{with_point(digits, 1)}e{point - 1}"
  }
}

fn with_point(digits: Str, point: Int) -> Text {
  if point < digits.size {
    "{digits[..point]}.{digits[point..]}"
  } else {
    digits.pad_end(point, '0')
  }
}

// Any exponent beyond the largest is read as the largest, so rounding would show another number.
fn has_vast_exponent(text: Str) -> Bool {
  decimal.split(text) is some(written) and decimal.Exponent.of(written.exponent.abs() + 1) is none
}

// The cell has to be a number or a percentage.
pub fn short_number(cell: Str) -> Text {
  if cell.strip_suffix("%") is some(before) { "{short_plain(before)}%" } else { short_plain(cell) }
}

fn short_plain(text: Str) -> Text {
  number = read_number(text) else panic("only a number is rounded")
  if number.sign == 0 {
    return if text.size <= longest_kept { text } else { "0" }
  }

  short = "{if number.sign < 0 { "-" } else { "" }}{rounded(number).text()}"
  is_kept = text.size <= longest_kept and read_number(short) == number
  if is_kept or has_vast_exponent(text) { text } else { short }
}
