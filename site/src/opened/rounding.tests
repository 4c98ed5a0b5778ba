test short_number {
  "0.001214812279344301"         => "0.00121"
  "9.6294440591403e-05"          => "9.63e-5"
  "0.30000000000000004"          => "0.3"
  "0.0001562146897937665"        => "1.56e-4"
  "1.000000000000000000e+00"     => "1"
  "12345678"                     => "1.23e7"

  // A half goes away from zero, even where the nearest float is under it.
  "1.005"                        => "1.01"
  "1.00499999999999999999999"    => "1"
  "-0.1235"                      => "-0.124"
  "1234.5"                       => "1235"
  "-1234.5"                      => "-1235"

  // Where a rule ends, or rounding carries a number into the next.
  "0.00099949"                   => "9.99e-4"
  "0.00099996"                   => "0.001"
  "99.95"                        => "99.95"
  "9.995"                        => "10"
  "999.4"                        => "999"
  "999.7"                        => "1000"
  "1000.5"                       => "1001"
  "999999.4"                     => "999999"
  "999999.7"                     => "1e6"
  "1000001"                      => "1e6"
  "-9.995e99"                    => "-1e100"

  // Just under 1 or 100, three digits follow the nines, up to eight in all.
  "0.98765"                      => "0.988"
  "0.98999"                      => "0.99"
  "0.9900049"                    => "0.99"
  "0.9912345"                    => "0.99123"
  "0.99971234"                   => "0.999712"
  "-0.99949999"                  => "-0.9995"
  "9.9971234e-1"                 => "0.999712"
  "0.999999123"                  => "0.99999912"
  "0.999999994"                  => "0.99999999"
  "0.999999995"                  => "1"
  "0.9999999999999999"           => "1"
  "99.971234%"                   => "99.9712%"
  "99.9999999"                   => "100"
  "0.099971234"                  => "0.1"

  // Seven characters stay, unless rounding changes them.
  "1e-3"                         => "1e-3"
  "0.10"                         => "0.10"
  "1024"                         => "1024"
  "+.5E+01"                      => "+.5E+01"
  "0.00001"                      => "0.00001"
  "0.000001"                     => "1e-6"
  "1000000"                      => "1000000"
  "10000000"                     => "1e7"
  "1.024e3"                      => "1.024e3"
  "1.024e2"                      => "102"
  "0.00000"                      => "0.00000"
  "0.00000000"                   => "0"
  "-0.000000"                    => "0"

  "5%"                           => "5%"
  "12.3456%"                     => "12.3%"
  "1234.5%"                      => "1235%"
  "0.012345%"                    => "0.0123%"
  "12.3000%"                     => "12.3000%"
  "0.00000000%"                  => "0%"

  "1.2345e-999999999"            => "1.23e-999999999"
  "12.345e72057594037927935"     => "1.23e72057594037927936"
  "1.2345e99999999999999999999"  => "1.2345e99999999999999999999"
  "1.2345e-99999999999999999999" => "1.2345e-99999999999999999999"
}

// The slow model counts in trillionths.
const one = 1_000_000_000_000

fn without_end_zeros(text: Str) -> Str {
  without_end_zeros(text.strip_suffix("0") else return text.strip_suffix(".") else text)
}

fn short_by_hand(size: i128) -> Text {
  var step: i128 = 1
  while size / step >= 1000 { step *= 10 }
  if 1000 * one <= size < 1_000_000 * one { step = one }
  for whole in [i128(one), i128(100 * one)] {
    if size < whole / 100 * 99 or size >= whole { continue }

    // `gap` is what's left after its leading nines.
    var gap = whole / 100
    while whole - size <= gap / 10 and gap >= 10 { gap /= 10 }
    step = max(gap / 1000, whole / 100_000_000)
  }

  nearest = (size + step / 2) / step * step
  if nearest == 0 or one / 1000 <= nearest < 1_000_000 * one {
    return without_end_zeros(decimal.text(nearest, 12))
  }

  all = "{nearest}"
  mantissa = "{all[..1]}.{all[1..]}"
  "{without_end_zeros(mantissa)}e{all.size - 13}"
}

// These digits make halves, carries and zeros at the end common.
type Digit = Int where 0 <= it < 5
type Shift = Int where 0 <= it <= 14

test "a short number is the one that whole-number arithmetic gives" (
  picks: [Digit; 8],
  shift: Shift,
  is_negative: Bool,
) {
  digits = picks.map(it => "{[0, 1, 4, 5, 9][it]}").join("")
  size = i128(digits.to_int() else panic("they're digits")) * 10.pow(shift)
  sign = if is_negative { "-" } else { "" }
  expected = "{if size == 0 { "" } else { sign }}{short_by_hand(size)}"
  written = each("{sign}{decimal.text(size, 12)}", "{sign}{digits}E{shift - 12}")
  expect short_number(written) == expected and short_number("{written}%") == "{expected}%"
  expect short_number(expected) == expected
}

type Nines = Int where 1 <= it <= 9

test "so is one that starts with nines, whatever its size" (
  nines: Nines,
  picks: [Digit; 4],
  is_negative: Bool,
) {
  digits = "9".repeat(nines) + picks.map(it => "{[0, 4, 5, 8, 9][it]}").join("")
  point = each(-1, 0, 1, 2, 3)
  kept = digits.first_bytes(12 + point)
  size = i128(kept.to_int() else panic("they're digits")) * 10.pow(12 + point - kept.size)
  sign = if is_negative { "-" } else { "" }
  (written, expected) = ("{sign}{decimal.text(size, 12)}", "{sign}{short_by_hand(size)}")
  expect short_number(written) == expected and short_number("{written}%") == "{expected}%"
  expect short_number(expected) == expected
}
