test read_score {
  "87.5%"        => 875_000
  "0.875"        => 875_000
  "8.75E-1"      => 875_000
  "1"            => 1_000_000
  "100%"         => 1_000_000
  "-0"           => 0
  "0.8765434999" => 876_543
  "0.8765435"    => 876_544
  "99.99995%"    => 1_000_000
  "1e-999999999" => 0
  "92"           => none
  "1.0000001"    => none
  "-1e-9"        => none
  "1e999999999"  => none
  "5%%"          => none
  "%"            => none
  "inf"          => none
}

test read_seconds {
  "0"                      => 1
  "0.0004"                 => 1
  "0.00149999999999999999" => 1
  "0.0015"                 => 2
  "1e-999999999"           => 1
  "12.3456"                => 12_346
  "99.2"                   => 99_200
  "100.000"                => 100_000
  "100.00000000000000001"  => 100_000
  "9999999.9995"           => 10_000_000_000
  "1e7"                    => 10_000_000_000
  "10000000.0001"          => none
  "-0.1"                   => none
  "50%"                    => none
  ""                       => none
}

expect ["0", "42", "42.0", "-1", "340282366920938463463374607431768211455"].all(is_whole_number)
expect not ["", "1.5", "0.05", "one", "100%"].any(is_whole_number)

test "equal numbers are equal however they're written, and no others are" {
  expect Set.of(["0.001", "1e-3", "0.1%", "+.0010", "10E-4"].map(read_number)).size == 1
  expect read_number("1.1%") == read_number("0.011") and read_number("-0%") == read_number("0")
  expect read_number("9007199254740993") != read_number("9007199254740992")
}

type Shift = Int where 0 <= it <= 4

test "numbers compare as their values do" (a: i16, a_shift: Shift, b: i16, b_shift: Shift) {
  left = read_number("{a}e-{a_shift}") else panic("it's a number")
  right = read_number("{b}e{2 - b_shift}%") else panic("it's a number")
  (left_value, right_value) = (Int(a) * 10.pow(4 - a_shift), Int(b) * 10.pow(4 - b_shift))
  expect left.is_below(right) == (left_value < right_value)
  expect (left == right) == (left_value == right_value)
}
