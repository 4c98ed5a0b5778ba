// The numbers in a file's cells. They're exact, since as floats 1.1% wouldn't equal 0.011, and two
// long numbers that differ could.
import decimal
import ../rules/runs { Milliseconds, Score }

// This is `sign` times 0.`digits` times ten to the `point`. The digits have no zero at either end,
// so equal numbers are `==`.
pub data Number { sign: Int, digits: Text, point: Int }

const zero = Number { sign: 0, digits: "", point: 0 }
const one = Number { sign: 1, digits: "1", point: 1 }
const ten_million = Number { sign: 1, digits: "1", point: 8 }

fn read_plain(text: Str) -> Number? {
  written = try decimal.split(text)
  (digits, scale) = written.significant()
  if digits.is_empty() { return zero }
  Number { sign: if written.is_negative { -1 } else { 1 }, point: scale + digits.size, digits }
}

// Reads "0.001", "1e-3" or "0.1%".
pub fn read_number(cell: Str) -> Number? {
  number = try read_plain(cell.strip_suffix("%") else return read_plain(cell))
  if number == zero { zero } else { Number { ..number, point: number.point - 2 } }
}

pub fn Number.is_below(self, other: Number) -> Bool {
  if @sign != other.sign { return @sign < other.sign }
  own = (@point, @digits[..])
  others = (other.point, other.digits[..])
  if @sign < 0 { others < own } else { own < others }
}

fn Number.is_whole(self) -> Bool { @digits.size <= @point }

fn Number.is_from_zero_to(self, most: Number) -> Bool { @sign >= 0 and not most.is_below(self) }

// The number without its point, once it's cut off at this many places.
fn Number.cut_at(self, places: Int) -> Int {
  var total = 0
  for at in 0..@point + places {
    total = total * 10 + Int((@digits.bytes.get(at) else '0') - '0')
  }

  total
}

// The same, but to the nearest, with a half going up.
fn Number.rounded_at(self, places: Int) -> Int { (@cut_at(places + 1) + 5) / 10 }

pub fn read_score(cell: Str) -> Score? {
  number = try read_number(cell)
  if number.is_from_zero_to(one) { number.rounded_at(6) } else { none }
}

pub fn read_seconds(cell: Str) -> Milliseconds? {
  number = try read_plain(cell)
  if not number.is_from_zero_to(ten_million) { return none }
  max(1, number.rounded_at(3))
}

pub fn is_whole_number(cell: Str) -> Bool { read_plain(cell) is some(number) and number.is_whole() }
