// How numbers are written on the page.
import decimal
import ../rules/curves { Measure }
import ../rules/runs { second }

pub const minute = 60 * second
pub const hour = 60 * minute

// Writes a count of tenths, hundredths or the like, which has `places` places. Zeros at the end of
// them are left out, down to `least` places.
fn decimals(count: Int, places: decimal.Places, least: Int = 0) -> Text {
  if places > least and count % 10 == 0 { return decimals(count / 10, places - 1, least: least) }
  decimal.text(count, places)
}

// One percent, as a score.
pub const one_point = 10_000

// A score as an exact number of percent, as in "50" or "33.3". Every score is written by this.
pub fn in_percent(score: Int, least_places: Int = 0) -> Text {
  decimals(score, 4, least: least_places)
}

// A score to the nearest hundredth of a percent, as it's shown, but still in millionths.
pub fn as_shown(score: Int) -> Int { (score + 50) / 100 * 100 }

// A score as it's shown, as in "87.50%".
pub fn percent(score: Int) -> Text { "{in_percent(as_shown(score), least_places: 2)}%" }

// The same, but with all four places where two would lose some of it.
pub fn exact_percent(score: Int) -> Text {
  "{in_percent(score, least_places: if score == as_shown(score) { 2 } else { 4 })}%"
}

// A difference between two scores.
pub fn points(margin: Int) -> Text {
  "{in_percent(as_shown(margin.abs()), least_places: 2)} points"
}

// A chance, as a whole percent that's only 0 or 100 if it really is.
pub fn share(chance: F64) -> Text {
  if 1e-9 < chance < 0.005 { return "under 1%" }
  if 0.995 <= chance < 1.0 - 1e-9 { return "over 99%" }
  "{(chance * 100.0).round().to_int_clamped(0, 100)}%"
}

pub fn tries_text(tries: Int) -> Text { tries.with_noun("try", "tries") }

// A time as an exact number of seconds, as in "60" or "12.346".
pub fn in_seconds(milliseconds: Int) -> Text { decimals(milliseconds, 3) }

// Minutes lose their tenths where they would round to "10.0 min", and give way to hours where they
// would round to "60 min".
const whole_minutes_from = 10 * minute - minute / 20
const hours_from = hour - minute / 2

pub fn time_text(milliseconds: Int) -> Text {
  if milliseconds < minute { return "{in_seconds(to_three_digits(milliseconds))} s" }
  if milliseconds < whole_minutes_from { return "{to_a_tenth(milliseconds, minute)} min" }
  if milliseconds < hours_from { return "{(milliseconds + minute / 2) / minute} min" }
  "{to_a_tenth(milliseconds, hour)} h"
}

fn to_a_tenth(milliseconds: Int, unit: Int) -> Text { (F64(milliseconds) / F64(unit)).to_fixed(1) }

fn to_three_digits(count: Int) -> Int {
  step = 10.pow(max(0, "{count}".size - 3))
  (count + step / 2) / step * step
}

pub fn budget_text(budget: Int, measure: Measure) -> Text {
  match measure {
    :tries => tries_text(budget)
    :time => time_text(budget)
  }
}

pub table measure_label(measure: Measure) -> Str {
  :tries => "Tries"
  :time  => "GPU time"
}

pub table equal_what(measure: Measure) -> Str {
  :tries => "equal tries"
  :time  => "equal GPU time"
}

// Joins names as "A", "A and B" or "A, B and C".
pub fn listed(names: [Text]) -> Text {
  last = names.last() else return ""
  if names.size == 1 { last } else { "{names[..names.size - 1].join(", ")} and {last}" }
}

expect [900_449, 900_450, 999_999].map(percent) == ["90.04%", "90.05%", "100.00%"]
expect [0, 1, 333_000, 1_000_000].map(it => in_percent(it)) == ["0", "0.0001", "33.3", "100"]

expect [0, 875_000, 875_001, 50, 1_000_000].map(exact_percent)
  == ["0.00%", "87.50%", "87.5001%", "0.0050%", "100.00%"]

expect points(-16_700) == "1.67 points"

expect [59, 60, 90, 599, 3569, 3570, 9000].map(seconds => time_text(seconds * 1000))
  == ["59 s", "1.0 min", "1.5 min", "10 min", "59 min", "1.0 h", "2.5 h"]

expect [0, 1, 120, 999, 1004, 1005, 9995, 12_349, 12_350, 59_999].map(time_text)
  == ["0 s", "0.001 s", "0.12 s", "0.999 s", "1 s", "1.01 s", "10 s", "12.3 s", "12.4 s", "60 s"]

expect listed(["A", "B", "C"]) == "A, B and C" and listed(["A"]) == "A"
expect [0.0, 0.004, 0.126, 0.996, 1.0].map(share) == ["0%", "under 1%", "13%", "over 99%", "100%"]
