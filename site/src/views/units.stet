// How numbers are written on the page.
import ../rules/curves { Measure }

// A score, to the nearest hundredth of a percent.
pub fn percent(score: Int) -> Text { "{hundredths(score)}%" }

// A score as a number of percent, with just the places that it needs, as in "50" or "33.3".
pub fn in_percent(score: Int) -> Text {
  var places = (score % 10_000).zero_pad(4)
  while places.ends_with("0") { places.truncate(places.size - 1) }
  if places.is_empty() { "{score / 10_000}" } else { "{score / 10_000}.{places}" }
}

// A difference between two scores.
pub fn points(margin: Int) -> Text { "{hundredths(margin.abs())} points" }

// A score as it's shown, but still in millionths.
pub fn as_shown(millionths: Int) -> Int { (millionths + 50) / 100 * 100 }

fn hundredths(millionths: Int) -> Text {
  rounded = as_shown(millionths) / 100
  "{rounded / 100}.{(rounded % 100).zero_pad(2)}"
}

// A chance, as a whole percent that's only 0 or 100 if it really is.
pub fn share(chance: F64) -> Text {
  if 1e-9 < chance < 0.005 { return "under 1%" }
  if 0.995 <= chance < 1.0 - 1e-9 { return "over 99%" }
  "{(chance * 100.0).round().to_int_clamped(0, 100)}%"
}

pub fn tries_text(tries: Int) -> Text { tries.with_noun("try", "tries") }

pub fn time_text(seconds: Int) -> Text {
  if seconds < 60 { return "{seconds} s" }
  if seconds < 597 { return "{(F64(seconds) / 60.0).to_fixed(1)} min" }
  if seconds < 3570 { return "{(seconds + 30) / 60} min" }
  "{(F64(seconds) / 3600.0).to_fixed(1)} h"
}

pub fn budget_text(budget: Int, measure: Measure) -> Text {
  match measure {
    :tries => tries_text(budget)
    :time => time_text(budget)
  }
}

pub table equal_what(measure: Measure) -> Str {
  :tries => "equal tries"
  :time  => "equal GPU time"
}

// Joins names as "A", "A and B" or "A, B and C".
pub fn listed(names: [Text]) -> Text {
  last = names.last() else return ""
  if names.size == 1 { last } else { "{names[..names.size - 1].join(", ")} and {last}" }
}

expect [900_449, 900_450, 999_999].map(percent) == ["90.04%", "90.05%", "100.00%"]
expect [0, 1, 333_000, 1_000_000].map(in_percent) == ["0", "0.0001", "33.3", "100"]
expect points(-16_700) == "1.67 points"

expect [59, 90, 599, 3569, 3570, 9000].map(time_text)
  == ["59 s", "1.5 min", "10 min", "59 min", "1.0 h", "2.5 h"]

expect listed(["A", "B", "C"]) == "A, B and C" and listed(["A"]) == "A"
expect [0.0, 0.004, 0.126, 0.996, 1.0].map(share) == ["0%", "under 1%", "13%", "over 99%", "100%"]
