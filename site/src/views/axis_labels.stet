// Which of an axis's values get a label, and how much room each has.
import ../opened/numbers { read_number }
import ../rules/coverage { quarters }
import ../rules/settings { Setting }

// A label is centered at `at`. Both that and `width` are shares of the axis.
pub data AxisLabel { key level: Int, text: Text, at: F64, width: F64 }

// An axis with no more values than this labels them all.
const few_values = 6

// A text's share of the room grows with its length up to this, so a long one can't starve a short
// one.
const longest_claim = 10

// A label that doesn't fit loses its end, which would turn 5.1612e-05 into 5.16. So a name that's a
// long number loses its middle instead, unless its start shows its size.
pub fn short_text(setting: Setting, level: Int) -> Text {
  text = setting.value_text(level)
  if setting.is_rounded { return text }
  number = read_number(text) else return text
  is_plain = not text.lower_ascii().has('e') and not text.has('%') and -2 <= number.point <= 3
  if text.size <= 9 or number.sign == 0 or is_plain { return text }
  (sign, digits) = (if number.sign < 0 { "-" } else { "" }, number.digits)
  second = if digits.size > 1 { ".{digits[1..2]}" } else { "" }
  "{sign}{digits[..1]}{second}{if digits.size > 2 { "…" } else { "" }}e{number.point - 1}"
}

// Neighbors share the gap between them, so they can't overlap however long they are.
pub fn axis_labels(setting: Setting) -> List<AxisLabel> {
  count = setting.levels()
  levels = if count <= few_values {
    List.filled_by(count, level => level)
  } else {
    Set.of(quarters(setting).map(it => it.from) + [count - 1]).keys()
  }

  weights =
    levels.map(level => F64(2 + min(short_text(setting, level).char_count(), longest_claim)))
  List.filled_by(levels.size, i => {
    var width = 1.0
    for beside in [i - 1, i + 1] {
      gap = F64((Int(levels.get(beside) else continue) - levels[i]).abs()) / F64(count)
      width = min(width, 2.0 * gap * weights[i] / (weights[i] + weights[beside]))
    }

    AxisLabel {
      level: levels[i],
      text: short_text(setting, levels[i]),
      at: (F64(levels[i]) + 0.5) / F64(count),
      width,
    }
  })
}
