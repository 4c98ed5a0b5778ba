// Which of an axis's values get a label, and how much room each has.
import ../rules/coverage { quarters }
import ../rules/settings { Setting }
import ./values { value_text }

// A label is centered at `at`. Both that and `width` are shares of the axis.
pub data AxisLabel { key level: Int, text: Text, at: F64, width: F64 }

// An axis with no more values than this labels them all.
const few_values = 6

// A text's share of the room grows with its length up to this, so a long one can't starve a short
// one.
const longest_claim = 10

// Neighbors share the gap between them, so they can't overlap however long they are.
pub fn axis_labels(setting: Setting) -> List<AxisLabel> {
  count = setting.levels()
  levels = if count <= few_values {
    List.filled_by(count, level => level)
  } else {
    Set.of(quarters(setting).map(it => it.from) + [count - 1]).keys()
  }

  weights =
    levels.map(level => F64(2 + min(value_text(setting, level).char_count(), longest_claim)))
  List.filled_by(levels.size, i => {
    var width = 1.0
    for beside in [i - 1, i + 1] {
      gap = F64((Int(levels.get(beside) else continue) - levels[i]).abs()) / F64(count)
      width = min(width, 2.0 * gap * weights[i] / (weights[i] + weights[beside]))
    }

    AxisLabel {
      level: levels[i],
      text: value_text(setting, levels[i]),
      at: (F64(levels[i]) + 0.5) / F64(count),
      width,
    }
  })
}
