// Which of an axis's values get a label, and how much room each has.
import ../rules/coverage { quarters }
import ../rules/settings { Setting }
import ./labels { Label, Labels }
import ./values { value_text }

// An axis with no more values than this labels them all.
const few_values = 6

// A text's share of the room grows with its length up to this, so a long one can't starve a short
// one.
const longest_claim = 10

pub fn axis_labels(setting: Setting) -> Labels {
  count = setting.levels()
  levels = if count <= few_values {
    List.filled_by(count, level => level)
  } else {
    Set.of(quarters(setting).map(it => it.from) + [count - 1]).keys()
  }

  all = levels.map(level => {
    Label { level, text: value_text(setting, level), at: (F64(level) + 0.5) / F64(count) }
  })

  Labels.of(setting, all, i => room_of(all, i, count))
}

// Neighbors share the gap between them, so they can't overlap however long they are.
fn room_of(all: [Label], i: Int, levels: Int) -> F64 {
  var room = 1.0
  for beside in [i - 1, i + 1] {
    (own, other) = (all[i], all.get(beside) else continue)
    gap = F64((other.level - own.level).abs()) / F64(levels)
    room = min(room, 2.0 * gap * weight(own) / (weight(own) + weight(other)))
  }

  room
}

fn weight(label: Label) -> F64 { F64(2 + min(label.text.char_count(), longest_claim)) }
