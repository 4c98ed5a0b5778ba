// A row of labels that are never cut short. Each is hidden while the row is too narrow for it. The
// style sheet sees to that, so nothing is measured, and all widths here are in digits (CSS's `ch`).
import ./labels { Label, Labels }
import ./scales { across }

// The widths at which a row can gain labels. whole_labels.css has a rule for each.
const row_widths: List<Int> = [12, 16, 20, 24, 28, 32, 36, 40, 44, 48, 56, 64, 80, 112]

// A label hangs over the row's end by no more than this, and moves inward if it has to.
const overhang = 2.0

// These err on the wide side for common fonts, and cover a number and "not set".
table character_width(character: u8) -> F64 {
  '.' or ' ' => 0.5
  '-' or 't' => 0.75
  '+' or 'E' => 1.35
  '%'        => 1.6
  else       => 1.0
}

pub fn text_width(text: Str) -> F64 { text.bytes.sum(it => character_width(it)) }

fn edges_of(label: Label, row_width: F64, padding: F64) -> (F64, F64) {
  width = text_width(label.text) + 2.0 * padding
  left = max(-overhang, min(label.at * row_width - width / 2.0, row_width + overhang - width))
  (left, left + width)
}

// The least width of row at which each label is shown, if there is one. The labels go from left to
// right, and two that are apart stay so as the row grows.
fn least_widths(labels: [Label], padding: F64, clipped_from: F64? = none) -> List<Int?> {
  var least = List<Int?>.filled(labels.size, none)

  // The two ends get room first, and then every other label.
  turns = List.filled_by(labels.size, i => i).sorted_by(i => (0 < i < labels.size - 1, i % 2))
  for row_width in row_widths {
    edges = labels.map(label => edges_of(label, F64(row_width), padding))
    end = clipped_from.map(share => share * F64(row_width)) else (F64(row_width) + overhang)
    for i in turns {
      if least[i] is not none or edges[i].1 > end + 1e-9 { continue }
      is_clear = turns.all(j => least[j] is none or edges[min(i, j)].1 <= edges[max(i, j)].0)
      if is_clear { least[i] = row_width }
    }
  }

  least
}

// `padding` is kept clear on each side of a label. They stop short of the clipped labels, which the
// caller draws in the same row.
pub view WholeLabels(labels: Labels, padding: F64) {
  <div class="whole-labels" style.--padding="{padding}ch" style.--overhang="{overhang}ch">
    for i, least in least_widths(labels.whole, padding, clipped_from: labels.clipped_from()) key i {
      (row_width, label) = (least else continue, labels.whole[i])
      <span class="from-{row_width}" style.--at="{across(label.at)}cqw">{label.text}</span>
    }
  </div>
}
