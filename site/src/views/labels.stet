// The labels of a setting's values along an axis or a map, sorted by how they're made to fit.
import ../rules/settings { Setting }
import ./values { is_kept_whole }

// A label is centered at `at`, which is a share of its row.
pub data Label { key level: Int, text: Text, at: F64 }

// A label that's cut short to its `room`, which is a share of the row too.
pub data ClippedLabel { label: Label, room: F64 }

// Both go from low to high, and the whole labels come before the clipped ones.
pub data Labels { whole: List<Label>, clipped: List<ClippedLabel> }

// `room_of` is given the position in `all` of each label that can be cut short.
pub fn Labels.of(setting: Setting, all: [Label], room_of: fn(Int) -> F64) -> Labels {
  var labels = Labels { whole: [], clipped: [] }
  for i, label in all {
    if is_kept_whole(setting, label.level) {
      labels.whole.push(label)
    } else {
      labels.clipped.push(ClippedLabel { label, room: room_of(i) })
    }
  }

  labels
}

// Where the room of the clipped labels begins, if there are any.
pub fn Labels.clipped_from(self) -> F64? { @clipped.first().map(it => it.label.at - it.room / 2.0) }
