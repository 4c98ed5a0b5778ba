// One drag along an axis. It slides the brush if it begins inside one, and otherwise draws a new
// one.
import ../rules/brush { Span }
import ../rules/settings { Setting }

// A press that strays fewer pixels than this is a click.
const least_drag = 8.0

pub data Drag {
  setting: Setting,
  // The pointer that began it. A second finger is ignored.
  pointer: Int,
  first_x: F64,
  first_level: Int,
  // The axis's span before the drag, to go back to if it's called off.
  before: Span,
  has_moved: Bool = false,
}

fn Drag.is_sliding(self) -> Bool {
  @before != Span.whole(@setting) and @before.has(@first_level)
}

// The span to show now that the pointer is `x` pixels along an axis of this width.
pub fn Drag.move_to(edit self, x: F64, width: F64) -> Span {
  if (x - @first_x).abs() >= least_drag { @has_moved = true }
  if not @has_moved { return @before }
  level = level_at(x / width, @setting)
  if @is_sliding() {
    @before.moved(level - @first_level, @setting)
  } else {
    Span.between(@first_level, level)
  }
}

// A click beside a brush clears it.
pub fn Drag.drop_at(edit self, x: F64, width: F64) -> Span {
  span = @move_to(x, width)
  if @has_moved or @is_sliding() { span } else { Span.whole(@setting) }
}

// `place` runs from 0 to 1 along the axis, and may be past either end.
pub fn level_at(place: F64, setting: Setting) -> Int {
  (place * F64(setting.levels())).floor().to_int_clamped(0, setting.levels() - 1)
}
