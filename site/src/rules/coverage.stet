// Which regions of settings a method's search reached, and which it barely touched.
import ./brush { Span }
import ./configs { Config, winner }
import ./runs { Method, Score }
import ./settings { Setting }

// A region with fewer tries than this is barely explored.
pub const explored_tries = 3

// Splits an axis into four equal parts, from low to high.
pub fn quarters(setting: Setting) -> List<Span> {
  size = setting.levels / 4
  List.filled_by(4, i => Span { from: i * size, to: (i + 1) * size })
}

fn is_within(config: Config, setting: Setting, span: Span) -> Bool {
  span.has(config.recipe.settings.level(setting))
}

// A quarter of one axis, crossed with a quarter of another.
pub data Cell { across: Span, up: Span, tries: Int, best: Score? }

pub fn Cell.is_barely_explored(self) -> Bool { @tries < explored_tries }

// One method's sixteen cells, in reading order: the top row is the highest quarter of `up`.
pub fn cells(configs: [Config], method: Method, across: Setting, up: Setting) -> List<Cell> {
  own = configs.filter(config => config.recipe.method == method)
  var found = List<Cell>()
  for row in quarters(up).reversed() {
    for column in quarters(across) {
      inside = own.filter(it => is_within(it, across, column) and is_within(it, up, row))
      best = if winner(inside) is some(at) { inside[at].validation() } else { none }
      found.push(Cell { across: column, up: row, tries: inside.size, best })
    }
  }

  found
}

// A stretch of one axis, in each quarter of which a method was barely tried.
pub data BlindSpot { method: Method, setting: Setting, span: Span, tries: Int }

pub fn blind_spots(configs: [Config], method: Method, setting: Setting) -> List<BlindSpot> {
  var found = List<BlindSpot>()
  for span in quarters(setting) {
    tries = configs.count(it => it.recipe.method == method and is_within(it, setting, span))
    if tries >= explored_tries { continue }
    if edit found.last() is some(spot) and spot.span.to == span.from {
      spot.span = Span { from: spot.span.from, to: span.to }
      spot.tries += tries
    } else {
      found.push(BlindSpot { method, setting, span, tries })
    }
  }

  found
}
