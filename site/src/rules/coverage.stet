// Which regions of settings a method's search reached, and which it barely touched.
import ./brush { Span }
import ./configs { Config, winner }
import ./runs { Method, Score }
import ./settings { Setting }

// A region with fewer tries than this is barely explored.
pub const explored_tries = 3

// Splits an axis into its quarters, from low to high, and leaves out any that has no value.
pub fn quarters(setting: Setting) -> List<Span> {
  spec n = setting.values.size
  claim result.size == min(4, n) and result[0].from == 0 and result[result.size - 1].to == n
  claim every i in 1..result.size { result[i].from == result[i - 1].to }

  // Of n values, number i is in quarter 4i/n.
  claim every span in result {
    every i in 0..n { span.has(i) == (4 * i / n == 4 * span.from / n) }
  }

  levels = setting.levels()
  if levels < 4 {
    return List.filled_by(levels, i => Span { from: i, to: i + 1 })
  }

  List.filled_by(4, i => Span {
    from: (i * levels).ceil_div(4),
    to: ((i + 1) * levels).ceil_div(4),
  })
}

// A map's rows, from low to high. A log's only setting is on both sides, and its map is one row.
pub fn rows_of(across: Setting, up: Setting) -> List<Span> {
  claim result[0].from == 0 and result[result.size - 1].to == up.values.size
  claim if up.place == across.place { result.size == 1 } else { result == quarters(up) }

  if up.place == across.place { [Span.whole(up)] } else { quarters(up) }
}

fn is_within(config: Config, setting: Setting, span: Span) -> Bool {
  span.has(config.recipe.settings.level(setting))
}

// A quarter of one axis, crossed with a quarter of another.
pub data Cell { across: Span, up: Span, tries: Int, best: Score? }

pub fn Cell.is_barely_explored(self) -> Bool {
  claim result == (@tries < 3)

  @tries < explored_tries
}

// One method's cells, in reading order: the top row is the highest quarter of `up`.
pub fn cells(configs: [Config], method: Method, across: Setting, up: Setting) -> List<Cell> {
  spec wide = quarters(across).size
  spec high = rows_of(across, up).size
  claim result.size == wide * high
  claim every i, cell in result {
    cell.across == quarters(across)[i % wide]
      and cell.up == rows_of(across, up)[high - 1 - i / wide]
  }

  // A try counts once however many seeds it had, and however they ended.
  claim every cell in result {
    cell.tries == configs.count(
      it => it.recipe.method == method and is_in(it, across, cell.across) and is_in(it, up, cell.up)
    )
  }

  own = configs.filter(config => config.recipe.method == method)
  (columns, rows) = (quarters(across), rows_of(across, up))
  List.filled_by(columns.size * rows.size, i => {
    cell_of(own, across, columns[i % columns.size], up, rows[rows.size - 1 - i / columns.size])
  })
}

fn cell_of(own: [Config], across: Setting, column: Span, up: Setting, row: Span) -> Cell {
  claim result.across == column and result.up == row
  claim result.tries == own.count(it => is_in(it, across, column) and is_in(it, up, row))

  inside = own.filter(it => is_within(it, across, column) and is_within(it, up, row))
  best = if winner(inside) is some(at) { inside[at].validation() } else { none }
  Cell { across: column, up: row, tries: inside.size, best }
}

// A stretch of one axis, in each quarter of which a method was barely tried.
pub data BlindSpot { method: Method, setting: Setting, span: Span, tries: Int }

pub fn blind_spots(configs: [Config], method: Method, setting: Setting) -> List<BlindSpot> {
  // A quarter is marked if it had fewer than 3 tries, and only then.
  claim every quarter in quarters(setting) {
    (tries_in(configs, method, setting, quarter) < 3)
      == result.any(spot => spot.span.overlaps(quarter))
  }

  claim every spot in result {
    spot.method == method
      and spot.setting == setting
      and spot.tries == tries_in(configs, method, setting, spot.span)
  }

  var found = List<BlindSpot>()
  for span in quarters(setting) {
    tries = configs.count(it => it.recipe.method == method and is_within(it, setting, span))
    if tries >= explored_tries { continue }
    if edit found.last() is some(spot) and spot.span.to == span.from {
      spot.span = Span { from: spot.span.from, to: span.to }
      spot.tries += tries
    } else {
      found.push(BlindSpot { method, setting, span, tries })
    }
  }

  found
}

spec fn tries_in(configs: [Config], method: Method, setting: Setting, span: Span) -> Int {
  configs.count(it => it.recipe.method == method and is_in(it, setting, span))
}

spec fn is_in(config: Config, setting: Setting, span: Span) -> Bool {
  span.from <= config.recipe.settings.level(setting) < span.to
}
