import ./labs/cast { InventedMethod }

const log = Log { methods: cast.methods, runs: [] }

test "a brush reads back as it was written" (
  spans: List<(Setting, Span)>,
  hidden: List<InventedMethod>,
) {
  var brush = Brush()
  for (setting, span) in spans { brush.set(setting, span) }
  for it in hidden { brush.show(it.method(), false) }
  again = read_brush(brush_text(brush, log), log)
  expect Setting.all.all(setting => again.span(setting) == brush.span(setting))
  expect log.methods.all(method => again.shows(method) == brush.shows(method))
}

expect brush_text(
  read_brush("batch.0.9-width.3.3-depth.1.2-dropout.2.5-without.x-.-batch.1", log),
  log,
) == "dropout.2.5"
