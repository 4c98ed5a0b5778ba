import ./labs/cast { InventedMethod, InventedSetting }

const log = Log { methods: cast.methods, settings: cast.axes, runs: [] }

type Rung = Int where 0 <= it < 24

test "a brush reads back as it was written" (
  spans: List<(InventedSetting, Rung, Rung)>,
  hidden: List<InventedMethod>,
) {
  var brush = Brush()
  for (it, one, other) in spans { brush.set(it.setting(), Span.between(one, other)) }
  for it in hidden { brush.show(it.method(), false) }
  again = read_brush(brush_text(brush, log), log)
  expect log.settings.all(setting => again.span(setting) == brush.span(setting))
  expect log.methods.all(method => again.shows(method) == brush.shows(method))
}

expect brush_text(
  read_brush("batch.0.9-width.3.3-depth.1.2-dropout.2.5-without.x-.-batch.1", log),
  log,
) == "dropout.2.5"
