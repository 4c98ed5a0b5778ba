// How a brush is written in the page's address, as in "width.0.6-without.heron".
import ./rules/brush { Brush, Span }
import ./rules/runs { Method }
import ./rules/settings { Setting }

pub fn brush_text(brush: Brush) -> Text {
  spans = Setting.all.filter(setting => brush.narrows(setting)).map(setting => {
    "{setting.name}.{brush.span(setting).from}.{brush.span(setting).to}"
  })

  hidden = Method.all.filter(method => not brush.shows(method)).map(it => "without.{it.name}")
  (spans + hidden).join("-")
}

// An address can be cut short or edited by hand, so a part that makes no sense is skipped.
pub fn read_brush(text: Str) -> Brush {
  var brush = Brush()
  for part in text.split('-') {
    match part.split('.').list() {
      ["without", name] => brush.show(Method.from_name(name) else continue, false)
      [name, from, to] =>
        brush.set(Setting.from_name(name) else continue, read_span(from, to) else continue)
      else => {}
    }
  }

  brush
}

fn read_span(from_text: Str, to_text: Str) -> Span? {
  (from, to) = (try from_text.to_int(), try to_text.to_int())
  if 0 <= from < to <= 24 { Span { from, to } } else { none }
}

test "a brush reads back as it was written" (spans: List<(Setting, Span)>, hidden: List<Method>) {
  var brush = Brush()
  for (setting, span) in spans { brush.set(setting, span) }
  for method in hidden { brush.show(method, false) }
  again = read_brush(brush_text(brush))
  expect Setting.all.all(setting => again.span(setting) == brush.span(setting))
  expect Method.all.all(method => again.shows(method) == brush.shows(method))
}

expect brush_text(read_brush("batch.0.9-width.3.3-depth.1.2-dropout.2.5-without.x-.-batch.1"))
  == "dropout.2.5"
