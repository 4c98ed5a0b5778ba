// How a brush is written in the page's address, as in "width.0.6-without.heron".
import ./rules/brush { Brush, Span }
import ./rules/runs { Log }

pub fn brush_text(brush: Brush, log: Log) -> Text {
  spans = log.settings.filter(setting => brush.narrows(setting)).map(setting => {
    "{setting.name}.{brush.span(setting).from}.{brush.span(setting).to}"
  })

  hidden = log.methods.filter(method => not brush.shows(method)).map(it => "without.{it.name}")
  (spans + hidden).join("-")
}

// An address can be cut short or edited by hand, so a part that makes no sense is skipped.
pub fn read_brush(text: Str, log: Log) -> Brush {
  var brush = Brush()
  for part in text.split('-') {
    match part.split('.').list() {
      ["without", name] =>
        brush.show(log.methods.first_where(it => it.name == name) else continue, false)
      [name, from, to] => brush.set(
        log.settings.first_where(it => it.name == name) else continue,
        read_span(from, to) else continue,
      )
      else => {}
    }
  }

  brush
}

fn read_span(from_text: Str, to_text: Str) -> Span? {
  (from, to) = (try from_text.to_int(), try to_text.to_int())
  if 0 <= from < to { Span { from, to } } else { none }
}
