// The part of the settings that a reader has chosen to look at.
import ./configs { Config }
import ./runs { Method, Recipe }
import ./settings { Setting }

// The levels from `from` up to but not including `to`.
pub data Span { from: Int, to: Int } where 0 <= from < to

pub fn Span.whole(setting: Setting) -> Span { Span { from: 0, to: setting.levels() } }

pub fn Span.has(self, level: Int) -> Bool { @from <= level < @to }

pub fn Span.overlaps(self, other: Span) -> Bool { @from < other.to and other.from < @to }

// Covers two levels and all between them, whichever is the lower.
pub fn Span.between(one: Int, other: Int) -> Span {
  Span { from: min(one, other), to: max(one, other) + 1 }
}

// Slides the span along an axis, and stops at its ends.
pub fn Span.moved(self, by: Int, setting: Setting) -> Span {
  require @to <= setting.levels()

  claim result.to - result.from == @to - @from and result.to <= setting.levels()

  step = by.clamp(-@from, setting.levels() - @to)
  Span { from: @from + step, to: @to + step }
}

// A brush knows only recipes, so it can't pick tries by how well they went. It has a span, under
// the setting's place, for just the axes that it narrows.
pub type Brush { spans: Map<Size, Span> = Map(), hidden: List<Method> = [] }

pub fn Brush.new() -> Brush {
  claim every recipe: Recipe { result.keeps(recipe) }

  Brush {}
}

pub fn Brush.span(self, setting: Setting) -> Span {
  @spans.get(setting.place) else Span.whole(setting)
}

pub fn Brush.narrows(self, setting: Setting) -> Bool { @span(setting) != Span.whole(setting) }

pub fn Brush.narrows_any(self) -> Bool { not @spans.is_empty() }

// A span that runs off its axis is ignored.
pub fn Brush.set(edit self, setting: Setting, span: Span) {
  claim @span(setting) == if span.to <= setting.levels() { span } else { old @span(setting) }
  claim every other: Setting {
    other.place == setting.place or @span(other) == old @span(other)
  }

  claim every method: Method { @shows(method) == old @shows(method) }

  if span == Span.whole(setting) {
    _ = @spans.swap_remove(setting.place)
  } else if span.to <= setting.levels() {
    @spans[setting.place] = span
  }
}

pub fn Brush.clear_spans(edit self) {
  claim every recipe: Recipe { @keeps(recipe) == old @shows(recipe.method) }

  @spans.clear()
}

pub fn Brush.shows(self, method: Method) -> Bool { not @hidden.has(method) }

pub fn Brush.show(edit self, method: Method, is_shown: Bool) {
  claim every other: Method {
    @shows(other) == if other == method { is_shown } else { old @shows(other) }
  }

  claim every setting: Setting { @span(setting) == old @span(setting) }

  @hidden.retain(other => other != method)
  if not is_shown { @hidden.push(method) }
}

pub fn Brush.keeps(self, recipe: Recipe) -> Bool {
  claim result == is_inside(recipe, self)

  @shows(recipe.method) and @spans.all((place, span) => {
    recipe.settings.levels.get(place) is some(level) and span.has(level)
  })
}

pub spec fn is_inside(recipe: Recipe, brush: Brush) -> Bool {
  levels = recipe.settings.levels
  brush.shows(recipe.method) and every place, span in brush.spans {
    place < levels.size and span.from <= levels[place] < span.to
  }
}

// A brush that was drawn on a log's axes keeps just what their spans show, narrowed or not.
pub proof fn keeps_what_spans_show(brush: Brush, recipe: Recipe, settings: [Setting]) {
  require recipe.settings.fit(settings)
  require every place, _ in brush.spans { settings.any(setting => setting.place == place) }

  claim brush.keeps(recipe)
    == (brush.shows(recipe.method) and every setting in settings {
      brush.span(setting).from <= recipe.settings.level(setting) < brush.span(setting).to
    })
}

pub fn Brush.select(self, configs: [Config]) -> List<Config> {
  // A configuration is kept whole or not at all, and a failed one like any other.
  claim identical(result, configs.filter(config => is_inside(config.recipe, self)))

  // Only the reader can hide a try.
  claim if not @narrows_any() and every method: Method { @shows(method) } {
    identical(result, configs)
  }

  configs.filter(config => @keeps(config.recipe))
}
