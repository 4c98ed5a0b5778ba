// The part of the settings that a reader has chosen to look at.
import ./configs { Config }
import ./runs { Method, Recipe }
import ./settings { Setting }

// The levels from `from` up to but not including `to`.
pub data Span { from: Int, to: Int } where 0 <= from < to <= 24

pub fn Span.whole(setting: Setting) -> Span { Span { from: 0, to: setting.levels } }

pub fn Span.has(self, level: Int) -> Bool { @from <= level < @to }

pub fn Span.overlaps(self, other: Span) -> Bool { @from < other.to and other.from < @to }

// Covers two levels and all between them, whichever is the lower.
pub fn Span.between(one: Int, other: Int) -> Span {
  Span { from: min(one, other), to: max(one, other) + 1 }
}

// Slides the span along an axis, and stops at its ends.
pub fn Span.moved(self, by: Int, setting: Setting) -> Span {
  require @to <= setting.levels

  claim result.to - result.from == @to - @from and result.to <= setting.levels

  step = by.clamp(-@from, setting.levels - @to)
  Span { from: @from + step, to: @to + step }
}

pub fn Span.text(self, setting: Setting) -> Text {
  (lowest, highest) = (setting.value_text(@from), setting.value_text(@to - 1))
  if lowest == highest { lowest } else { "{lowest} to {highest}" }
}

// A brush knows only recipes, so it can't pick tries by how well they went.
pub type Brush { spans: Map<Setting, Span> = Map(), hidden: Set<Method> = Set() }
  claim every setting, span in @spans { span.to <= setting.levels }

pub fn Brush.new() -> Brush { Brush {} }

pub fn Brush.span(self, setting: Setting) -> Span { @spans.get(setting) else Span.whole(setting) }

pub fn Brush.narrows(self, setting: Setting) -> Bool { @span(setting) != Span.whole(setting) }

pub fn Brush.narrows_any(self) -> Bool { Setting.all.any(setting => @narrows(setting)) }

// A span that runs off its axis is ignored.
pub fn Brush.set(edit self, setting: Setting, span: Span) {
  if span.to <= setting.levels { @spans[setting] = span }
}

pub fn Brush.clear_spans(edit self) { @spans.clear() }

pub fn Brush.shows(self, method: Method) -> Bool { not @hidden.has(method) }

pub fn Brush.show(edit self, method: Method, is_shown: Bool) {
  if is_shown { _ = @hidden.swap_remove(method) } else { @hidden.add(method) }
}

pub fn Brush.keeps(self, recipe: Recipe) -> Bool {
  @shows(recipe.method)
    and Setting.all.all(setting => @span(setting).has(recipe.settings.level(setting)))
}

// A configuration is kept whole or not at all, and a failed one like any other.
pub fn Brush.select(self, configs: [Config]) -> List<Config> {
  configs.filter(config => @keeps(config.recipe))
}
