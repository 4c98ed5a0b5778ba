// For two settings at a time, a map of how often each method was tried in each region. The maps
// count every try, since a region that's only been brushed away wasn't left unexplored.
import icons { Icon }
import ../rules/brush { Span }
import ../rules/coverage { Cell, cells, explored_tries, quarters }
import ../rules/runs { Method }
import ../rules/settings { Setting }
import ../study
import ./labels { Label, Labels }
import ./units { listed, percent, tries_text }
import ./values { span_text, value_text }
import ./whole_labels { WholeLabels, text_width }

// The chosen settings go by their columns, so they stay chosen in any log that has them.
var across_column = "learning_rate"
var up_column = "width"

fn chosen_among(settings: [Setting], column: Str) -> Setting {
  settings.first_where(it => it.column == column) else settings[0]
}

live across = chosen_among(study.log.settings, @across_column)
live others = study.log.settings.filter(it => it.place != @across.place)
live has_rows = not @others.is_empty()
live up = if @has_rows { chosen_among(@others, @up_column) } else { @across }

// Choosing the setting that the other side has swaps the two.
fn choose_across(column: Text) {
  @up_column = if column == @up.column { @across.column } else { @up.column }
  @across_column = column
}

fn choose_up(column: Text) {
  @across_column = if column == @across.column { @up.column } else { @across.column }
  @up_column = column
}

live shown_methods = study.log.methods.filter(method => study.brush.shows(method))

pub view CoverageMaps() {
  <section class="panel coverage" aria-labelledby="coverage-title">
    <header>
      <h2 id="coverage-title">"Where the searches barely looked"</h2>
      if @has_rows {
        <div class="row">
          <SettingChoice label="Across" chosen={@across.column} on.choose={choose_across(value)}/>
          <SettingChoice label="Up" chosen={@up.column} on.choose={choose_up(value)}/>
        </div>
      }
    </header>
    <p class="caption">
      "Each region has its number of tries and its best score, whatever is brushed. It's hatched if it "
      "had fewer than {explored_tries} tries. Press one to brush it."
    </p>
    <div class="maps">
      for method in @shown_methods { <CoverageMap method={method}/> }
    </div>
    if study.best is some(best) {
      <p class="starred">
        <Icon name={icons.star}/>
        if study.top_tries.size == 1 { "The best try" } else { "One of the best tries" }
        ", {best.recipe.method.label} #{best.number}, is in a region where {tries_near_best()}."
      </p>
    }
    if @shown_methods.is_empty() { <p class="empty">"Every method is left out."</p> }
  </section>
}

view SettingChoice(label: Str, chosen: Text, on.choose: Text) {
  <label>
    {label}
    <select value={chosen} on.change={on.choose(value)}>
      for setting in study.log.settings { <option value={setting.column}>{setting.label}</option> }
    </select>
  </label>
}

fn holds_best(cell: Cell) -> Bool {
  best = study.best else return false
  settings = best.recipe.settings
  cell.across.has(settings.level(@across)) and cell.up.has(settings.level(@up))
}

fn tries_near_best() -> Text {
  listed(@shown_methods.map(method => {
    tries = cells(study.configs, method, @across, @up)
      .filter(it => holds_best(it))
      .sum(cell => cell.tries)
    "{method.label} had {tries_text(tries)}"
  }))
}

view CoverageMap(method: Method) {
  live regions = cells(study.configs, method, @across, @up)

  <figure class="map {method.name}" style.--columns="{quarters(@across).size}">
    <figcaption>
      <b>{method.label}</b>
      " barely explored {@regions.count(cell => cell.is_barely_explored())} of {@regions.size}"
    </figcaption>
    if @has_rows { <RowLabels/> }
    <div class="regions">
      for i, cell in @regions key i { <Region method={method} cell={cell}/> }
    </div>
    <ColumnLabels/>
  </figure>
}

// A quarter is labeled with the value that it starts at, and has an even share of the map's side.
fn quarter_labels(setting: Setting) -> Labels {
  spans = quarters(setting)
  all = List.filled_by(spans.size, i => {
    Span { from, to } = spans[i]
    text = "{value_text(setting, from)}{if to - from > 1 { "+" } else { "" }}"
    Label { level: from, text, at: (F64(i) + 0.5) / F64(spans.size) }
  })

  Labels.of(setting, all, _ => 1.0 / F64(spans.size))
}

// In digits. A number that's wider than "-1.23e-100%+" would crowd out the regions.
const widest_row_label = 12.0

// The highest quarter is at the top.
view RowLabels() {
  labels = quarter_labels(@up)

  <div class="up" aria-hidden="true">
    for clipped in labels.clipped.reversed() key clipped.label.level {
      <span class="clipped">{clipped.label.text}</span>
    }
    for label in labels.whole.reversed() {
      <span>
        if text_width(label.text) <= widest_row_label { {label.text} }
      </span>
    }
  </div>
}

view ColumnLabels() {
  labels = quarter_labels(@across)

  <div class="across" aria-hidden="true">
    if not labels.whole.is_empty() {
      <div class="all-columns"><WholeLabels labels={labels} padding={0.125}/></div>
    }
    for i, clipped in labels.clipped key i {
      <span class="clipped" style.grid-column="{labels.whole.size + i + 1}">
        {clipped.label.text}
      </span>
    }
  </div>
}

fn contents(cell: Cell) -> Text {
  tries = tries_text(cell.tries)
  if cell.best is some(score) { return "{tries}, best {percent(score)}" }
  if cell.tries > 0 { "{tries}, failed" } else { tries }
}

// A region with this many tries or more gets the strongest shade.
const crowded_tries = 24

view Region(method: Method, cell: Cell) {
  live sides = [(@across, cell.across), (@up, cell.up)][..if @has_rows { 2 } else { 1 }].list()
  live is_brushed = @sides.all(((setting, span)) => study.brush.span(setting) == span)
  live is_outside = @sides.any(((setting, span)) => not study.brush.span(setting).overlaps(span))
  live place =
    @sides.map(((setting, span)) => "{setting.label} {span_text(setting, span)}").join(", ")

  fn toggle_brush() {
    was_brushed = @is_brushed
    for (setting, span) in copy @sides {
      study.brush_axis(setting, if was_brushed { Span.whole(setting) } else { span })
    }
  }

  <button
    class="plain region"
    class.barely={cell.is_barely_explored()}
    class.outside={@is_outside}
    style.--shade="{6 + 36 * min(cell.tries, crowded_tries) / crowded_tries}%"
    aria-label="{method.label}, {@place}: {contents(cell)}"
    aria-pressed={@is_brushed}
    on.click={toggle_brush()}
  >
    <b>"{cell.tries}"</b>
    if cell.best is some(score) {
      <small>{percent(score)}</small>
    } else if cell.tries > 0 {
      <small class="all-failed">"failed"</small>
    }
    if holds_best(cell) { <Icon name={icons.star}/> }
  </button>
}
