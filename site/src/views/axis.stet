// One setting's axis, with its brush and the stretches that a method barely explored.
import icons { Icon }
import widgets/range_slider { Range, Slider }
import ../rules/brush { Span }
import ../rules/coverage { blind_spots }
import ../rules/settings { Setting }
import ../study
import ./axis_labels { axis_labels }
import ./drag { Drag, level_at }
import ./scales { across }
import ./units { tries_text }
import ./values { is_kept_whole, span_text }
import ./whole_labels { WholeLabels }

var drag: Drag? = none

// Back can bring another log, with other axes, in the middle of a drag.
task drop_drag {
  restart on study.log.settings

  @drag = none
}

fn begin_drag(setting: Setting, event: PointerEvent) {
  if @drag is not none or event.button != 0 { return }
  first_level = level_at(event.x / event.width, setting)
  before = study.brush.span(setting)
  @drag = Drag { setting, pointer: event.id, first_x: event.x, first_level, before }
}

fn continue_drag(event: PointerEvent) {
  if edit @drag is some(held) and held.pointer == event.id {
    span = held.move_to(event.x, event.width)
    study.brush_axis(held.setting, span)
  }
}

fn end_drag(event: PointerEvent) {
  if @drag?.pointer != event.id { return }
  var held = @drag.take() else return
  span = held.drop_at(event.x, event.width)
  study.brush_axis(held.setting, span)
}

// Puts the brush back as it was, as when a finger turns out to be scrolling.
pub fn cancel_drag() {
  held = @drag.take() else return
  study.brush_axis(held.setting, held.before)
}

// Where a level begins along its axis, as a percentage. Half a level more is its middle.
pub fn level_place(level: F64, setting: Setting) -> F64 { across(level / F64(setting.levels())) }

pub view Axis(setting: Setting) {
  live span = study.brush.span(setting)
  live is_narrowed = study.brush.narrows(setting)

  <div class="axis {setting.name}" class.narrowed={@is_narrowed}>
    <p class="axis-name">
      <b class="clipped" title={setting.label}>{setting.label}</b>
      if @is_narrowed {
        <button
          class="plain range"
          class.starts-whole={is_kept_whole(setting, @span.from)}
          class.ends-whole={is_kept_whole(setting, @span.to - 1)}
          title={span_text(setting, @span)}
          aria-label="Clear {setting.label}"
          on.click={study.brush_axis(setting, Span.whole(setting))}
        >
          <span class="clipped">{span_text(setting, @span)}</span><Icon name={icons.x}/>
        </button>
      }
    </p>
    <div
      class="track"
      on.pointerdown={begin_drag(setting, event)}
      on.pointermove={continue_drag(event)}
      on.pointerup={end_drag(event)}
      on.pointercancel={if @drag?.pointer == event.id { cancel_drag() }}
    >
      if @is_narrowed { <Stretch class="window" setting={setting} span={@span}/> }
    </div>
    <Thumbs setting={setting} span={@span}/>
    <Ticks setting={setting}/>
    <BlindSpots setting={setting}/>
  </div>
}

view Ticks(setting: Setting) {
  live labels = axis_labels(setting)

  <div class="axis-ticks" aria-hidden="true">
    if not @labels.whole.is_empty() { <WholeLabels labels={@labels} padding={0.5}/> }
    for clipped in @labels.clipped key clipped.label.level {
      label = clipped.label
      <span
        class="clipped"
        style.left="{across(label.at)}%"
        style.--room="{across(clipped.room)}%"
        style.--to-edge="{across(min(label.at, 1.0 - label.at))}%"
      >
        {label.text}
      </span>
    }
  </div>
}

view Stretch(setting: Setting, span: Span, children: view(), ...div) {
  <div
    style.left="{level_place(F64(span.from), setting)}%"
    style.width="{level_place(F64(span.to - span.from), setting)}%"
    ...
  >
    children()
  </div>
}

// The brush's two ends, which also take the keyboard. The slider needs a var of its own, so that
// follows the brush, and a thumb that meets the other stops one level short of it.
view Thumbs(setting: Setting, span: Span) {
  var ends = Range { low: span.from, high: span.to }

  task follow_brush {
    restart on span

    @ends = Range { low: span.from, high: span.to }
  }

  fn move_brush() {
    if @ends.low == @ends.high {
      has_low_moved = @ends.low != study.brush.span(setting).from
      level = if has_low_moved { @ends.high - 1 } else { @ends.low }
      @ends = Range { low: level, high: level + 1 }
    }

    study.brush_axis(setting, Span { from: @ends.low, to: @ends.high })
  }

  <Slider
    class="thumbs"
    aria-label="{setting.label}, {span_text(setting, span)}"
    low_label="Lowest {setting.label.lower_ascii()}"
    high_label="Highest {setting.label.lower_ascii()}"
    max={setting.levels()}
    value={edit @ends}
    on.input={move_brush()}
  />
}

view BlindSpots(setting: Setting) {
  for method in study.log.methods if study.brush.shows(method) {
    spots = blind_spots(study.configs, method, setting)
    if spots.is_empty() { continue }
    <div class="lane {method.name}">
      for spot in spots key spot.span.from {
        <Stretch class="blind-spot" setting={setting} span={spot.span}>
          <span class="clipped">"{method.label}:"</span>
          <span class="clipped count">" {tries_text(spot.tries)}"</span>
          <span class="sr-only">" from {span_text(setting, spot.span)}"</span>
        </Stretch>
      }
    </div>
  }
}
