// The chart of curves, as a slider whose cursor chooses a budget by a drag or by keys.
import ../study
import ./curve_marks { CurveMarks }
import ./curve_paths { CurvePaths }
import ./lead_strip { LeadStrip, UnmatchedZones }
import ./plot { Plot }
import ./race_scales
import ./scales { across }
import ./units { budget_text, in_seconds, measure_label }

fn choose_budget_under(event: PointerEvent) {
  place = event.x / event.width
  nearest =
    study.budgets.min_by(budget => (race_scales.x.place(budget) - place).abs().ordered_bits())
  study.choose_budget(nearest else return)
}

fn step_budget(event: KeyEvent) {
  match event.key {
    "ArrowLeft" | "ArrowDown" => study.step_budget(-1)
    "ArrowRight" | "ArrowUp" => study.step_budget(1)
    "PageDown" => study.step_budget(-10)
    "PageUp" => study.step_budget(10)
    "Home" => study.step_budget(-study.budgets.size)
    "End" => study.step_budget(study.budgets.size)
    else => return
  }

  event.prevent_default()
}

fn slider_value(budget: Int) -> Text {
  if study.measure == :time { in_seconds(budget) } else { "{budget}" }
}

// The pointer that's dragging the cursor, and the choice to go back to if that's called off.
data CursorDrag { pointer: Int, before: Int? }

pub view BudgetChart(budget: Int) {
  var drag: CursorDrag? = none

  fn begin_drag(event: PointerEvent) {
    if @drag is not none or event.button != 0 { return }
    @drag = CursorDrag { pointer: event.id, before: study.chosen_budget }
  }

  fn end_drag(event: PointerEvent) {
    choose_budget_under(event)
    @drag = none
  }

  // The browser does this when a finger turns out to be scrolling.
  fn cancel_drag() {
    held = @drag.take() else return
    study.choose_budget(held.before)
  }

  <Plot
    x_ticks={race_scales.x.ticks(study.measure)}
    y_ticks={race_scales.y.ticks()}
    x_title="{measure_label(study.measure)} for each method. Drag to choose a budget."
    class="budget"
    role="slider"
    tabindex="0"
    aria-label="Budget"
    aria-valuemin={study.budgets.first().map(it => slider_value(it))}
    aria-valuemax={study.budgets.last().map(it => slider_value(it))}
    aria-valuenow={slider_value(budget)}
    aria-valuetext={budget_text(budget, study.measure)}
    on.keydown={step_budget(event)}
    on.pointerdown={begin_drag(event)}
    on.pointermove={if @drag?.pointer == event.id { choose_budget_under(event) }}
    on.pointerup={if @drag?.pointer == event.id { end_drag(event) }}
    on.pointercancel={if @drag?.pointer == event.id { cancel_drag() }}
  >
    view footer() {
      <LeadStrip stretches={study.stretches} scale={race_scales.x}/>
    }
    <UnmatchedZones stretches={study.stretches} scale={race_scales.x}/>
    <CurvePaths/>
    <CurveMarks/>
    <div class="cursor" style.left="{across(race_scales.x.place(budget))}%">
      <b style.--along="{across(race_scales.x.place(budget))}%">
        {budget_text(budget, study.measure)}
      </b>
    </div>
  </Plot>
}
