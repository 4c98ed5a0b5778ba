// The curves of the best score to expect, with a strip that says who leads at each budget.
import ../rules/curves { Curve, Measure }
import ../rules/lead { handovers }
import ../rules/luck { middle_half }
import ../rules/replay { replay_steps }
import ../study
import ./lead_strip { LeadStrip, UnmatchedZones }
import ./plot { Plot }
import ./readout { Readout }
import ./replays { ReplayBar }
import ./scales { LogScale, ScoreScale, across, down, path_through, steps_through }
import ./units { budget_text, in_seconds }
import ./wording { lead_story }

live x_scale = LogScale.over(study.budgets.first() else 1, study.budgets.last() else 300)
live y_scale = ScoreScale.over(study.curves.flat_map(curve => curve.points))

table measure_label(measure: Measure) -> Str {
  :tries => "Tries"
  :time  => "GPU time"
}

pub view Race() {
  <section class="panel race" aria-labelledby="race-title">
    <header>
      <h2 id="race-title">"Best score to expect"</h2>
      <div class="segmented" role="group" aria-label="Count the budget in">
        for measure in Measure.all {
          <button
            class="small"
            aria-pressed={measure == study.measure}
            on.click={study.count_in(measure)}
          >
            {measure_label(measure)}
          </button>
        }
      </div>
    </header>
    <p class="caption lead-story">{lead_story(study.stretches, study.measure)}</p>
    if study.budget is some(budget) {
      <Chart budget={budget}/>
      <p class="caption strip-note">
        "The strip names whoever is ahead, by however little. Only the verdict names a winner."
      </p>
      <Readout budget={budget}/>
      <ReplayBar budget={budget}/>
    } else {
      <p class="empty">"There are no tries to draw."</p>
    }
  </section>
}

fn choose_budget_under(event: PointerEvent) {
  place = event.x / event.width
  nearest = study.budgets.min_by(budget => (@x_scale.place(budget) - place).abs().ordered_bits())
  study.choose_budget(nearest else return)
}

fn step_budget(event: KeyEvent) {
  match event.key {
    "ArrowLeft" | "ArrowDown" => study.step_budget(-1)
    "ArrowRight" | "ArrowUp" => study.step_budget(1)
    "PageDown" => study.step_budget(-10)
    "PageUp" => study.step_budget(10)
    "Home" => study.step_budget(-study.budgets.size)
    "End" => study.step_budget(study.budgets.size)
    else => return
  }

  event.prevent_default()
}

fn slider_value(budget: Int) -> Text {
  if study.measure == :time { in_seconds(budget) } else { "{budget}" }
}

// The pointer that's dragging the cursor, and the choice to go back to if that's called off.
data CursorDrag { pointer: Int, before: Int? }

view Chart(budget: Int) {
  var drag: CursorDrag? = none

  fn begin_drag(event: PointerEvent) {
    if @drag is not none or event.button != 0 { return }
    @drag = CursorDrag { pointer: event.id, before: study.chosen_budget }
  }

  fn end_drag(event: PointerEvent) {
    choose_budget_under(event)
    @drag = none
  }

  // The browser does this when a finger turns out to be scrolling.
  fn cancel_drag() {
    held = @drag.take() else return
    study.choose_budget(held.before)
  }

  <Plot
    x_ticks={@x_scale.ticks(study.measure)}
    y_ticks={@y_scale.ticks()}
    x_title="{measure_label(study.measure)} for each method. Drag to choose a budget."
    class="budget"
    role="slider"
    tabindex="0"
    aria-label="Budget"
    aria-valuemin={study.budgets.first().map(it => slider_value(it))}
    aria-valuemax={study.budgets.last().map(it => slider_value(it))}
    aria-valuenow={slider_value(budget)}
    aria-valuetext={budget_text(budget, study.measure)}
    on.keydown={step_budget(event)}
    on.pointerdown={begin_drag(event)}
    on.pointermove={if @drag?.pointer == event.id { choose_budget_under(event) }}
    on.pointerup={if @drag?.pointer == event.id { end_drag(event) }}
    on.pointercancel={if @drag?.pointer == event.id { cancel_drag() }}
  >
    view footer() {
      <LeadStrip stretches={study.stretches} scale={@x_scale}/>
    }
    <UnmatchedZones stretches={study.stretches} scale={@x_scale}/>
    <Curves/>
    <Marks/>
    <div class="cursor" style.left="{across(@x_scale.place(budget))}%">
      <b style.--along="{across(@x_scale.place(budget))}%">{budget_text(budget, study.measure)}</b>
    </div>
  </Plot>
}

view Curves() {
  <svg class="drawing" viewBox="0 0 100 100" preserveAspectRatio="none" aria-hidden="true">
    for curve in study.curves key curve.method {
      <path class="band {curve.method.name}" d={band(curve)}/>
    }
    for curve in study.curves key curve.method {
      <path class="curve {curve.method.name}" d={line(curve)}/>
    }
  </svg>

  deal = replays.deal else return

  <svg
    key={deal}
    class="drawing replays"
    viewBox="0 0 100 100"
    preserveAspectRatio="none"
    aria-hidden="true"
  >
    for curve in study.curves key curve.method {
      <path class="replay {curve.method.name}" d={replay_line(curve, deal)}/>
    }
  </svg>
}

fn line(curve: Curve) -> Text {
  path_through(study.budgets.filter_map(budget => {
    (@x_scale.place(budget), @y_scale.place(try curve.at(budget)))
  }))
}

// The outline goes out along the top of the middle half, and back along its bottom.
fn band(curve: Curve) -> Text {
  var tops = List<(F64, F64)>(), bottoms = List<(F64, F64)>()
  for budget in study.budgets {
    if curve.at(budget) is none { continue }
    (low, high) = middle_half(curve, budget)
    tops.push((@x_scale.place(budget), @y_scale.place(high)))
    bottoms.push((@x_scale.place(budget), max(0.0, @y_scale.place(low))))
  }

  path_through(tops + bottoms.reversed())
}

// A replay can begin far below its curve, and then runs along the chart's floor.
fn replay_line(curve: Curve, deal: Int) -> Text {
  var steps = replay_steps(curve, deal)
  steps.push((curve.spent, steps[steps.size - 1].1))
  steps_through(steps.map(((budget, score)) => {
    (@x_scale.place(budget), max(0.0, @y_scale.place(score)))
  }))
}

// The third method's name goes under its curve's end, and the others' go over theirs.
fn is_named_under(curve: Curve) -> Bool { curve.method.place == 2 }

// How far down each curve's name has to move to clear the others, in percent of the chart's height.
live name_drops = {
  spots = study.curves.map(curve => {
    end = down(@y_scale.place(curve.points[curve.tries() - 1]))
    (across(@x_scale.place(curve.spent)), end + if is_named_under(curve) { 5.5 } else { -5.5 })
  })

  var drops = List.filled(spots.size, 0.0), placed = List<(F64, F64)>()
  for i in List.filled_by(spots.size, at => at).sorted_by(at => spots[at].1.ordered_bits()) {
    (x, wanted) = spots[i]
    var y = wanted
    for (other_x, other_y) in placed {
      if (other_x - x).abs() < 30.0 { y = max(y, other_y + 6.0) }
    }

    drops[i] = (y - wanted).round_to(2)
    placed.push((x, y))
  }

  drops
}

// A dot where each curve ends, and a ring wherever the lead changes hands.
view Marks() {
  for i, curve in study.curves key curve.method {
    <Mark
      class="curve-end {curve.method.name}"
      class.named-under={is_named_under(curve)}
      style.--drop="{@name_drops[i]}"
      class.early={@x_scale.place(curve.spent) < 0.2}
      curve={curve}
      budget={curve.spent}
    >
      <span class="clipped">{curve.method.label}</span>
    </Mark>
    for handover in handovers(study.stretches) if handover.to == curve.method {
      <Mark class="handover {curve.method.name}" curve={curve} budget={handover.budget}/>
    }
  }
}

view Mark(curve: Curve, budget: Int, children: view(), ...div) {
  score = curve.at(budget) else return
  <div
    style.left="{across(@x_scale.place(budget))}%"
    style.top="{down(@y_scale.place(score))}%"
    ...
  >
    children()
  </div>
}
