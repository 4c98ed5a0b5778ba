// Each method's curve, its band and its replay, as paths.
import ../rules/curves { Curve }
import ../rules/luck { middle_half }
import ../rules/replay { replay_steps }
import ../study
import ./race_scales
import ./replays
import ./scales { path_through, steps_through }

pub view CurvePaths() {
  <svg class="drawing" viewBox="0 0 100 100" preserveAspectRatio="none" aria-hidden="true">
    for curve in study.curves key curve.method {
      <path class="band {curve.method.name}" d={band(curve)}/>
    }
    for curve in study.curves key curve.method {
      <path class="curve {curve.method.name}" d={line(curve)}/>
    }
  </svg>

  deal = replays.deal else return

  <svg
    key={deal}
    class="drawing replays"
    viewBox="0 0 100 100"
    preserveAspectRatio="none"
    aria-hidden="true"
  >
    for curve in study.curves key curve.method {
      <path class="replay {curve.method.name}" d={replay_line(curve, deal)}/>
    }
  </svg>
}

fn line(curve: Curve) -> Text {
  path_through(study.budgets.filter_map(budget => {
    (race_scales.x.place(budget), race_scales.y.place(try curve.at(budget)))
  }))
}

// The outline goes out along the top of the middle half, and back along its bottom.
fn band(curve: Curve) -> Text {
  var tops = List<(F64, F64)>(), bottoms = List<(F64, F64)>()
  for budget in study.budgets {
    if curve.at(budget) is none { continue }
    (low, high) = middle_half(curve, budget)
    tops.push((race_scales.x.place(budget), race_scales.y.place(high)))
    bottoms.push((race_scales.x.place(budget), max(0.0, race_scales.y.place(low))))
  }

  path_through(tops + bottoms.reversed())
}

// A replay can begin far below its curve, and then runs along the chart's floor.
fn replay_line(curve: Curve, deal: Int) -> Text {
  var steps = replay_steps(curve, deal)
  steps.push((curve.spent, steps[steps.size - 1].1))
  steps_through(steps.map(((budget, score)) => {
    (race_scales.x.place(budget), max(0.0, race_scales.y.place(score)))
  }))
}
