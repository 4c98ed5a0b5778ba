// A dot and a name where each curve ends, and a ring wherever the lead changes hands.
import ../rules/curves { Curve }
import ../rules/lead { handovers }
import ../study
import ./race_scales
import ./scales { across, down }

// A name goes over its curve's end, except that of the method at this place. In the invented labs
// that's Baseline, whose curve tends to end just under the others, where a name over it would cross
// them. An opened log is drawn by the same rule, so that a lab's download looks as the lab did.
const place_named_under = 2

fn is_named_under(curve: Curve) -> Bool { curve.method.place == place_named_under }

// A name goes to the left of its curve's end, unless that's within this share of the chart's start.
const early_end = 0.2

// Names aren't measured, so these are estimates, in percent of the chart's width or height: the
// most that a name takes up, and how far its middle is from its curve's end.
const name_width = 30.0
const name_height = 6.0
const name_offset = 5.5

// Where a curve's name would go if it were alone, in percent from the left and from the top.
fn name_spot(curve: Curve) -> (F64, F64) {
  end = down(race_scales.y.place(curve.points[curve.tries() - 1]))
  offset = if is_named_under(curve) { name_offset } else { -name_offset }
  (across(race_scales.x.place(curve.spent)), end + offset)
}

// How far down each name has to move from its spot to clear those above it.
fn drops_from(spots: [(F64, F64)]) -> List<F64> {
  var drops = List.filled(spots.size, 0.0), placed = List<(F64, F64)>()
  for i in List.filled_by(spots.size, at => at).sorted_by(at => spots[at].1.ordered_bits()) {
    (x, wanted) = spots[i]
    var y = wanted
    for (other_x, other_y) in placed {
      if (other_x - x).abs() < name_width { y = max(y, other_y + name_height) }
    }

    drops[i] = (y - wanted).round_to(2)
    placed.push((x, y))
  }

  drops
}

live name_drops = drops_from(study.curves.map(curve => name_spot(curve)))

pub view CurveMarks() {
  for i, curve in study.curves key curve.method {
    <Mark
      class="curve-end {curve.method.name}"
      class.named-under={is_named_under(curve)}
      style.--drop="{@name_drops[i]}"
      class.early={race_scales.x.place(curve.spent) < early_end}
      curve={curve}
      budget={curve.spent}
    >
      <span class="clipped">{curve.method.label}</span>
    </Mark>
    for handover in handovers(study.stretches) if handover.to == curve.method {
      <Mark class="handover {curve.method.name}" curve={curve} budget={handover.budget}/>
    }
  }
}

view Mark(curve: Curve, budget: Int, children: view(), ...div) {
  score = curve.at(budget) else return
  <div
    style.left="{across(race_scales.x.place(budget))}%"
    style.top="{down(race_scales.y.place(score))}%"
    ...
  >
    children()
  </div>
}
