// What each method can expect from the budget under the cursor.
import ../rules/curves { Curve }
import ../rules/lead { lead_at }
import ../rules/luck { chances_of_winning }
import ../study
import ./units { budget_text, percent, share }

pub view Readout(budget: Int) {
  live is_matched = lead_at(study.curves, budget) != :unmatched
  live chances = if @is_matched { chances_of_winning(study.curves, budget) } else { [] }

  <ul class="readout" aria-label="With {budget_text(budget, study.measure)} each">
    for i, curve in study.curves key curve.method {
      <li class={curve.method.name}>
        <b>{curve.method.label}</b>
        if curve.at(budget) is some(score) {
          <strong>" {percent(score)}"</strong>
          <small>
            if @chances.get(i) is some(chance) {
              " wins {share(chance)} of replays"
            } else {
              " no fair match"
            }
          </small>
        } else {
          <strong>" –"</strong>
          <small>" {why_missing(curve, budget)}"</small>
        }
        <i style.width="{(@chances.get(i) else 0.0) * 100.0}%"></i>
      </li>
    }
  </ul>
}

fn why_missing(curve: Curve, budget: Int) -> Text {
  if budget > curve.spent {
    return "stopped at {budget_text(curve.spent, study.measure)}"
  }

  "one try takes {budget_text(curve.first_budget(), study.measure)}"
}
