// The panel of the best score to expect, which puts the chart together with its words and controls.
import ../rules/curves { Measure }
import ../study
import ./budget_chart { BudgetChart }
import ./readout { Readout }
import ./replays { ReplayBar }
import ./units { measure_label }
import ./wording { lead_story }

pub view Race() {
  <section class="panel race" aria-labelledby="race-title">
    <header>
      <h2 id="race-title">"Best score to expect"</h2>
      <div class="segmented" role="group" aria-label="Count the budget in">
        for measure in Measure.all {
          <button
            class="small"
            aria-pressed={measure == study.measure}
            on.click={study.count_in(measure)}
          >
            {measure_label(measure)}
          </button>
        }
      </div>
    </header>
    <p class="caption lead-story">{lead_story(study.stretches, study.measure)}</p>
    if study.budget is some(budget) {
      <BudgetChart budget={budget}/>
      <p class="caption strip-note">
        "The strip names whoever is ahead, by however little. Only the verdict names a winner."
      </p>
      <Readout budget={budget}/>
      <ReplayBar budget={budget}/>
    } else {
      <p class="empty">"There are no tries to draw."</p>
    }
  </section>
}
