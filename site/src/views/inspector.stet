// The try that's pointed at or pinned, or else the winner, with each of its seeds.
import ../rules/configs { Config }
import ../rules/runs { Run }
import ../study
import ./units { percent, time_text }

pub view Inspector() {
  <div class="inspector">
    if study.inspected is some(config) {
      <p class={config.recipe.method.name}>
        <b>"{config.recipe.method.label} #{config.number}"</b>
        <strong>" {score_text(config)}"</strong>
        <span>" in {time_text(config.cost())}"</span>
        if study.top_tries.has(config) {
          <span>
            if study.top_tries.size == 1 { ", the best here" } else { ", tied for best" }
          </span>
        }
      </p>
      <ul aria-label="Its runs">
        for i, run in config.runs key i { <li>"Seed {run.seed}: {outcome_text(run)}"</li> }
      </ul>
    }
  </div>
}

fn outcome_text(run: Run) -> Text {
  match run.outcome {
    :finished(scores) => percent(scores.validation)
    :failed(failure) => failure.label
  }
}

fn score_text(config: Config) -> Text { config.validation().map(it => percent(it)) else "failed" }

// The inspector's first line, for a screen reader.
pub fn try_text(config: Config) -> Text {
  "{config.recipe.method.label} #{config.number}, {score_text(config)} in {time_text(config.cost())}"
}
