// The verdict, and the lab's table as a card for each method.
import ../rules/configs { Config }
import ../rules/runs { Method }
import ../rules/standing { standing }
import ../rules/tag { fair_winner }
import ../study
import ./guessing { Guessing }
import ./guide { Question }
import ./units { percent, time_text, tries_text }
import ./wording { explanation, headline }

pub view Summary() {
  live ticked = study.log.methods.filter(method => study.brush.shows(method))

  <section class="verdict" aria-label="Verdict">
    <p class="eyebrow">
      match study.subject {
        :invented(lab, _) => "{study.log.runs.size} invented runs of classifiers that {lab.task}"
        :opened(own) => "{study.log.runs.size.with_noun("run", "runs")} from {own.name}"
        :missing(_) => {}
      }
      if study.brush.narrows_any() { <span class="badge">"Brushed settings only"</span> }
    </p>
    <h2 aria-live="polite">{headline(study.verdict, study.top_tries, study.measure)}</h2>
    <p class="details">
      <span class="explanation">{explanation(study.verdict, study.contest, @ticked)}</span>
      " "
      <Question/>
    </p>
    if study.subject is :opened(own) { <Guessing key={own.fingerprint}/> }
  </section>
  <ul class="methods" aria-label="The lab's table">
    for method in study.log.methods { <MethodCard method={method}/> }
  </ul>
}

view MethodCard(method: Method) {
  live line = standing(method, study.selected)
  live is_shown = study.brush.shows(method)

  <li class="panel method {method.name}" class.left-out={not @is_shown}>
    <header>
      <label>
        <input type="checkbox" checked={@is_shown} on.change={study.show_method(method, checked)}/>
        {method.label}
      </label>
      if study.top_tries.any(config => config.recipe.method == method) {
        <span class="tag">"Top score"</span>
      }
      if fair_winner(study.contest) == method {
        <span class="tag fair">"Fair winner"</span>
      }
    </header>
    <p class="best">
      if @line.best is some(best) and best.validation() is some(validation) {
        <strong>{percent(validation)}</strong>
        <span>
          " best validation" if best.test() is some(test) { ", {percent(test)} test" }
        </span>
      } else {
        <strong>"–"</strong>
        <span>
          if not @is_shown {
            " left out"
          } else if @line.tries == 0 {
            " not tried here"
          } else {
            " nothing finished"
          }
        </span>
      }
    </p>
    <Tally method={method}/>
    <p class="spent">
      <b>{tries_text(@line.tries)}</b>
      " · {@line.failed} failed · {time_text(@line.cost)} of GPU time"
    </p>
  </li>
}

// Every card has the same squares, which shrink once 6 rows of 50 won't hold some method's tries.
live tally_rows = {
  var rows = 6
  while rows * (rows * 50 / 6) < (study.tries_made.max() else 0) { rows += 1 }
  rows
}

// A square for each try, so that ten times the tries looks like ten times the tries.
view Tally(method: Method) {
  live own = study.configs.filter(config => config.recipe.method == method)

  <svg class="tally" viewBox="0 0 {@tally_rows * 500 / 6} {@tally_rows * 10}" aria-hidden="true">
    for mark in Mark.all { <path class={mark.name} d={squares(@own, mark)}/> }
  </svg>
}

type Mark = finished | failed | outside

fn mark_of(config: Config) -> Mark {
  if not study.brush.keeps(config.recipe) { return :outside }
  if config.validation() is none { :failed } else { :finished }
}

fn squares(configs: [Config], mark: Mark) -> Text {
  var path = ""
  for i, config in configs {
    if mark_of(config) == mark {
      path.add("M{i / @tally_rows * 10 + 2} {i % @tally_rows * 10 + 2}h6v6h-6z")
    }
  }

  path
}
