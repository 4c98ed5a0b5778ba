// A question to start each lab with, and the rules that the page counts by.
import icons { Icon }
import ../labs/cast { InventedSetting }
import ../labs/labs { Lab, narrow_networks }
import ../study
import ./units { in_percent }

table question(lab: Lab) -> Str {
  :birdsong => "What if you could afford only 3 tries?"
  :blight   => "Does that hold for GPU time too?"
  :welds    => "But did a try cost the same for each?"
  :pulsars  => "But did its rivals get the wide networks?"
}

fn answer(lab: Lab) {
  match lab {
    :birdsong => study.choose_budget(3)
    :blight | :welds => study.count_in(:time)
    :pulsars => study.brush_axis(InventedSetting.width.setting(), narrow_networks)
  }
}

// A question is about the lab's whole table, so it goes once the reader looks at anything else.
live is_untouched = study.measure == :tries
  and study.selected.size == study.configs.size
  and study.chosen_budget is none

pub view Question() {
  if @is_untouched and study.lab is some(lab) {
    <button class="link question" on.click={answer(lab)}>
      {question(lab)}<Icon name={icons.arrow_right}/>
    </button>
  }
}

pub view Notes() {
  <section class="notes" aria-labelledby="notes-title">
    <h2 id="notes-title">"How the page counts"</h2>
    <dl>
      <Note title="A try is a configuration">
        "Runs that differ only by seed are one try. Its score is the mean over the seeds that finished, "
        "and its cost is the time of them all."
      </Note>
      <Note title="Failures aren't free">
        "A try in which every run failed still counts, and so does its time. In the curves it's worth "
        if study.lab is none {
          "the score by guessing, {in_percent(study.guess)}%, and no try is worth less."
        } else {
          "50%, which is what tossing a coin would score."
        }
      </Note>
      <Note title="Validation alone decides">
        "Every winner, curve and verdict comes from validation scores. A test score is shown beside "
        "its try, and chooses nothing."
      </Note>
      <Note title="No curve is extended">
        "A curve stops at the last try that was made, and no lead is named past the shortest one. Near "
        "its end it rests on a few tries, so a fresh search could differ by more than its band."
      </Note>
      <Note title="Time buys average tries">
        "A budget of GPU time is turned into tries at the method's mean cost for a try, failures included. "
        "Nobody wins on a budget that one of its own tries exceeds, but real costs could still disagree."
      </Note>
      <Note title="A verdict needs 5 tries">
        "Every method that's compared must have made 5 tries. Those are the tries that it made, "
        "however few a budget of GPU time buys."
      </Note>
      if study.lab is none {
        <Note title="Every other column is a setting">
          "Besides method, seed, seconds, outcome, validation and test, each column of your file tells "
          "tries apart. So a column of run ids would make each seed a try of its own."
        </Note>
      } else {
        <Note title="The runs are invented">
          "No classifier was trained, and the methods aren't real. Each lab's runs are drawn until they "
          "tell its story."
        </Note>
      }
    </dl>
  </section>
}

view Note(title: Str, children: view()) {
  <div><dt>{title}</dt><dd>children()</dd></div>
}
