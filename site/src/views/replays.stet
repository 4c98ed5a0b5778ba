// Lets the reader watch single replays, to see what the curves are the average of.
import icons { Icon }
import ../rules/replay { replayed_score }
import ../study
import ./units { budget_text, percent }

// Which order of tries is drawn over the curves, if any.
pub var deal: Int? = none
var deals_made = 0

fn deal_again() {
  @deals_made += 1
  @deal = @deals_made
}

pub view ReplayBar(budget: Int) {
  <div class="replay-bar">
    <button class="small" on.click={deal_again()}><Icon name={icons.shuffle}/>"Replay"</button>
    if @deal is some(deal) {
      <p class="caption" role="status">
        "This replay, at {budget_text(budget, study.measure)}: {scores(deal, budget)}"
      </p>
      <button class="small ghost icon" aria-label="Hide the replay" on.click={@deal = none}>
        <Icon name={icons.x}/>
      </button>
    } else {
      <p class="caption">
        "A replay makes the same tries in a random order. Each curve is the mean of all replays, and its band holds the middle half."
      </p>
    }
  </div>
}

fn scores(deal: Int, budget: Int) -> Text {
  reached =
    study.curves.filter_map(curve => (curve.method, try replayed_score(curve, deal, budget)))
  if reached.is_empty() { return "no curve is at this budget" }
  best_first = reached.sorted_by(((_, score)) => -Int(score))
  best_first.map(((method, score)) => "{method.label} {percent(score)}").join(", ")
}
