// What the reader has chosen, and all that follows from it.
import router
import ./labs/invent { Draw, invent }
import ./labs/labs { Lab }
import ./link { read_brush }
import ./opened/numbers { read_score }
import ./own_log { OwnLog }
import ./rules/brush { Brush, Span }
import ./rules/configs { Config, group, top_scorers, winner }
import ./rules/contest { Contest }
import ./rules/curves { Measure }
import ./rules/lead
import ./rules/runs { Log, Method, Score, coin_toss }
import ./rules/settings { Setting }
import ./rules/verdict { judge }

// Whose runs are shown. An address can name a file that the page doesn't have.
pub type Subject = invented(Lab, Draw) | opened(OwnLog) | missing(file_name: Text)

fn subject_in_address() -> Subject {
  if router.query("log") is some(fingerprint) {
    if own_log.kept is some(kept) and kept.fingerprint == fingerprint { return :opened(kept) }
    return :missing(router.query("name") else "a file")
  }

  named = Lab.from_name(router.query("lab") else "") else :birdsong
  :invented(named, Draw.of(router.query("draw")?.to_int() else 1) else 1)
}

fn brush_in_address() -> Brush { read_brush(router.query("brush") else "", @log) }
fn measure_in_address() -> Measure { Measure.from_name(router.query("by") else "") else :tries }

// The invented labs' tasks all have two classes, whatever an address says.
fn guess_in_address() -> Score {
  if @subject is not :opened(_) { return coin_toss }
  read_score("{router.query("guess") else ""}%") else coin_toss
}

pub var subject = subject_in_address()

// The invented lab that's shown, if one is.
pub live lab: Lab? = if @subject is :invented(shown, _) { shown } else { none }

pub live log: Log = match @subject {
  :invented(shown, draw) => invent(shown, draw)
  :opened(own) => own.log
  :missing(_) => Log { methods: [], settings: [], runs: [] }
}

pub var brush = brush_in_address()
pub var measure = measure_in_address()
pub var guess: Score = guess_in_address()

// Until the reader moves the cursor, it follows the largest budget that every method had.
pub var chosen_budget: Int? = none

// The numbers of the tries that the reader is pointing at, and last clicked.
var hovered: Int? = none
pub var pinned: Int? = none

pub live configs = group(@log.runs)
pub live tries_made = @log.methods.map(method => @configs.count(it => it.recipe.method == method))
pub live selected = @brush.select(@configs)
pub live contest = Contest(@selected, @measure, @guess)
pub live curves = @contest.curves
pub live verdict = judge(@contest)
pub live budgets = lead.budgets(@curves, @measure)
pub live stretches = lead.stretches(@curves)

pub live best: Config? = winner(@selected).map(at => @selected[at])
pub live top_tries = top_scorers(@selected)

// Fewer tries get stronger ink, or they would be lost among the others.
pub fn crowding(method: Method) -> Literal {
  match @tries_made.get(method.place) else 0 {
    0..=40 => "sparse"
    41..=150 => "middling"
    151..=1000 => "crowded"
    else => "packed"
  }
}

// The try that's picked out in every chart.
pub live inspected: Config? = selected_try(@hovered) else selected_try(@pinned) else @best

fn selected_try(number: Int?) -> Config? { try @selected.first_where(it => it.number == number) }

// The budget under the cursor, which is none only if nothing was tried.
pub live budget: Int? = @budget_position.map(at => @budgets[at])

live budget_position: Int? = {
  wanted = @chosen_budget else (lead.equal_budget(@curves) else 0)
  @budgets.find_min_by(budget => (budget - wanted).abs())
}

// Starts over from what the address says.
pub fn read_address() {
  @subject = subject_in_address()
  (@brush, @measure, @guess) = (brush_in_address(), measure_in_address(), guess_in_address())
  (@chosen_budget, @pinned) = (none, none)
}

pub fn invent_again() {
  :invented(shown, draw) = @subject else return
  @subject = :invented(shown, Draw.of(draw + 1) else 1)
  @pinned = none
}

pub fn show_method(method: Method, is_shown: Bool) { @brush.show(method, is_shown) }

pub fn brush_axis(setting: Setting, span: Span) {
  if span != @brush.span(setting) { @brush.set(setting, span) }
}

pub fn clear_brushes() { @brush.clear_spans() }

pub fn count_in(chosen: Measure) {
  if chosen != @measure { (@measure, @chosen_budget) = (chosen, none) }
}

pub fn set_guess(score: Score) { @guess = score }

pub fn choose_budget(chosen: Int?) { @chosen_budget = chosen }

pub fn step_budget(steps: Int) {
  position = @budget_position else return
  @chosen_budget = @budgets[(position + steps).clamp(0, @budgets.size - 1)]
}

pub fn hover(number: Int?) { @hovered = number }

pub fn pin(number: Int?) { @pinned = number }

// Pressing the pinned try again lets it go.
pub fn toggle_pin(number: Int?) {
  @pinned = if number == @pinned { none } else { number }
}
