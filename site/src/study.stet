// What the reader has chosen, and all that follows from it.
import router
import ./labs/invent { Draw, invent }
import ./labs/labs { Lab }
import ./link { read_brush }
import ./rules/brush { Brush, Span }
import ./rules/configs { Config, group, top_scorers, winner }
import ./rules/contest { Contest }
import ./rules/curves { Measure }
import ./rules/lead
import ./rules/runs { Method, coin_toss }
import ./rules/settings { Setting }
import ./rules/verdict { judge }

fn lab_in_address() -> Lab { Lab.from_name(router.query("lab") else "") else :birdsong }
fn draw_in_address() -> Draw { Draw.of(router.query("draw")?.to_int() else 1) else 1 }
fn brush_in_address() -> Brush { read_brush(router.query("brush") else "", @log) }
fn measure_in_address() -> Measure { Measure.from_name(router.query("by") else "") else :tries }

pub var lab = lab_in_address()
pub var draw: Draw = draw_in_address()
pub live log = invent(@lab, @draw)
pub var brush = brush_in_address()
pub var measure = measure_in_address()

// Until the reader moves the cursor, it follows the largest budget that every method had.
pub var chosen_budget: Int? = none

// The numbers of the tries that the reader is pointing at, and last clicked.
var hovered: Int? = none
pub var pinned: Int? = none

pub live configs = group(@log.runs)
pub live selected = @brush.select(@configs)
pub live contest = Contest(@selected, @measure, coin_toss)
pub live curves = @contest.curves
pub live verdict = judge(@contest)
pub live budgets = lead.budgets(@curves, @measure)
pub live stretches = lead.stretches(@curves)

pub live best: Config? = winner(@selected).map(at => @selected[at])
pub live top_tries = top_scorers(@selected)

// The try that's picked out in every chart.
pub live inspected: Config? = selected_try(@hovered) else selected_try(@pinned) else @best

fn selected_try(number: Int?) -> Config? { try @selected.first_where(it => it.number == number) }

// The budget under the cursor, which is none only if nothing was tried.
pub live budget: Int? = @budget_position.map(at => @budgets[at])

live budget_position: Int? = {
  wanted = @chosen_budget else (lead.equal_budget(@curves) else 0)
  @budgets.find_min_by(budget => (budget - wanted).abs())
}

// Starts over from what the address says.
pub fn read_address() {
  (@lab, @draw) = (lab_in_address(), draw_in_address())
  (@brush, @measure) = (brush_in_address(), measure_in_address())
  (@chosen_budget, @pinned) = (none, none)
}

pub fn invent_again() {
  @draw = Draw.of(@draw + 1) else 1
  @pinned = none
}

pub fn show_method(method: Method, is_shown: Bool) { @brush.show(method, is_shown) }

pub fn brush_axis(setting: Setting, span: Span) {
  if span != @brush.span(setting) { @brush.set(setting, span) }
}

pub fn clear_brushes() { @brush.clear_spans() }

pub fn count_in(chosen: Measure) {
  if chosen != @measure { (@measure, @chosen_budget) = (chosen, none) }
}

pub fn choose_budget(chosen: Int?) { @chosen_budget = chosen }

pub fn step_budget(steps: Int) {
  position = @budget_position else return
  @chosen_budget = @budgets[(position + steps).clamp(0, @budgets.size - 1)]
}

pub fn hover(number: Int?) { @hovered = number }

pub fn pin(number: Int?) { @pinned = number }

// Pressing the pinned try again lets it go.
pub fn toggle_pin(number: Int?) {
  @pinned = if number == @pinned { none } else { number }
}
