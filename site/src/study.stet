// What the reader has chosen, and all that follows from it.
import ./labs/invent { Draw, invent }
import ./labs/labs { Lab }
import ./rules/brush { Brush }
import ./rules/configs { group }
import ./rules/curves { Measure, curves_of }
import ./rules/runs { Method }
import ./rules/verdict { judge }

pub var lab = Lab.birdsong
pub var draw: Draw = 1
pub var brush = Brush()
pub var measure = Measure.tries

pub live runs = invent(@lab, @draw)
pub live configs = group(@runs)
pub live selected = @brush.select(@configs)
pub live curves = curves_of(@selected, @measure)
pub live verdict = judge(@selected, @curves)

pub fn open_lab(opened: Lab) {
  if opened == @lab { return }
  (@lab, @draw, @brush, @measure) = (opened, 1, Brush(), :tries)
}

pub fn invent_again() { @draw = Draw.of(@draw + 1) else 1 }

pub fn show_method(method: Method, is_shown: Bool) { @brush.show(method, is_shown) }
