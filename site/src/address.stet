// Keeps what the reader is looking at in the address, so that a link, a reload or Back shows the
// same.
import browser
import router
import widgets/toasts
import ./labs/labs { Lab }
import ./link { brush_text }
import ./study

fn update_address() {
  brush = brush_text(study.brush, study.log)
  router.replace("?lab={study.lab.name}&draw={study.draw}&by={study.measure.name}&brush={brush}")
}

// This mustn't wait, since the reader could leave at any moment. The router keeps within a
// browser's limit on how often the address can change.
task follow_study {
  restart on study.lab, study.draw, study.measure, study.brush

  update_address()
}

task follow_history {
  restart on router.url, router.arrival

  if router.arrival == :back_forward { study.read_address() }
}

// Another lab starts clean, and is the only choice that adds a step for Back.
pub fn open_lab(lab: Lab) {
  if lab == study.lab { return }
  router.step("?lab={lab.name}")
  study.read_address()
}

pub action copy_link() {
  skip if running

  if await Clipboard.write("{window.origin}{router.url}") {
    toasts.show("The link is copied, with your brushes.", kind: :success)
  } else {
    toasts.show("This browser wouldn't copy it. The link is in the address bar.", kind: :warning)
  }
}
