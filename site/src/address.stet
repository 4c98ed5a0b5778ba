// Keeps what the reader is looking at in the address, so that a link or a reload shows the same.
import browser
import router
import widgets/toasts
import ./link { brush_text }
import ./study

fn update_address() {
  brush = brush_text(study.brush)
  router.replace("?lab={study.lab.name}&draw={study.draw}&by={study.measure.name}&brush={brush}")
}

// Browsers limit how often the address can change, so this waits for a drag to settle.
task follow_study {
  restart on study.lab, study.draw, study.measure, study.brush

  await sleep(300ms)
  update_address()
}

pub action copy_link() {
  skip if running

  update_address()
  if await Clipboard.write(window.location.href) {
    toasts.show("The link is copied, with your brushes.", kind: :success)
  } else {
    toasts.show("This browser wouldn't copy it. The link is in the address bar.", kind: :warning)
  }
}
