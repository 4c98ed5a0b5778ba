// Keeps what the reader is looking at in the address, so that a link, a reload or Back shows the
// same.
import browser
import router
import storage
import widgets/toasts
import ./labs/labs { Lab }
import ./link { brush_text }
import ./own_log
import ./study
import ./views/units { in_percent }

fn update_address() {
  (by, brush) = (study.measure.name, brush_text(study.brush, study.log))
  match study.subject {
    :invented(lab, draw) => router.replace("?lab={lab.name}&draw={draw}&by={by}&brush={brush}")
    :opened(own) => {
      guess = in_percent(study.guess)
      router.replace("?log={own.fingerprint}&name={own.name}&guess={guess}&by={by}&brush={brush}")
    }
    // The address has to last until its file is given.
    :missing(_) => {}
  }
}

// This mustn't wait, since the reader could leave at any moment. The router keeps within a
// browser's limit on how often the address can change.
task follow_study {
  restart on study.subject, study.measure, study.brush, study.guess

  update_address()
}

task follow_history {
  restart on router.url, router.arrival

  if router.arrival == :back_forward { study.read_address() }
}

// Another lab clears the choices in study.stet, and is the only choice that adds a step for Back.
pub fn open_lab(lab: Lab) {
  if lab == study.lab { return }
  router.step("?lab={lab.name}")
  study.read_address()
}

pub fn open_own_lab() {
  if study.subject is not :opened(_) { show_kept_log() }
}

// An address that was already made for this log keeps its brushes.
pub fn show_kept_log() {
  own = own_log.kept else return
  if router.query("log") != own.fingerprint {
    router.step("?log={own.fingerprint}&name={own.name}")
  }

  study.read_address()
}

pub fn forget_log() {
  own_log.forget()
  follow_kept_log()
}

// An address that was made for a log shows it only while it's the kept one.
fn follow_kept_log() {
  if study.lab is none { study.read_address() }
}

live other_tabs = storage.watch(own_log.storage_key, on.outside_change: {
  own_log.read_again()
  follow_kept_log()
})

pub action copy_link() {
  skip if running

  if await Clipboard.write("{window.origin}{router.url}") {
    toasts.show("The link is copied, with your brushes.", kind: :success)
  } else {
    toasts.show("This browser wouldn't copy it. The link is in the address bar.", kind: :warning)
  }
}
