import icons { Icon }
import widgets/toasts { ToastList }
import ./address
import ./labs/labs { Lab }
import ./own_log
import ./study
import ./views/axis { cancel_drag }
import ./views/guide { Notes }
import ./views/ledger { Ledger }
import ./views/maps { CoverageMaps }
import ./views/opening { FileNotices, MissingFile, OpenButton }
import ./views/parallel { ParallelAxes }
import ./views/race { Race }
import ./views/scatter { Scatter }
import ./views/summary { Summary }

view Page() {
  <div class="page" on.keydown.escape={cancel_drag()}>
    <TopBar/>
    <FileNotices/>
    if study.subject is :missing(name) {
      <main class="waiting"><MissingFile name={name}/></main>
    } else {
      <main>
        <div class="summary"><Summary/></div>
        <ParallelAxes/>
        <div class="charts"><Race/><Scatter/></div>
        <CoverageMaps/>
        <Ledger/>
        <Notes/>
      </main>
    }
    <ToastList/>
  </div>
}

view TopBar() {
  <header class="top-bar">
    <h1><Icon name={icons.scale}/>"Tuning runs compared fairly"</h1>
    <div class="segmented" role="group" aria-label="Lab">
      for lab in Lab.all {
        <button aria-pressed={lab == study.lab} on.click={address.open_lab(lab)}>
          {lab.label}
        </button>
      }
      if own_log.kept is some(own) {
        <button
          class="own-lab"
          aria-pressed={study.subject is :opened(_)}
          on.click={address.open_own_lab()}
        >
          <span class="clipped">{own.name}</span>
        </button>
      }
    </div>
    <div class="row">
      <OpenButton class="ghost">"Open a log"</OpenButton>
      if own_log.kept is not none {
        <button class="ghost" aria-label="Forget this log" on.click={address.forget_log()}>
          <Icon name={icons.trash_2}/><span class="wide-only">"Forget this log"</span>
        </button>
      }
      if study.lab is not none {
        <button class="ghost" aria-label="Invent new runs" on.click={study.invent_again()}>
          <Icon name={icons.dices}/><span class="wide-only">"Invent new runs"</span>
        </button>
      }
      <button class="ghost" aria-label="Copy link" on.click={address.copy_link()}>
        <Icon name={icons.link}/><span class="wide-only">"Copy link"</span>
      </button>
    </div>
  </header>
}
