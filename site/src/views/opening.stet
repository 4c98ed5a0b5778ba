// Choosing a log's file, and what the page says when it can't show one.
import icons { Icon }
import router
import uploads { FileButton }
import widgets/toasts
import ../address
import ../opened/rows { Fault }
import ../own_log
import ../study

var refusal: Text? = none

task clear_refusal {
  restart on study.subject

  @refusal = none
}

action open_file(file: File) {
  queue if running

  name = Files.name(file)
  @refusal = none
  {
    text = await Files.read_text(file)
      else fail Fault { problem: "It can't be read as UTF-8 text." }
    own_log.open(name, text)
  } catch fault {
    @refusal = "{name} wasn't opened. {fault.message()}"
    return
  }

  was_waiting = study.subject is :missing(_)
  if was_waiting and router.query("log") != own_log.kept?.fingerprint {
    toasts.show(
      "That isn't the file that the address was made for, so it starts clean.",
      kind: :warning,
    )
  }

  address.show_kept_log()
}

pub view OpenButton(children: view(), ...button) {
  <FileButton
    accept=".csv,text/csv"
    multiple={false}
    on.files={for file in value { open_file(file) }}
    ...
  >
    <Icon name={icons.folder_open}/>children()
  </FileButton>
}

pub view FileNotices() {
  if @refusal is some(message) {
    <div class="alert danger refusal">
      <p role="alert">{message}</p>
      <button class="small ghost icon" aria-label="Dismiss" on.click={@refusal = none}>
        <Icon name={icons.x}/>
      </button>
    </div>
  }
  if own_log.is_unsaved and own_log.kept is some(own) {
    <p class="alert warning unsaved" role="status">
      "This browser couldn't keep {own.name}, so you'll have to open it again after a reload."
    </p>
  }
}

pub view MissingFile(name: Str) {
  <section class="panel missing">
    <h2>"This address needs {name}."</h2>
    <p>
      "It was made for a log that this browser doesn't have, and an address never holds the runs. "
      "Open that same file, unedited, to see what it showed."
    </p>
    <OpenButton class="primary">"Choose the file"</OpenButton>
  </section>
}
