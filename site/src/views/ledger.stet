// Every brushed try in a table, and the raw log as a file.
import browser
import fields
import icons { Icon }
import extra/data_table { column }
import ../rules/configs { Config }
import ../rules/settings { Setting, Settings }
import ../study
import ./units { percent, time_text }
import ./log_file { log_file }

// The table sorts by these fields, so they're numbers, which `RowCell` writes out.
data Row {
  number: Int,
  // The method's place in its log, as text so that the column isn't aligned as numbers are.
  method: Text,
  validation: Int?,
  test: Int?,
  seeds: Int,
  failed_seeds: Int,
  cost: Int,
  settings: Settings,
}

Row is fields.Fields

fn row_of(config: Config) -> Row {
  Row {
    number: config.number,
    method: "{config.recipe.method.place}",
    validation: config.validation().map(it => Int(it)),
    test: config.test().map(it => Int(it)),
    seeds: config.runs.size,
    failed_seeds: config.runs.count(run => run.has_failed()),
    cost: config.cost(),
    settings: config.recipe.settings,
  }
}

fn field_of(setting: Setting) -> Text { "settings.{setting.name}" }

// The test column can't be sorted, since that would be a way to choose by it.
fn columns() -> List<data_table.Column> {
  results = [
    column("number", "Try"),
    column("method", "Method"),
    column("validation", "Validation"),
    column("test", "Test", sortable: false),
    column("seeds", "Seeds"),
    column("cost", "Cost"),
  ].list()
  results + Setting.all.map(setting => column(field_of(setting), setting.label))
}

fn download_log() {
  Files.download(File([log_file(study.log.runs)], "{study.lab.name}-{study.draw}.csv"))
}

pub view Ledger() {
  var query = data_table.Query { page_size: 10 }
  live rows = study.selected.map(row_of)
  live table = data_table.table(
    @rows,
    row => "{row.number}",
    columns(),
    @query,
    default_sort: "-validation",
    on.query: @query = value,
  )

  task start_on_first_page {
    restart on study.lab, study.draw

    @query.page = 1
  }

  <section class="panel ledger" aria-labelledby="ledger-title">
    <header>
      <h2 id="ledger-title">"The tries, one by one"</h2>
      <button class="small" on.click={download_log()}>
        <Icon name={icons.download}/>"Download all runs"
      </button>
    </header>
    <p class="caption">
      "Scores are means over the seeds that finished. Test scores are reported, and never choose anything."
    </p>
    <data_table.Table
      table={@table}
      label="Tries"
      empty="There are no tries here."
      cards={false}
      cell={RowCell}
    />
    <data_table.Footer table={@table}/>
  </section>
}

view RowCell(row: Row, field: Text) {
  match field {
    "number" => <button
      class="link"
      aria-label="Pick out try {row.number}"
      aria-pressed={study.pinned == row.number}
      on.click={study.toggle_pin(row.number)}
    >
      "#{row.number}"
    </button>
    "method" => for method in study.log.methods if "{method.place}" == row.method {
      <b class={method.name}>{method.label}</b>
    }
    "validation" => "{row.validation.map(percent) else "failed"}"
    "test" => "{row.test.map(percent) else "–"}"
    "seeds" => if row.failed_seeds > 0 {
      "{row.seeds} ({row.failed_seeds} failed)"
    } else {
      "{row.seeds}"
    }
    "cost" => "{time_text(row.cost)}"
    else => for setting in Setting.all if field_of(setting) == field {
      "{setting.value_text(row.settings.level(setting))}"
    }
  }
}
