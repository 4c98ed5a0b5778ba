// Every brushed try in a table, and the raw log as a file.
import browser
import fields
import icons { Icon }
import extra/data_table { column }
import ../rules/configs { Config }
import ../rules/settings { Setting }
import ../study
import ./log_file { log_file }
import ./units { percent, time_text }
import ./values { value_text }

// The table can't sort by an item of a list, so this has a field for each of the `most_settings`
// that opened/limits.stet allows.
data Levels {
  at_0: Int?,
  at_1: Int?,
  at_2: Int?,
  at_3: Int?,
  at_4: Int?,
  at_5: Int?,
  at_6: Int?,
  at_7: Int?,
}

Levels is fields.Fields

fn levels_of(config: Config) -> Levels {
  all = config.recipe.settings.levels.map(level => Int(level))
  Levels {
    at_0: all.get(0),
    at_1: all.get(1),
    at_2: all.get(2),
    at_3: all.get(3),
    at_4: all.get(4),
    at_5: all.get(5),
    at_6: all.get(6),
    at_7: all.get(7),
  }
}

// The table sorts by these fields, so they're numbers, which `RowCell` writes out.
data Row {
  number: Int,
  // The method's place in its log, as text so that the column isn't aligned as numbers are.
  method: Text,
  validation: Int?,
  test: Int?,
  seeds: Int,
  failed_seeds: Int,
  cost: Int,
  levels: Levels,
}

Row is fields.Fields

fn row_of(config: Config) -> Row {
  Row {
    number: config.number,
    method: "{config.recipe.method.place}",
    validation: config.validation().map(it => Int(it)),
    test: config.test().map(it => Int(it)),
    seeds: config.runs.size,
    failed_seeds: config.runs.count(run => run.has_failed()),
    cost: config.cost(),
    levels: levels_of(config),
  }
}

fn field_of(setting: Setting) -> Text { "levels.at_{setting.place}" }

// The test column can't be sorted, since that would be a way to choose by it.
fn columns() -> List<data_table.Column> {
  results = [
    column("number", "Try"),
    column("method", "Method"),
    column("validation", "Validation"),
    column("test", "Test", sortable: false),
    column("seeds", "Seeds"),
    column("cost", "Cost"),
  ].list()
  results + study.log.settings.map(setting => column(field_of(setting), setting.label))
}

fn download_log() {
  stem = match study.subject {
    :invented(lab, draw) => "{lab.name}-{draw}"
    :opened(own) => "{own.name.strip_suffix(".csv") else own.name}-runs"
    :missing(_) => return
  }

  Files.download(File([log_file(study.log)], "{stem}.csv"))
}

// This outlasts the table, which goes while an address waits for its file.
var query = data_table.Query { page_size: 10 }

pub view Ledger() {
  live rows = study.selected.map(row_of)
  live table = data_table.table(
    @rows,
    row => "{row.number}",
    columns(),
    @query,
    default_sort: "-validation",
    on.query: @query = value,
  )

  task start_on_first_page {
    restart on study.subject

    @query.page = 1
  }

  <section class="panel ledger" aria-labelledby="ledger-title">
    <header>
      <h2 id="ledger-title">"The tries, one by one"</h2>
      <button class="small" on.click={download_log()}>
        <Icon name={icons.download}/>"Download all runs"
      </button>
    </header>
    <p class="caption">
      "Scores are means over the seeds that finished. Test scores are reported, and never choose anything."
    </p>
    <data_table.Table
      table={@table}
      label="Tries"
      empty="There are no tries here."
      cards={false}
      cell={RowCell}
    />
    <data_table.Footer table={@table}/>
  </section>
}

view RowCell(row: Row, field: Text) {
  recipe = (study.configs.get(row.number - 1) else return).recipe

  match field {
    "number" => <button
      class="link"
      aria-label="Pick out try {row.number}"
      aria-pressed={study.pinned == row.number}
      on.click={study.toggle_pin(row.number)}
    >
      "#{row.number}"
    </button>
    "method" => <b class={recipe.method.name}>{recipe.method.label}</b>
    "validation" => "{row.validation.map(percent) else "failed"}"
    "test" => "{row.test.map(percent) else "–"}"
    "seeds" => if row.failed_seeds > 0 {
      "{row.seeds} ({row.failed_seeds} failed)"
    } else {
      "{row.seeds}"
    }
    "cost" => "{time_text(row.cost)}"
    else => for setting in study.log.settings if field_of(setting) == field {
      "{value_text(setting, recipe.settings.level(setting))}"
    }
  }
}
