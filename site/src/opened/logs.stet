// Makes a log, like an invented lab's, of a file's rows.
import ../rules/runs { Log, Method, Recipe, Run }
import ../rules/settings { Setting, Settings }
import ./ladder { are_equal, ladder_of }
import ./limits { method_names, setting_names }
import ./rows { Row, Sheet }

pub fn log_of(sheet: Sheet) -> Log {
  // Each row is exactly one run.
  claim result.runs.size == sheet.rows.size
  claim every i, run in result.runs { is_run_of(run, sheet.rows[i]) }

  // Two rows have one recipe, and so are one try, just when their method and every setting are
  // equal.
  claim every i in 0..sheet.rows.size {
    every j in 0..sheet.rows.size {
      (result.runs[i].recipe == result.runs[j].recipe) == are_one_try(sheet, i, j)
    }
  }

  labels = Set.of(sheet.rows.map(row => row.method)).keys()
  ladders = List.filled_by(sheet.columns.size, place => ladder_of(cells_at(sheet, place)))
  Log {
    methods: labels.map(label => method_called(label, labels)),
    settings: List.filled_by(ladders.size, place => Setting {
      place,
      name: setting_names[place],
      column: sheet.columns[place],
      label: sheet.columns[place],
      values: ladders[place].values,
    }),
    runs: List.filled_by(sheet.rows.size, at => {
      row = sheet.rows[at]
      levels = ladders.map(ladder => ladder.levels[at])
      recipe = Recipe { method: method_called(row.method, labels), settings: Settings { levels } }
      Run { recipe, seed: row.seed, milliseconds: row.milliseconds, outcome: row.outcome }
    }),
  }
}

fn cells_at(sheet: Sheet, place: Int) -> List<Text> { sheet.rows.map(row => row.settings[place]) }

fn method_called(label: Text, labels: [Text]) -> Method {
  place = labels.find(label) else panic("every row's method is listed")
  Method { place, name: method_names[place], label }
}

spec fn is_run_of(run: Run, row: Row) -> Bool {
  run.recipe.method.label == row.method
    and run.seed == row.seed
    and run.milliseconds == row.milliseconds
    and run.outcome == row.outcome
}

spec fn are_one_try(sheet: Sheet, i: Int, j: Int) -> Bool {
  rows = sheet.rows
  rows[i].method == rows[j].method and every place in 0..sheet.columns.size {
    are_equal(rows[i].settings[place], rows[j].settings[place])
  }
}
