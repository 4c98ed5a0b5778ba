// A lab's raw log as CSV, so that a reader can check the page's sums with tools of their own.
import csv
import ../rules/runs { Log }
import ./units { exact_percent, in_seconds }

pub fn log_file(log: Log) -> Text {
  var file = csv.Writer.for_people(',')
  file.write_cell("method")
  for setting in log.settings { file.write_cell(setting.column) }
  for name in ["seed", "seconds", "outcome", "validation", "test"] { file.write_cell(name) }
  file.end_row()

  for run in log.runs {
    file.write_cell(run.recipe.method.label)
    for setting in log.settings {
      file.write_cell(setting.values[run.recipe.settings.level(setting)].written())
    }

    file.write_cell(run.seed)
    file.write_cell(in_seconds(run.milliseconds))
    file.write_cell(if run.outcome is :failed(failure) { failure.word } else { "finished" })
    for score in [run.validation(), run.test()] {
      file.write_cell(score.map(it => exact_percent(it)) else "")
    }

    file.end_row()
  }

  file.take_text()
}
