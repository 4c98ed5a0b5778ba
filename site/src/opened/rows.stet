// Reads a CSV file's rows, or finds the first thing that's wrong with them.
import csv
import unicode
import ../rules/runs { Failure, Milliseconds, Outcome, Score, Scores }
import ./limits { most_methods, most_runs, most_settings }
import ./numbers { is_whole_number, read_score, read_seconds }

// One run, with its method and settings still as they were written.
pub data Row {
  method: Text,
  settings: List<Text>,
  seed: Text,
  milliseconds: Milliseconds,
  outcome: Outcome,
}

// `columns` are the headings of the settings.
pub data Sheet { columns: List<Text>, rows: List<Row> }

pub data Fault { line: Int? = none, column: Text? = none, problem: Text }

pub fn Fault.message(self) -> Text {
  line = @line else return @problem
  if @column is some(column) {
    "Line {line}, column {column}: {@problem}"
  } else {
    "Line {line}: {@problem}"
  }
}

type Role = method | seed | seconds | outcome | validation | test | setting

data Column { heading: Text, role: Role }

pub fn read_sheet(text: Str) -> Sheet fails Fault {
  leniency = csv.Leniency { quotes: :allow_bare, trim_around_quotes: true }
  strict = csv.repair(text, ',', leniency)
  var reader = csv.reader(strict, ','), rows = List<Row>(), methods = Set<Text>()
  is_marked = has_formula_marks(text)
  headings = next_cells(edit reader, is_marked) else fail Fault { problem: "The file is empty." }
  columns = read_header(headings, reader.line)
  while next_cells(edit reader, is_marked) is some(cells) {
    if rows.size == most_runs {
      fail Fault {
        line: reader.line,
        problem: "A log can have at most {most_runs.with_commas()} runs.",
      }
    }

    row = read_row(cells, columns, methods, reader.line)
    methods.add(row.method)
    rows.push(row)
  }

  if rows.is_empty() {
    fail Fault { problem: "The file has a header, but no runs." }
  }

  Sheet { columns: columns.filter(it => it.role == :setting).map(it => it.heading), rows }
}

// A download puts a ' before a name such as -O2, so that a spreadsheet won't run it. In a file that
// isn't written just as a download is, a ' is part of its name.
fn has_formula_marks(text: Str) -> Bool {
  if not text.has('\'') { return false }
  var again = csv.Writer.for_people(',')
  for row in (csv.rows(text, ',') catch _ { return false }) {
    for cell in row { again.write_cell(csv.unescape_formula(unicode.trim(cell))) }
    again.end_row()
  }

  again.take_text() == text
}

// The cells of the next line that isn't blank, without the spaces around them.
fn next_cells(edit reader: csv.Reader, is_marked: Bool) -> List<Text>? fails Fault {
  loop {
    has_row = reader.next() catch e {
      fail Fault { line: e.line, problem: "This isn't CSV, since {e.kind.message()}." }
    }

    if not has_row { return none }
    cells = reader.row.map(cell => {
      if is_marked { csv.unescape_formula(cell) } else { Text(unicode.trim(cell)) }
    })

    if cells != [""] { return cells }
  }
}

fn read_header(headings: [Text], line: Int) -> List<Column> fails Fault {
  var columns = List<Column>(), names = Set<Text>()
  for at, heading in headings {
    name = unicode.lower(heading)
    if name.is_empty() {
      fail Fault { line, column: "{at + 1}", problem: "It has no name." }
    }

    if names.has(name) {
      fail Fault { line, column: heading, problem: "An earlier column has that name too." }
    }

    names.add(name)
    columns.push(Column { heading, role: Role.from_name(name) else :setting })
  }

  for role in [Role.method, :seed, :seconds, :outcome, :validation] {
    if not names.has(role.name) {
      fail Fault { line, problem: "There's no {role.name} column." }
    }
  }

  settings = columns.filter(it => it.role == :setting)
  if settings.is_empty() {
    fail Fault { line, problem: "There's no column for a setting." }
  }

  if settings.get(most_settings) is some(extra) {
    fail Fault {
      line,
      column: extra.heading,
      problem: "A log can have at most {most_settings} settings.",
    }
  }

  columns
}

fn has_no_score(cell: Str) -> Bool { cell.is_empty() or cell.equals_no_case_ascii("NaN") }

fn quoted(cell: Str) -> Text {
  if cell.is_empty() { "An empty cell" } else { "“{unicode.truncate(cell, 40)}”" }
}

fn is_finished(outcome: Str) -> Bool { outcome.equals_no_case_ascii("finished") }

// Why a run has no validation score, given the cell of its outcome.
fn failure_of(outcome: Str) -> Failure {
  if is_finished(outcome) { return Failure { word: outcome, label: "no score" } }
  Failure { word: outcome, label: if outcome.is_empty() { "no outcome" } else { outcome } }
}

// One cell of a row, which knows where it is so that it can be refused.
data Cell { text: Str, line: Int, heading: Str }

fn Cell.fault(self, problem: Text) -> Fault { Fault { line: @line, column: @heading, problem } }

// `earlier` are the methods of the earlier rows.
fn Cell.method(self, earlier: Set<Text>) -> Text fails Fault {
  if @text.is_empty() { fail @fault("A method needs a name.") }
  if earlier.size < most_methods or earlier.has(@text) { return @text }
  fail @fault(
    "{quoted(@text)} is one too many, since a log can have at most {most_methods} methods."
  )
}

fn Cell.seed(self) -> Text fails Fault {
  if not is_whole_number(@text) { fail @fault("{quoted(@text)} isn't a whole number.") }
  @text
}

fn Cell.time(self) -> Milliseconds fails Fault {
  read_seconds(@text) else fail @fault("{quoted(@text)} isn't a number from 0 to 10 million.")
}

fn Cell.score(self) -> Score? fails Fault {
  if has_no_score(@text) { return none }
  read_score(@text)
    else fail @fault("{quoted(@text)} isn't a score from 0 to 1, or from 0% to 100%.")
}

fn cell_for(role: Role, cells: [Text], columns: [Column]) -> Text {
  cells[columns.find_where(it => it.role == role) else panic("the header has that column")]
}

// The cells are read from left to right, so that the first fault is the one that's given.
fn read_row(cells: [Text], columns: [Column], methods: Set<Text>, line: Int) -> Row fails Fault {
  if cells.size != columns.size {
    fail Fault {
      line,
      problem: "It has {cells.size.with_noun("cell", "cells")}, and the header has {columns.size}.",
    }
  }

  // A failed run's scores are ignored, whatever is in their cells.
  word = cell_for(:outcome, cells, columns)
  has_failed = not is_finished(word) or has_no_score(cell_for(:validation, cells, columns))

  var method = "", seed = "", settings = List<Text>()
  var time: Milliseconds? = none, validation: Score? = none, test: Score? = none
  for at, column in columns {
    cell = Cell { text: cells[at], line, heading: column.heading }
    match column.role {
      :method => method = cell.method(methods)
      :seed => seed = cell.seed()
      :seconds => time = cell.time()
      :validation if not has_failed => validation = cell.score()
      :test if not has_failed => test = cell.score()
      :setting => settings.push(cell.text)
      :outcome | :validation | :test => {}
    }
  }

  outcome: Outcome = match validation {
    some(score) => :finished(Scores { validation: score, test })
    none => :failed(failure_of(word))
  }

  milliseconds = time else panic("the header has a seconds column")
  Row { method, settings, seed, milliseconds, outcome }
}
