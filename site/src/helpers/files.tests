// Files for tests to open.

pub const mine = """
  optimizer,Method,rate,seed,seconds,outcome,validation
  adam,Wide net,0.001,1,100,finished,0.90
  adam,Wide net,1e-3,2,99.2,Finished,92%
  adam,Wide net,0.0010001,1,100,finished,0.80
  adam,Wide net,0.01,1,100,finished,0.86
  adam,Wide net,0.1,1,100,finished,NaN
  sgd,Wide net,0.001,1,100,finished,0.84
  sgd,Wide net,0.01,1,0,crashed,0.99
  sgd,Wide net,0.1,1,30,killed,
  sgd,Wide net,0.1,1,100,finished,0.83
  sgd,Wide net,0.5,1,100,finished,0.40
  ,Forest,0.001,1,60,finished,0.87
  ,Forest,0.0010001,1,60,finished,0.88
  ,Forest,0.01,1,60,finished,0.90
  ,Forest,0.1,1,60,finished,0.89
  ,Forest,0.5,1,60,finished,0.85
  """

pub const sweep = """
  method,rate,decay,steps,seed,seconds,outcome,validation
  Oak,0.001214812279344301,9.6294440591403e-05,1024,1,60,finished,0.90
  Oak,0.30000000000000004,0.0001562146897937665,1234.5,1,60,finished,0.88
  Oak,0.00099996,1e-3,999.7,1,60,finished,0.86
  Ash,1.005,,12345678,1,60,finished,0.89
  Ash,-0.1235,0.10,0.00000000,1,60,finished,0.87
  """

// One run of a file, cell by cell.
pub data FileRow {
  method: Text = "Oak",
  settings: List<Text>,
  seed: Text = "1",
  seconds: Text = "60",
  outcome: Text = "finished",
  validation: Text = "0.9",
}

// `headings` name the rows' settings. Nothing is quoted.
pub fn csv_of(headings: [Text], rows: [FileRow]) -> Text {
  var file = csv_line("method", headings, "seed,seconds,outcome,validation")
  for row in rows {
    results = "{row.seed},{row.seconds},{row.outcome},{row.validation}"
    file.add(csv_line(row.method, row.settings, results))
  }

  file
}

fn csv_line(method: Str, settings: [Text], results: Str) -> Text {
  "{method},{settings.map(it => "{it},").join("")}{results}\n"
}

// One method, and a finished row for each rate.
pub fn with_rates(rates: [Text], seed: Str = "1") -> Text {
  csv_of(["rate"], rates.map(rate => FileRow { settings: [rate], seed }))
}

// A try for each method, time in seconds and score in percent.
pub fn with_tries(tries: [(Text, Text, Int)]) -> Text {
  csv_of(["rate"], List.filled_by(tries.size, i => {
    (method, seconds, score) = tries[i]
    FileRow { method, settings: ["{i + 1}"], seconds, validation: "{score}%" }
  }))
}

// 200 rates from 1.2345678e-5 up, evenly spaced on a logarithmic scale and written with 17 digits.
pub fn random_search() -> Text {
  with_rates(List.filled_by(200, i => {
    rate = 1.2345678 * F64(10).pow(F64(i % 50) / 50.0)
    "{rate.to_fixed(if rate < 10.0 { 16 } else { 15 })}e{i / 50 - 5}"
  }))
}

// A copy with some text replaced in one line, which is counted from 1.
pub fn edited(file: Str, line: Int, before: Str, after: Str) -> Text {
  var lines = file.lines().map(it => Text(it))
  lines[line - 1] = lines[line - 1].replace(before, after)
  lines.join("\n")
}

// Row i has rate i. The first 4,500 are Many's, and the rest are Few's.
pub fn many_and_few(rows: Int) -> Text {
  csv_of(["rate"], List.filled_by(rows, at => {
    i = at + 1
    (method, rise) = if i <= 4500 { ("Many", 60 * i) } else { ("Few", 530 * (i - 4500)) }
    FileRow { method, settings: ["{i}"], validation: "0.{600_000 + rise}" }
  }))
}

// Each method has six tries, and every name and value ends with `tail`.
pub fn wide_file(methods: Int, settings: Int, tail: Str = "") -> Text {
  headings = List.filled_by(settings, at => "setting_{at + 1}{tail}")
  csv_of(headings, List.filled_by(methods * 6, i => {
    row = FileRow {
      method: "M{i / 6 + 1}{tail}",
      settings: List.filled_by(settings, at => "v{(i * (at + 1) + i / 6) % (at * 3 + 7)}{tail}"),
      seconds: "{50 + i}",
      validation: "{60 + i * 7 % 37}%",
    }

    if i % 11 == 10 { FileRow { ..row, outcome: "crashed{tail}", validation: "" } } else { row }
  }))
}
