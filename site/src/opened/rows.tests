import ../helpers/files { edited, many_and_few, mine, wide_file }

fn refusal(text: Str) -> Text {
  _ = read_sheet(text) catch fault { return fault.message() }
  "accepted"
}

fn only_row(cells: Str) -> Row {
  read_sheet("method,rate,seed,seconds,outcome,validation,test\n{cells}").rows[0]
}

test "each row is a run, and every other column is a setting" {
  sheet = read_sheet(mine)
  expect sheet.columns == ["optimizer", "rate"] and sheet.rows.size == 15
  expect sheet.rows[1] == Row {
    method: "Wide net",
    settings: ["adam", "1e-3"],
    seed: "2",
    milliseconds: 99_200,
    outcome: :finished(Scores { validation: 920_000, test: none }),
  }
}

test "blank lines, spaces around a cell and the kind of line ending make no difference" {
  ending = each("\n", "\r\n", "\r")
  spaced = mine.replace(",", " ,\t").replace("Wide net", "\"Wide net\"").lines()
  expect read_sheet(" {ending}{spaced.join(" {ending}{ending}  {ending} ")}{ending}")
    == read_sheet(mine)
}

fn failure_label(cells: Str) -> Text? {
  if only_row(cells).outcome is :failed(failure) { failure.label } else { none }
}

test failure_label {
  "A,1,1,1,FINISHED,0.5,"    => none
  "A,1,1,1,finished,0,nan"   => none
  "A,1,1,1,OOM,92,what"      => "OOM"
  "A,1,1,1,,0.5,"            => "no outcome"
  "A,1,1,1,finished,,92"     => "no score"
  "A,1,1,1,finished,nan,0.5" => "no score"
}

test "a refusal gives the line and the column" {
  expect refusal(edited(mine, 3, "92%", "92"))
    == "Line 3, column validation: “92” isn't a score from 0 to 1, or from 0% to 100%."
  expect refusal(edited(mine, 12, ",60,", ",-5,"))
    == "Line 12, column seconds: “-5” isn't a number from 0 to 10 million."
  expect refusal(edited(mine, 8, ",1,0,", ",,0,"))
    == "Line 8, column seed: An empty cell isn't a whole number."
  expect refusal(edited(mine, 12, "Forest", "")) == "Line 12, column Method: A method needs a name."
  expect refusal(edited(mine, 5, ",100", "")) == "Line 5: It has 6 cells, and the header has 7."
  expect refusal(edited(mine, 5, ",100", ",1,100"))
    == "Line 5: It has 8 cells, and the header has 7."
  expect refusal(edited(mine, 5, "Wide", "\"Wide"))
    == "Line 5: This isn't CSV, since a quote isn't closed."
  expect refusal("method,a,seed,seconds,outcome,validation,TEST\nA,1,1,1,finished,1,2")
    .starts_with("Line 2, column TEST: “2”")
}

test "a header needs its columns, each with a name of its own, and some rows" {
  expect refusal(edited(mine, 1, "seed,", "")) == "Line 1: There's no seed column."
  expect refusal(edited(mine, 1, "rate", each("Optimizer", "optimizer")))
    .ends_with("ptimizer: An earlier column has that name too.")
  expect refusal(edited(mine, 1, "rate", "")) == "Line 1, column 3: It has no name."
  expect refusal(mine.lines()[0]) == "The file has a header, but no runs."
  expect refusal(" \n") == "The file is empty."
}

test "the first fault is the one that's given, and every line counts toward its number" {
  two_in_a_row = edited(edited(mine, 3, "92%", "92"), 3, "99.2", "soon")
  expect refusal(edited(two_in_a_row, 9, "Wide", "\"Wide")).starts_with("Line 3, column seconds:")
  expect refusal("\n \n{edited(two_in_a_row, 2, "adam", "\"ad\nam\"")}").starts_with("Line 6,")
}

test "the first fault is the leftmost, and a failed run's scores have none wherever they stand" {
  header = "test,validation,seconds,seed,a,method,outcome\n"
  expect refusal(header + "7,7,soon,x,1,,finished").starts_with("Line 2, column test:")
  expect refusal(header + "7,NaN,soon,x,1,,finished").starts_with("Line 2, column seconds:")
  expect refusal(header + "7,7,1,x,1,,killed").starts_with("Line 2, column seed:")
  expect refusal(header + "7,7,1,1,1,A,killed") == "accepted"
}

test "a log can reach each limit, but not pass it" {
  expect read_sheet(wide_file(6, 8)).rows.size == 36
    and read_sheet(many_and_few(5000)).rows.size == 5000
  expect refusal(wide_file(7, 8))
    == "Line 38, column method: “M7” is one too many, since a log can have at most 6 methods."
  expect refusal(wide_file(6, 9)) == "Line 1, column setting_9: A log can have at most 8 settings."
  expect refusal(wide_file(6, 0)) == "Line 1: There's no column for a setting."
  expect refusal(many_and_few(5001)) == "Line 5002: A log can have at most 5,000 runs."
}
