import ../helpers/files { mine, sweep, wide_file }
import ../rules/configs { group }
import ../rules/runs { Score }
import ../views/log_file { log_file }
import ./rows { read_sheet }

fn opened(text: Str) -> Log { log_of(read_sheet(text)) }

test "mine.csv has 15 runs in 13 tries" {
  log = opened(mine)
  expect log.methods.map(it => it.label) == ["Wide net", "Forest"]
  expect log.settings.map(it => it.values.map(value => Text(value.written()))) == [
    ["", "adam", "sgd"].map(it => Text(it)),
    ["0.001", "0.0010001", "0.01", "0.1", "0.5"].map(it => Text(it)),
  ]
  tries = group(log.runs)
  expect tries.map(it => it.runs.size) == [2, 1, 1, 1, 1, 1, 2, 1, 1, 1, 1, 1, 1]
  expect tries.map(it => it.cost())
    == [199_200, 100_000, 100_000, 100_000, 100_000, 1, 130_000, 100_000].list() + [60_000; 5]
  expect tries[..8].map(it => it.validation())
    == [910_000, 800_000, 860_000, none, 840_000, none, 830_000, 400_000]
}

test "a download opens to the same log" {
  log = opened(each(mine, sweep, wide_file(6, 8)))
  expect opened(log_file(log)) == log
}

const awkward: List<Text> = [
  "-O2", "'-O2", "=1+1", "'007", "007", "a;=b", "a,b", "5\" pipe", "two\nlines", "it's", "@x",
  "-1e-3",
]

type Awkward = Int where 0 <= it < 12

test "any names are kept exactly, in a file and in its download" (
  first: (Awkward, Awkward, Awkward, Score),
  others: List<(Awkward, Awkward, Awkward, Score)>,
) {
  names = awkward.map(it => "\"{it.replace("\"", "\"\"")}\"")
  var text =
    "method,{names[first.0]},seed,seconds,outcome,validation,test\nA,x,-1,1,finished,NaN,\n"
  for (method, value, outcome, score) in [first].list() + others {
    text.add("{names[method % 5]},{names[value]},1,1,{names[outcome]},,\n")
    text.add("A,{names[value]},1,1,finished,{score}e-6,{score}e-4%\n")
  }

  log = opened(text)
  expect log.runs[1].recipe.method.label == awkward[first.0 % 5]
  expect log.settings[0].values.any(it => it.written() == awkward[first.1])
    and log.runs[2].test() == first.3
  expect opened(log_file(log)) == log
}
