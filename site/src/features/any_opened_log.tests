// Opens generated files, and puts the page through the same checks as an invented lab's.
import random { Rng }
import test_tabs { css, open_tab }
import ../helpers/by_hand { Try, numbers_in }
import ../helpers/gestures { open_log }
import ../helpers/searches { Case }
import ../helpers/whole_page { check_page }
import ../rules/curves { Measure }
import ../rules/runs { Method, Recipe }
import ../rules/settings { Settings }

with test_tabs

const labels: List<Text> = ["Oak", "Ash", "Yew", "Fir", "Elm", "Beech"]
const names: List<Literal> = ["m1", "m2", "m3", "m4", "m5", "m6"]
const optimizers: List<Text> = ["", "adagrad", "Adam", "adam", "lion", "SGD"]

// A row of a file. A rate is in thousandths, a time in ten-thousandths of a second, and a score in
// thousandths of a percent.
data Line { method: Int, rate: Int, optimizer: Int, time: Int, score: Int?, has_test: Bool }

// The methods are equally good, and one gets most of the runs, so every kind of verdict comes up.
fn random_lines(time_unit: Int, edit rng: Rng) -> List<Line> {
  (methods, rates, kinds) = (1 + rng.below(6), 1 + rng.below(14), 1 + rng.below(6))
  List.filled_by(1 + rng.below(200), _ => {
    shortfall = if rng.chance(0.1) { rng.below(90_000) } else { rng.below(5000) }
    Line {
      method: if rng.chance(0.5) { 0 } else { rng.below(methods) },
      rate: 1 + rng.below(rates),
      optimizer: rng.below(kinds),
      time: rng.below(900) * time_unit,
      score: if rng.chance(0.15) { none } else { 92_000 - shortfall },
      has_test: rng.chance(0.8),
    }
  })
}

// The highest rates are names, so some files have both kinds in one column.
const named_rates: List<Text> = ["auto", "NA", "None"]

fn file_of(lines: [Line], edit rng: Rng) -> Text {
  var file = "Test,rate,METHOD,seconds,optimizer,outcome,seed,validation\n"
  for line in lines {
    number = ["{line.rate}e-3", "0.{line.rate.zero_pad(3)}", "{line.rate}e-1%"][rng.below(3)]
    rate = named_rates.get(line.rate - 12) else number
    (outcome, validation) = match line.score {
      some(score) => ("finished", "{score}e-5")
      none => if rng.chance(0.5) { ("finished", "NaN") } else { ("killed", "0.99") }
    }

    file.add("{if line.has_test { "75%" } else { "" }},{rate},{labels[line.method]},")
    file.add("{line.time}e-4,{optimizers[line.optimizer]},{outcome},{rng.below(2)},{validation}\n")
  }

  file
}

// A value's level is the number of different values that are under it.
fn level_of(value: Int, all: [Int]) -> Int { Set.of(all.filter(it => it < value)).size }

fn tries_by_hand(lines: [Line], guess: F64) -> List<Try> {
  in_order = Set.of(lines.map(it => it.method)).keys()
  var tries = Map<(Int, Int, Int), Try>()
  for line in lines {
    place = in_order.find(line.method) else panic("it's listed")
    method = Method { place, name: names[place], label: labels[line.method] }
    settings = Settings {
      levels: [
        level_of(line.rate, lines.map(it => it.rate)),
        level_of(line.optimizer, lines.map(it => it.optimizer)),
      ],
    }

    edit one = tries.get_or_insert((line.method, line.rate, line.optimizer), Try {
      recipe: Recipe { method, settings },
      guess,
    })

    one.runs += 1
    one.milliseconds += max(1, (line.time + 5) / 10)
    if line.score is some(score) {
      one.validations.push(F64(score) / 1000.0)
      if line.has_test { one.tests.push(75.0) }
    }
  }

  tries.values()
}

// Each try's quarter of an axis, counting only the quarters that have a value.
fn quarters_of(tries: [Try], place: Int) -> List<Int> {
  levels = tries.map(it => Int(it.recipe.settings.levels[place]))
  quarters = levels.map(level => 4 * level / Set.of(levels).size)
  quarters.map(quarter => level_of(quarter, quarters))
}

// Checks one file under one set of choices, and returns its headline.
fn checked(seed: Int) -> Text {
  var rng = random.new(seed)

  // A log's runs take up to 0.09 s, 0.9 s, 9 s or 90 s.
  lines = random_lines(10.pow(seed % 4), edit rng)
  guess = [0.0, 12.5, 50.0, 90.0, 100.0][rng.below(5)]
  all = tries_by_hand(lines, guess)
  methods = Set.of(all.map(it => it.recipe.method)).keys()
  measure = Measure.all[rng.below(2)]
  left_out: Method? = methods.get(rng.below(3 * methods.size))
  lowest_rate = rng.below(Set.of(lines.map(it => it.rate)).size) / 2

  tab = open_tab("/")
  open_log(tab, "generated.csv", file_of(lines, edit rng))
  tab.type("Score by guessing", "{guess}")
  tab.type("Lowest rate", "{lowest_rate}")
  if measure == :time { tab.click("GPU time") }
  if left_out is some(method) { tab.click(css(".method.{method.name} input")) }
  if rng.chance(0.5) { tab.reload() }

  kept =
    all.filter(it => it.recipe.method != left_out and it.recipe.settings.levels[0] >= lowest_rate)
  under = kept.count(it => 0.0 <= it.score() < guess)
  expect tab.texts(css(".under-guess")).map(it => numbers_in(it)[0])
    == [F64(under)].filter(it => it > 0.0)

  (across, up) = (quarters_of(all, 0), quarters_of(all, 1))
  (wide, high) = (Set.of(across).size, Set.of(up).size)
  regions = List.filled_by(all.size, at => (high - 1 - up[at]) * wide + across[at])
  check_page(tab, Case {
    methods,
    measure,
    left_out,
    all,
    kept,
    regions,
    region_count: wide * high,
  })
}

test "any opened log, under any choices, agrees with its rows" (seed: u32) {
  set_time_limit(5m)
  _ = checked(seed)
}

test "each kind of verdict on an opened log agrees with its rows" {
  set_time_limit(5m)
  (seed, words) = each(
    (18, "still wins at equal tries"),
    (8, "still wins at equal GPU time"),
    (44, "beats it at equal tries"),
    (86, "beats it at equal GPU time"),
    (7, "too close to call"),
    (3, "too few tries"),
    (0, "no budget was given"),
  )
  expect checked(seed).contains(words)
}
