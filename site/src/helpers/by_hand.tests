// The page's figures, worked out again from a lab's raw log, with none of the page's own rules.
import ../labs/cast { InventedMethod, InventedSetting }
import ../labs/invent { invent }
import ../labs/labs { Lab }
import ../rules/runs { Recipe }

// Scores are in percent, with one for each run that finished.
pub data Try {
  recipe: Recipe,
  runs: Int = 0,
  milliseconds: Int = 0,
  validations: List<F64> = [],
  tests: List<F64> = [],
  guess: F64 = 50.0,
}

pub fn tries_in(lab: Lab, draw: Int = 1) -> List<Try> {
  var tries = List<Try>()
  for run in invent(lab, draw).runs {
    if not tries.any(it => it.recipe == run.recipe) { tries.push(Try { recipe: run.recipe }) }
    at = tries.find_where(it => it.recipe == run.recipe) else panic("it's there now")
    tries[at].runs += 1
    tries[at].milliseconds += run.milliseconds
    if run.outcome is :finished(scores) {
      tries[at].validations.push(F64(scores.validation) / 10_000.0)
      if scores.test is some(test) { tries[at].tests.push(F64(test) / 10_000.0) }
    }
  }

  tries
}

pub fn of(method: InventedMethod, tries: [Try]) -> List<Try> {
  tries.filter(it => it.recipe.method.label == method.label)
}

pub fn mean(numbers: [F64]) -> F64 { numbers.sum() / F64(numbers.size) }

pub fn Try.level(self, setting: InventedSetting) -> Int { @recipe.settings.levels[Int(setting)] }

pub fn Try.seconds(self) -> F64 { F64(@milliseconds) / 1000.0 }

// A failure ranks below any score.
pub fn Try.score(self) -> F64 {
  if @validations.is_empty() { -1.0 } else { mean(@validations) }
}

pub fn Try.worth(self) -> F64 { max(@score(), @guess) }

pub fn best_of(tries: [Try]) -> Try {
  var best = tries[0]
  for other in tries {
    // Two means that are equal can differ in a float's last digits.
    if other.score() > best.score() + 1e-9 { best = other }
  }

  best
}

// The place of a try's region in the first maps, in reading order.
pub fn region_of(one: Try) -> Int {
  (3 - one.level(:width) / 3) * 4 + one.level(:learning_rate) / 6
}

fn choose(n: Int, k: Int) -> F64 {
  var ways = 1.0
  for i in 0..k { ways *= F64(n - i) / F64(i + 1) }
  ways
}

// The try with i others below it is the best in choose(i, n - 1) of the sets of n tries.
pub fn expected(tries: [Try], n: Int) -> F64 {
  var total = 0.0
  for i, one in tries.sorted_by(it => it.worth().ordered_bits()) {
    total += one.worth() * choose(i, n - 1) / choose(tries.size, n)
  }

  total
}

// Every number that's written in a text.
pub fn numbers_in(text: Str) -> List<F64> {
  var spaced = ""
  for byte in text.bytes {
    spaced.push(if byte is '0'..='9' | '.' { byte } else { ' ' })
  }

  spaced.words().list().filter_map(word => (word.strip_suffix(".") else word).to_float())
}

// Whether a text has just these numbers, each rounded to two places or to the given number.
pub fn shows(text: Str, numbers: [F64], places: Int = 2) -> Bool {
  found = numbers_in(text)
  rounding = 0.51 / 10.0.powi(places)
  found.size == numbers.size
    and List.filled_by(found.size, i => found[i].is_near(numbers[i], rounding)).all(it => it)
}
