// Runs that differ only by seed are one configuration, and a configuration is one try.
import ./runs { Recipe, Run, Score }

// `number` is its place in the order that the lab tried things, counted from 1.
pub data Config { key number: Int, recipe: Recipe, runs: List<Run> } where runs.size >= 1

pub fn group(runs: [Run]) -> List<Config> {
  // No recipe is counted twice.
  claim every later in 0..result.size {
    every earlier in 0..later { result[earlier].recipe != result[later].recipe }
  }

  // Every run has a configuration, which holds all the runs of its recipe and no others.
  claim every run in runs {
    any config in result { config.recipe == run.recipe }
  }

  claim every config in result {
    config.runs == runs.filter(run => run.recipe == config.recipe)
  }

  // Tries are numbered in the order of their first runs.
  claim every at, config in result { config.number == at + 1 }
  claim result.map(config => config.recipe) == first_seen(runs)

  // No millisecond of any run, finished or failed, is lost or charged twice.
  claim total_cost(result) == runs.sum(run => Int(run.milliseconds))

  groups = by_recipe(runs)
  proof sum_by_groups(runs, run => run.recipe, groups, run => Int(run.milliseconds))

  spec entries = groups.entry_list()
  var configs = List<Config>()
  for recipe, repeats in groups {
    invariant configs.size + _rest.size() == entries.size
    invariant every at, config in configs {
      config.recipe == entries[at].key and config.runs == entries[at].value
    }

    invariant total_cost(configs)
      == entries[..configs.size].sum(entry => entry.value.sum(run => Int(run.milliseconds)))

    configs.push(Config { number: configs.size + 1, recipe, runs: repeats })
  }

  configs
}

// This is `group_by`, whose claims don't say what order the groups are in.
fn by_recipe(runs: [Run]) -> Map<Recipe, List<Run>> {
  claim result.keys() == first_seen(runs)
  claim every run in runs { result.has(run.recipe) }
  claim every recipe, repeats in result {
    repeats.size > 0 and identical(repeats, runs.filter(run => run.recipe == recipe))
  }

  var groups = Map<Recipe, List<Run>>()
  for at, run in runs {
    invariant groups.keys() == first_seen(runs[..at])
    invariant every seen in runs[..at] { groups.has(seen.recipe) }
    invariant every recipe, repeats in groups {
      repeats.size > 0 and identical(repeats, runs[..at].filter(it => it.recipe == recipe))
    }

    groups.get_or_insert(run.recipe, []).push(run)
  }

  groups
}

pub spec fn first_seen(runs: [Run]) -> [Recipe] {
  last = runs.last() else return []
  before = first_seen(runs[..runs.size - 1])
  if before.has(last.recipe) { before } else { before + [last.recipe] }
}

// The milliseconds spent on all of its runs, including those that failed.
pub fn Config.cost(self) -> Int {
  claim result >= 1 and result == @runs.sum(run => Int(run.milliseconds))

  @runs.sum(run => Int(run.milliseconds))
}

pub fn total_cost(configs: [Config]) -> Int { configs.sum(config => config.cost()) }

// The mean over the seeds that finished, so that one lucky seed can't win.
pub fn Config.validation(self) -> Score? {
  claim (result is none) == @runs.all(run => run.has_failed())
  claim if result is some(score) { is_mean(score, @runs.filter_map(without_test_score)) }

  // One lucky seed can't carry a try: some seed did no better than its score, and some no worse.
  claim if result is some(score) {
    any run in @runs { run.outcome is :finished(it) and it.validation <= score }
  }

  claim if result is some(score) {
    any run in @runs { run.outcome is :finished(it) and it.validation >= score }
  }

  mean(@runs.filter_map(run => run.validation()))
}

// This is only ever reported. Nothing is chosen by it.
pub fn Config.test(self) -> Score? {
  // So it's never the mean of other runs than the validation score beside it.
  claim (result is none)
    == (@runs.all(run => run.has_failed())
      or any run in @runs { run.outcome is :finished(it) and it.test is none })
  claim if result is some(score) { is_mean(score, @runs.filter_map(test_score)) }

  if @runs.any(run => not run.has_failed() and run.test() is none) { return none }
  mean(@runs.filter_map(run => run.test()))
}

// To the millionth below.
spec fn is_mean(score: Int, scores: [Score]) -> Bool {
  score * scores.size <= scores.sum(it => Int(it)) < (score + 1) * scores.size
}

spec fn test_score(run: Run) -> Score? {
  match run.outcome {
    :finished(scores) => scores.test
    :failed(_) => none
  }
}

fn mean(scores: [Score]) -> Score? {
  if scores.is_empty() { return none }
  scores.sum(score => Int(score)) / scores.size
}

// The position of the best configuration by validation score. A tie goes to the earlier try.
pub fn winner(configs: [Config]) -> Int? {
  claim (result is none) == configs.all(config => config.validation() is none)
  claim if result is some(best) {
    0 <= best < configs.size
      and configs[best].validation() is some(top)
      and every at, config in configs {
        if config.validation() is some(score) { score < top or (score == top and best <= at) }
      }
  }

  ranks = configs.map(config => Int(config.validation() else -1))
  best = try ranks.find_max_by(rank => rank)
  if ranks[best] < 0 { none } else { best }
}

// The winner, and any tries that it only beat by being earlier.
pub fn top_scorers(configs: [Config]) -> List<Config> {
  claim every config in result { configs.has(config) }
  claim every config in configs { result.has(config) == is_unbeaten(config, configs) }

  top = configs[winner(configs) else return []].validation()
  configs.filter(config => config.validation() == top)
}

spec fn is_unbeaten(config: Config, configs: [Config]) -> Bool {
  config.validation() is some(score)
    and every other in configs { (other.validation() else 0) <= score }
}

pub spec fn without_test_score(run: Run) -> Score? {
  match run.outcome {
    :finished(scores) => scores.validation
    :failed(_) => none
  }
}

// Whatever the test scores are, the same runs give the same validation score.
pub proof fn validation_ignores_test_scores(a: Config, b: Config) {
  require a.runs.map(without_test_score) == b.runs.map(without_test_score)

  claim a.validation() == b.validation()
}

// The same validation scores give the same winner, whatever else differs.
pub proof fn winner_ignores_all_but_validation(a: [Config], b: [Config]) {
  require a.size == b.size
  require every at in 0..a.size { a[at].validation() == b[at].validation() }

  claim winner(a) == winner(b)
}
