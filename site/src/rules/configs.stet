// Runs that differ only by seed are one configuration, and a configuration is one try.
import ./runs { Recipe, Run, Score }

// `number` is its place in the order that the lab tried things, counted from 1.
pub data Config { key number: Int, recipe: Recipe, runs: List<Run> } where runs.size >= 1

pub fn group(runs: [Run]) -> List<Config> {
  // No recipe is counted twice.
  claim every later in 0..result.size {
    every earlier in 0..later { result[earlier].recipe != result[later].recipe }
  }

  // Every run has a configuration, which holds all the runs of its recipe and no others.
  claim every run in runs {
    any config in result { config.recipe == run.recipe }
  }

  claim every config in result {
    config.runs == runs.filter(run => run.recipe == config.recipe)
  }

  // No second of any run, finished or failed, is lost or charged twice.
  claim total_cost(result) == runs.sum(run => Int(run.seconds))

  groups = runs.group_by(run => run.recipe)
  proof sum_by_groups(runs, run => run.recipe, groups, run => Int(run.seconds))

  spec entries = groups.entry_list()
  var configs = List<Config>()
  for recipe, repeats in groups {
    invariant configs.size + _rest.size() == entries.size
    invariant every at, config in configs {
      config.recipe == entries[at].key and config.runs == entries[at].value
    }

    invariant total_cost(configs)
      == entries[..configs.size].sum(entry => entry.value.sum(run => Int(run.seconds)))

    configs.push(Config { number: configs.size + 1, recipe, runs: repeats })
  }

  configs
}

// The seconds spent on all of its runs, including those that failed.
pub fn Config.cost(self) -> Int {
  claim result >= 1

  @runs.sum(run => Int(run.seconds))
}

pub fn total_cost(configs: [Config]) -> Int { configs.sum(config => config.cost()) }

// The mean over the seeds that finished, so that one lucky seed can't win.
pub fn Config.validation(self) -> Score? {
  claim (result is none) == @runs.all(run => run.has_failed())

  mean(@runs.filter_map(run => run.validation()))
}

// This is only ever reported. Nothing is chosen by it.
pub fn Config.test(self) -> Score? { mean(@runs.filter_map(run => run.test())) }

fn mean(scores: [Score]) -> Score? {
  if scores.is_empty() { return none }
  scores.sum(score => Int(score)) / scores.size
}

// The position of the best configuration by validation score. A tie goes to the earlier try.
pub fn winner(configs: [Config]) -> Int? {
  claim (result is none) == configs.all(config => config.validation() is none)
  claim if result is some(best) {
    0 <= best < configs.size
      and configs[best].validation() is some(top)
      and every at, config in configs {
        if config.validation() is some(score) { score < top or (score == top and best <= at) }
      }
  }

  ranks = configs.map(config => Int(config.validation() else -1))
  best = try ranks.find_max_by(rank => rank)
  if ranks[best] < 0 { none } else { best }
}

spec fn without_test_score(run: Run) -> Score? {
  match run.outcome {
    :finished(scores) => scores.validation
    :failed(_) => none
  }
}

// Whatever the test scores are, the same runs give the same validation score.
pub proof fn validation_ignores_test_scores(a: Config, b: Config) {
  require a.runs.map(without_test_score) == b.runs.map(without_test_score)

  claim a.validation() == b.validation()
}

// The same validation scores give the same winner, whatever else differs.
pub proof fn winner_ignores_all_but_validation(a: [Config], b: [Config]) {
  require a.size == b.size
  require every at in 0..a.size { a[at].validation() == b[at].validation() }

  claim winner(a) == winner(b)
}
