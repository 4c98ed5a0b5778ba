// Short ways to write runs and configurations in tests. Scores are in whole percents.
import ../labs/cast { Choices }
import ../rules/configs { Config }
import ../rules/runs { Failure, Method, Milliseconds, Recipe, Run, Scores }

pub const nimbus = cast.methods[0]
pub const heron = cast.methods[1]
pub const baseline = cast.methods[2]

pub const learning_rate = cast.axes[0]
pub const width = cast.axes[3]
pub const batch = cast.axes[4]

pub fn recipe(method: Method, rate: Int = 0, units: Int = 0) -> Recipe {
  Recipe { method, settings: Choices { learning_rate: rate, width: units }.settings() }
}

pub fn finished(
  recipe: Recipe,
  validation: Int,
  test: Int? = 60,
  seed: Int = 0,
  milliseconds: Milliseconds = 60,
) -> Run {
  scores = Scores { validation: validation * 10_000, test: test.map(it => it * 10_000) }
  Run { recipe, seed: "{seed}", milliseconds, outcome: :finished(scores) }
}

pub fn failed(recipe: Recipe, seed: Int = 0, milliseconds: Milliseconds = 60) -> Run {
  Run {
    recipe,
    seed: "{seed}",
    milliseconds,
    outcome: :failed(Failure { word: "diverged", label: "diverged" }),
  }
}

// One configuration for each score, with a single run. A score of 0 stands for a failure.
pub fn tries(method: Method, scores: [Int], milliseconds: Milliseconds = 60) -> List<Config> {
  var configs = List<Config>()
  for at, score in scores {
    settings =
      Choices { learning_rate: at % 24, width: at / 24 % 12, weight_decay: at / 288 }.settings()
    tried = Recipe { method, settings }
    run = if score == 0 {
      failed(tried, milliseconds: milliseconds)
    } else {
      finished(tried, score, milliseconds: milliseconds)
    }

    configs.push(Config { number: at + 1, recipe: tried, runs: [run] })
  }

  configs
}
