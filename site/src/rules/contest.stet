// The tries that are being compared, together with their curves.
import ./configs { Config }
import ./curves { Curve, Measure, curves_of, worth }
import ./runs { Method, Score }

// Only this file can build one, so a verdict can't be reached on the curves of some other tries.
pub type Contest {
  pub readonly configs: List<Config>,
  pub readonly measure: Measure,
  // What a failed try is worth, and the least that any is.
  pub readonly guess: Score,
  pub readonly curves: List<Curve>,
}
  claim @curves == curves_of(@configs, @measure, @guess)
  // No method that was tried is left out.
  claim every config in @configs {
    any curve in @curves { curve.method == config.recipe.method }
  }

pub fn Contest.new(take configs: List<Config>, measure: Measure, guess: Score) -> Contest {
  claim identical(result.configs, configs) and result.measure == measure and result.guess == guess

  curves = curves_of(configs, measure, guess)
  Contest { configs, measure, guess, curves }
}

// The tries that finished, and count as the score by guessing since they did worse.
pub fn Contest.under_guess(self) -> Int {
  claim result == @configs.count(it => it.validation() is some(own) and own != worth(it, @guess))

  @configs.count(config => config.validation() is some(score) and score < @guess)
}

// The try of this method that took the longest, whether it finished or not.
pub fn Contest.dearest_try(self, method: Method) -> Config? {
  claim (result is none) == @configs.all(config => config.recipe.method != method)
  claim if result is some(dearest) {
    @configs.has(dearest) and dearest.recipe.method == method and every config in @configs {
      config.recipe.method != method or config.cost() <= dearest.cost()
    }
  }

  try @configs.filter(config => config.recipe.method == method).max_by(config => config.cost())
}

// A curve charges every try the mean cost, so it can count on one that its budget couldn't pay for.
pub fn Contest.can_afford(self, method: Method, budget: Int) -> Bool {
  @measure == :tries
    or @configs.all(config => config.recipe.method != method or config.cost() <= budget)
}
