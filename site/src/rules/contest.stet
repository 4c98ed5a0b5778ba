// The tries that are being compared, together with their curves.
import ./configs { Config }
import ./curves { Curve, Measure, curves_of }
import ./runs { Method }

// Only this file can build one, so a verdict can't be reached on the curves of some other tries.
pub type Contest {
  pub readonly configs: List<Config>,
  pub readonly measure: Measure,
  pub readonly curves: List<Curve>,
}
  claim @curves == curves_of(@configs, @measure)
  // No method that was tried is left out.
  claim every config in @configs {
    any curve in @curves { curve.method == config.recipe.method }
  }

pub fn Contest.new(take configs: List<Config>, measure: Measure) -> Contest {
  claim identical(result.configs, configs) and result.measure == measure

  curves = curves_of(configs, measure)
  Contest { configs, measure, curves }
}

// The try of this method that took the longest, whether it finished or not.
pub fn Contest.dearest_try(self, method: Method) -> Config? {
  claim (result is none) == @configs.all(config => config.recipe.method != method)
  claim if result is some(dearest) {
    @configs.has(dearest) and dearest.recipe.method == method and every config in @configs {
      config.recipe.method != method or config.cost() <= dearest.cost()
    }
  }

  try @configs.filter(config => config.recipe.method == method).max_by(config => config.cost())
}

// A curve charges every try the mean cost, so it can count on one that its budget couldn't pay for.
pub fn Contest.can_afford(self, method: Method, budget: Int) -> Bool {
  @measure == :tries
    or @configs.all(config => config.recipe.method != method or config.cost() <= budget)
}
