// The tries that are being compared, together with their curves.
import ./configs { Config }
import ./curves { Curve, Measure, curves_of }

// Only this file can build one, so a verdict can't be reached on the curves of some other tries.
pub type Contest {
  pub readonly configs: List<Config>,
  pub readonly measure: Measure,
  pub readonly curves: List<Curve>,
}
  claim @curves == curves_of(@configs, @measure)
  // No method that was tried is left out.
  claim every config in @configs {
    any curve in @curves { curve.method == config.recipe.method }
  }

pub fn Contest.new(take configs: List<Config>, measure: Measure) -> Contest {
  claim identical(result.configs, configs) and result.measure == measure

  curves = curves_of(configs, measure)
  Contest { configs, measure, curves }
}
