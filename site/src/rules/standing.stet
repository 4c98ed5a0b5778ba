// What a method's card says of it.
import ./configs { Config, total_cost, winner }
import ./runs { Method }

// One method's line in the lab's table. `failed` counts the tries in which no run finished.
pub data Standing { key method: Method, tries: Int, failed: Int, cost: Int, best: Config? }

pub fn standing(method: Method, configs: [Config]) -> Standing {
  spec tried = configs.filter(config => config.recipe.method == method)
  claim result.method == method and result.tries == tried.size
  claim result.failed == tried.count(config => config.runs.all(run => run.has_failed()))
  claim result.cost == tried.sum(config => config.runs.sum(run => Int(run.milliseconds)))
  claim (result.best is none) == (result.failed == result.tries)
  claim if winner(tried) is some(at) { result.best == tried[at] }

  // A card never shows another method's try, or passes over a better one of its own.
  claim if result.best is some(best) {
    best.recipe.method == method
      and every config in tried { (config.validation() else 0) <= (best.validation() else -1) }
  }

  own = configs.filter(config => config.recipe.method == method)
  Standing {
    method,
    tries: own.size,
    failed: own.count(config => config.validation() is none),
    cost: total_cost(own),
    best: winner(own).map(at => own[at]),
  }
}
