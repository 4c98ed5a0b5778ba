// The terms that the claims about a verdict are written in. They repeat the code's limits and tests
// on purpose, so that a slip in the code is caught, and no code may use them.
import ./configs { Config, total_cost, winner }
import ./contest { Contest }
import ./curves { Curve }
import ./lead { equal_budget }
import ./runs { Method }
import ./verdict { Entrant }

pub const fifth_of_a_point = 1_000_000 / 100 / 5

pub spec fn all_had_five_tries(curves: [Curve]) -> Bool {
  every curve in curves { curve.points.size >= 5 }
}

// The budget that a method's own tries come to.
pub spec fn given_to(method: Method, contest: Contest) -> Int {
  own = contest.configs.filter(config => config.recipe.method == method)
  if contest.measure == :tries { own.size } else { total_cost(own) }
}

pub spec fn overspends(method: Method, contest: Contest, budget: Int) -> Bool {
  contest.measure == :time
    and any config in contest.configs { config.recipe.method == method and config.cost() > budget }
}

pub spec fn tops_table(method: Method, configs: [Config]) -> Bool {
  winner(configs) is some(best) and configs[best].recipe.method == method
}

pub spec fn is_read_from(entrant: Entrant, curves: [Curve], budget: Int) -> Bool {
  any curve in curves {
    curve.method == entrant.method and curve.at(budget) == entrant.expected
  }
}

pub spec fn wins_fairly(method: Method, contest: Contest) -> Bool {
  curves = contest.curves
  budget = equal_budget(curves) else return false
  if overspends(method, contest, budget) { return false }
  curves.size >= 2 and all_had_five_tries(curves) and any own in curves {
    own.method == method and every other in curves {
      other.method == method or other.height(budget) + fifth_of_a_point <= own.height(budget)
    }
  }
}
