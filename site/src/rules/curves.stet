// One method's expected best score, for each budget that it was really given.
import ./configs { Config, total_cost }
import ./expected { expected_best }
import ./runs { Method, Score, coin_toss }

// What a budget is counted in: tries, or seconds on a GPU.
pub type Measure = tries | time

pub type Curve {
  pub readonly method: Method,
  // What each try was worth, from the worst to the best.
  pub readonly ranked: List<Score>,
  // The best score to expect from 1 try, from 2, and so on.
  pub readonly points: List<Int>,
  // What all of the tries took together.
  pub readonly spent: Int,
}
  claim 1 <= @points.size <= @spent and @ranked.size == @points.size

// A try that leaves no classifier still uses up a try, and leaves the lab tossing a coin.
pub fn worth(config: Config) -> Score {
  // So failing is never better than finishing, however badly.
  claim result >= coin_toss
  claim if config.runs.all(run => run.has_failed()) { result == coin_toss }
  claim if config.validation() is some(score) and score >= coin_toss { result == score }

  max(config.validation() else coin_toss, coin_toss)
}

// Returns none if the method wasn't tried.
pub fn Curve.of(method: Method, configs: [Config], measure: Measure) -> Curve? {
  spec own = configs.filter(config => config.recipe.method == method)
  claim (result is none) == own.is_empty()

  // Every configuration is one try and is paid for, however its runs ended.
  claim if result is some(curve) {
    curve.method == method
      and curve.points.size == own.size
      and is_permutation(curve.ranked, own.map(worth))
      and curve.spent == (if measure == :tries { own.size } else { total_cost(own) })
  }

  // More tries never promise less, and never more than some try really got.
  claim if result is some(curve) {
    every n in 1..curve.points.size { curve.points[n - 1] <= curve.points[n] }
  }

  claim if result is some(curve) {
    every point in curve.points {
      any config in own { point <= worth(config) }
    }
  }

  // With all of its tries, a method gets the best that it really found.
  claim if result is some(curve) {
    every config in own { worth(config) <= curve.points[curve.points.size - 1] }
  }

  tried = configs.filter(config => config.recipe.method == method)
  if tried.is_empty() { return none }
  ranked = tried.map(worth).sorted()
  spent = match measure {
    :tries => tried.size
    :time => total_cost(tried)
  }

  Curve { method, points: expected_best(ranked), ranked, spent }
}

pub fn Curve.tries(self) -> Int { @points.size }

// The least budget that pays for one try, at the method's mean cost.
pub fn Curve.first_budget(self) -> Int { @spent.ceil_div(@tries()) }

// Between two whole numbers of tries, what's left of the budget buys a chance of one more.
pub fn Curve.at(self, budget: Int) -> Int? {
  // A curve begins with one try, and ends with the last that was made.
  claim (result is not none) == (@spent <= budget * @points.size and budget <= @spent)
  claim if @spent == @points.size and 1 <= budget <= @spent { result == @points[budget - 1] }

  if budget < @first_budget() or budget > @spent { return none }
  (whole, rest) = (budget * @tries() / @spent, budget * @tries() % @spent)
  reached = @points[whole - 1]
  if rest == 0 { reached } else { reached + (@points[whole] - reached) * rest / @spent }
}

// The curves of the methods that were tried, in the order of `Method.all`.
pub fn curves_of(configs: [Config], measure: Measure) -> List<Curve> {
  Method.all.filter_map(method => Curve.of(method, configs, measure))
}
