// One method's expected best score, for each budget that it was really given.
import ./configs { Config, total_cost }
import ./expected { expected_best }
import ./runs { Method, Score }

// What a budget is counted in: tries, or milliseconds on a GPU.
pub type Measure = tries | time

pub type Curve {
  pub readonly method: Method,
  // What each try was worth, from the worst to the best.
  pub readonly ranked: List<Score>,
  // The best score to expect from 1 try, from 2, and so on.
  pub readonly points: List<Int>,
  // What all of the tries took together.
  pub readonly spent: Int,
}
  claim 1 <= @points.size <= @spent and @ranked.size == @points.size
  // More tries never promise less.
  claim @points.is_sorted()
  claim every point in @points { 0 <= point <= 1_000_000 }

// A try that leaves no classifier still uses up a try, and leaves the lab with the score by
// guessing.
pub fn worth(config: Config, guess: Score) -> Score {
  // So failing is never better than finishing, however badly.
  claim result >= guess
  claim if config.runs.all(run => run.has_failed()) { result == guess }
  claim if config.validation() is some(score) and score >= guess { result == score }
  claim if config.validation() is some(score) and score < guess { result == guess }

  max(config.validation() else guess, guess)
}

// Returns none if the method wasn't tried.
pub fn Curve.of(method: Method, configs: [Config], measure: Measure, guess: Score) -> Curve? {
  spec own = configs.filter(config => config.recipe.method == method)
  claim (result is none) == own.is_empty()

  // Every configuration is one try and is paid for, however its runs ended.
  claim if result is some(curve) {
    curve.method == method
      and curve.points.size == own.size
      and is_permutation(curve.ranked, own.map(config => worth(config, guess)))
      and curve.spent == (if measure == :tries { own.size } else { total_cost(own) })
  }

  claim if result is some(curve) {
    curve.ranked.is_sorted() and curve.points == expected_best(curve.ranked)
  }

  // A curve never promises more than some try really got.
  claim if result is some(curve) {
    every point in curve.points {
      any config in own { point <= worth(config, guess) }
    }
  }

  claim if result is some(curve) {
    every point in curve.points { point >= guess }
  }

  // With all of its tries, a method gets the best that it really found.
  claim if result is some(curve) {
    every config in own { worth(config, guess) <= curve.points[curve.points.size - 1] }
  }

  tried = configs.filter(config => config.recipe.method == method)
  if tried.is_empty() { return none }
  ranked = tried.map(config => worth(config, guess)).sorted()
  spent = match measure {
    :tries => tried.size
    :time => total_cost(tried)
  }

  Curve { method, points: expected_best(ranked), ranked, spent }
}

pub fn Curve.tries(self) -> Int { @points.size }

// The least budget that pays for one try, at the method's mean cost.
pub fn Curve.first_budget(self) -> Int {
  claim result >= 1
  claim every budget: Int { @reaches(budget) == (result <= budget <= @spent) }

  @spent.ceil_div(@tries())
}

// A curve begins with one try, and ends with the last that was made.
pub spec fn Curve.reaches(self, budget: Int) -> Bool {
  @spent <= budget * @points.size and budget <= @spent
}

// The score on the straight line between the points on either side of a budget.
pub spec fn Curve.height(self, budget: Int) -> Int {
  opaque

  if not @reaches(budget) { return 0 }
  whole = @bought(budget)
  if whole == @points.size { return @points[whole - 1] }
  rise = @points[whole] - @points[whole - 1]
  @points[whole - 1] + rise * (budget * @points.size % @spent) / @spent
}

// The whole tries that a budget pays for.
spec fn Curve.bought(self, budget: Int) -> Int { budget * @points.size / @spent }

// A larger budget never promises less.
pub proof fn never_falls(curve: Curve, less: Int, more: Int) {
  require curve.reaches(less) and curve.reaches(more) and less <= more

  claim curve.height(less) <= curve.height(more)
}

// Between tries too, a curve is never below guessing, or above the best that was really found.
pub proof fn stays_within_tries(
  curve: Curve,
  configs: [Config],
  measure: Measure,
  guess: Score,
  budget: Int,
) {
  require Curve.of(curve.method, configs, measure, guess) == curve and curve.reaches(budget)

  claim curve.height(budget) >= guess
  claim any config in configs {
    config.recipe.method == curve.method and curve.height(budget) <= worth(config, guess)
  }

  lies_between_points(curve, budget)
}

proof fn lies_between_points(curve: Curve, budget: Int) {
  require curve.reaches(budget)

  spec whole = curve.bought(budget)
  claim 1 <= whole <= curve.points.size
  claim curve.points[whole - 1]
    <= curve.height(budget)
    <= curve.points[min(whole, curve.points.size - 1)]
}

// Between two whole numbers of tries, what's left of the budget buys a chance of one more.
pub fn Curve.at(self, budget: Int) -> Int? {
  claim (result is not none) == @reaches(budget)
  claim if result is some(score) { score == @height(budget) }
  claim if @spent == @points.size and 1 <= budget <= @spent { result == @points[budget - 1] }

  if budget < @first_budget() or budget > @spent { return none }
  (whole, rest) = (budget * @tries() / @spent, budget * @tries() % @spent)
  reached = @points[whole - 1]
  if rest == 0 { return reached }

  // In the longest logs, a rise times a time is too large for an Int.
  rise = @points[whole] - reached
  reached + (rise.mul_div(rest, @spent, :floor) else panic("it's a part of the rise"))
}

// The least budget with which a method can expect to reach a score.
pub fn Curve.budget_to_reach(self, score: Int) -> Int? {
  claim if result is some(least) { @reaches(least) and @height(least) >= score }
  claim every budget: Int {
    if @reaches(budget) and @height(budget) >= score { result is some(least) and least <= budget }
  }

  short = @points.partition_point(point => point < score)
  if short == @tries() { return none }
  if short == 0 { return @first_budget() }

  // It takes all the tries that fall short, and a large enough chance of one more.
  (reached, next) = (@points[short - 1], @points[short])
  rest =
    @spent.mul_div(score - reached, next - reached, :ceiling) else panic("it's a part of a try")
  (short * @spent + rest).ceil_div(@tries())
}

// The last budget with which a method can't yet expect a score.
pub fn Curve.last_under(self, score: Int) -> Int {
  claim result <= @spent
  claim every budget: Int {
    if @reaches(budget) { (budget <= result) == (@height(budget) < score) }
  }

  (@budget_to_reach(score) else return @spent) - 1
}

// The methods that were tried, in their log's order.
pub fn methods_in(configs: [Config]) -> List<Method> {
  claim every config in configs { result.has(config.recipe.method) }
  claim every method in result { configs.any(config => config.recipe.method == method) }
  claim every later in 0..result.size {
    every earlier in 0..later {
      result[earlier] != result[later] and result[earlier].place <= result[later].place
    }
  }

  Set.of(configs.map(config => config.recipe.method)).keys().sorted_by(method => method.place)
}

pub fn curves_of(configs: [Config], measure: Measure, guess: Score) -> List<Curve> {
  // Every method that was tried has one curve, which is its own, and no other method has any.
  claim every config in configs {
    any curve in result { curve.method == config.recipe.method }
  }

  claim every curve in result { Curve.of(curve.method, configs, measure, guess) == curve }
  claim every later in 0..result.size {
    every earlier in 0..later {
      result[earlier].method != result[later].method
        and result[earlier].method.place <= result[later].method.place
    }
  }

  claim result.map(curve => curve.method) == methods_in(configs)

  methods_in(configs)
    .map(method => Curve.of(method, configs, measure, guess) else panic("it was tried"))
}

pub fn curve_of(method: Method, curves: [Curve]) -> read Curve {
  claim result.method == method and curves.has(result)

  curves.first_where(curve => curve.method == method) else panic("the method was tried")
}
