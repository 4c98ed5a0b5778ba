// Proves that test scores choose nothing, all the way from a lab's raw log to its verdict.
import ./brush { Brush, is_inside }
import ./configs {
  Config, first_seen, group, total_cost, validation_ignores_test_scores, winner, without_test_score,
}
import ./contest { Contest }
import ./curves { Curve, Measure, curves_of, methods_in, worth }
import ./lead { equal_budget }
import ./runs { Method, Recipe, Run, Score }
import ./tag { fair_winner }
import ./verdict { judge }

// Two logs that differ only in their test scores, under the same brush.
pub proof fn test_scores_decide_nothing(
  log: [Run],
  other_log: [Run],
  brush: Brush,
  a: Contest,
  b: Contest,
) {
  require are_alike(log, other_log)
  require a.configs == brush.select(group(log)) and b.configs == brush.select(group(other_log))
  require a.measure == b.measure and a.guess == b.guess

  claim winner(a.configs) == winner(b.configs)
  claim a.curves == b.curves
  claim if judge(a) returns one and judge(b) returns other { one == other }
  claim fair_winner(a) == fair_winner(b)

  (tried, other_tried) = (group(log), group(other_log))
  grouping_keeps_alike(log, other_log, tried, other_tried)
  choosing_keeps_alike(tried, other_tried, recipe => is_inside(recipe, brush))
  winners_agree(a.configs, b.configs)
  all_curves_agree(a, b)
  verdicts_agree(a, b)
}

spec fn are_alike(a: [Run], b: [Run]) -> Bool {
  a.size == b.size and every i in 0..a.size {
    a[i].recipe == b[i].recipe
      and a[i].milliseconds == b[i].milliseconds
      and without_test_score(a[i]) == without_test_score(b[i])
  }
}

spec fn are_tries_alike(a: [Config], b: [Config]) -> Bool {
  a.size == b.size and every i in 0..a.size {
    a[i].recipe == b[i].recipe and are_alike(a[i].runs, b[i].runs)
  }
}

proof fn grouping_keeps_alike(log: [Run], other_log: [Run], a: [Config], b: [Config]) {
  require are_alike(log, other_log) and a == group(log) and b == group(other_log)

  claim are_tries_alike(a, b)

  order_agrees(log, other_log)
  prove every i in 0..a.size { are_alike(a[i].runs, b[i].runs) } by {
    repeats_are_alike(log, other_log, a[i].recipe)
  }
}

proof fn order_agrees(a: [Run], b: [Run]) {
  require are_alike(a, b)

  claim first_seen(a) == first_seen(b)

  if a.size > 0 { order_agrees(a[..a.size - 1], b[..b.size - 1]) }
}

proof fn repeats_are_alike(a: [Run], b: [Run], recipe: Recipe) {
  require are_alike(a, b)

  claim are_alike(a.filter(run => run.recipe == recipe), b.filter(run => run.recipe == recipe))

  if a.size > 0 { repeats_are_alike(a[..a.size - 1], b[..b.size - 1], recipe) }
}

proof fn choosing_keeps_alike(a: [Config], b: [Config], keeps: fn(Recipe) -> Bool) {
  require are_tries_alike(a, b)

  claim are_tries_alike(
    a.filter(config => keeps(config.recipe)),
    b.filter(config => keeps(config.recipe)),
  )

  if a.size > 0 {
    choosing_keeps_alike(a[..a.size - 1], b[..b.size - 1], keeps)
  }
}

proof fn scores_and_costs_agree(a: [Config], b: [Config]) {
  require are_tries_alike(a, b)

  claim every i in 0..a.size { a[i].validation() == b[i].validation() } by {
    validation_ignores_test_scores(a[i], b[i])
  }

  claim every i in 0..a.size { a[i].cost() == b[i].cost() }
}

proof fn curves_agree(method: Method, a: [Config], b: [Config], measure: Measure, guess: Score) {
  require are_tries_alike(a, b)

  claim Curve.of(method, a, measure, guess) == Curve.of(method, b, measure, guess)

  choosing_keeps_alike(a, b, recipe => recipe.method == method)
  own = a.filter(config => config.recipe.method == method)
  other = b.filter(config => config.recipe.method == method)
  scores_and_costs_agree(own, other)
  prove own.map(config => worth(config, guess)) == other.map(config => worth(config, guess))
  prove total_cost(own) == total_cost(other)
}

proof fn winners_agree(a: [Config], b: [Config]) {
  require are_tries_alike(a, b)

  claim winner(a) == winner(b)

  scores_and_costs_agree(a, b)
}

proof fn all_curves_agree(a: Contest, b: Contest) {
  require are_tries_alike(a.configs, b.configs) and a.measure == b.measure and a.guess == b.guess

  claim a.curves == b.curves

  prove a.configs.map(config => config.recipe.method)
    == b.configs.map(config => config.recipe.method)
  prove methods_in(a.configs) == methods_in(b.configs)

  prove a.curves.size == b.curves.size
  prove every i in 0..a.curves.size { a.curves[i] == b.curves[i] } by {
    curves_agree(a.curves[i].method, a.configs, b.configs, a.measure, a.guess)
  }
}

proof fn verdicts_agree(a: Contest, b: Contest) {
  require are_tries_alike(a.configs, b.configs)
    and a.measure == b.measure
    and a.guess == b.guess
    and a.curves == b.curves

  claim if judge(a) returns one and judge(b) returns other { one == other }
  claim fair_winner(a) == fair_winner(b)

  winners_agree(a.configs, b.configs)
  if equal_budget(a.curves) returns some(budget) {
    prove every method: Method { a.can_afford(method, budget) == b.can_afford(method, budget) } by {
      scores_and_costs_agree(a.configs, b.configs)
    }
  }
}
