// Proves that the harms which the page is there to prevent never happen. They're said of the tries
// themselves, and not of their curves.
import ./configs { Config }
import ./contest { Contest }
import ./curves { stays_within_tries, worth }
import ./lead { equal_budget }
import ./runs { Method }
import ./tag { fair_winner }
import ./terms { given_to }
import ./verdict { judge }

pub proof fn nobody_is_shortchanged(contest: Contest, method: Method) {
  spec own = contest.configs.filter(config => config.recipe.method == method)
  spec given = given_to(method, contest)

  // No method is judged on more than it was given.
  claim if judge(contest) is :compared(it) and own.size > 0 { it.budget <= given }

  // Nobody is named the winner over a method that was barely tried.
  claim if 1 <= own.size < 5 { fair_winner(contest) is none }

  // Nobody wins on a score that none of its tries got.
  claim if judge(contest) is :compared(it) {
    every entrant in [it.leader, it.rival] {
      entrant.method != method
        or any config in own { entrant.expected <= worth(config, contest.guess) }
    }
  }

  // A method that was tried has a curve.
  prove if own.size > 0 {
    any config in contest.configs { config.recipe.method == method }
  }

  prove if own.size > 0 {
    any curve in contest.curves { curve.method == method }
  }

  if judge(contest) is :compared(it)
      and contest.curves.first_where(curve => curve.method == method) is some(curve) {
    // The method's own curve ends at what it was given, and reaches the budget.
    prove curve.spent == given and curve.reaches(it.budget)
    stays_within_tries(curve, contest.configs, contest.measure, contest.guess, it.budget)
  }
}

// A method never wins on less time than one of its own tries took, whether that finished or not.
pub proof fn no_winner_overspends(contest: Contest, config: Config) {
  require contest.measure == :time and contest.configs.has(config)

  spec method = config.recipe.method
  spec taken = config.runs.sum(run => Int(run.milliseconds))
  claim if fair_winner(contest) == method {
    equal_budget(contest.curves) is some(budget) and taken <= budget
  }

  claim if judge(contest) is :compared(it) and taken > it.budget {
    not (it.finding == :upheld and it.leader.method == method)
      and not (it.finding == :overturned and it.rival.method == method)
  }
}
