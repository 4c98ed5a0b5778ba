// One of the shortened searches that a curve is the average of.
import random
import ./curves { Curve }
import ./runs { Method, Score }

// Each method has two streams of chances to itself: one for its order, and one for its head start.
// They're numbered in blocks of three methods, as many as an invented lab has, so the first three
// have 0 to 2 and 3 to 5, and the next have 6 to 8 and 9 to 11. Any numbering would be as fair, but
// another would change the replays that a shared link has always led to.
const methods_in_a_block = 3

fn order_stream(method: Method) -> Int {
  (block, seat) = (method.place / methods_in_a_block, method.place % methods_in_a_block)
  2 * methods_in_a_block * block + seat
}

fn head_start_stream(method: Method) -> Int { order_stream(method) + methods_in_a_block }

// The best score so far after each try, when the same tries are made in an order that `deal` picks.
pub fn replay(curve: Curve, deal: Int) -> List<Score> {
  claim result.size == curve.tries() and result.is_sorted()
  claim every score in result { curve.ranked.has(score) }
  claim every score in curve.ranked { score <= result[result.size - 1] }

  var rng = random.stream(deal, order_stream(curve.method)), scores = copy curve.ranked
  rng.shuffle(edit scores)
  spec dealt = scores
  for i in 1..scores.size {
    invariant scores.size == dealt.size and every at in 0..i { dealt[at] <= scores[i - 1] }
    invariant every at in i..scores.size { scores[at] == dealt[at] }

    scores[i] = max(scores[i - 1], scores[i])
  }

  scores
}

// A curve counts what's left of a budget as a chance of one more try, so a replay has to take that
// chance too. It does so by having paid for a random part of a try, in shares of which a try costs
// `curve.spent`.
fn head_start(curve: Curve, deal: Int) -> Int {
  claim 0 <= result < curve.spent

  var rng = random.stream(deal, head_start_stream(curve.method))
  rng.below(curve.spent)
}

fn tries_made(curve: Curve, head_start: Int, budget: Int) -> Int {
  require 0 <= head_start < curve.spent and curve.at(budget) is not none

  // No replay makes more tries than the lab did.
  claim 1 <= result <= curve.tries()

  // It makes all the whole tries, and `left_over` of the `curve.spent` head starts make one more.
  spec whole = budget * curve.tries() / curve.spent
  spec left_over = budget * curve.tries() % curve.spent
  claim result == if head_start >= curve.spent - left_over { whole + 1 } else { whole }

  (budget * curve.tries() + head_start) / curve.spent
}

// Where a replay stands at a budget, if the method had that budget.
pub fn replayed_score(curve: Curve, deal: Int, budget: Int) -> Score? {
  claim (result is not none) == curve.reaches(budget)
  claim if result is some(score) { curve.ranked.has(score) }

  if curve.at(budget) is none { return none }
  replay(curve, deal)[tries_made(curve, head_start(curve, deal), budget) - 1]
}

// The budget at which a replay makes each of its tries, with its score from then on.
pub fn replay_steps(curve: Curve, deal: Int) -> List<(Int, Score)> {
  (scores, paid) = (replay(curve, deal), head_start(curve, deal))
  List.filled_by(scores.size, i => {
    budget = ((i + 1) * curve.spent - paid).ceil_div(curve.tries())
    (max(budget, curve.first_budget()), scores[i])
  })
}
