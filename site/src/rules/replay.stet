// One of the shortened searches that a curve is the average of.
import random
import ./curves { Curve }
import ./runs { Score }

// The best score so far after each try, when the same tries are made in an order that `deal` picks.
pub fn replay(curve: Curve, deal: Int) -> List<Score> {
  claim result.size == curve.tries() and result.is_sorted()
  claim every score in result { curve.ranked.has(score) }
  claim every score in curve.ranked { score <= result[result.size - 1] }

  var rng = random.stream(deal, Int(curve.method)), scores = copy curve.ranked
  rng.shuffle(edit scores)
  spec dealt = scores
  for i in 1..scores.size {
    invariant scores.size == dealt.size and every at in 0..i { dealt[at] <= scores[i - 1] }
    invariant every at in i..scores.size { scores[at] == dealt[at] }

    scores[i] = max(scores[i - 1], scores[i])
  }

  scores
}

// Where a replay stands after the whole tries that a budget buys, if the method had that budget.
pub fn replayed_score(curve: Curve, deal: Int, budget: Int) -> Score? {
  claim (result is not none) == curve.reaches(budget)
  claim if result is some(score) { curve.ranked.has(score) }

  if curve.at(budget) is none { return none }
  replay(curve, deal)[budget * curve.tries() / curve.spent - 1]
}
