// How much a shortened search depends on which tries it happens to get.
import ./curves { Curve }
import ./runs { Score }

// Item i is the chance that the best try that a budget buys is among the i + 1 worst.
fn chances_of_at_most(curve: Curve, budget: Int) -> List<F64> {
  require curve.at(budget) is not none

  bought = F64(budget * curve.tries()) / F64(curve.spent)
  (whole, chance_of_extra) = (bought.floor(), bought - bought.floor())
  var chances = List.filled(curve.tries(), 0.0), without_extra = 1.0, with_extra = 1.0
  for i in reverse 0..curve.tries() {
    chances[i] = without_extra + (with_extra - without_extra) * chance_of_extra
    left = F64(i + 1)
    without_extra *= max(0.0, left - whole) / left
    with_extra *= max(0.0, left - whole - 1.0) / left
  }

  chances
}

// At least half of all replays with this budget end between these two scores.
pub fn middle_half(curve: Curve, budget: Int) -> (Score, Score) {
  chances = chances_of_at_most(curve, budget)
  low = chances.partition_point(chance => chance < 0.25)
  high = chances.partition_point(chance => chance < 0.75)
  (curve.ranked[low], curve.ranked[high])
}

// For each curve, the share of replays in which it beats all the others. The rest are ties. Every
// curve has to reach the budget.
pub fn chances_of_winning(curves: [Curve], budget: Int) -> List<F64> {
  at_most = curves.map(curve => chances_of_at_most(curve, budget))
  List.filled_by(curves.size, own => {
    var total = 0.0
    for rank, score in curves[own].ranked {
      var chance = at_most[own][rank] - among_worst(at_most[own], rank)
      for other, rival in curves {
        if other == own { continue }
        chance *= among_worst(at_most[other], rival.ranked.partition_point(it => it < score))
      }

      total += chance
    }

    total
  })
}

fn among_worst(at_most: [F64], count: Int) -> F64 {
  if count == 0 { 0.0 } else { at_most[count - 1] }
}
