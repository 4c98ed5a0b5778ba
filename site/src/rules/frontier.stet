// The tries that no other beats on both cost and validation score.
import ./configs { Config }
import ./runs { Score }

pub data Bargain { cost: Int, score: Score }

// From the cheapest to the dearest. Each scores more than any try that costs less.
pub fn frontier(configs: [Config]) -> List<Bargain> {
  finished =
    configs.filter_map(config => Bargain { cost: config.cost(), score: try config.validation() })
  var found = List<Bargain>()
  for one in finished.sorted_by(it => (it.cost, -Int(it.score))) {
    if found.last() is some(cheaper) and cheaper.score >= one.score { continue }
    found.push(one)
  }

  found
}
