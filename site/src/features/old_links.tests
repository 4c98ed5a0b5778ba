// Holds the invented labs to what they have always shown, since links to them may have been shared.
import codec
import sha256
import ../labs/invent { invent }
import ../labs/labs { Lab }
import ../rules/configs { group }
import ../rules/contest { Contest }
import ../rules/curves { Measure }
import ../rules/lead { Lead, Stretch, stretches }
import ../rules/replay { replay_steps }
import ../rules/runs { coin_toss }
import ../rules/verdict { judge }
import ../views/log_file { log_file }
import ../views/wording { explanation }

// The last whole unit of each lead that lasts through one.
fn last_units(found: [Stretch], unit: Int) -> List<Int> {
  var ends = List<Int>(), lead: Lead? = none
  for stretch in found {
    if stretch.last / unit * unit < stretch.first { continue }
    if stretch.lead == lead { _ = ends.pop() }
    ends.push(stretch.last / unit)
    lead = stretch.lead
  }

  ends
}

// A checksum of the runs, curves, leads, replays and verdicts of a lab's first and last draws, with
// times taken to the second.
fn checksum(lab: Lab) -> Text {
  var all = ""
  for draw in [1, 9999] {
    log = invent(lab, draw)
    all.add(log_file(log))
    for measure in Measure.all {
      contest = Contest(group(log.runs), measure, coin_toss)
      unit = if measure == :time { 1000 } else { 1 }
      all.add(explanation(judge(contest), contest, []))
      for last in last_units(stretches(contest.curves), unit) { all.add(" {last}") }
      for curve in contest.curves {
        for point in curve.points { all.add(" {point}") }
        for (budget, score) in replay_steps(curve, 1) {
          all.add(" {budget.ceil_div(unit)} {score}")
        }
      }
    }
  }

  codec.hex(sha256.sha256(all)[..6])
}

test "links to the invented labs go on showing what they showed" {
  set_time_limit(120s)
  expect Lab.all.map(checksum) == ["2fddf6eec48f", "f882c70bf225", "d8b4e46902b6", "a78a95ec0865"]
}
