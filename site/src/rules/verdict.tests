// Tests the verdict, and with it the tag, since most cases bear on both.
import ../helpers/samples { baseline, failed, finished, heron, nimbus, recipe, tries }
import ../labs/cast { InventedMethod }
import ./configs { Config, group }
import ./curves { Measure, curves_of }
import ./runs { Run, coin_toss }
import ./tag { fair_winner }

fn verdict_on(configs: [Config], measure: Measure = :tries) -> Verdict {
  judge(Contest(configs, measure, coin_toss))
}

fn finding_on(configs: [Config], measure: Measure = :tries) -> Finding? {
  if verdict_on(configs, measure: measure) is :compared(it) { it.finding } else { none }
}

const one_lucky_try: List<Int> = [80, 80, 80, 80, 80, 80, 80, 80, 80, 92]

test "a leader that only had more tries is overturned" {
  // Half of all sets of five tries hold Nimbus's lucky one.
  configs = tries(nimbus, one_lucky_try) + tries(heron, [85, 86, 87, 88, 89])
  expect verdict_on(configs) == :compared(Comparison {
    budget: 5,
    leader: Entrant { method: nimbus, expected: 860_000 },
    rival: Entrant { method: heron, expected: 890_000 },
    finding: :overturned,
  })

  expect curves_of(configs, :tries, coin_toss)[0].budget_to_reach(890_000) == 8
}

test "the margin decides between upheld and too close" {
  nimbus_tries = tries(nimbus, one_lucky_try)
  expect finding_on(nimbus_tries + tries(heron, [85, 85, 85, 85, 85])) == :upheld
  expect finding_on(nimbus_tries + tries(heron, [85, 85, 85, 85, 86])) == :too_close
  expect [-2000, -1999, 1999, 2000].map(margin => finding(true, true, margin))
    == [Finding.overturned, :too_close, :too_close, :upheld]
}

test "the rival is the best of the others" {
  others = tries(heron, [81, 81, 81, 81, 81]) + tries(baseline, [88, 88, 88, 88, 88])
  expect finding_on(tries(nimbus, one_lucky_try) + others) == :overturned
}

test "a method can win by tries and lose by time" {
  configs =
    tries(nimbus, [84, 84, 84, 84, 90], milliseconds: 300) + tries(heron, [86, 86, 86, 86, 86])
  expect finding_on(configs) == :upheld
  expect finding_on(configs, measure: :time) == :overturned
}

// In GPU time, against a Heron whose five tries set the equal budget at 300 milliseconds.
fn outcome(others: List<Config>, heron_score: Int) -> (Finding?, Method?) {
  configs = others + tries(heron, [heron_score; 5])
  (finding_on(configs, measure: :time), fair_winner(Contest(configs, :time, coin_toss)))
}

fn with_dear_try(
  method: Method,
  usual_score: Int,
  dear_score: Int,
  milliseconds: Int,
) -> List<Config> {
  tries(method, [usual_score; 9]) + tries(method, [dear_score], milliseconds: milliseconds)
}

test "a winner's try may cost the whole budget but not a millisecond more, even if it failed" {
  score = each(0, 90)
  expect outcome(with_dear_try(nimbus, 90, score, 300), 80) == (:upheld, nimbus)
  expect outcome(with_dear_try(nimbus, 90, score, 301), 80) == (:budget_too_small, none)
}

test "a try's seeds are paid for together" {
  dear = recipe(nimbus, units: 5)
  seeds = group([finished(dear, 90, milliseconds: 200), failed(dear, seed: 1, milliseconds: 200)])
  expect outcome(tries(nimbus, [90; 9]) + seeds, 80) == (:budget_too_small, none)
}

test "a rival's dear try withholds the verdict only if the rival would have won" {
  nimbus_tries = tries(nimbus, one_lucky_try)
  expect outcome(nimbus_tries + with_dear_try(baseline, 90, 90, 301), 88)
    == (:budget_too_small, none)
  expect outcome(nimbus_tries + with_dear_try(baseline, 85, 85, 301), 80) == (:upheld, nimbus)
  expect outcome(with_dear_try(nimbus, 80, 92, 301), 88) == (:overturned, heron)
}

test "too few tries and too close to call come before a budget that's too small" {
  nimbus_tries = with_dear_try(nimbus, 90, 90, 301)
  expect outcome(nimbus_tries, 90) == (:too_close, none)
  expect outcome(nimbus_tries + tries(baseline, [70; 4], milliseconds: 75), 80)
    == (:too_few_tries, none)
}

test "in tries, no cost withholds a verdict" {
  configs = with_dear_try(nimbus, 90, 90, 99_999) + tries(heron, [80; 5])
  expect finding_on(configs) == :upheld
    and fair_winner(Contest(configs, :tries, coin_toss)) == nimbus
}

test "there's no verdict without something to compare" {
  expect verdict_on([]) == :nothing_tried
  expect verdict_on(tries(nimbus, [0]) + tries(heron, [0])) == :nothing_finished
  expect verdict_on(tries(heron, [80])) == :unopposed(heron)
  expect finding_on(tries(nimbus, one_lucky_try) + tries(heron, [89, 89, 89, 89])) == :too_few_tries
  costly = tries(nimbus, [90], milliseconds: 500) + tries(heron, [80])
  expect verdict_on(costly, measure: :time) == :no_equal_budget(nimbus)
}

test "two rivals can both beat the leader, with neither of them a clear winner" {
  others = tries(nimbus, one_lucky_try) + tries(heron, [88; 5])
  level = others + tries(baseline, [88; 5])
  expect finding_on(level) == :overturned and fair_winner(Contest(level, :tries, coin_toss)) is none
  expect fair_winner(Contest(others + tries(baseline, [87; 5]), :tries, coin_toss)) == heron
  expect fair_winner(Contest(others + tries(baseline, [87; 4]), :tries, coin_toss)) is none
}

type Small = Int where 0 <= it <= 5
type Percent = Int where 0 <= it <= 100
data Entry { method: InventedMethod, width: Small, validation: Percent?, test: Percent }

fn log_of(entries: [Entry], test_of: fn(Entry) -> Int) -> List<Run> {
  entries.map(entry => {
    tried = recipe(entry.method.method(), units: entry.width)
    if entry.validation is some(score) {
      finished(tried, score, test: test_of(entry))
    } else {
      failed(tried)
    }
  })
}

test "turning every test score upside down changes no curve, winner or verdict" (
  entries: List<Entry>,
  measure: Measure,
) {
  real = group(log_of(entries, entry => entry.test))
  upside_down = group(log_of(entries, entry => 100 - entry.test))
  expect curves_of(real, measure, coin_toss) == curves_of(upside_down, measure, coin_toss)
  expect winner(real) == winner(upside_down)
  expect verdict_on(real, measure: measure) == verdict_on(upside_down, measure: measure)
}

test "repeating every run with another seed buys no tries" (entries: List<Entry>) {
  log = log_of(entries, entry => entry.test)
  repeated = log + log.map(run => Run { ..run, seed: "1" })
  expect curves_of(group(repeated), :tries, coin_toss) == curves_of(group(log), :tries, coin_toss)
}
