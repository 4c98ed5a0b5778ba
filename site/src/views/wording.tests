import ../helpers/by_hand { numbers_in }
import ../helpers/samples { baseline, heron, nimbus, tries }
import ../rules/configs { Config, top_scorers }
import ../rules/contest { Contest }
import ../rules/curves { curves_of }
import ../rules/lead { stretches }
import ../rules/runs { Score, Scores, coin_toss }
import ../rules/verdict { judge }

fn words(configs: [Config], measure: Measure = :tries, guess: Score = coin_toss) -> Text {
  contest = Contest(configs, measure, guess)
  verdict = judge(contest)
  ticked = contest.curves.map(curve => curve.method)
  "{headline(verdict, top_scorers(configs), measure)} {explanation(verdict, contest, ticked)}"
}

// With n tries, this can expect 80% and 1.2 points for each try.
const one_lucky_try: List<Int> = [80, 80, 80, 80, 80, 80, 80, 80, 80, 92]

test "an overturned leader is told what it would need" {
  expect words(tries(nimbus, one_lucky_try) + tries(heron, [85, 86, 87, 88, 89]))
    == "Nimbus tops the table, but Heron beats it at equal tries. Nimbus had 10 tries, and Heron had "
      + "5 tries. Give each 5 tries, and expect 86.00% from Nimbus and 89.00% from Heron. Nimbus "
      + "needs 8 tries to match that."
}

test "a verdict by time is in minutes" {
  configs = tries(nimbus, one_lucky_try, milliseconds: 120_000)
    + tries(heron, [81; 5], milliseconds: 180_000)
  expect words(configs, measure: :time)
    == "Nimbus tops the table, and still wins at equal GPU time. Nimbus had 20 min, and Heron had "
      + "15 min. Give each 15 min, and expect 89.00% from Nimbus and 81.00% from Heron. Nimbus "
      + "needs just 2.0 min to match that. The equal budget buys Nimbus 7.5 tries and Heron 5."
}

test "five tries that were made are enough, however few the budget buys" {
  (milliseconds, bought) =
    each((300, "1 try"), (299, "1.0 tries"), (240, "1.3 tries"), (101, "3.0 tries"))
  configs = tries(nimbus, [90; 5], milliseconds: milliseconds) + tries(heron, [80; 5])
  said = words(configs, measure: :time)
  expect said.starts_with("Nimbus tops the table, and still wins")
  expect said.ends_with("The equal budget buys Nimbus {bought} and Heron 5.")
}

test "each method that wins more replays than the winner is named, with its share" {
  // A quarter of Nimbus's replays get its 100%. Heron's 82% decides the rest, and half get that.
  nimbus_tries = tries(nimbus, [100]) + tries(nimbus, [79; 19])
  rivals = tries(heron, [82]) + tries(heron, [80; 9]) + tries(baseline, [81; 5])
  expect words(nimbus_tries + rivals).contains(
    "by the mean, though Heron wins 38% and Baseline wins 38% of replays to Nimbus's 25%. Baseline set"
  )
}

test "a share of replays that rounds to the winner's isn't larger" {
  // The lucky try is in 100 of Nimbus's 201 replays, or in 100 of 204.
  others = tries(nimbus, [100]) + tries(heron, [81; 100])
  expect words(tries(nimbus, [80; 200]) + others).ends_with("to match that.")
  expect words(tries(nimbus, [80; 203]) + others)
    .ends_with("Heron wins 51% of replays to Nimbus's 49%.")
}

test "replays aren't mentioned where nobody wins" {
  said = words(tries(nimbus, [100]) + tries(nimbus, [80; 19]) + tries(heron, [85; 5]))
  expect said.contains("too close to call") and not said.contains("replays")
}

test "the methods with too few tries are named" {
  configs = tries(nimbus, one_lucky_try) + tries(heron, [85]) + tries(baseline, [70, 71])
  expect words(configs)
    .ends_with("But Heron and Baseline had fewer than 5 tries here, so that's mostly luck.")
}

test "whatever the verdict finds, it says who held the budget down" {
  (nimbus_score, baseline_tries, finding) =
    each((90, 4, "too few tries"), (80, 5, "too close to call"), (90, 5, "too small to judge"))
  configs = tries(nimbus, [nimbus_score; 9])
    + tries(nimbus, [nimbus_score], milliseconds: 360)
    + tries(heron, [80; 10])
    + tries(baseline, List.filled(baseline_tries, 70))
  said = words(configs, measure: :time)
  expect said.contains(finding)
    and said.ends_with(
      "Baseline set the budget of {time_text(60 * baseline_tries)}. At 0.6 s, the most that both "
        + "Nimbus and Heron had, expect {nimbus_score}.00% from Nimbus and 80.00% from Heron."
    )
}

test "nobody is said to set a budget that's all one of the two had" {
  configs = tries(nimbus, one_lucky_try) + tries(heron, [85; 5]) + tries(baseline, [70; 5])
  expect not words(configs).contains("set the budget")
}

test "a tie for the top score is told only if it's between methods" {
  heron_tries = tries(heron, [85, 92])
  expect words(heron_tries + tries(nimbus, [92])).starts_with("Heron ties for the top score, but")
  expect words(heron_tries + tries(nimbus, [93, 93])).starts_with("Nimbus tops the table, but")
}

// Five tries that all have this score, in millionths.
fn steady(method: Method, score: Int) -> List<Config> {
  var configs = tries(method, [80; 5])
  for edit config in configs {
    config.runs[0].outcome = :finished(Scores { validation: score, test: score })
  }

  configs
}

// A shown figure is rounded to 100 millionths, so these cover each way that two can round.
type Nudge = Int where -150 <= it <= 150

test "what's said of a gap near the margin agrees with the figures that are shown" (
  start: Nudge,
  past_margin: Nudge,
  measure: Measure,
) {
  (low, high) = (890_000 + start, 892_000 + start + past_margin)
  said = words(steady(nimbus, high) + steady(heron, low), measure: measure)
  shown = numbers_in(said.cut_text("and expect").1 else "")
  looks_close = shown[0] - shown[1] < 0.195
  expect said.contains("too close to call") == (past_margin < 0)
  expect said.contains("a gap of under 0.20 points") == looks_close
  expect said.contains("just under 0.20 points before rounding")
    == (past_margin < 0 and not looks_close)
}

test "a third method is named just when it's under 0.20 points behind the rival that won" (
  start: Nudge,
  past_margin: Nudge,
) {
  (low, high) = (890_000 + start, 892_000 + start + past_margin)
  said = words(tries(nimbus, one_lucky_try) + steady(heron, high) + steady(baseline, low))
  expect said.starts_with("Nimbus tops the table, but Heron beats it")
  expect said.contains("Baseline, at {percent(low)}, is too close to Heron to call.")
    == (past_margin < 0)
  shown = numbers_in("{percent(high)} {percent(low)}")
  expect said.contains("before rounding") == (past_margin < 0 and shown[0] - shown[1] > 0.195)
}

test "of six methods, each that's close to the winning rival is named, and no other" {
  others = [(3, "Oak", 889_000), (4, "Ash", 888_000), (5, "Yew", 888_100)].flat_map(
    ((place, label, score)) => { steady(Method { place, name: "other", label }, score) }
  )

  said = words(
    tries(nimbus, one_lucky_try) + steady(heron, 890_000) + steady(baseline, 700_000) + others
  )
  expect said.contains("that. Oak, at 88.90%, and Yew, at 88.81%, are too close to Heron to call.")
}

type Percent = Int where 0 <= it <= 100

test "any tries at all can be put into words" (
  a: List<Percent>,
  b: List<Percent>,
  measure: Measure,
  guess: Score,
) {
  configs = tries(nimbus, a.map(it => Int(it)), milliseconds: 7)
    + tries(heron, b.map(it => Int(it)), milliseconds: 11)
  expect words(configs, measure: measure, guess: guess).ends_with(".")
}

fn story(configs: [Config], measure: Measure) -> Text {
  curves = curves_of(configs, measure, coin_toss)
  lead_story(stretches(curves), measure)
}

test "the lead is told only for the budgets that every method had" {
  nimbus_tries = tries(nimbus, [70, 72], milliseconds: 120_000)
  expect story(nimbus_tries + tries(heron, [80, 81, 82], milliseconds: 60_000), :time)
    == "The fair match runs from 2.0 min to 3.0 min, and Heron is never behind in it."
  expect story(nimbus_tries + tries(heron, [72, 70]), :tries)
    == "The fair match ends at 2 tries, and it's a tie throughout."
  expect story(nimbus_tries, :tries) == "A lead needs rivals, and a budget that all of them had."
}

test "a method that's behind two rivals who are tied isn't said to be never behind" {
  configs = tries(nimbus, [70, 90]) + tries(heron, [85, 85]) + tries(baseline, [72, 90])
  expect story(configs, :tries)
    == "The fair match ends at 2 tries, and Heron leads wherever there's no tie for first."
}

test "nobody is said to lead at first if the start is a tie" {
  // With one, two and three tries, Nimbus can expect 78, 84 and 87, and Baseline 80, 85 and 85.
  configs = tries(nimbus, [69, 78, 87]) + tries(heron, [80; 3]) + tries(baseline, [70, 85, 85])
  expect story(configs, :tries)
    == "Baseline leads after a tie. Nimbus takes over at 3 tries. The fair match ends at 3 tries."
}
