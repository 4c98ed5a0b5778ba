// Compares each sentence under the headline with answers that are worked out by hand.
import test_tabs { BrowserTab, css }
import ./by_hand { numbers_in, shows }
import ./readings { is_about, is_between }
import ./searches { Case, Duel, Search }

// What a sentence can be about, in the order that they come, and the words that it's known by.
table Topic   | words: Str {
  given       | " had "
  scores      | "Give each "
  too_few     | " had fewer than "
  dear_try    | " alone took "
  catching_up | " to match that"
  runners_up  | " too close to "
  closeness   | "nother seed could close"
  purchases   | "The equal budget buys "
  upsets      | "The verdict goes by the mean"
  setters     | " set the budget of "
  rematch     | ", the most that both "
  untried     | " wasn't tried here"
}

data Explanation { sentences: List<(Topic, Text)> }

fn read_explanation(tab: BrowserTab) -> Explanation {
  sentences = tab.texts(css(".explanation"))[0].split_text(". ").list().map(sentence => {
    topic = Topic.all.last_where(it => sentence.contains(it.words)) else panic("it has no topic")
    (topic, Text(sentence))
  })

  Explanation { sentences }
}

fn Explanation.about(self, topic: Topic) -> List<Text> {
  @sentences.filter(it => it.0 == topic).map(it => it.1)
}

// Checks that there's one sentence on a topic if it's due, and otherwise none, and returns it.
fn Explanation.sentence(self, topic: Topic, is_due: Bool = true) -> Text? {
  found = @about(topic)
  expect found.size == if is_due { 1 } else { 0 }
  Text(try found.first())
}

pub fn check_explanation(tab: BrowserTab, case: Case, searches: [Search], duel: Duel) {
  said = read_explanation(tab)
  expect said.sentences.map(it => Int(it.0)).is_sorted()
  check_scores(said, duel)
  check_reason(said, duel)
  check_catching_up(said, case, duel)
  check_purchases(said, case, duel)
  check_setters(said, searches, duel)
  check_untried(said, case, searches)
  if duel.ending() is :leader_wins | :rival_wins {
    check_runners_up(said, duel)
    check_upsets(tab, said, searches, duel)
  }
}

fn check_scores(said: Explanation, duel: Duel) {
  expect said.about(:given).size == 1
  sentence = said.sentence(:scores) else return
  (budget, scores) = sentence.cut_text(", and expect")
  expect is_about(budget, duel.equal)
  expect shows(scores else "", [duel.leader.score(duel.equal), duel.rival.score(duel.equal)])
}

// Why nobody wins, if that's so.
fn check_reason(said: Explanation, duel: Duel) {
  _ = said.sentence(:too_few, is_due: duel.ending() == :too_few)
  if duel.ending() != :rival_wins {
    _ = said.sentence(:closeness, is_due: duel.ending() == :too_close)
  }

  sentence = said.sentence(:dear_try, is_due: duel.ending() == :too_dear) else return
  seconds = sentence.cut('(').1 else ""
  expect sentence.starts_with("But {duel.ranked[0].method.label}'s try")
  expect numbers_in(seconds.replace(",", ""))
    == [duel.ranked[0].least_to_win, duel.equal].map(it => F64(it) / 1000.0)
}

fn check_catching_up(said: Explanation, case: Case, duel: Duel) {
  is_won = duel.ending() is :leader_wins | :rival_wins
  sentence = said.sentence(:catching_up, is_due: is_won) else return

  // The page keeps a curve to a millionth, and in time it can take some milliseconds to rise by
  // that.
  slack = if case.measure == :time { 0.0002 } else { 0.0 }
  (leader, target) = (duel.leader, duel.rival.score(duel.equal))
  expect is_between(sentence, leader.budget_for(target - slack), leader.budget_for(target + slack))
}

fn check_purchases(said: Explanation, case: Case, duel: Duel) {
  sentence = said.sentence(:purchases, is_due: case.measure == :time) else return
  expect shows(sentence, [duel.leader, duel.rival].map(it => it.bought(duel.equal)), places: 1)
}

// A budget that's less than either of the two had is never left unexplained.
fn check_setters(said: Explanation, searches: [Search], duel: Duel) {
  Duel { equal, leader, rival, .. } = duel
  both_had = min(leader.given, rival.given)
  if said.sentence(:setters, is_due: both_had > equal) is some(sentence) {
    (names, budget) = sentence.cut_text(" set the budget of ")
    expect names.replace(" and ", ", ")
      == searches.filter(it => it.given == equal).map(it => it.method.label).join(", ")
    expect is_about(budget else "", equal)
  }

  if said.sentence(:rematch, is_due: both_had > equal) is some(sentence) {
    (larger, scores) = sentence.cut_text(", the most that both")
    expect is_about(larger, both_had)
    expect shows(scores else "", [leader.score(both_had), rival.score(both_had)])
    expect sentence.contains("% from {leader.method.label} and ")
      and sentence.contains("% from {rival.method.label}")
  }
}

fn check_untried(said: Explanation, case: Case, searches: [Search]) {
  for method in case.methods {
    is_untried = method != case.left_out and searches.all(it => it.method != method)
    expect said.about(:untried).any(it => it.starts_with("{method.label} wasn't")) == is_untried
  }
}

fn check_runners_up(said: Explanation, duel: Duel) {
  for other in duel.ranked[1..] {
    is_named = said.about(:runners_up).any(it => it.contains("{other.method.label}, at "))
    expect is_named == duel.is_near_top(other)
  }
}

// In percent, with "under 1%" and "over 99%" each halfway between its neighbors.
fn share_in(readout: Str) -> F64 {
  if readout.contains("under") { return 0.5 }
  if readout.contains("over") { 99.5 } else { numbers_in(readout)[0] }
}

// The explanation names just the methods to which the readout gives more replays than the winner.
fn check_upsets(tab: BrowserTab, said: Explanation, searches: [Search], duel: Duel) {
  upsets = said.about(:upsets).join(" ")
  own = share_in(tab.texts(css(".readout .{duel.ranked[0].method.name} small"))[0])
  for i, readout in tab.texts(css(".readout small")) {
    (name, is_larger) = (searches[i].method.label, share_in(readout) > own)
    expect upsets.contains("{name} wins") == is_larger
    expect upsets.contains("{name} {readout.replace(" of replays", "")}") == is_larger
  }
}
