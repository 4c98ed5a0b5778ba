import random { Rng }
import test_tabs { BrowserTab, css, open_tab, wait }
import ./helpers/readings { brushes }
import ./labs/cast { InventedMethod }
import ./labs/labs { Lab }

with test_tabs

test "a reload shows the same lab, runs, measure and brushes" {
  tab = open_tab("/")
  tab.click("Cracked welds")
  tab.click("Invent new runs")
  tab.click("GPU time")
  tab.click(css(".method.baseline input"))
  tab.type("Highest dropout", "9")
  before = tab.texts(css(".verdict"))
  wait(1s)
  tab.reload()
  expect tab.texts(css(".verdict")) == before and brushes(tab) == ["0% to 40%"]
  expect not tab.is_checked(css(".method.baseline input"))
}

test "a link that's copied at once has the latest brush" {
  tab = open_tab("/")
  tab.type("Highest dropout", "9")
  tab.click("Copy link")
  link = tab.copied() else ""
  expect link.starts_with("http")
    and link.ends_with("/?lab=birdsong&draw=1&by=tries&brush=dropout.0.9")
}

test "an address that makes no sense opens the first lab" {
  tab = open_tab("/?lab=moon&draw=-4&by=luck&brush=batch.7.99")
  expect tab.texts(css(".verdict")) == open_tab("/").texts(css(".verdict"))
}

test "Back returns to the lab that was left, with a brush that was only just drawn" {
  tab = open_tab("/?lab=welds&draw=3&by=time&brush=width.0.6-without.baseline")
  tab.type("Highest batch size", "5")
  left = tab.texts(css(".summary"))
  tab.click("Pulsars")
  clean = open_tab("/?lab=pulsars&draw=1&by=tries").texts(css(".summary"))
  expect tab.texts(css(".summary")) == clean and brushes(tab).is_empty()

  tab.back()
  expect tab.address() == "/?lab=welds&draw=3&by=time&brush=width.0.6-batch.0.5-without.baseline"
  expect tab.texts(css(".summary")) == left and brushes(tab).size == 2
  expect tab.attribute("GPU time", "aria-pressed") == "true"
  expect not tab.is_checked(css(".method.baseline input"))

  tab.forward()
  expect tab.texts(css(".summary")) == clean and brushes(tab).is_empty()
}

test "another lab has no brush and counts in tries, but the replay and the maps' sides stay" {
  (tab, fresh) = (open_tab("/"), open_tab("/?lab=pulsars"))
  tab.click("Replay")
  tab.type("Across", "Dropout")
  tab.type("Highest dropout", "9")
  tab.click("GPU time")
  tab.click("Pulsars")
  expect brushes(tab).is_empty() and tab.texts(css(".race [aria-pressed=true]")) == ["Tries"]
  expect tab.value("Across") == "dropout" and tab.count(css(".replay")) == 3

  fresh.click("Replay")
  expect tab.attribute(css(".replay.nimbus"), "d") == fresh.attribute(css(".replay.nimbus"), "d")
}

test "another lab lets go of the pinned try and the cursor, but keeps the rows per page" {
  (tab, shown) = (open_tab("/"), css(".inspector b, .cursor"))
  tab.type("Rows per page", "25")
  tab.click(css(".ledger tbody tr:nth-of-type(2) .link"))
  tab.press_in("Budget", "home")
  tab.click("Pulsars")
  expect tab.texts(shown) == open_tab("/?lab=pulsars").texts(shown)
  expect tab.count(css(".ledger .link")) == 25
}

type Level = Int where 1 <= it <= 8

type Step =
  | open(Lab)
  | brush(Level)
  | tick(InventedMethod)
  | by_time
  | new_runs
  | pause
  | back
  | forward

// All that the reader has chosen shows in these. The first is the lab.
fn choices(tab: BrowserTab) -> List<Text> {
  tab.texts(css(".segmented [aria-pressed=true], .summary, .axis .range"))
}

// Takes the steps, and checks the page against a list of what each visit to a lab last showed.
fn check_history(steps: [Step]) {
  tab = open_tab("/")
  var visits = [choices(tab)].list(), at = 0
  for step in steps {
    match step {
      :open(lab) => {
        tab.click(lab.label)
        if lab.label != visits[at][0] {
          at += 1
          visits.truncate(at)
          visits.push(choices(tab))
          expect tab.address() == "/?lab={lab.name}&draw=1&by=tries&brush="
        }
      }
      :brush(level) => tab.type("Highest batch size", "{level}")
      :tick(method) => tab.click(css(".method.{method.name} input"))
      :by_time => tab.click("GPU time")
      :new_runs => tab.click("Invent new runs")
      :pause => wait(1s)
      :back => if at > 0 {
        tab.back()
        at -= 1
      }
      :forward => if at + 1 < visits.size {
        tab.forward()
        at += 1
      }
    }

    if step is :brush(_) | :tick(_) | :by_time | :new_runs { visits[at] = choices(tab) }
    expect choices(tab) == visits[at]
  }

  for earlier in reverse 0..at {
    tab.back()
    expect choices(tab) == visits[earlier]
  }

  for later in 1..visits.size {
    tab.forward()
    expect choices(tab) == visits[later]
  }
}

test "Forward brings back a brush that was drawn just before Back" {
  check_history([:brush(3), :pause, :brush(5), :open(:welds), :brush(6), :back, :pause, :forward])
}

fn random_step(edit rng: Rng) -> Step {
  match rng.below(10) {
    0 | 1 => :open(Lab.all[rng.below(Lab.all.size)])
    2 => :brush(1 + rng.below(8))
    3 => :tick(InventedMethod.all[rng.below(InventedMethod.all.size)])
    4 => :by_time
    5 => :new_runs
    6 => :pause
    7 | 8 => :back
    else => :forward
  }
}

// A few long walks go deeper into the history than many short ones, and open far fewer pages.
test "Back and Forward have one step for each lab that was opened, as it was left" {
  set_time_limit(5m)
  var rng = random.new(each(1, 2, 3, 4))
  check_history(List.filled_by(30, _ => random_step(edit rng)))
}

test "labs that are opened by the keyboard are a step each" {
  tab = open_tab("/")
  tab.press_in("Leaf blight", "enter")
  tab.press_in("Pulsars", "enter")
  tab.back()
  expect choices(tab)[0] == "Leaf blight"
}
