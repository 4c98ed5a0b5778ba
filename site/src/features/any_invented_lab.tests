// Opens the page on any lab, draw, measure and brush, and compares what it says with answers that
// are worked out by hand from the raw log.
import test_tabs { open_tab }
import ../helpers/by_hand { Try, region_of, tries_in }
import ../helpers/searches { Case }
import ../helpers/whole_page { check_page }
import ../labs/cast { InventedMethod, InventedSetting }
import ../labs/invent { Draw }
import ../labs/labs { Lab }
import ../rules/curves { Measure }

with test_tabs

// What a reader has chosen. A range is a setting, its first level, and the level after its last.
data Scene {
  lab: Lab,
  draw: Draw,
  measure: Measure,
  ranges: List<(InventedSetting, Int, Int)> = [],
  left_out: InventedMethod? = none,
}

fn Scene.address(self) -> Text {
  var parts = @ranges.map(((setting, from, to)) => "{setting.name}.{from}.{to}")
  if @left_out is some(method) { parts.push("without.{method.name}") }
  "/?lab={@lab.name}&draw={@draw}&by={@measure.name}&brush={parts.join("-")}"
}

fn Scene.keeps(self, one: Try) -> Bool {
  one.recipe.method != @left_out.map(it => it.method())
    and @ranges.all(((setting, from, to)) => from <= one.level(setting) < to)
}

fn checked(scene: Scene) -> Text {
  all = tries_in(scene.lab, draw: scene.draw)
  check_page(open_tab(scene.address()), Case {
    methods: cast.methods,
    measure: scene.measure,
    left_out: scene.left_out.map(it => it.method()),
    kept: all.filter(it => scene.keeps(it)),
    regions: all.map(it => region_of(it)),
    region_count: 16,
    all,
  })
}

test "later draws of each lab agree with the raw log, by tries and by time" {
  set_time_limit(120s)
  _ = checked(Scene { lab: each(Lab.all), draw: each(2, 9999), measure: each(Measure.all) })
}

fn with_rates(lab: Lab, draw: Draw, measure: Measure, from: Int, to: Int) -> Text {
  checked(Scene { lab, draw, measure, ranges: [(:learning_rate, from, to)] })
}

test "a table that another method tops agrees with the raw log" {
  set_time_limit(120s)
  expect with_rates(:birdsong, 2, :tries, 0, 4)
    == "Baseline tops the table, and still wins at equal tries."
  expect with_rates(:birdsong, 2, :time, 12, 16)
    == "Heron tops the table, but Baseline beats it at equal GPU time."
}

test "each reason to name no winner agrees with the raw log" {
  set_time_limit(120s)
  expect with_rates(:birdsong, 2, :tries, 9, 14).ends_with("it's too close to call.")
  expect with_rates(:birdsong, 2, :tries, 0, 8).ends_with("there are too few tries to judge.")
  expect with_rates(:birdsong, 2, :time, 6, 9).ends_with("no budget was given to all.")
  expect with_rates(:blight, 1, :time, 6, 12).ends_with("the budget is too small to judge.")
  expect with_rates(:birdsong, 2, :tries, 1, 2) == "Nimbus has no rival here."
  expect with_rates(:welds, 3, :tries, 22, 23) == "Every try here failed."

  // Baseline is too close to Heron for either to get the tag.
  expect with_rates(:birdsong, 2, :tries, 10, 14).ends_with("Heron beats it at equal tries.")
}

test "a brush that keeps no try agrees with the raw log" {
  scene = Scene {
    lab: :pulsars,
    draw: 1,
    measure: :tries,
    ranges: [(:width, 6, 12)],
    left_out: :nimbus,
  }

  expect checked(scene) == "Nothing was tried here."
}

test "a budget that the third method sets agrees with the raw log" {
  set_time_limit(120s)
  expect with_rates(:birdsong, 1, :tries, 0, 12).ends_with("Baseline beats it at equal tries.")
}

test "a tie for the top score agrees with the raw log" {
  set_time_limit(120s)
  _ = checked(Scene { lab: :birdsong, draw: 3, measure: each(Measure.all) })
}

test "leads that last a few seconds agree with the raw log" {
  set_time_limit(120s)
  _ = with_rates(:blight, 1, :time, 6, 22)
  _ = with_rates(:blight, 2, :time, 4, 16)
}

// The levels to leave out at each end of an axis, in eighths of it.
type Eighths = Int where 0 <= it <= 3

test "any draw under any brush agrees with the raw log" (
  lab: Lab,
  draw: Draw,
  measure: Measure,
  trims: Map<InventedSetting, (Eighths, Eighths)>,
  left_out: InventedMethod?,
) {
  set_time_limit(5m)
  ranges = trims.map(
    (setting, (low, high)) => (
      setting,
      Int(low) * setting.levels / 8,
      setting.levels - Int(high) * setting.levels / 8,
    )
  )
  _ = checked(Scene { lab, draw, measure, ranges, left_out })
}
