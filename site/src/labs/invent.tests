test "every lab tells its story, with ten times as many tries for Nimbus as for Heron" {
  lab = each(Lab.all)
  configs = group(invent(lab, each(1, 2, 9999)).runs)
  expect tells_story(lab, configs)
  expect cast.methods.map(method => configs.count(it => it.recipe.method == method))
    == [300, 30, 60]
}

test "a log has repeated seeds, and tries that failed in whole and in part" {
  configs = group(invent(each(Lab.all), 1).runs)
  expect configs.any(it => it.runs.size == 3) and configs.any(it => it.validation() is none)
  expect configs.any(it => it.validation() is not none and it.runs.any(run => run.has_failed()))
}

test "every setting is on its axis" {
  for run in invent(each(Lab.all), 1).runs {
    expect cast.axes.all(setting => run.recipe.settings.level(setting) < setting.levels())
  }
}

test "a draw repeats, and the next one differs" {
  expect invent(:birdsong, 7) == invent(:birdsong, 7)
  expect invent(:birdsong, 7) != invent(:birdsong, 8)
}

test "any draw tells its lab's story" (lab: Lab, draw: Draw) {
  set_time_limit(120s)
  expect tells_story(lab, group(invent(lab, draw).runs))
}
