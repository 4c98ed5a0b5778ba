// Invents a lab's log of finished runs.
import random { Rng }
import ../rules/brush { Brush }
import ../rules/configs { Config, group }
import ../rules/contest { Contest }
import ../rules/curves { Measure }
import ../rules/runs { Log, Run, coin_toss }
import ../rules/settings { Level }
import ../rules/verdict { Finding, judge }
import ./cast { Choices, InventedMethod, InventedSetting }
import ./labs { Lab, narrow_networks, tries_given }
import ./training { train }

// Which of a lab's many possible logs to invent. The same draw always gives the same runs.
pub type Draw = Int where 1 <= it <= 9999

const most_attempts = 100

// Chance can spoil a lab's story, as when Heron happens to top the table, so logs are drawn until
// one tells it. If none does, the page still reports truly on the last.
pub fn invent(lab: Lab, draw: Draw) -> Log {
  var rng = random.stream(draw, Int(lab)), runs = List<Run>()
  for _ in 0..most_attempts {
    runs = InventedMethod.all.flat_map(method => search(lab, method, edit rng))
    if tells_story(lab, group(runs)) { break }
  }

  Log { methods: cast.methods, settings: cast.axes, runs }
}

// A random search, which repeats each recipe with one, two or three seeds.
fn search(lab: Lab, method: InventedMethod, edit rng: Rng) -> List<Run> {
  (space, nature) = (lab.search_space(method), lab.nature(method))
  var tried = Set<Choices>(), log = List<Run>()
  while tried.size < tries_given(method) {
    settings = random_settings(space, edit rng)
    if tried.has(settings) { continue }
    tried.add(settings)
    seeds = 1 + rng.below(3)
    log.append(train(method.method(), settings, nature, seeds, edit rng))
  }

  log
}

fn random_settings(space: Brush, edit rng: Rng) -> Choices {
  Choices {
    learning_rate: random_level(space, :learning_rate, edit rng),
    weight_decay: random_level(space, :weight_decay, edit rng),
    dropout: random_level(space, :dropout, edit rng),
    width: random_level(space, :width, edit rng),
    batch: random_level(space, :batch, edit rng),
  }
}

fn random_level(space: Brush, setting: InventedSetting, edit rng: Rng) -> Level {
  span = space.span(cast.axes[Int(setting)])
  span.from + rng.below(span.to - span.from)
}

fn tells_story(lab: Lab, configs: [Config]) -> Bool {
  by_tries = finding_on_nimbus(configs, :tries)
  match lab {
    :birdsong => by_tries == :overturned
    :blight => by_tries == :upheld and finding_on_nimbus(configs, :time) == :upheld
    :welds => by_tries == :upheld and finding_on_nimbus(configs, :time) == :overturned
    :pulsars => by_tries == :upheld and heron_wins_on_narrow_networks(configs)
  }
}

// This is none unless Nimbus tops the table, and Heron is its nearest rival.
fn finding_on_nimbus(configs: [Config], measure: Measure) -> Finding? {
  :compared(it) = judge(Contest(configs, measure, coin_toss)) else return none
  if it.leader.method.name == "nimbus" and it.rival.method.name == "heron" {
    it.finding
  } else {
    none
  }
}

fn heron_wins_on_narrow_networks(configs: [Config]) -> Bool {
  var brush = Brush()
  brush.set(InventedSetting.width.setting(), narrow_networks)
  :compared(it) = judge(Contest(brush.select(configs), :tries, coin_toss)) else return false
  (it.leader.method.name == "heron" and it.finding == :upheld)
    or (it.rival.method.name == "heron" and it.finding == :overturned)
}
