// The parallel axes. Each try is a thread that runs down through its settings to its score.
import ../rules/configs { Config }
import ../rules/coverage { blind_spots }
import ../rules/settings { Setting }
import ../study
import ./axis { Axis, level_place }
import ./scales { Tick, TryScale, across }
import ./wording { headline }

// When a brush keeps no more than this, each thread is drawn strongly enough to follow.
const few_threads = 60

// Every axis has room for as many lanes of hatching as any has, since the threads take them to be
// evenly spaced.
live most_lanes = study.log.settings
    .map(setting => {
      study.log.methods.count(method => not blind_spots(study.configs, method, setting).is_empty())
    })
    .max()
  else 0

pub view ParallelAxes() {
  <section
    class="panel parallel"
    aria-labelledby="parallel-title"
    style.--axes="{study.log.settings.size}"
    style.--lanes="{@most_lanes}"
  >
    <header>
      <h2 id="parallel-title">"Settings tried"</h2>
      <button
        class="small"
        disabled={not study.brush.narrows_any()}
        on.click={study.clear_brushes()}
      >
        "Clear brushes"
      </button>
    </header>
    <p class="caption">
      <b class="kept">"{study.selected.size} of {study.configs.size} tries."</b>
      " Each thread is one. Drag along an axis to keep only some."
    </p>
    <div class="axes" class.few={study.selected.size <= few_threads}>
      <Threads/>
      // A slider cuts its value down to its old length, so an axis of another length starts over.
      for setting in study.log.settings key "{setting.name} {setting.levels()}" {
        <Axis setting={setting}/>
      }
      <ScoreAxis/>
    </div>
    if study.brush.narrows_any() {
      <p class="echo" aria-hidden="true">
        {headline(study.verdict, study.top_tries, study.measure)}
      </p>
    }
  </section>
}

// The picked-out thread has a layer of its own, so that pointing doesn't repaint all the others.
view Threads() {
  box = "0 0 100 {study.log.settings.size * 10}"

  <svg class="drawing threads" viewBox={box} preserveAspectRatio="none" aria-hidden="true">
    for config in study.configs { <Thread config={config}/> }
  </svg>

  picked = study.inspected else return

  <svg class="drawing threads" viewBox={box} preserveAspectRatio="none" aria-hidden="true">
    <path class="halo" d={thread_path(picked)}/>
    <path class="inspected {picked.recipe.method.name}" d={thread_path(picked)}/>
  </svg>
}

view Thread(config: Config) {
  live path = thread_path(config)

  <path
    class="thread {config.recipe.method.name} {study.crowding(config.recipe.method)}"
    class.outside={not study.brush.keeps(config.recipe)}
    d={@path}
  />
}

live score_scale = TryScale.over(study.configs, failed_at: 0.03, scores_from: 0.2)

// The axes are ten units apart.
fn thread_path(config: Config) -> Text {
  var stops = study.log.settings.map(setting => {
    level_place(F64(config.recipe.settings.level(setting)) + nudge(config, setting), setting)
  })

  stops.push(across(@score_scale.place(config.validation())))

  var path = "M{stops[0]} 0"
  for i in 1..stops.size {
    path.add("C{stops[i - 1]} {i * 10 - 6} {stops[i]} {i * 10 - 4} {stops[i]} {i * 10}")
  }

  path
}

// Spreads the threads that share a level across its width, so that a crowd looks like one.
fn nudge(config: Config, setting: Setting) -> F64 {
  0.15 + 0.7 * F64((config.number * 37 + setting.place * 11) % 23) / 22.0
}

// This axis has no brush, since choosing tries by their scores would rig the curves.
view ScoreAxis() {
  <div class="score-axis">
    <div class="score-line" aria-hidden="true">
      <ScoreTick tick={@score_scale.failed_tick()}/>
      for i, tick in @score_scale.score_ticks().reversed() if i % 2 == 0 {
        <ScoreTick tick={tick}/>
      }
    </div>
    <p>"Validation score"</p>
  </div>
}

view ScoreTick(tick: Tick) {
  <span style.left="{across(tick.at)}%">{tick.label}</span>
}
