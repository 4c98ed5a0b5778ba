// Each try as a dot, by what it cost and what it scored.
import ../rules/configs { Config }
import ../rules/frontier { frontier }
import ../rules/runs { Method }
import ../study
import ./inspector { Inspector, try_text }
import ./plot { Plot }
import ./scales { LogScale, TryScale, across, down, steps_through }

// The scales cover every try, so that a dot stays where it is while the brushes move.
live costs = study.configs.map(config => config.cost())
live x_scale = LogScale.over(@costs.min() else 1, @costs.max() else 1, room: 1.15)
live y_scale = TryScale.over(study.configs, failed_at: 0.04, scores_from: 0.13)
live y_ticks = [@y_scale.failed_tick()].list() + @y_scale.score_ticks()

fn place_of(config: Config) -> (F64, F64) {
  (@x_scale.place(config.cost()), @y_scale.place(config.validation()))
}

// How near the pointer has to be to a dot, in pixels.
const reach = 24.0

fn number_under(event: PointerEvent) -> Int? {
  distances = study.selected.map(config => {
    (x, y) = place_of(config)
    (x * event.width - event.x).hypot((1.0 - y) * event.height - event.y)
  })

  nearest = try distances.find_min_by(distance => distance.ordered_bits())
  if distances[nearest] <= reach { study.selected[nearest].number } else { none }
}

// The arrow keys go through the tries in this order.
live by_cost = study.selected.sorted_by(config => config.cost()).map(config => config.number)
live position: Int? = @by_cost.find(study.inspected?.number else 0)

fn step_by_cost(step: Int) {
  next = @by_cost.get((@position else -1) + step) else return
  study.hover(none)
  study.pin(next)
}

pub view Scatter() {
  <section class="panel scatter" aria-labelledby="scatter-title">
    <header><h2 id="scatter-title">"Cost and score"</h2></header>
    <p class="caption">
      "A dot for each try. Point at one to see its seeds. The steps follow each method's best for the cost."
    </p>
    <Plot
      x_ticks={@x_scale.ticks(:time)}
      y_ticks={@y_ticks}
      x_title="GPU time for one try, with all its seeds"
      class="dots"
      role="slider"
      tabindex="0"
      aria-label="Tries, from the cheapest to the dearest"
      aria-valuemin="0"
      aria-valuemax={@by_cost.size}
      aria-valuenow={(@position else -1) + 1}
      aria-valuetext={study.inspected.map(it => try_text(it)) else "None"}
      on.keydown.left.prevent={step_by_cost(-1)}
      on.keydown.right.prevent={step_by_cost(1)}
      on.pointermove={if not event.touch { study.hover(number_under(event)) }}
      on.pointerleave={study.hover(none)}
      on.click={study.toggle_pin(number_under(event))}
    >
      <svg class="drawing">
        for config in study.configs { <Dot config={config}/> }
      </svg>
      <svg class="drawing" viewBox="0 0 100 100" preserveAspectRatio="none">
        for method in study.log.methods { <path class="frontier {method.name}" d={steps(method)}/> }
      </svg>
      if study.inspected is some(config) {
        (x, y) = place_of(config)
        <div
          class="ring {config.recipe.method.name}"
          style.left="{across(x)}%"
          style.top="{down(y)}%"
        ></div>
      }
    </Plot>
    <Inspector/>
  </section>
}

view Dot(config: Config) {
  live place = place_of(config)

  <circle
    class="dot {config.recipe.method.name} {study.crowding(config.recipe.method)}"
    class.failed={config.validation() is none}
    class.outside={not study.brush.keeps(config.recipe)}
    cx="{across(@place.0)}%"
    cy="{down(@place.1)}%"
    r="2.8"
  />
}

fn steps(method: Method) -> Text {
  bargains = frontier(study.selected.filter(config => config.recipe.method == method))
  steps_through(bargains.map(it => (@x_scale.place(it.cost), @y_scale.place(it.score))))
}
