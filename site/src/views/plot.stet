// The frame of a chart. What's in it is placed in percentages, so that it fits any size of box
// without measuring, and its text keeps its own size.
import ./scales { Tick, across, down }

// Other attributes and handlers go to the area inside the axes. `footer` is drawn just under it.
pub view Plot(
  x_ticks: List<Tick>,
  y_ticks: List<Tick>,
  x_title: Str,
  children: view(),
  footer: view(),
  ...div,
) {
  <div class="plot">
    <div class="y-ticks" aria-hidden="true">
      for tick in y_ticks { <span style.top="{down(tick.at)}%">{tick.label}</span> }
    </div>
    <div class="area" ...>
      for tick in y_ticks { <i class="gridline" style.top="{down(tick.at)}%"></i> }
      children()
    </div>
    <div class="under">
      footer()
      <div class="x-ticks" aria-hidden="true">
        for tick in x_ticks { <span style.left="{across(tick.at)}%">{tick.label}</span> }
      </div>
      <p class="x-title">{x_title}</p>
    </div>
  </div>
}
