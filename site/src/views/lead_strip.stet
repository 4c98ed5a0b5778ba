// Who leads at each budget, and the budgets at which nobody can be said to.
import ../rules/lead { Lead, Stretch }
import ./scales { LogScale, across }

pub view UnmatchedZones(stretches: List<Stretch>, scale: LogScale) {
  for i, stretch in stretches if stretch.lead == :unmatched key i {
    (left, right) = extent(stretches, i, scale)
    <div class="unmatched-zone" style.left="{left}%" style.width="{right - left}%"></div>
  }
}

pub view LeadStrip(stretches: List<Stretch>, scale: LogScale) {
  <ol class="lead-strip" aria-label="Who leads">
    for i, (who, left, right) in pieces(stretches, scale) key i {
      <li style.left="{left}%" style.width="{right - left}%">
        match who {
          :ahead(method) => <div class="ahead {method.name}">
            <span class="clipped">{method.label}</span>
          </div>
          :tied => <div><span>"Tied"</span></div>
          :unmatched => <div class="unmatched"><span>"No fair match"</span></div>
        }
      </li>
    }
  </ol>
}

// Two curves that all but coincide can tie and part again 100,000 times. So a stretch that has no
// width is left out, unless it has a new leader.
fn pieces(stretches: [Stretch], scale: LogScale) -> List<(Lead, F64, F64)> {
  var found = List<(Lead, F64, F64)>(), holder = Lead.tied
  for i, stretch in stretches {
    (left, right) = extent(stretches, i, scale)
    is_news = i == 0 or (stretch.lead != :tied and stretch.lead != holder)
    if is_news or left < right { found.push((stretch.lead, left, right)) }
    if stretch.lead != :tied { holder = stretch.lead }
  }

  found
}

// A stretch's left and right edges, as percentages.
fn extent(stretches: [Stretch], i: Int, scale: LogScale) -> (F64, F64) {
  stretch = stretches[i]
  left = if stretches.get(i - 1) is some(before) {
    border(before, stretch, scale)
  } else {
    scale.place(stretch.first)
  }

  right = if stretches.get(i + 1) is some(after) {
    border(stretch, after, scale)
  } else {
    scale.place(stretch.last)
  }

  (across(left), across(right))
}

// Neighbors meet halfway, except that a lead is never drawn past the budgets that all were given.
fn border(before: Stretch, after: Stretch, scale: LogScale) -> F64 {
  (end, start) = (scale.place(before.last), scale.place(after.first))
  if after.lead == :unmatched { return end }
  if before.lead == :unmatched { start } else { (end + start) / 2.0 }
}
