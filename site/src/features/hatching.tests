// Measures the hatched boxes under the axes.
import random
import test_tabs { BrowserTab, css, open_tab }
import ../helpers/files { FileRow, csv_of }
import ../helpers/gestures { showing }

with test_tabs

// Checks that a method's boxes span just these stretches of an axis, each from its first step up to
// the one after its last.
fn check_spans(tab: BrowserTab, axis: Str, method: Str, steps: Int, spans: [(Int, Int)]) {
  spots = css(".axis.{axis} .{method} .blind-spot")
  expect tab.count(spots) == spans.size
  if spans.is_empty() { return }
  track = tab.bounding_box(css(".axis.{axis} .track"))
  boxes = tab.bounding_boxes(spots)
  step = track.width / F64(steps)
  for i, (from, to) in spans {
    expect boxes[i].x.is_near(track.x + F64(from) * step, 0.5)
    expect boxes[i].width.is_near(F64(to - from) * step, 0.5)

    // Its words stay on one line, so it doesn't cover the next method's.
    expect boxes[i].height < 19.0
  }

  expect not tab.overflows_horizontally(css("html"))
  expect not tab.overflows_horizontally(css(".axis.{axis} .lane.{method}"))
}

fn run_at(method: Str, batch: Int, depth: Int) -> FileRow {
  FileRow { method, settings: ["{batch}", "{depth}"] }
}

test "the hatching of one untried batch size lies within its step" {
  set_time_limit(2m)
  (untried, step) = each((64, 2), (512, 5))
  var rows = List<FileRow>()
  for method in ["MLP", "LightGBM"] {
    for batch in [16, 32, 64, 128, 256, 512] {
      if method == "LightGBM" and batch == untried { continue }
      for depth in 1..=4 { rows.push(run_at(method, batch, depth)) }
    }
  }

  tab = showing(csv_of(["batch", "depth"], rows))
  for width in [320, 390, 1280, 1920] {
    tab.resize(width, 800)
    check_spans(tab, "s1", "m2", 6, [(step, step + 1)])
    expect tab.texts(css(".blind-spot")) == ["LightGBM: 0 tries from {untried}"]
  }
}

// The stretches of steps whose quarters weren't tried.
fn untried_spans(steps: Int, is_tried: [Bool]) -> List<(Int, Int)> {
  var spans = List<(Int, Int)>()
  for step in 0..steps {
    if is_tried[4 * step / steps] { continue }
    if edit spans.last() is some(span) and span.1 == step {
      span.1 += 1
    } else {
      spans.push((step, step + 1))
    }
  }

  spans
}

// Each page has five methods to check, since opening one in Chromium is the slow part.
test "any method's hatching spans just the quarters that it left out, at any width" {
  set_time_limit(3m)
  steps = each(1..=12)
  var rng = random.new(steps), rows = List<FileRow>()
  methods = List.filled_by(6, place => {
    letters = List.filled_by(rng.below(13), _ => ["W", "i", " x", "模型", "ש"][rng.below(5)])
    ("M{place}{letters.join("")}", List.filled_by(4, _ => place == 0 or rng.chance(0.5)))
  })

  for (name, is_tried) in methods {
    rows.push(run_at(name, 0, 0))
    for step in 0..steps {
      if not is_tried[4 * step / steps] { continue }
      for depth in 1..=3 { rows.push(run_at(name, step, depth)) }
    }
  }

  tab = showing(csv_of(["batch", "depth"], rows))
  for width in [320, 320 + rng.below(1601)] {
    tab.resize(width, 800)
    for place, (name, is_tried) in methods {
      spans = untried_spans(steps, is_tried)
      check_spans(tab, "s1", "m{place + 1}", steps, spans)
      expect tab.texts(css(".s1 .m{place + 1} .blind-spot")) == spans.map(((from, to)) => {
        tries = if from == 0 { "1 try" } else { "0 tries" }
        "{name}: {tries} from {from}{if to - from > 1 { " to {to - 1}" } else { "" }}"
      })
    }
  }
}

test "so does an invented lab's" {
  tab = open_tab("/")
  for width in [320, 390, 1280, 1920] {
    tab.resize(width, 800)
    check_spans(tab, "learning_rate", "heron", 24, [(0, 6)])
    check_spans(tab, "weight_decay", "baseline", 24, [(0, 6)])
  }
}
