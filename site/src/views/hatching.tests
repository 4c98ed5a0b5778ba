// Measures the hatched boxes under the axes.
import test_tabs { BrowserTab, css }
import ../gestures { showing }

with test_tabs

// Checks that a method's boxes span just these stretches of an axis, each from its first step up to
// the one after its last.
fn check_spans(tab: BrowserTab, axis: Str, method: Str, steps: Int, spans: [(Int, Int)]) {
  track = tab.bounding_box(css(".axis.{axis} .track"))
  boxes = tab.bounding_boxes(css(".axis.{axis} .{method} .blind-spot"))
  step = track.width / F64(steps)
  expect boxes.size == spans.size
  for i, (from, to) in spans {
    expect boxes[i].x.is_near(track.x + F64(from) * step, 0.5)
    expect boxes[i].width.is_near(F64(to - from) * step, 0.5)
  }
}

test "the hatching of one untried batch size lies within its step" {
  set_time_limit(2m)
  (untried, step) = each((64, 2), (512, 5))
  var file = "method,batch,depth,seed,seconds,outcome,validation\n"
  for method in ["MLP", "LightGBM"] {
    for batch in [16, 32, 64, 128, 256, 512] {
      if method == "LightGBM" and batch == untried { continue }
      for depth in 1..=4 { file.add("{method},{batch},{depth},1,60,finished,0.9\n") }
    }
  }

  tab = showing(file)
  for width in [320, 390, 1280, 1920] {
    tab.resize(width, 800)
    check_spans(tab, "s1", "m2", 6, [(step, step + 1)])
    expect not tab.overflows_horizontally(css("html"))
    expect tab.texts(css(".blind-spot")) == ["LightGBM: 0 tries from {untried}"]
  }
}
