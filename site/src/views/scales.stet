// Where a number goes along a chart's side, from 0 at its start to 1 at its end.
import ../rules/configs { Config }
import ../rules/curves { Measure }
import ../rules/runs { Score, coin_toss, second }
import ./units { hour, in_percent, in_seconds, minute, one_point, time_text }

pub data Tick { key label: Text, at: F64 }

pub data LogScale { low: F64, high: F64 }

// A single value gets some room on both sides.
pub fn LogScale.over(low: Int, high: Int, room: F64 = 1.0) -> LogScale {
  factor = if low == high { 2.0 } else { room }
  LogScale { low: F64(low) / factor, high: F64(high) * factor }
}

pub fn LogScale.place(self, value: Int) -> F64 { (F64(value) / @low).ln() / (@high / @low).ln() }

// The round values that a scale can label, and how many of those labels it has room for.
table Ruler    | room: Int | marks: List<Int> {
  few_tries    | 9         | [1, 2, 3, 5, 10, 20, 30, 50, 100]
  many_tries   | 8         | [1, 3, 10, 30, 100, 300, 1000, 3000]
  close_times  | 5         | fine_times
  spread_times | 7         | coarse_times
  quick_times  | 5         | coarse_times
  vast_times   | 3         | coarsest_times
}

const fine_times: List<Int> = [
  1, 3, 10, 30, 100, 300, second, 3 * second, 10 * second, 30 * second,
  minute, 3 * minute, 10 * minute, 30 * minute, hour, 3 * hour, 10 * hour, 30 * hour,
]

const coarse_times: List<Int> = [
  1,
  10,
  100,
  second,
  10 * second,
  minute,
  10 * minute,
  hour,
  10 * hour,
  100 * hour,
]

const coarsest_times: List<Int> = [second, minute].list() + List.filled_by(8, i => hour * 10.pow(i))

// A scale that spans more than a hundredfold has room only for the roundest values. Fractions of a
// second have long labels, and thousands of hours have longer ones, so fewer of those fit.
fn LogScale.ruler(self, measure: Measure) -> Ruler {
  is_wide = @high > 100.0 * @low
  match measure {
    :tries if is_wide => :many_tries
    :tries => :few_tries
    :time if @high > F64(1000 * hour) => :vast_times
    :time if not is_wide => :close_times
    :time if @low <= F64(second / 10) => :quick_times
    :time => :spread_times
  }
}

// A scale that's too short to hold any of its ruler's marks is labeled near its middle.
pub fn LogScale.ticks(self, measure: Measure) -> List<Tick> {
  ruler = @ruler(measure)
  held = ruler.marks.filter(value => @holds(value))
  values: List<Int> = if held.is_empty() { [@round_middle()] } else { thinned(held, ruler.room) }
  values.map(value => Tick { label: tick_label(value, measure), at: @place(value) })
}

// Every value, or every second or third and so on, as it takes to leave no more than `most`.
fn thinned(values: [Int], most: Int) -> List<Int> {
  values.chunks(values.size.ceil_div(most)).list().map(chunk => chunk[0])
}

fn LogScale.holds(self, value: Int) -> Bool { @low <= F64(value) <= @high }

// The middle of a short scale, rounded as far as it can be without leaving the scale.
fn LogScale.round_middle(self) -> Int {
  middle = (@low * @high).sqrt().round().to_int() else panic("a scale's ends are numbers")
  steps = [hour, 5 * minute, minute, 5 * second, second, 100, 10]
  rounded = steps.map(step => (middle + step / 2) / step * step)
  rounded.first_where(value => @holds(value)) else middle
}

fn tick_label(value: Int, measure: Measure) -> Text {
  if measure == :tries { return "{value}" }
  if value < minute { return time_text(value) }
  if value % minute != 0 { return "{in_seconds(value)} s" }
  if value % hour != 0 { "{value / minute} min" } else { "{value / hour} h" }
}

// Its ends and its ticks are whole percents, or halves if the scores are close together.
pub data ScoreScale { low: Int, high: Int, step: Int }

pub fn ScoreScale.over(scores: [Int]) -> ScoreScale {
  (lowest, highest) = (scores.min() else coin_toss, scores.max() else coin_toss)
  steps: List<Int> = [one_point / 2, one_point, 2 * one_point, 5 * one_point]
  step = steps.first_where(it => it * 8 >= highest - lowest) else (10 * one_point)
  high = min((highest / step + 1) * step, 100 * one_point)
  ScoreScale { low: min(lowest / step * step, high - step), high, step }
}

pub fn ScoreScale.place(self, score: Int) -> F64 { F64(score - @low) / F64(@high - @low) }

pub fn ScoreScale.ticks(self) -> List<Tick> {
  List.filled_by((@high - @low) / @step + 1, i => {
    score = @low + i * @step
    Tick { label: "{in_percent(score)}%", at: @place(score) }
  })
}

// A scale for tries. Those that failed go at `failed_at`, before the scores start at `scores_from`.
pub type TryScale { scores: ScoreScale, failed_at: F64, scores_from: F64 }

pub fn TryScale.over(configs: [Config], failed_at: F64, scores_from: F64) -> TryScale {
  scores = ScoreScale.over(configs.filter_map(config => Int(try config.validation())))
  TryScale { scores, failed_at, scores_from }
}

// A try that failed has no score.
pub fn TryScale.place(self, score: Score?) -> F64 {
  @past_failures(@scores.place(score else return @failed_at))
}

fn TryScale.past_failures(self, place: F64) -> F64 { @scores_from + (1.0 - @scores_from) * place }

pub fn TryScale.failed_tick(self) -> Tick { Tick { label: "failed", at: @failed_at } }

pub fn TryScale.score_ticks(self) -> List<Tick> {
  @scores.ticks().map(tick => Tick { label: tick.label, at: @past_failures(tick.at) })
}

// A place as a percentage from the left, or from the top, for a style or for a path in a drawing
// that's 100 units each way.
pub fn across(place: F64) -> F64 { (place * 100.0).round_to(2) }
pub fn down(place: F64) -> F64 { ((1.0 - place) * 100.0).round_to(2) }

// A line through points, each of which is a place across and a place up.
pub fn path_through(points: [(F64, F64)]) -> Text {
  if points.is_empty() { return "" }
  "M" + points.map(((x, y)) => "{across(x)} {down(y)}").join("L")
}

// The same, but level between one point and the next.
pub fn steps_through(points: [(F64, F64)]) -> Text {
  var corners = List<(F64, F64)>()
  for (x, y) in points {
    if corners.last() is some((_, level)) and level != y { corners.push((x, level)) }
    corners.push((x, y))
  }

  path_through(corners)
}

expect LogScale.over(1, 100).place(10).is_near(0.5, 1e-9)
  and LogScale.over(7, 7).place(7).is_near(0.5, 1e-9)

expect LogScale.over(50_000, 4_000_000).ticks(:time).map(it => it.label)
  == ["1 min", "3 min", "10 min", "30 min", "1 h"]

expect ScoreScale.over([902_000, 911_000]).ticks().map(it => it.label)
  == ["90%", "90.5%", "91%", "91.5%"]

expect ScoreScale.over([779_100, 914_000])
  == ScoreScale { low: 760_000, high: 920_000, step: 20_000 }
