// What a lab writes down each time that it trains a classifier.
import ./settings { Setting, Settings }

// `place` is its position among its log's methods. `name` stands for it in addresses and styles.
pub data Method { key place: Size, name: Literal, label: Text }

// An accuracy, in millionths.
pub type Score = Int where 0 <= it <= 1_000_000

// The score by guessing on a task that has two classes of equal size, as the invented labs' do.
pub const coin_toss = 500_000

// `word` is the outcome as a file has it, and `label` is how the page says it.
pub data Failure { word: Text, label: Text }

pub data Scores { validation: Score, test: Score? }

pub type Outcome = finished(Scores) | failed(Failure)

// All that's chosen for a run, apart from its seed.
pub data Recipe { method: Method, settings: Settings }

// The time that a run spent on a GPU, whether it finished or not.
pub type Milliseconds = Int where 1 <= it <= 10_000_000 * second

pub const second = 1000

// The seed is only ever shown, and can be too long for an Int.
pub data Run { recipe: Recipe, seed: Text, milliseconds: Milliseconds, outcome: Outcome }

// All of a lab's runs, with the methods and settings that they try.
pub data Log { methods: List<Method>, settings: List<Setting>, runs: List<Run> }
  where runs.all(run => run.recipe.settings.fit(settings))

pub fn Run.has_failed(self) -> Bool { @outcome is :failed(_) }

pub fn Run.validation(self) -> Score? {
  if @outcome is :finished(scores) { scores.validation } else { none }
}

pub fn Run.test(self) -> Score? {
  if @outcome is :finished(scores) { scores.test } else { none }
}
