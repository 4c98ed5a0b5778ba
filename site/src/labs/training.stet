// A make-believe of training a classifier. Nothing outside this folder knows a method's real
// nature: the page has only the runs to go on, as a lab would.
import random { Rng }
import ../rules/runs { Failure, Method, Milliseconds, Outcome, Recipe, Run, Score, Scores, second }
import ./cast { Choices, InventedSetting }

// How a method really behaves on a task. Accuracies are in percent.
pub data Nature {
  // The accuracy at its ideal settings.
  peak: F64,
  ideal: Choices,
  // How quickly accuracy falls away from those settings.
  fussiness: F64,
  // The level of learning rate at which half of its runs diverge.
  breaking_rate: F64,
  // The seconds that a run takes at middling settings.
  seconds: F64,
}

const diverged = Failure { word: "diverged", label: "diverged" }
const out_of_memory = Failure { word: "out_of_memory", label: "ran out of memory" }

const widest_loss = 16.0

// The standard deviations of a score from seed to seed, and from one set of examples to another.
const seed_noise = 0.2
const sample_noise = 0.15

// Trains one recipe with each seed.
pub fn train(
  method: Method,
  settings: Choices,
  nature: Nature,
  seeds: Int,
  edit rng: Rng,
) -> List<Run> {
  recipe = Recipe { method, settings: settings.settings() }
  accuracy = true_accuracy(settings, nature)

  // A recipe can happen to suit the validation examples, whatever its seed. That's why the winner
  // of a long search tends to do a little worse on the test examples.
  validation = accuracy + sample_noise * rng.normal()
  test = accuracy + sample_noise * rng.normal()

  var runs = List<Run>()
  for seed in 1..=seeds {
    full_time = seconds_to_finish(settings, nature) * (0.08 * rng.normal()).exp()
    if mishap(settings, nature, edit rng) is some(failure) {
      milliseconds = logged_time(full_time * (0.15 + 0.6 * rng.float()))
      runs.push(Run { recipe, seed: "{seed}", milliseconds, outcome: :failed(failure) })
    } else {
      luck = seed_noise * rng.normal()
      scores = Scores { validation: score(validation + luck), test: score(test + luck) }
      runs.push(Run {
        recipe,
        seed: "{seed}",
        milliseconds: logged_time(full_time),
        outcome: :finished(scores),
      })
    }
  }

  runs
}

table importance(setting: InventedSetting) -> F64 {
  :learning_rate => 3.0
  :weight_decay  => 0.5
  :dropout       => 0.6
  :width         => 0.9
  :batch         => 0.3
}

fn true_accuracy(settings: Choices, nature: Nature) -> F64 {
  distance = InventedSetting.all.sum(setting => {
    off = F64(Int(settings.level(setting)) - nature.ideal.level(setting)) / F64(setting.levels)
    importance(setting) * off * off
  })

  nature.peak - widest_loss * (1.0 - (-nature.fussiness * distance).exp())
}

// Wide networks are slow, and so are small batches.
fn seconds_to_finish(settings: Choices, nature: Nature) -> F64 {
  nature.seconds * 1.3.powi(Int(settings.width) - 6) * 0.85.powi(Int(settings.batch) - 4)
}

fn mishap(settings: Choices, nature: Nature, edit rng: Rng) -> Failure? {
  if settings.width + settings.batch >= 17 { return out_of_memory }
  chance_of_diverging =
    1.0 / (1.0 + (2.0 * (nature.breaking_rate - F64(settings.learning_rate))).exp())
  if rng.chance(chance_of_diverging) { diverged } else { none }
}

// There are 10,000 examples in a set, so a score is a whole number of hundredths of a percent.
fn score(percent: F64) -> Score { (percent * 100.0).round().to_int_clamped(0, 10_000) * 100 }

// An invented lab logs its times to the nearest second.
fn logged_time(seconds: F64) -> Milliseconds {
  seconds.round().to_int_clamped(1, 1_000_000) * second
}
