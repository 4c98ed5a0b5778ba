// The settings that a lab tunes. Each is a ladder of levels, so that two runs' settings are either
// exactly the same or plainly different.

// A rung on one setting's ladder, counted from 0.
pub type Level = Int where 0 <= it < 24

pub table Setting | label: Str      | levels: Int {
  learning_rate   | "Learning rate" | 24
  weight_decay    | "Weight decay"  | 24
  dropout         | "Dropout"       | 12
  width           | "Hidden units"  | 12
  batch           | "Batch size"    | 8
}

pub data Settings {
  learning_rate: Level = 0,
  weight_decay: Level = 0,
  dropout: Level = 0,
  width: Level = 0,
  batch: Level = 0,
} where dropout < 12 and width < 12 and batch < 8

pub fn Settings.level(self, setting: Setting) -> Level {
  // No try can be off the end of an axis, where even an untouched brush would miss it.
  claim result < setting.levels

  match setting {
    :learning_rate => @learning_rate
    :weight_decay => @weight_decay
    :dropout => @dropout
    :width => @width
    :batch => @batch
  }
}

// The value that a level stands for, as a researcher would write it.
pub fn Setting.value_text(self, level: Int) -> Text {
  require 0 <= level < @levels

  match self {
    :learning_rate => power_of_ten_text(level, lowest_exponent: -5)
    :weight_decay => power_of_ten_text(level, lowest_exponent: -6)
    :dropout => "{level * 5}%"
    :width => "{(if level % 2 == 0 { 16 } else { 24 }) * 2.pow(level / 2)}"
    :batch => "{8 * 2.pow(level)}"
  }
}

// Six steps that are about evenly spaced on a logarithmic scale.
const steps_in_a_decade: List<Text> = ["1", "1.5", "2.2", "3.3", "4.7", "6.8"]

fn power_of_ten_text(level: Int, lowest_exponent: Int) -> Text {
  "{steps_in_a_decade[level % 6]}e{lowest_exponent + level / 6}"
}

expect Setting.all.map(it => it.value_text(0)) == ["1e-5", "1e-6", "0%", "16", "8"]

expect Setting.all.map(it => it.value_text(it.levels - 1))
  == ["6.8e-2", "6.8e-3", "55%", "768", "1024"]
