// The methods that every invented lab compares, and the settings that it tunes.
import ../rules/runs { Method }
import ../rules/settings { Level, Setting, Settings, Value }

pub table InventedMethod | word: Literal | label: Str {
  nimbus                 | "nimbus"      | "Nimbus"
  heron                  | "heron"       | "Heron"
  baseline               | "baseline"    | "Baseline"
}

pub fn InventedMethod.method(self) -> Method {
  Method { place: Int(self), name: @word, label: @label }
}

pub const methods: List<Method> = InventedMethod.all.map(it => it.method())

pub table InventedSetting | word: Literal   | label: Str      | levels: Int {
  learning_rate           | "learning_rate" | "Learning rate" | 24
  weight_decay            | "weight_decay"  | "Weight decay"  | 24
  dropout                 | "dropout"       | "Dropout"       | 12
  width                   | "width"         | "Hidden units"  | 12
  batch                   | "batch"         | "Batch size"    | 8
}

pub const axes: List<Setting> = InventedSetting.all.map(it => Setting {
  place: Int(it),
  name: it.word,
  column: it.name,
  label: it.label,
  values: List.filled_by(it.levels, level => Value.invented(it.value_text(level))),
})

pub fn InventedSetting.setting(self) -> Setting { axes[Int(self)] }

// One try's level of each of them.
pub data Choices {
  learning_rate: Level = 0,
  weight_decay: Level = 0,
  dropout: Level = 0,
  width: Level = 0,
  batch: Level = 0,
} where learning_rate < 24 and weight_decay < 24 and dropout < 12 and width < 12 and batch < 8

pub fn Choices.level(self, setting: InventedSetting) -> Level {
  claim result < setting.levels

  match setting {
    :learning_rate => @learning_rate
    :weight_decay => @weight_decay
    :dropout => @dropout
    :width => @width
    :batch => @batch
  }
}

pub fn Choices.settings(self) -> Settings {
  Settings { levels: InventedSetting.all.map(setting => @level(setting)) }
}

pub fn InventedSetting.value_text(self, level: Int) -> Text {
  require 0 <= level < @levels

  match self {
    :learning_rate => power_of_ten_text(level, lowest_exponent: -5)
    :weight_decay => power_of_ten_text(level, lowest_exponent: -6)
    :dropout => "{level * 5}%"
    :width => "{(if level % 2 == 0 { 16 } else { 24 }) * 2.pow(level / 2)}"
    :batch => "{8 * 2.pow(level)}"
  }
}

// Six steps that are about evenly spaced on a logarithmic scale.
const steps_in_a_decade: List<Text> = ["1", "1.5", "2.2", "3.3", "4.7", "6.8"]

fn power_of_ten_text(level: Int, lowest_exponent: Int) -> Text {
  "{steps_in_a_decade[level % 6]}e{lowest_exponent + level / 6}"
}

expect InventedSetting.all.map(it => it.value_text(0)) == ["1e-5", "1e-6", "0%", "16", "8"]

expect InventedSetting.all.map(it => it.value_text(it.levels - 1))
  == ["6.8e-2", "6.8e-3", "55%", "768", "1024"]
