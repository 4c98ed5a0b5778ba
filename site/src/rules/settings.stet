// The settings that a lab tunes. Each is a ladder of levels, so that two runs' settings are either
// exactly the same or plainly different.

// A rung on one setting's ladder, counted from 0.
pub type Level = Size

// What a level stands for.
pub type Value =
  | not_set
  // A file's number or name, in full, as it was first written.
  | number(Text)
  | name(Text)
  // An invented lab's number, which is already written as the page shows it.
  | invented(Text)

// Its cell in a file.
pub fn Value.written(self) -> Str {
  match self {
    :not_set => ""
    :number(text) | :name(text) | :invented(text) => text
  }
}

pub data Setting {
  // Its position among its log's settings.
  key place: Size,
  // What stands for it in addresses and styles.
  name: Literal,
  // Its heading in a file, and on the page.
  column: Text,
  label: Text,
  // One for each level. In a file, "not set" comes first, then the numbers and then the names.
  values: List<Value>,
} where values.size >= 1

pub fn Setting.levels(self) -> Int { @values.size }

// A level for each of a log's settings, by its place.
pub data Settings { levels: List<Level> }

pub fn Settings.level(self, setting: Setting) -> Level { @levels[setting.place] }

// No try can be off the end of an axis, where every brush and map would miss it.
pub fn Settings.fit(self, settings: [Setting]) -> Bool {
  @levels.size == settings.size
    and settings.all(setting => setting.place < @levels.size and @level(setting) < setting.levels())
}
