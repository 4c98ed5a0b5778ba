// The settings that a lab tunes. Each is a ladder of levels, so that two runs' settings are either
// exactly the same or plainly different.
import ../opened/rounding { short_number }

// A rung on one setting's ladder, counted from 0.
pub type Level = Size

pub data Setting {
  // Its position among its log's settings.
  key place: Size,
  // What stands for it in addresses and styles.
  name: Literal,
  // Its heading in a file, and on the page.
  column: Text,
  label: Text,
  // What each level stands for, as a researcher would write it. An empty one is "not set".
  values: List<Text>,
  // A file's numbers come before this level, with nothing else but "not set".
  numbers_end: Level = 0,
} where values.size >= 1

pub fn Setting.levels(self) -> Int { @values.size }

// The page shows such a value rounded, and never cuts it short as it may a name. It's still kept in
// full.
pub fn Setting.is_rounded(self, level: Int) -> Bool { level < @numbers_end }

pub fn Setting.value_text(self, level: Int) -> Text {
  if @values[level].is_empty() { return "not set" }
  if @is_rounded(level) { short_number(@values[level]) } else { @values[level] }
}

// A level for each of a log's settings, by its place.
pub data Settings { levels: List<Level> }

pub fn Settings.level(self, setting: Setting) -> Level { @levels[setting.place] }

// No try can be off the end of an axis, where every brush and map would miss it.
pub fn Settings.fit(self, settings: [Setting]) -> Bool {
  @levels.size == settings.size
    and settings.all(setting => setting.place < @levels.size and @level(setting) < setting.levels())
}
