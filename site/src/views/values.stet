// How the page writes a setting's values.
import ../opened/rounding { short_number }
import ../rules/brush { Span }
import ../rules/settings { Setting }

pub fn value_text(setting: Setting, level: Int) -> Text {
  match setting.values[level] {
    :not_set => "not set"
    :number(written) => short_number(written)
    :name(written) | :invented(written) => written
  }
}

pub fn span_text(setting: Setting, span: Span) -> Text {
  (lowest, highest) = (value_text(setting, span.from), value_text(setting, span.to - 1))
  if lowest == highest { lowest } else { "{lowest} to {highest}" }
}

// Where there's too little room, a label that's kept whole is left out, and any other is cut short.
pub fn is_kept_whole(setting: Setting, level: Int) -> Bool {
  match setting.values[level] {
    // Half a number would read as another number.
    :number(_) => true
    // It starts the row, so it's laid out with whatever follows it.
    :not_set => setting.values.get(level + 1) is some(:number(_))
    // An invented lab's numbers are short enough that all their labels fit a phone.
    :name(_) | :invented(_) => false
  }
}
