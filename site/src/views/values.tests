import ../helpers/samples { batch }
import ../opened/ladder { ladder_of }

fn setting_of(cells: [Text]) -> Setting { Setting { ..batch, values: ladder_of(cells).values } }

fn kept_whole(setting: Setting) -> List<Bool> {
  List.filled_by(setting.levels(), level => is_kept_whole(setting, level))
}

test "only a file's numbers are rounded" {
  setting = setting_of(["", "0.123456", "v0.123456"])
  expect [0, 1, 2].map(level => value_text(setting, level)) == ["not set", "0.123", "v0.123456"]
}

test "a file's numbers are kept whole, and so is an empty cell just before them" {
  expect kept_whole(setting_of(["", "2", "auto"])) == [true, true, false]
  expect kept_whole(setting_of(["", "auto"])) == [false, false]
  expect kept_whole(setting_of([""])) == [false] and not kept_whole(batch).has(true)
}

expect span_text(batch, Span.between(2, 4)) == "32 to 128"
  and span_text(batch, Span.between(2, 2)) == "32"
