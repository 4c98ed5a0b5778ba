// Follows README.md's steps for a newcomer.
import test_tabs { css }
import ../helpers/gestures { showing }

with test_tabs

const readme: [u8] = embed "../../../README.md"

test "the file in README.md opens as shown, and the page says what's quoted there" {
  text = readme.utf8_lossy()
  tab = showing((text.cut_text("```csv\n").1 else "").cut_text("```").0)
  quoted = text.lines().filter_map(line => line.strip_prefix("> ")).join(" ")
  expect tab.texts(css(".verdict h2, .explanation")).join(" ") == quoted
  expect tab.texts(css(".m1 .tag")) == ["Top score"]
  expect tab.texts(css(".m2 .tag")) == ["Fair winner"]
  expect tab.texts(css(".m1 .best strong")) == ["92.00%"]
}
