fn evenly(texts: [Text]) -> List<Label> {
  List.filled_by(texts.size, i => Label {
    level: i,
    text: texts[i],
    at: (F64(i) + 0.5) / F64(texts.size),
  })
}

// Each label takes 7.5 digits. Three need 22.5, less the two overhangs, and five need 37.5.
test "the ends get room first, and then every other label" {
  expect least_widths(evenly(List.filled(5, Text("0.00121"))), 0.5)
    == [12, 40, 20, 40, 12].map(it => some(it))
}

test "a label that fits no row is left out, and the others keep their room" {
  expect least_widths(evenly(["1", "2", "9".repeat(200)]), 0.5) == [12, 12, none]
}

const style_sheet: [u8] = embed "whole_labels.css"

test "the style sheet has a rule for each width of row" {
  width = each(row_widths)
  expect style_sheet.contains(
    "@container (width < {width / 2}em) \{ .from-{width} \{ display: none;"
  )
}

// The second label ends 3.75 digits past the middle of the row, and the names start a sixth past
// it.
test "labels stop short of the names that follow them" {
  labels = evenly(["1", "0.00121", "None"])[..2].list()
  expect least_widths(labels, 0.5, clipped_from: 2.0 / 3.0) == [12, 24].map(it => some(it))
}
