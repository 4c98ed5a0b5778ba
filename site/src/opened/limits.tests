const style_sheet: [u8] = embed "../../style.css"

test "the style sheet has an ink for each method that a log can have" {
  expect style_sheet.contains(".{each(method_names)} \{ --ink:")
}
