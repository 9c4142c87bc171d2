import ./fixtures { report_layout }

test "a new choice replaces the one for its header" {
  unsplit = Layout { ..report_layout, splits: [] }
  expect with_choice([report_layout, plain_layout], unsplit) == [plain_layout, unsplit]
}

test "a saved choice isn't read unless its columns are different ones of its header" {
  saved = json.encode(report_layout)
  expect json.try_decode<Layout>(saved) == report_layout
  (part, forged) =
    each((`"views":3`, `"views":4`), (`"views":3`, `"views":6`), ("[2]", "[1]"), ("[2]", "[6]"))
  expect json.try_decode<Layout>(saved.replace(part, forged)) is none
}
