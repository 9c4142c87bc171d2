import ./fixtures { report_header, report_layout }
import ./headings { headings_in }
import ./reviewing { reader }

fn columns_in(text: Str, choice: ColumnChoice, saved: [Layout] = []) -> PasteColumns {
  columns_for(headings_in(text, saved, reader.today), choice, saved)
}

test "chosen columns are read by at once, and only need saving if they're new" {
  choice = ColumnChoice.of(report_layout)
  fresh = columns_in(report_header, choice)
  expect fresh == PasteColumns { choice, layouts: [report_layout], to_save: report_layout }
  expect columns_in(report_header, choice, saved: [report_layout])
    == PasteColumns { ..fresh, to_save: none }
}

test "no row is read while a choice is unfinished, unless the paste has lost its header" {
  choice = ColumnChoice { header: report_layout.header }
  (report, row) = ("{report_header}\ntoday,A,Mobile,9,1,11%", "today,A,9,1")
  expect columns_in(report, choice).read(report, reader).rows.is_empty()
  expect columns_in(row, choice).choice is none
  expect columns_in(row, choice).read(row, reader).rows.size == 1
}
