import ./fixtures { march }

const american = Calendar { today: march(5), is_month_first: true }
const british = Calendar { today: march(5), is_month_first: false }

test "the usual ways of writing a date are read anywhere" {
  calendar = each(american, british)
  written = each(
    "2026-03-04",
    "2026/3/4",
    "20260304",
    "Mar 4, 2026",
    "4 March 2026",
    "04-Mar-26",
    "4.3.2026",
    " Yesterday",
  )
  expect read_date(written, calendar) == march(4)
}

test "a date with slashes is read as the reader's language has it, and never swapped to fit" {
  expect read_date("3/4/2026", american) == march(4)
  expect read_date("4/3/26", british) == march(4)
  expect read_date("13/3/2026", american) is none
}

test "other things aren't dates" {
  expect read_date(each("", "Total", "2026-02-30", "March 4", "1/2/345", "ma 4 2026"), american)
    is none
}

test "thousands may be grouped" {
  expect read_whole(each("1204", "1,204", "1.204", "1 204", "1\u{a0}204", " 1204 ")) == 1204
  expect read_whole("0") == 0
}

test "rates, fractions and negative numbers aren't counts" {
  expect read_whole(each("", "4.5", "0.045", "4%", "-3", "1,20", "1,,204", ",204", "1.2k")) is none
}

test "three decimals aren't taken for thousands, if the thousands have another mark" {
  expect read_whole(each("1,204.000", "1 204,000")) is none
}

test "no text makes a reader panic" (text: Text) {
  _ = read_date(text, american)
  _ = read_whole(text)
}
