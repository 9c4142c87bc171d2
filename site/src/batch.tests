import time
import ./fixtures { march, small_board }
import ./intake { review }
import ./sheet { read_rows }

table Number | value: Int {
  two        | 2
  twelve     | 12
  thirteen   | 13
  thirty     | 30
}

type DateForm = slashes | dashes | short_year | with_time | dots | month_name | year_first

// A date in 2025. The first four forms don't say which of its numbers is the month.
data Dated { first: Number, second: Number, form: DateForm }

fn Dated.is_ambiguous(self) -> Bool { Int(@form) < 4 }

fn Dated.text(self) -> Text {
  (first, second) = (@first.value, @second.value)
  match @form {
    :slashes => "{first}/{second}/2025"
    :dashes => "{first.zero_pad(2)}-{second.zero_pad(2)}-2025"
    :short_year => "{first}/{second}/25"
    :with_time => "Mon. {first}/{second}/2025 12:00 a.m."
    :dots => "{first}.{second}.2025"
    :month_name => "{first}-{time.month_names.get(second - 1) else "Never"}-2025"
    :year_first => "2025/{second}/{first}"
  }
}

fn Dated.meant(self, is_month_first: Bool) -> Date? {
  if is_month_first and @is_ambiguous() { return Date.of(2025, @first.value, @second.value) }
  Date.of(2025, @second.value, @first.value)
}

test "dates are read in the reader's order, unless one in the paste only fits the other" (
  dates: List<Dated>,
  is_month_first: Bool,
) {
  rows = read_rows(dates.map(it => "{it.text()},A,100,3").join("\n"))
  lines = review(small_board(), Batch(rows, Calendar { today: march(9), is_month_first }))
  is_in_doubt =
    dates.any(it => it.meant(is_month_first) is none and it.meant(not is_month_first) is not none)
  for at, it in dates {
    expected = if is_in_doubt and it.is_ambiguous() { none } else { it.meant(is_month_first) }
    expect lines[at].effect.entry()?.date == expected
  }
}
