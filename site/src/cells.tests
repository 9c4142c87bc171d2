import ./fixtures { march }

const american = Calendar { today: march(5), is_month_first: true }
const british = Calendar { today: march(5), is_month_first: false }

test "the usual ways of writing a date are read anywhere" {
  calendar = each(american, british)
  written = each(
    "2026-03-04",
    "2026/3/4",
    "20260304",
    "Mar 4, 2026",
    "4 March 2026",
    "04-Mar-26",
    "4.3.2026",
    " Yesterday",
  )
  expect read_date(written, calendar) == march(4) and not has_time(written)
}

test "a date with slashes is read as the reader's language has it, and never swapped to fit" {
  expect read_date("3/4/2026", american) == march(4)
  expect read_date("4/3/26", british) == march(4)
  expect read_date("13/3/2026", american) is none
}

test "a two-digit year is read just where one mark joins all three parts, and a full one anywhere" {
  marks = ["/", "-", " ", ".", ", ", " - "]
  (first, second) = each(("Mar", "3"), ("3", "Mar"), ("3", "3"))
  calendar = each(american, british)
  for one in marks {
    for other in marks {
      start = "{first}{one}{second}{other}"
      expect read_date("{start}2026", calendar) == march(3)
      expect read_date("{start}26", calendar) == if one == other { march(3) } else { none }
    }
  }
}

test "extra spaces, or a full stop at the end, don't change how a date is read" {
  expect read_date(each("Mar  4 26", "3/4/26.", "3/4/2026."), american) == march(4)
}

test "other things aren't dates" {
  expect read_date(
    each("", "Total", "Mon", "9:00", "2026-02-30", "March 4", "1/2/345", "ma 4 2026"),
    american,
  ) is none
}

test "a date is taken as written, whatever its weekday, time or zone" {
  written = each(
    "Wed, Mar 4, 2026",
    "Wednesday 4 March 2026",
    "Wed. 3/4/2026",
    "2026-03-04 (Wed)",
    "20260304 Wednesday",
    "2026-03-04T23:30:00-08:00",
    "2026-03-04T00:30:00.250+14:00",
    "3/4/2026 23:59:59.999",
    "3/4/2026, 9:00\u{202f}PM",
    "March 4, 2026 at 9 am",
    "2026-03-04 Wed 09:00 America/Los_Angeles",
    "Wed Mar 04 2026 09:00:00 GMT-0800 (Pacific Standard Time)",
  )
  expect read_date(written, american) == march(4) and read_time(written) is not none
}

fn time_in(written: Str) -> Time { read_time("2026-03-04 {written}") else panic("it's a time") }

test "one time is the same however it's spelled" {
  expect time_in(each("21:00:00", "21:00:00.000Z", "9 pm", "9:00 P.M.", "21:00 +00:00"))
    == time_in("21:00")
  expect time_in(each("09:00-0800", "9:00 GMT-8")) == time_in("09:00:00-08:00")
  expect time_in(each("", "12:00 AM")) == time_in("00:00")
}

test "midnight is a time if it's written" {
  expect has_time("2026-03-04{each(" 00:00", " 12 AM", "T00:00:00Z")}")
  expect not has_time(each("2026-03-04 (Sat)", "Sat, Mar 4, 2026"))
}

test "other times differ, even the hour that repeats as clocks go back" {
  times = ["1:00", "1:00 PM", "12:00 PM", "", "1:01", "1:00:01", "1:00:00.5", "1:00-07", "1:00-08"]
  expect Set.of(times.map(time_in)).size == times.size
}

test "a time that no clock shows, or a range of days, isn't a time" {
  expect read_time("2026-03-04 {each("25:00", "9:60", "9:", "0:00 - 2026-03-05 0:00")}") is none
}

test "thousands may be grouped" {
  expect read_whole(each("1204", "1,204", "1.204", "1 204", "1\u{a0}204", " 1204 ")) == 1204
  expect read_whole("0") == 0
}

test "rates, fractions and negative numbers aren't counts" {
  expect read_whole(each("", "4.5", "0.045", "4%", "-3", "1,20", "1,,204", ",204", "1.2k")) is none
}

test "three decimals aren't taken for thousands, if the thousands have another mark" {
  expect read_whole(each("1,204.000", "1 204,000")) is none
}

test "no text makes a reader panic" (text: Text) {
  _ = read_date(text, american)
  _ = read_time(text)
  _ = read_time("today 9:{text}")
  _ = read_whole(text)
}
