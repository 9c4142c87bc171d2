// Reads dates and numbers as spreadsheets and analytics tools write them.
import time { Date, TimeOfDay }
import unicode

// The reader's own settings, which a date such as "yesterday" or 3/4/2026 is read against.
pub data Calendar { today: Date, is_month_first: Bool }

// A date such as 3/4/2026 doesn't say which of its numbers is the month.
type Written = certain(Date) | either_way(month_first: Date?, day_first: Date?)

// The date is taken as it's written, whatever weekday, time or time zone comes with it.
pub fn read_date(cell: Str, calendar: Calendar) -> Date? {
  match try written_date(cell, calendar.today) {
    :certain(date) => date
    :either_way(month_first, day_first) => if calendar.is_month_first {
      month_first
    } else {
      day_first
    }
  }
}

// It's none for a date that doesn't say which of its numbers is the month.
pub fn read_certain_date(cell: Str, today: Date) -> Date? {
  if written_date(cell, today) is some(:certain(date)) { date } else { none }
}

// Whether it's a real date in either order.
pub fn could_be_date(cell: Str, today: Date) -> Bool {
  written_date(cell, today) is some(written) and written != :either_way(none, none)
}

pub fn fits_only_other_order(cell: Str, calendar: Calendar) -> Bool {
  match written_date(cell, calendar.today) {
    some(:either_way(none, some(_))) => calendar.is_month_first
    some(:either_way(some(_), none)) => not calendar.is_month_first
    else => false
  }
}

fn written_date(cell: Str, today: Date) -> Written? {
  lowered = unicode.lower(cell.trim())
  text = without_weekday(cut_time(lowered).0)
  if text == "today" { return :certain(today) }
  if text == "yesterday" { return :certain(try today.plus_days(-1)) }

  // Google Analytics writes 20260304.
  if text.size == 8 and text.parse_digits(10) is some(digits) {
    return :certain(try Date.of(digits / 10_000, digits / 100 % 100, digits % 100))
  }

  parts = unicode.split_where(text, is_date_mark).filter(it => it.size > 0)
  [first, second, third] = parts else return none
  if first.size == 4 and first.parse_digits(10) is not none {
    return :certain(try date_of(first, second, third))
  }

  // Feb 14-20 is a week, so a short year needs the same mark between all three parts.
  marks = marks_between_parts(text)
  if third.size == 2 and marks.any(mark => mark != marks[0]) { return none }

  (month_first, day_first) = (date_of(third, first, second), date_of(third, second, first))
  if month_named(first) is not none { return :certain(try month_first) }
  if month_named(second) is not none or marks.any(mark => mark.has('.')) {
    return :certain(try day_first)
  }

  :either_way(month_first, day_first)
}

fn is_date_mark(c: Char) -> Bool { c is ' ' | '-' | '/' | '.' | ',' }

// Several spaces are the same mark as one.
fn marks_between_parts(text: Str) -> List<Str> {
  runs = unicode.split_where(text, c => not is_date_mark(c))
  runs[1..runs.size - 1].filter(it => it.size > 0).map(it => if it.is_blank() { " " } else { it })
}

fn date_of(year: Str, month: Str, day: Str) -> Date? {
  if year.size != 2 and year.size != 4 { return none }
  century = if year.size == 2 { 2000 } else { 0 }
  month_number = month_named(month) else try month.parse_digits(10)
  Date.of(century + try year.parse_digits(10), month_number, try day.parse_digits(10))
}

fn month_named(word: Str) -> Int? {
  if word.size < 3 { return none }
  (try time.month_names.find_where(name => name.lower_ascii().starts_with(word))) + 1
}

const weekdays = ["monday", "tuesday", "wednesday", "thursday", "friday", "saturday", "sunday"]
const gaps = ascii_set(" ,.-()")

fn is_weekday(word: Str) -> Bool {
  word.size >= 3 and weekdays.any(name => name.starts_with(word))
}

fn without_weekday(text: Str) -> Str {
  (first, after) = unicode.split_prefix_where(text, unicode.is_letter)
  if is_weekday(first) { return after.trim_start_chars(gaps) }
  (before, last) = unicode.split_suffix_where(text.trim_end_chars(gaps), unicode.is_letter)
  if is_weekday(last) { before.trim_end_chars(gaps) } else { text }
}

// Splits a cell in lower case before the hour of a time such as 9:30 or 9 pm.
fn cut_time(text: Str) -> (Str, Str) {
  through_hour = if text.has(':') {
    text.cut(':').0
  } else {
    unicode.trim(text.strip_suffix("am") else text.strip_suffix("pm") else return (text, ""))
  }

  date = unicode.split_suffix_where(through_hour, c => c.is_digit()).0
  (unicode.trim(date.trim_suffix("t")).trim_suffix(" at").trim_suffix(","), text[date.size..])
}

// A time only tells a day's parts apart. It has its zone, since an hour repeats as clocks go back.
pub data Time { second: Int = 0, fraction: Text = "", zone: Text = "" }

// Whether a time is written at all, even 00:00.
pub fn has_time(cell: Str) -> Bool {
  lowered = unicode.lower(cell.trim())
  not cut_time(lowered).1.is_empty()
}

// Reads the time in a date's cell. A date alone is at midnight, as spreadsheets have it.
pub fn read_time(cell: Str) -> Time? {
  lowered = unicode.lower(cell.trim())
  written = cut_time(lowered).1
  if written.is_empty() { return Time {} }

  packed = unicode.words(written).join("").replace("a.m.", "am").replace("p.m.", "pm")
  (clock, rest) = unicode.split_prefix_where(packed, c => c.is_digit() or c is ':' | '.')
  (whole, fraction) = clock.cut('.')
  (hour, minute, second) = match whole.split(':').list() {
    [hours] => (hours, "0", "0")
    [hours, minutes] => (hours, minutes, "0")
    [hours, minutes, seconds] => (hours, minutes, seconds)
    else => return none
  }

  var hours = try hour.parse_digits(10), zone = rest
  if (rest.strip_prefix("am") else rest.strip_prefix("pm")) is some(after)
      and hours <= 12
      and not rest.starts_with("america") {
    hours = hours % 12 + if rest.starts_with("pm") { 12 } else { 0 }
    zone = after
  }

  of_day = try TimeOfDay.of(hours, try minute.parse_digits(10), try second.parse_digits(10))
  Time {
    second: of_day.ms_since_midnight() / 1000,
    fraction: (fraction else "").trim_end_chars(zeros),
    zone: try zone_named(zone),
  }
}

const zeros = ascii_set("0")

// Spells each zone in one way, and UTC as nothing. It's none for more than a zone, such as the
// second date of a range.
fn zone_named(written: Str) -> Text? {
  (name, offset) = unicode.split_prefix_where(written.cut('(').0, c => c is 'a'..='z' | '/' | '_')
  place = if name is "z" | "utc" | "gmt" { "" } else { name }
  if offset.is_empty() { return place }
  digits = (offset.strip_prefix("+") else try offset.strip_prefix("-")).replace(":", "")
  if digits.size > 4 { return none }
  amount = (try digits.parse_digits(10)) * if digits.size <= 2 { 100 } else { 1 }
  if amount == 0 { place } else { "{place}{offset[..1]}{amount}" }
}

// Reads 1204, or 1,204 with any usual mark between its thousands. A fraction such as 4.5 is none.
pub fn read_whole(cell: Str) -> Int? {
  // A second kind of mark would be a decimal point, so only the first kind parts the groups.
  text = cell.trim()
  mark = text.chars.first_where(c => not c.is_digit()) else return text.parse_digits(10)
  if mark is not ',' | '.' | ' ' | '\'' | '\u{a0}' | '\u{202f}' { return none }

  groups = unicode.split_where(text, c => c == mark)
  is_grouped = 1 <= groups[0].size <= 3 and groups[1..].all(group => group.size == 3)
  if not is_grouped or groups[0].starts_with("0") { return none }
  groups.join("").parse_digits(10)
}
